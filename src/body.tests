import unicode
import ./samples { body_of, file, leaf, multipart, plain }

const with_attachments = """
  Content-Type: multipart/mixed; boundary=outer

  --outer
  Content-Type: multipart/alternative; boundary=inner

  --inner
  Content-Type: text/plain; charset=iso-8859-1
  Content-Transfer-Encoding: quoted-printable

  Caf=E9 well-=
  known
  --inner
  Content-Type: text/html

  <p>The HTML version</p>
  --inner--
  --outer
  Content-Type: image/png; name=cat.png
  Content-Transfer-Encoding: base64

  iVBORw0KGgo=
  --outer
  Content-Type: text/plain
  Content-Disposition: attachment; filename=minutes.txt

  Attached minutes
  --outer
  Content-Type: text/plain; charset=utf-8
  Content-Transfer-Encoding: base64

  QWZ0ZXIgdGhlIHBob3Rv
  --outer--
  """

test "only the message's own plain text is taken from multipart mail" {
  expect body_of(with_attachments.replace("\n", each("\n", "\r\n"))) == Body {
    text: "Café well-known\n\nAfter the photo",
    is_damaged: false,
    unread: ["minutes.txt"],
  }
}

test "a message that's only an attachment has no text" {
  expect body_of("Content-Type: application/pdf\n\n%PDF-1.4").text == ""
}

test "mail whose plain version is empty is read from its HTML" {
  expect body_of(multipart("alternative", [plain(""), leaf("text/html", "<p>Lost cat</p>")]))
    == Body { text: "Lost cat", is_damaged: false, is_from_html: true }
}

test "text that can't all be decoded is kept, and marked as damaged" {
  expect body_of(concat(["Content-Type: text/plain; charset=utf-8\n\nCaf", [0xe9], " open"]))
    == Body { text: "Caf\u{fffd} open", is_damaged: true }
}

test "a damaged message never puts a control character in the text" (position: u16, byte: u8) {
  var message = copy with_attachments.bytes
  message[Int(position) % message.size] = byte
  for c in body_of(message).text.chars {
    expect c is '\n' | '\t' or unicode.category(c) is not :control
  }
}

table Filler     | text: Str {
  word           | "cat"
  space          | " "
  line_break     | "\n"
  no_break_space | "\u{a0}"
  rule           | " ____ "
}

test "a message has words if either version has, and the plain one comes first" (
  in_plain: List<Filler>,
  in_page: List<Filler>,
) {
  versions = [
    plain(in_plain.map(one => one.text).join("")),
    leaf("text/html", in_page.map(one => one.text).join("").replace("cat", "dog")),
  ]

  text = body_of(multipart("alternative", versions)).text
  expect text.contains("cat") == in_plain.has(:word)
  expect text.contains("dog") == (in_page.has(:word) and not in_plain.has(:word))
}

fn unread_in(message: Str) -> List<Text> { body_of(message).unread }

test "a footer that's sent as a last version is an attachment, and isn't the text" {
  page = leaf("text/html", "<p>Saturday at ten.</p>")
  expect body_of(multipart("alternative", [plain("Saturday at ten."), page, plain("List footer")]))
    == Body { text: "Saturday at ten.", is_damaged: false, unread: ["text/plain"] }
}

// Returns HTML that's bundled with other parts, and comes after `at` of them.
fn bundle(page: Str, others: [Text], at: Size) -> Text {
  root = leaf("text/html", page, "\nContent-ID: <page>")
  multipart("related", others[..at] + [root] + others[at..], `; type="text/html"; start="<page>"`)
}

// The first two have the same words.
table Wording | text: Str                  | words: Str {
  notice      | "Saturday at ten."         | "Saturday at ten."
  rewrapped   | "* Saturday\nat  ten.\n--" | "Saturday at ten."
  shortened   | "Saturday"                 | "Saturday"
  footer      | "List footer"              | "List footer"
  blank       | " - "                      | ""
}

// A bundle is HTML and a text file, in either order.
type Version = as_text(Wording) | as_page | as_bundle(Wording, is_file_first: Bool)
type Versions = List<Version> where 1 <= it.size <= 6

test "the first plain version with words is read, and any text that says something else is named" (
  versions: Versions,
  is_nested: Bool,
) {
  var sent = List<Text>()
  for at, version in versions {
    sent.push(match version {
      :as_text(wording) => leaf("text/plain", wording.text, "; name={at}.txt")
      :as_page => leaf("text/html", Wording.notice.text)
      :as_bundle(wording, is_file_first) => bundle(
        Wording.notice.text,
        [leaf("text/plain", wording.text, "; name={at}.txt")],
        if is_file_first { 1 } else { 0 },
      )
    })
  }

  message = multipart("alternative", sent)
  found = body_of(if is_nested { multipart("mixed", [message, plain("")]) } else { message })
  plain_wordings = versions.filter_map(one => if one is :as_text(wording) { wording } else { none })
  first = plain_wordings.first_where(wording => wording is not :blank)
  if first is some(wording) { expect found.text == wording.text and not found.is_from_html }

  for at, version in versions {
    expect found.unread.has("{at}.txt") == match version {
      :as_text(wording) => wording is not :blank and wording.words != first?.words
      :as_page => false
      :as_bundle(_, _) => true
    }
  }
}

test "another version of the text isn't an attachment" {
  page = leaf("text/html", "Hello", "; name=message.html")
  version = each(
    page,
    multipart("related", [page, file("image/png", "logo.png")]),
    leaf(each("text/enriched", "application/rtf", "text/watch-html"), "Hello"),
  )

  expect unread_in(multipart("alternative", [plain(each("Hello", "")), version])).is_empty()
}

test "a plain version that repeats the text gets no warning, even if a footer is read too" {
  halves = multipart("mixed", [plain("Saturday"), file("image/png", "fair.png"), plain("at ten.")])
  whole = plain("Saturday at ten.")
  expect unread_in(multipart("alternative", [halves, whole])).is_empty()
  twice = multipart("alternative", [whole, whole])
  expect unread_in(multipart("mixed", [twice, plain("List footer")])).is_empty()
}

test "a notice in HTML is named if its plain version is blank, and a later version is read" {
  later = leaf(each("text/plain", "text/html"), "List footer")
  versions = [plain(""), leaf("text/html", "Lost cat"), later]
  expect unread_in(multipart("alternative", versions)) == ["text/html"]
  expect unread_in(multipart("alternative", versions).replace("List footer", "Lost cat")).is_empty()
}

test "HTML that has the only words of a notice is an attachment, if a footer is read in its place" {
  (page, names) = each(("<p>Lost cat</p>", "text/html"), ("<div><br></div>", ""))
  notice = multipart("alternative", [plain(""), leaf("text/html", page)])
  expect unread_in(multipart("mixed", [notice, plain("List footer")])).join(", ") == names
}

test "a footer or a file that's beside the HTML doesn't make a plain version of it" {
  page = leaf("text/html", "Hello")
  (version, names) = each(
    (multipart("mixed", [page, plain("List footer")]), "text/plain"),
    (multipart("related", [leaf("text/plain", "Hello", "; name=a.txt"), page]), "a.txt text/html"),
  )

  found =
    body_of(multipart("alternative", each([plain("Hello"), version], [version, plain("Hello")])))
  expect found.text == "Hello" and found.unread.join(" ") == names
}

test "a document that's sent as a version of the text is still an attachment" {
  (version, name) = each(
    (leaf("application/pdf", "%PDF"), "application/pdf"),
    (leaf("text/calendar", "BEGIN:VCALENDAR"), "text/calendar"),
    (leaf("message/rfc822", plain("Hello")), "message/rfc822"),
    (leaf("text/rtf", "Minutes", "; name=minutes.rtf"), "minutes.rtf"),
    (file("text/html", "minutes.html"), "minutes.html"),
  )

  expect unread_in(multipart("alternative", [plain("Hello"), version])) == [name]
}

test "a text file is an attachment if it comes before the HTML that it's bundled with" {
  minutes = leaf("text/plain", "The vote was 5-2.", "; name=minutes.txt")
  versions = [plain("See the minutes."), bundle("See the minutes.", [minutes], 1)]
  expect body_of(multipart("alternative", versions))
    == Body { text: "See the minutes.", is_damaged: false, unread: ["minutes.txt"] }
}

test "text that has a file name is only an attachment if it isn't read" {
  named = leaf("text/plain", "Hello", "; name=notice.txt")
  expect unread_in(named).is_empty()
  expect unread_in(multipart("mixed", [plain("See below."), named])) == ["notice.txt"]
}

test "a uuencoded file is an attachment, and the text around it isn't" {
  text = "{each("", "Before\n")}begin 644 minutes.pdf\n#0V%T\n`\nend\nAfter\n"
  expect unread_in(leaf("text/plain", text, each("", "; name=notice.txt"))) == ["minutes.pdf"]
}

test "a name that can't be decoded gives way to the type" {
  expect unread_in(leaf("application/pdf", "%PDF", "; name*=bogus''a.pdf")) == ["application/pdf"]
}

test "a file gets a warning however deeply it's nested" {
  (depth, name) = each((100, "minutes.pdf"), (101, "multipart/mixed"))
  var message = file("application/pdf", "minutes.pdf")
  for _ in 0..depth { message = multipart("mixed", [message]) }
  expect unread_in(message) == [name]
}
