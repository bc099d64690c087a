import unicode
import ./samples { body_of, leaf, multipart, plain }

const with_attachments = """
  Content-Type: multipart/mixed; boundary=outer

  --outer
  Content-Type: multipart/alternative; boundary=inner

  --inner
  Content-Type: text/plain; charset=iso-8859-1
  Content-Transfer-Encoding: quoted-printable

  Caf=E9 well-=
  known
  --inner
  Content-Type: text/html

  <p>The HTML version</p>
  --inner--
  --outer
  Content-Type: image/png; name=cat.png
  Content-Transfer-Encoding: base64

  iVBORw0KGgo=
  --outer
  Content-Type: text/plain
  Content-Disposition: attachment; filename=minutes.txt

  Attached minutes
  --outer
  Content-Type: text/plain; charset=utf-8
  Content-Transfer-Encoding: base64

  QWZ0ZXIgdGhlIHBob3Rv
  --outer--
  """

test "only the message's own plain text is taken from multipart mail" {
  expect body_of(with_attachments.replace("\n", each("\n", "\r\n"))) == Body {
    text: "Café well-known\n\nAfter the photo",
    is_damaged: false,
    unread: ["minutes.txt"],
  }
}

test "a message that's only an attachment has no text" {
  expect body_of("Content-Type: application/pdf\n\n%PDF-1.4").text == ""
}

test "mail whose plain version is empty is read from its HTML" {
  expect body_of(multipart("alternative", [plain(""), leaf("text/html", "<p>Lost cat</p>")]))
    == Body { text: "Lost cat", is_damaged: false, is_from_html: true }
}

test "text that can't all be decoded is kept, and marked as damaged" {
  expect body_of(concat(["Content-Type: text/plain; charset=utf-8\n\nCaf", [0xe9], " open"]))
    == Body { text: "Caf\u{fffd} open", is_damaged: true }
}

test "a damaged message never puts a control character in the text" (position: u16, byte: u8) {
  var message = copy with_attachments.bytes
  message[Int(position) % message.size] = byte
  for c in body_of(message).text.chars {
    expect c is '\n' | '\t' or unicode.category(c) is not :control
  }
}

table Filler     | text: Str {
  word           | "cat"
  space          | " "
  line_break     | "\n"
  no_break_space | "\u{a0}"
  rule           | " ____ "
}

test "a message has words if either version has, and the plain one comes first" (
  in_plain: List<Filler>,
  in_page: List<Filler>,
) {
  versions = [
    plain(in_plain.map(one => one.text).join("")),
    leaf("text/html", in_page.map(one => one.text).join("").replace("cat", "dog")),
  ]

  text = body_of(multipart("alternative", versions)).text
  expect text.contains("cat") == in_plain.has(:word)
  expect text.contains("dog") == (in_page.has(:word) and not in_plain.has(:word))
}
