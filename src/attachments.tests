import ./body
import ./samples { file, leaf, multipart, plain }

fn unread_in(message: Str) -> List<Text> {
  body.extract(mime.parse(message, mime.Limits {}).0).unread
}

test "another version of the text isn't an attachment" {
  page = leaf("text/html", "Hello", "; name=message.html")
  version = each(
    page,
    multipart("related", [page, file("image/png", "logo.png")]),
    leaf(each("text/enriched", "application/rtf", "text/watch-html"), "Hello"),
  )

  expect unread_in(multipart("alternative", [plain(each("Hello", "")), version])).is_empty()
}

test "a document that's sent as a version of the text is still an attachment" {
  (version, name) = each(
    (leaf("application/pdf", "%PDF"), "application/pdf"),
    (leaf("text/calendar", "BEGIN:VCALENDAR"), "text/calendar"),
    (leaf("message/rfc822", plain("Hello")), "message/rfc822"),
    (leaf("text/rtf", "Minutes", "; name=minutes.rtf"), "minutes.rtf"),
    (file("text/html", "minutes.html"), "minutes.html"),
  )

  expect unread_in(multipart("alternative", [plain("Hello"), version])) == [name]
}

test "text that has a file name is only an attachment if it isn't read" {
  named = leaf("text/plain", "Hello", "; name=notice.txt")
  expect unread_in(named).is_empty()
  expect unread_in(multipart("mixed", [plain("See below."), named])) == ["notice.txt"]
}

test "a uuencoded file is an attachment, and the text around it isn't" {
  text = "{each("", "Before\n")}begin 644 minutes.pdf\n#0V%T\n`\nend\nAfter\n"
  expect unread_in(leaf("text/plain", text, each("", "; name=notice.txt"))) == ["minutes.pdf"]
}

test "a name that can't be decoded gives way to the type" {
  expect unread_in(leaf("application/pdf", "%PDF", "; name*=bogus''a.pdf")) == ["application/pdf"]
}

test "a file gets a warning however deeply it's nested" {
  (depth, name) = each((100, "minutes.pdf"), (101, "multipart/mixed"))
  var message = file("application/pdf", "minutes.pdf")
  for _ in 0..depth { message = multipart("mixed", [message]) }
  expect unread_in(message) == [name]
}

test "HTML that has the only words of a notice is an attachment, if a footer is read in its place" {
  (page, names) = each(("<p>Lost cat</p>", "text/html"), ("<div><br></div>", ""))
  notice = multipart("alternative", [plain(""), leaf("text/html", page)])
  expect unread_in(multipart("mixed", [notice, plain("List footer")])).join(", ") == names
}
