// The warnings that a mailbox gives for its messages' attachments.
import ./mailbox { Extra, sheet_of, warnings_of }
import ./samples { file, leaf, mail_with, mailbox_of, multipart, plain }

fn minutes(name: Str) -> Text {
  multipart("mixed", [plain("See attached."), file("application/pdf", name)])
}

test "a notice in an attachment gets a warning" {
  box = mailbox_of([mail_with("[Council] Minutes", minutes("minutes.pdf"))])
  expect sheet_of(box) == ["0e8a7b0c 2"]
  expect warnings_of(box)
    == ["message 1 ([Council] Minutes) has an attachment that isn't read: minutes.pdf"]
}

test "a forwarded message gets a warning, by its type" {
  forwarded = leaf("message/rfc822", "Subject: [Events] Fair\n\nThe fair is on Saturday at ten.")
  content = multipart("mixed", [plain("See below."), forwarded])
  box = mailbox_of([mail_with("Fwd: [Events] Fair", content)])
  expect sheet_of(box) == ["6c9f80a4 2"]
  expect warnings_of(box)
    == ["message 1 ([Events] Fair) has an attachment that isn't read: message/rfc822"]
}

test "a file that's inside the HTML version gets a warning, on one line" {
  disposition = "\nContent-Disposition: inline; filename*=utf-8''f%C3%AAte%0Aprogramme.pdf"
  page = multipart("mixed", [
    leaf("text/html", "<p>The programme is here.</p>"),
    leaf("application/pdf", "%PDF", disposition),
  ])

  content = multipart("alternative", [plain("The programme is here."), page])
  box = mailbox_of([mail_with("[Events] Choir", content)])
  expect sheet_of(box) == ["306fdb68 4"]
  expect warnings_of(box)
    == ["message 1 ([Events] Choir) has an attachment that isn't read: fête programme.pdf"]
}

test "a picture gets no warning, but a document does even if its message has no text" {
  tabby = multipart("mixed", [plain("Call 555-0142"), file("image/png", "tabby.png")])
  letter = multipart("mixed", [file("application/msword", "parking.doc")])
  box = mailbox_of([mail_with("[Lost pets] Tabby", tabby), mail_with("[Letters] Parking", letter)])
  expect sheet_of(box) == ["78d5eb2c 2"]
  expect warnings_of(box) == [
    "message 2 ([Letters] Parking) has an attachment that isn't read: parking.doc",
    "message 2 ([Letters] Parking) is left out: it has no text",
  ]
}

test "a message that repeats another's text still gets a warning for its own attachment" {
  box = mailbox_of([
    mail_with("[Council] Minutes", minutes("minutes.pdf")),
    mail_with("Re: [Council] Minutes", minutes("corrected.pdf")),
  ])

  expect sheet_of(box) == ["0e8a7b0c 2"]
  expect warnings_of(box) == [
    "message 1 ([Council] Minutes) has an attachment that isn't read: minutes.pdf",
    "message 2 ([Council] Minutes) has an attachment that isn't read: corrected.pdf",
    "message 2 ([Council] Minutes) is left out: it repeats message 1",
  ]
}

table Kind | content_type: Str               | is_document: Bool {
  pdf      | "application/pdf"               | true
  text     | "text/plain"                    | true
  page     | "text/html"                     | true
  rich     | "text/enriched"                 | true
  invite   | "text/calendar"                 | true
  sealed   | "application/pkcs7-mime"        | true
  picture  | "IMAGE/jpeg"                    | false
  pgp      | "application/pgp-signature"     | false
  smime    | "application/pkcs7-signature"   | false
  old_mime | "application/x-pkcs7-signature" | false
}

// `#` stands for the part's own word. `shown` is empty if the part has no name.
table Naming | header: Str                          | shown: Str {
  inline     | ""                                   | ""
  attached   | "\nContent-Disposition: attachment"  | ""
  blank      | "\nContent-Disposition: attachment; filename=\" \"" | ""
  by_type    | "; name=#.png"                       | "#.png"
  by_both    | "; name=x\nContent-Disposition: attachment; filename=\"1/5 #\"" | "1/5 #"
  encoded    | "; name=\"=?utf-8?q?f=C3=AAte_#?=\"" | "fête #"
  unsafe     | "\nContent-Disposition: inline; filename*=utf-8''%1Ba%0D%0A#" | "a #"
}

type Grouping = mixed | related | signed

// `versions` is a text that's sent both plain and as HTML, with files beside the HTML.
type Shape =
  | single(Kind, Naming)
  | group(Grouping, first: Shape, rest: List<Shape>)
  | versions(Grouping, files: List<Kind>)
  | only_in_html
  | forward(Shape)

// `word` is in this part alone, and `label` is what a warning would call it.
data Document { word: Text, label: Text }

// Returns the part as it's sent, and adds the documents and messages that it holds.
fn Shape.sent(self, edit documents: List<Document>) -> Text {
  word = "w{documents.size}w"
  match self {
    :single(kind, naming) => {
      if not kind.is_document { return leaf(kind.content_type, "Data", naming.header) }
      label = if naming.shown.is_empty() { kind.content_type } else { naming.shown }
      documents.push(Document { word, label: label.replace("#", word) })
      leaf(kind.content_type, word, naming.header.replace("#", word))
    }
    :group(grouping, first, rest) => multipart(
      grouping.name,
      [first.sent(edit documents)] + rest.map(one => one.sent(edit documents)),
    )
    :versions(grouping, files) => {
      beside = files.map(kind => Shape.single(kind, :by_both).sent(edit documents))
      page = multipart(grouping.name, [leaf("text/html", "Hello")] + beside)
      multipart("alternative", [plain("Hello"), leaf("text/enriched", "Hello"), page])
    }
    :only_in_html => {
      documents.push(Document { word, label: "text/html" })
      multipart("alternative", [plain(""), leaf("text/html", word)])
    }
    :forward(inside) => {
      documents.push(Document { word, label: "message/rfc822" })
      var unseen = List<Document>()
      leaf("message/rfc822", "Subject: Earlier\n{inside.sent(edit unseen)}")
    }
  }
}

test "each document in a message is either in its text or warned of, in order" (
  shape: Shape,
  extra: Extra,
) {
  var documents = List<Document>()
  content = shape.sent(edit documents)
  text = mailbox_of([mail_with("Notice", content)]).submissions.first()?.body else ""
  unread = documents.filter(one => not text.contains(one.word))

  // The second message repeats the first, unless that's deleted or is folder data.
  box = mailbox_of([mail_with("Notice", content, extra.header), mail_with("Notice", content)])
  numbers: List<Int> = if extra is :nothing { [1, 2] } else { [2] }
  expect warnings_of(box).filter(line => line.contains("attachment"))
    == numbers.flat_map(number => {
      unread.map(
        one => "message {number} ([Other] Notice) has an attachment that isn't read: {one.label}"
      )
    })
}
