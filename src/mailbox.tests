import ./samples { file, leaf, mail, mail_with, mailbox_of, multipart, plain, separator }

fn warnings_of(box: Mailbox) -> List<Text> { box.warnings.map(warning => "{warning}") }

test "submissions are counted, and grouped by section whatever its case" {
  box = mailbox_of([
    mail("[Events] Fair", "From noon, all-day fun"),
    mail("=?utf-8?Q?Caf=C3=A9?=: Opening", "Free tea"),
    mail("EVENTS: Choir", "Sing at 7:30"),
  ])

  expect box.section_names == ["Events", "Café"]
  expect box.submissions.map(one => "{one.section} {one.title} {one.words} {one.body}")
    == ["0 Fair 4 From noon, all-day fun", "0 Choir 3 Sing at 7:30", "1 Opening 2 Free tea"]

  expect box.warnings.is_empty()
}

test "a section's name matches in any case, beyond ASCII too" {
  box = mailbox_of([
    mail("=?utf-8?q?=5B=C3=89v=C3=A9nements=5D?= Fair", "Saturday at ten"),
    mail("[Council] Vote", "Passed 5-2"),
    mail("=?utf-8?q?=5B=C3=89V=C3=89NEMENTS=5D?= Choir", "Fridays at 7:30"),
  ])

  expect box.submissions.map(
    one => "{one.id} {one.words} [{box.section_names[one.section]}] {one.title}"
  )
    == [
      "1bc0f96c 3 [Événements] Fair",
      "cea67f5c 3 [Événements] Choir",
      "ae54ec71 2 [Council] Vote",
    ]
}

// Each name is written out in both cases, so that no library decides what matches.
table Name   | lower: Str   | upper: Str {
  accented   | "événements" | "ÉVÉNEMENTS"
  unaccented | "evenements" | "EVENEMENTS"
  greek      | "νέα"        | "ΝΈΑ"
  russian    | "новости"    | "НОВОСТИ"
}

// Each bit of `capitals` gives the case of one letter.
data Spelling { name: Name, capitals: u16 }

fn Spelling.text(self) -> Text {
  upper = @name.upper.char_list()
  var text = ""
  for at, c in @name.lower.char_list() {
    text.push_char(if ((@capitals >> at) & 1) == 1 { upper[at] } else { c })
  }

  text
}

test "two items share a section just if its name differs only in case" (a: Spelling, b: Spelling) {
  box = mailbox_of([mail("[{a.text()}] Fair", "Come along"), mail("[{b.text()}] Choir", "Sing")])
  expect box.section_names == if a.name == b.name { [a.text()] } else { [a.text(), b.text()] }
}

test "every message that's left out or damaged gets a warning" {
  box = mailbox_of([
    mail("[Events] Fair", "Come along"),
    mail("Fwd: events: Fair", "Come along"),
    mail("[Pets] Photo", " - "),
    mail("[Ads] Pills", "Buy now", "X-Status: D\n"),
    mail("[Events] Cut", "--b\n\nHalf of", "Content-Type: multipart/mixed; boundary=b\n"),
  ])

  expect box.section_names == ["Events"]
  expect box.submissions.map(one => one.body) == ["Come along", "Half of"]
  expect warnings_of(box) == [
    "message 2 ([events] Fair) is left out: it repeats message 1",
    "message 3 ([Pets] Photo) is left out: it has no text",
    "message 4 ([Ads] Pills) is left out: it's marked as deleted",
    "message 5 ([Events] Cut) is damaged, so check its text",
  ]
}

test "mail that's read from its HTML gets a warning, since some of its meaning may be lost" {
  page = `Book <a href="https://example.org">here</a> by 7<sup>30</sup>`
  box = mailbox_of([mail("[Events] Fair", page, "Content-Type: text/html\n")])
  expect box.submissions.size == 1
  expect warnings_of(box) == ["message 1 ([Events] Fair) is read from its HTML, so check its text"]
}

test "only the first message can be the mail program's own data, and it gets a warning" {
  field = "X-IMAP: 1 2\n"
  box = mailbox_of([mail("Don't delete", "Data", field), mail("[Pets] Cat", "Lost", field)])
  expect box.submissions.map(one => one.title) == ["Cat"]
  expect warnings_of(box)
    == ["message 1 ([Other] Don't delete) is left out: it's the mail program's own data"]
}

// Returns a message as mutt stores it, with its length and no quoting.
fn mail_with_length(text: Str) -> Text {
  header = "Subject: [Ads] Sale\nContent-Type: multipart/mixed; boundary=b"
  "From - Mon Jan  4 09:00:00 2027\n{header}\nContent-Length: {text.size}\n\n{text}\n"
}

test "a message whose length takes in the next one gets a warning" {
  text = "--b\n\nFrom noon\n--b--\n"
  next = mail("[Pets] Cat", "Lost")
  expect mailbox_of([mail_with_length(text), next]).warnings.is_empty()

  box = mailbox_of([mail_with_length("{text}\n{next.trim_suffix("\n")}")])
  expect box.submissions.map(one => one.body) == ["From noon"]
  expect warnings_of(box)
    == ["message 1 ([Ads] Sale) may have another message inside it, so check the mailbox"]
}

test "a message with its true length needs no quoting" {
  box = mailbox_of([mail_with_length("--b\n\nFrom 10:00 on 5 May 2027\n--b--\n")])
  expect box.submissions.map(one => one.body) == ["From 10:00 on 5 May 2027"]
  expect box.warnings.is_empty()
}

test "a message that's cut short gets a warning" {
  rest = each("\n\nFrom 10:00 on 5 May 2027\n\nUse Mill Lane\n", " until 10:")
  box = mailbox_of(["{separator}Subject: [Roads] Works\n\nHigh Street is shut{rest}"])
  expect warnings_of(box) == ["message 1 ([Roads] Works) may be cut short, so check the mailbox"]
}

test "a message whose From line isn't recognized doesn't vanish into the one before" {
  sale = mail("[Ads] Sale", "--b\n\nAt noon\n--b--", "Content-Type: multipart/mixed; boundary=b\n")
  box = mailbox_of([sale, "From root\nSubject: [Pets] Cat\n\nLost\n"])
  expect warnings_of(box)
    == ["message 1 ([Ads] Sale) may have another message inside it, so check the mailbox"]
}

test "an id doesn't depend on the other mail, or on being read" {
  alone = mailbox_of([mail("[Events] Fair", "Come along")])
  later =
    mailbox_of([mail("[Pets] Cat", "Lost"), mail("[Events] Fair", "Come along", "Status: RO\n")])
  expect alone.submissions[0].id == later.submissions[1].id
  expect later.submissions[0].id != later.submissions[1].id
}

test "submissions whose digests begin alike still have different ids" {
  [first, second] = mailbox_of([
    mail("[Events] Fair", "19393"),
    mail("[Events] Fair", "87480"),
  ]).submissions else panic("both are kept")
  expect first.id.first_bytes(short_id_size) == second.id.first_bytes(short_id_size)
  expect first.id != second.id
}

test "an empty file is an empty mailbox, and another kind of file is refused" {
  expect mailbox_of([]) == Mailbox {}
  expect mailbox_of(["Dear editor,\n"]) fails mbox.FormatError {}
}

// There are few of each, so that messages often share a section or repeat one another.
table Section | written: Str    | key: Str {
  events      | "[Events] "     | "events"
  shouted     | "Fwd: EVENTS: " | "events"
  pets        | "Pets: "        | "pets"
  missing     | ""              | "other"
}

table Content      | text: Str                        | words: Size {
  short            | "Come along"                     | 2
  like_a_separator | "Fair\nFrom 10:00 on 5 May 2027" | 7
  dash             | "-"                              | 0
}

table Extra   | header: Str {
  nothing     | ""
  deleted     | "X-Status: D\n"
  folder_data | "X-IMAP: 1 2\n"
}

data Sent { section: Section, has_title: Bool, content: Content, extra: Extra }

test "each message is a submission, or else has a warning that says why not" (sent: List<Sent>) {
  box = mailbox_of(sent.map(one => {
    title = if one.has_title { "Fair" } else { "" }
    mail("{one.section.written}{title}", one.content.text, one.extra.header)
  }))

  var kept = List<(Text, Size)>(), left_out = List<(Size, Problem)>(), sections = List<Text>()
  for at, one in sent {
    title = if one.has_title { "Fair" } else { "Untitled" }
    line = "{one.section.key}|{title}|{one.content.text}|{one.content.words}"
    if at == 0 and one.extra is :folder_data {
      left_out.push((at + 1, :left_out(:folder_data)))
    } else if one.extra is :deleted {
      left_out.push((at + 1, :left_out(:deleted)))
    } else if one.content.words == 0 {
      left_out.push((at + 1, :left_out(:no_text)))
    } else if kept.first_where(earlier => earlier.0 == line) is some(earlier) {
      left_out.push((at + 1, :left_out(:repeats(earlier.1))))
    } else {
      kept.push((line, at + 1))
      sections.push_unique(one.section.key)
    }
  }

  lines = kept.map(one => one.0)
  expect box.submissions.map(one => {
    "{box.section_names[one.section].lower_ascii()}|{one.title}|{one.body}|{one.words}"
  }) == sections.flat_map(name => lines.filter(line => line.starts_with(name)))

  expect box.warnings.map(warning => (warning.message, warning.problem)) == left_out
  expect Set.of(box.submissions.map(one => one.id)).size == kept.size
}

table FromLine | text: Str {
  usual        | "From a@example.org Mon Jan  4 09:00:00 2027"
  bare         | "From root"
  no_time      | "From a@example.org Mon Jan  4 2027"
}

table Paragraph    | text: Str {
  prose            | "Come along"
  begins_with_from | "From noon until late"
  date             | "From 10:00 on 5 May 2027"
  date_and_place   | "From 10:00 on 5 May 2027\nWhere: Mill Lane"
  sign_off         | "From - the committee"
}

// A message as a careless program stores it, with no quoting.
data Unquoted { from_line: FromLine, paragraphs: List<Paragraph>, is_multipart: Bool }

fn Unquoted.text(self) -> Text { "Hello" + @paragraphs.map(one => "\n\n{one.text}").join("") }

fn Unquoted.stored(self, number: Size) -> Text {
  from_line = if number == 0 { FromLine.usual } else { @from_line }
  header = "{from_line.text}\nSubject: Item {number}\n"
  if not @is_multipart { return "{header}\n{@text()}\n\n" }
  "{header}Content-Type: multipart/mixed; boundary=b\n\n--b\n\n{@text()}\n--b--\n\n"
}

test "however the file is stored, each message arrives whole or a warning points to it" (
  sent: List<Unquoted>,
  bytes_lost: u8,
) {
  var file = ""
  for number, one in sent { file.add(one.stored(number)) }

  // A file that's cut at the end of a line can't be told from a whole one.
  cut = file.first_bytes(max(file.size - bytes_lost % 8, 0))
  box = mailbox_of([if cut.ends_with("\n") { file } else { cut }])

  // A message that wasn't found is inside the last one that was.
  var title = ""
  for number, one in sent {
    own_title = "Item {number}"
    found = box.submissions.first_where(submission => submission.title == own_title)
    if found is not none { title = own_title }
    expect found?.body == one.text() or box.warnings.any(warning => warning.subject.title == title)
  }

  is_sound = file == cut and sent.all(one => {
    one.from_line is :usual
      and one.paragraphs.all(paragraph => paragraph is :prose | :begins_with_from)
  })

  if is_sound { expect box.warnings.is_empty() }
}

fn minutes(name: Str) -> Text {
  multipart("mixed", [plain("See attached."), file("application/pdf", name)])
}

fn sheet_of(box: Mailbox) -> List<Text> { box.submissions.map(one => "{one.id} {one.words}") }

test "a notice in an attachment gets a warning" {
  box = mailbox_of([mail_with("[Council] Minutes", minutes("minutes.pdf"))])
  expect sheet_of(box) == ["0e8a7b0c 2"]
  expect warnings_of(box)
    == ["message 1 ([Council] Minutes) has an attachment that isn't read: minutes.pdf"]
}

test "a forwarded message gets a warning, by its type" {
  forwarded = leaf("message/rfc822", "Subject: [Events] Fair\n\nThe fair is on Saturday at ten.")
  content = multipart("mixed", [plain("See below."), forwarded])
  box = mailbox_of([mail_with("Fwd: [Events] Fair", content)])
  expect sheet_of(box) == ["6c9f80a4 2"]
  expect warnings_of(box)
    == ["message 1 ([Events] Fair) has an attachment that isn't read: message/rfc822"]
}

test "a file that's inside the HTML version gets a warning, on one line" {
  disposition = "\nContent-Disposition: inline; filename*=utf-8''f%C3%AAte%0Aprogramme.pdf"
  page = multipart("mixed", [
    leaf("text/html", "<p>The programme is here.</p>"),
    leaf("application/pdf", "%PDF", disposition),
  ])

  content = multipart("alternative", [plain("The programme is here."), page])
  box = mailbox_of([mail_with("[Events] Choir", content)])
  expect sheet_of(box) == ["306fdb68 4"]
  expect warnings_of(box)
    == ["message 1 ([Events] Choir) has an attachment that isn't read: fête programme.pdf"]
}

test "a picture gets no warning, but a document does even if its message has no text" {
  tabby = multipart("mixed", [plain("Call 555-0142"), file("image/png", "tabby.png")])
  letter = multipart("mixed", [file("application/msword", "parking.doc")])
  box = mailbox_of([mail_with("[Lost pets] Tabby", tabby), mail_with("[Letters] Parking", letter)])
  expect sheet_of(box) == ["78d5eb2c 2"]
  expect warnings_of(box) == [
    "message 2 ([Letters] Parking) has an attachment that isn't read: parking.doc",
    "message 2 ([Letters] Parking) is left out: it has no text",
  ]
}

test "a message that repeats another's text still gets a warning for its own attachment" {
  box = mailbox_of([
    mail_with("[Council] Minutes", minutes("minutes.pdf")),
    mail_with("Re: [Council] Minutes", minutes("corrected.pdf")),
  ])

  expect sheet_of(box) == ["0e8a7b0c 2"]
  expect warnings_of(box) == [
    "message 1 ([Council] Minutes) has an attachment that isn't read: minutes.pdf",
    "message 2 ([Council] Minutes) has an attachment that isn't read: corrected.pdf",
    "message 2 ([Council] Minutes) is left out: it repeats message 1",
  ]
}

table Kind | content_type: Str               | is_document: Bool {
  pdf      | "application/pdf"               | true
  text     | "text/plain"                    | true
  page     | "text/html"                     | true
  rich     | "text/enriched"                 | true
  invite   | "text/calendar"                 | true
  sealed   | "application/pkcs7-mime"        | true
  picture  | "IMAGE/jpeg"                    | false
  pgp      | "application/pgp-signature"     | false
  smime    | "application/pkcs7-signature"   | false
  old_mime | "application/x-pkcs7-signature" | false
}

// `#` stands for the part's own word. `shown` is empty if the part has no name.
table Naming | header: Str                          | shown: Str {
  inline     | ""                                   | ""
  attached   | "\nContent-Disposition: attachment"  | ""
  blank      | "\nContent-Disposition: attachment; filename=\" \"" | ""
  by_type    | "; name=#.png"                       | "#.png"
  by_both    | "; name=x\nContent-Disposition: attachment; filename=\"1/5 #\"" | "1/5 #"
  encoded    | "; name=\"=?utf-8?q?f=C3=AAte_#?=\"" | "fête #"
  unsafe     | "\nContent-Disposition: inline; filename*=utf-8''%1Ba%0D%0A#" | "a #"
}

type Grouping = mixed | related | signed

// `versions` is a text that's sent both plain and as HTML, with files beside the HTML.
type Shape =
  | single(Kind, Naming)
  | group(Grouping, first: Shape, rest: List<Shape>)
  | versions(Grouping, files: List<Kind>)
  | only_in_html
  | forward(Shape)

// `word` is in this part alone, and `label` is what a warning would call it.
data Document { word: Text, label: Text }

// Returns the part as it's sent, and adds the documents and messages that it holds.
fn Shape.sent(self, edit documents: List<Document>) -> Text {
  word = "w{documents.size}w"
  match self {
    :single(kind, naming) => {
      if not kind.is_document { return leaf(kind.content_type, "Data", naming.header) }
      label = if naming.shown.is_empty() { kind.content_type } else { naming.shown }
      documents.push(Document { word, label: label.replace("#", word) })
      leaf(kind.content_type, word, naming.header.replace("#", word))
    }
    :group(grouping, first, rest) => multipart(
      grouping.name,
      [first.sent(edit documents)] + rest.map(one => one.sent(edit documents)),
    )
    :versions(grouping, files) => {
      beside = files.map(kind => Shape.single(kind, :by_both).sent(edit documents))
      page = multipart(grouping.name, [leaf("text/html", "Hello")] + beside)
      multipart("alternative", [plain("Hello"), leaf("text/enriched", "Hello"), page])
    }
    :only_in_html => {
      documents.push(Document { word, label: "text/html" })
      multipart("alternative", [plain(""), leaf("text/html", word)])
    }
    :forward(inside) => {
      documents.push(Document { word, label: "message/rfc822" })
      var unseen = List<Document>()
      leaf("message/rfc822", "Subject: Earlier\n{inside.sent(edit unseen)}")
    }
  }
}

test "each document in a message is either in its text or warned of, in order" (
  shape: Shape,
  extra: Extra,
) {
  var documents = List<Document>()
  content = shape.sent(edit documents)
  text = mailbox_of([mail_with("Notice", content)]).submissions.first()?.body else ""
  unread = documents.filter(one => not text.contains(one.word))

  // The second message repeats the first, unless that's deleted or is folder data.
  box = mailbox_of([mail_with("Notice", content, extra.header), mail_with("Notice", content)])
  numbers: List<Int> = if extra is :nothing { [1, 2] } else { [2] }
  expect warnings_of(box).filter(line => line.contains("attachment"))
    == numbers.flat_map(number => {
      unread.map(
        one => "message {number} ([Other] Notice) has an attachment that isn't read: {one.label}"
      )
    })
}

const bobs_message =
  "From bob@example.org Tue Jan  5 09:00:00 2027\nSubject: [Pets] Cat\n\nSmudge is lost.\n"

const fair_hides_another =
  "message 1 ([Events] Fair) may have another message inside it, so check the mailbox"

test "a message that's joined to the last line of the one before gets a warning" {
  box = mailbox_of(["{separator}Subject: [Events] Fair\n\nSaturday at ten.", bobs_message])
  expect sheet_of(box) == ["1de8e9d6 15"]
  expect warnings_of(box) == [fair_hides_another]
}

test "a message that has a byte order mark before its From gets a warning" {
  fair = mail_with("[Events] Fair", multipart("mixed", [plain("Saturday at ten.")]))
  box = mailbox_of([fair, "\u{feff}", bobs_message])
  expect sheet_of(box) == ["1e6ee32d 3"]
  expect warnings_of(box) == [fair_hides_another]
}

// What mail programs write after "From ".
table SenderAndDate | text: Str {
  usual             | "bob@example.org Tue Jan  5 09:00:00 2027"
  thunderbird       | "- Tue Jan 05 09:00:00 2027"
  gmail             | "1787@xxx Tue Jan 05 09:00:00 +0000 2027"
  local             | "root Tue Jan  5 09:00 EST 2027"
  bounce            | "MAILER-DAEMON Tue Jan  5 09:00:00 2027 -0500"
  pipermail         | "bob at example.org  Tue Jan  5 09:00:00 2027"
  quoted            | `"Bob B"@example.org Tue Jan  5 09:00:00 2027`
  uucp              | "bob Tue Jan  5 09:00:00 2027 remote from mill"
  imap              | "bob@example.org 05-Jan-2027 09:00:00 +0000"
  header_date       | "bob@example.org Tue, 5 Jan 2027 09:00:00 +0000"
  iso               | "bob@example.org 2027-01-05T09:00:00Z"
}

table Header | text: Str {
  subject    | "Subject: [Pets] Cat"
  routed     | "X-Spam: no\nReceived: by mill\n\tfor ed\nFROM: bob@example.org"
  anonymous  | "Content-Type: text/plain"
}

// Returns an export with fields that the reader takes out, and text that's in no submission.
fn first_export() -> Text {
  parts = multipart("mixed", [plain("From noon. From Ann"), file("image/png", "fair.png")])
  mail_with("[Events] Fair", parts, "Status: RO\nX-Mozilla-Keys: \nX-UID: 7\n")
}

test "wherever an export stops, and whatever follows, the next message is found or warned of" (
  between: Text,
  after_from: SenderAndDate,
  header: Header,
  has_returns: Bool,
) {
  first = first_export()
  for kept in separator.size - 1..=first.size {
    joined = "{first[..kept]}{between}From {after_from.text}\n{header.text}\n\nSmudge is lost.\n"
    box = mailbox_of([if has_returns { joined.replace("\n", "\r\n") } else { joined }]) catch _ {
      // The whole file is refused if text is joined to the date in its first line.
      expect kept < separator.size and not between.is_empty()
      continue
    }

    expect box.warnings.any(warning => warning.problem is :may_hide_another)
      or box.submissions.any(one => one.body == "Smudge is lost.")
  }
}

test "a file is refused if its first From line has no date that can be read" {
  expect mailbox_of(["{separator.trim_end()}0\n", bobs_message]) fails mbox.FormatError {}
}

test "a last line isn't lost in silence if it's taken for the start of the next From line" {
  fair = "{separator}Subject: [Events] Fair\n\nSaturday.\nFrom noon until late."
  expect warnings_of(mailbox_of([fair, bobs_message]))
    == ["message 2 ([Pets] Cat) may have another message inside it, so check the mailbox"]
}

test "ordinary uses of From get no warning, even above a line that's like a header" {
  use = each(
    "Ann",
    "bob@example.org",
    "bob@example.org on 5 May 2027 at 10:00",
    "10:00 on 5 May 2027",
    "noon Sat Jun 5 2027",
    "Monday 4 Jan 2027 10:00",
    "Mon Jan 4 09:00:00 2027",
    "Mon Jan 4 09:00:00 2027 to Tue Jan 5 09:00:00 2027",
    "my phone on Tue Jan 5 09:00:00 2027",
  )

  text = "{each("Sent ", "> ", "\u{feff}")}From {use}\n{each("Subject", "Date", "Where")}: Fair"
  expect mailbox_of([mail("[Events] Fair", text)]).warnings.is_empty()
}

test "a From line with no header below it gets no warning" {
  below = each("", "\nThanks", "\nNote: it bounced", "\n\nSubject: Cat", "\n> Subject: Cat")
  text = "It said From {each(SenderAndDate.all).text}{below}"
  expect mailbox_of([mail("[Letters] Mail", text)]).warnings.is_empty()
}
