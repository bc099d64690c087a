// Messages that are joined to another or cut short, as the whole mailbox's reader sees them.
import ./mailbox { sheet_of, warnings_of }
import ./samples { file, mail, mail_with, mailbox_of, multipart, plain, separator }

test "a message that's cut short gets a warning" {
  rest = each("\n\nFrom 10:00 on 5 May 2027\n\nUse Mill Lane\n", " until 10:")
  box = mailbox_of(["{separator}Subject: [Roads] Works\n\nHigh Street is shut{rest}"])
  expect warnings_of(box) == ["message 1 ([Roads] Works) may be cut short, so check the mailbox"]
}

// Returns a message as mutt stores it, with its length and no quoting.
fn mail_with_length(text: Str) -> Text {
  header = "Subject: [Ads] Sale\nContent-Type: multipart/mixed; boundary=b"
  "From - Mon Jan  4 09:00:00 2027\n{header}\nContent-Length: {text.size}\n\n{text}\n"
}

test "a message whose length takes in the next one gets a warning" {
  text = "--b\n\nFrom noon\n--b--\n"
  next = mail("[Pets] Cat", "Lost")
  expect mailbox_of([mail_with_length(text), next]).warnings.is_empty()

  box = mailbox_of([mail_with_length("{text}\n{next.trim_suffix("\n")}")])
  expect box.submissions.map(one => one.body) == ["From noon"]
  expect warnings_of(box)
    == ["message 1 ([Ads] Sale) may have another message inside it, so check the mailbox"]
}

test "a message with its true length needs no quoting" {
  box = mailbox_of([mail_with_length("--b\n\nFrom 10:00 on 5 May 2027\n--b--\n")])
  expect box.submissions.map(one => one.body) == ["From 10:00 on 5 May 2027"]
  expect box.warnings.is_empty()
}

test "a message whose From line isn't recognized doesn't vanish into the one before" {
  sale = mail("[Ads] Sale", "--b\n\nAt noon\n--b--", "Content-Type: multipart/mixed; boundary=b\n")
  box = mailbox_of([sale, "From root\nSubject: [Pets] Cat\n\nLost\n"])
  expect warnings_of(box)
    == ["message 1 ([Ads] Sale) may have another message inside it, so check the mailbox"]
}

const bobs_message =
  "From bob@example.org Tue Jan  5 09:00:00 2027\nSubject: [Pets] Cat\n\nSmudge is lost.\n"

const fair_hides_another =
  "message 1 ([Events] Fair) may have another message inside it, so check the mailbox"

test "a message that's joined to the last line of the one before gets a warning" {
  box = mailbox_of(["{separator}Subject: [Events] Fair\n\nSaturday at ten.", bobs_message])
  expect sheet_of(box) == ["1de8e9d6 15"]
  expect warnings_of(box) == [fair_hides_another]
}

test "a message that has a byte order mark before its From gets a warning" {
  fair = mail_with("[Events] Fair", multipart("mixed", [plain("Saturday at ten.")]))
  box = mailbox_of([fair, "\u{feff}", bobs_message])
  expect sheet_of(box) == ["1e6ee32d 3"]
  expect warnings_of(box) == [fair_hides_another]
}

test "a last line isn't lost in silence if it's taken for the start of the next From line" {
  fair = "{separator}Subject: [Events] Fair\n\nSaturday.\nFrom noon until late."
  expect warnings_of(mailbox_of([fair, bobs_message]))
    == ["message 2 ([Pets] Cat) may have another message inside it, so check the mailbox"]
}

table FromLine | text: Str {
  usual        | "From a@example.org Mon Jan  4 09:00:00 2027"
  bare         | "From root"
  no_time      | "From a@example.org Mon Jan  4 2027"
}

table Paragraph    | text: Str {
  prose            | "Come along"
  begins_with_from | "From noon until late"
  date             | "From 10:00 on 5 May 2027"
  date_and_place   | "From 10:00 on 5 May 2027\nWhere: Mill Lane"
  sign_off         | "From - the committee"
}

// A message as a careless program stores it, with no quoting.
data Unquoted { from_line: FromLine, paragraphs: List<Paragraph>, is_multipart: Bool }

fn Unquoted.text(self) -> Text { "Hello" + @paragraphs.map(one => "\n\n{one.text}").join("") }

fn Unquoted.stored(self, number: Size) -> Text {
  from_line = if number == 0 { FromLine.usual } else { @from_line }
  header = "{from_line.text}\nSubject: Item {number}\n"
  if not @is_multipart { return "{header}\n{@text()}\n\n" }
  "{header}Content-Type: multipart/mixed; boundary=b\n\n--b\n\n{@text()}\n--b--\n\n"
}

test "however the file is stored, each message arrives whole or a warning points to it" (
  sent: List<Unquoted>,
  bytes_lost: u8,
) {
  var file = ""
  for number, one in sent { file.add(one.stored(number)) }

  // A file that's cut at the end of a line can't be told from a whole one.
  cut = file.first_bytes(max(file.size - bytes_lost % 8, 0))
  box = mailbox_of([if cut.ends_with("\n") { file } else { cut }])

  // A message that wasn't found is inside the last one that was.
  var title = ""
  for number, one in sent {
    own_title = "Item {number}"
    found = box.submissions.first_where(submission => submission.title == own_title)
    if found is not none { title = own_title }
    expect found?.body == one.text() or box.warnings.any(warning => warning.subject.title == title)
  }

  is_sound = file == cut and sent.all(one => {
    one.from_line is :usual
      and one.paragraphs.all(paragraph => paragraph is :prose | :begins_with_from)
  })

  if is_sound { expect box.warnings.is_empty() }
}

// What mail programs write after "From ".
table SenderAndDate | text: Str {
  usual             | "bob@example.org Tue Jan  5 09:00:00 2027"
  thunderbird       | "- Tue Jan 05 09:00:00 2027"
  gmail             | "1787@xxx Tue Jan 05 09:00:00 +0000 2027"
  local             | "root Tue Jan  5 09:00 EST 2027"
  bounce            | "MAILER-DAEMON Tue Jan  5 09:00:00 2027 -0500"
  pipermail         | "bob at example.org  Tue Jan  5 09:00:00 2027"
  quoted            | `"Bob B"@example.org Tue Jan  5 09:00:00 2027`
  uucp              | "bob Tue Jan  5 09:00:00 2027 remote from mill"
  imap              | "bob@example.org 05-Jan-2027 09:00:00 +0000"
  header_date       | "bob@example.org Tue, 5 Jan 2027 09:00:00 +0000"
  iso               | "bob@example.org 2027-01-05T09:00:00Z"
}

table Header | text: Str {
  subject    | "Subject: [Pets] Cat"
  routed     | "X-Spam: no\nReceived: by mill\n\tfor ed\nFROM: bob@example.org"
  anonymous  | "Content-Type: text/plain"
}

// Returns an export with fields that the reader takes out, and text that's in no submission.
fn first_export() -> Text {
  parts = multipart("mixed", [plain("From noon. From Ann"), file("image/png", "fair.png")])
  mail_with("[Events] Fair", parts, "Status: RO\nX-Mozilla-Keys: \nX-UID: 7\n")
}

test "wherever an export stops, and whatever follows, the next message is found or warned of" (
  between: Text,
  after_from: SenderAndDate,
  header: Header,
  has_returns: Bool,
) {
  first = first_export()
  for kept in separator.size - 1..=first.size {
    joined = "{first[..kept]}{between}From {after_from.text}\n{header.text}\n\nSmudge is lost.\n"
    box = mailbox_of([if has_returns { joined.replace("\n", "\r\n") } else { joined }]) catch _ {
      // The whole file is refused if text is joined to the date in its first line.
      expect kept < separator.size and not between.is_empty()
      continue
    }

    expect box.warnings.any(warning => warning.problem is :may_hide_another)
      or box.submissions.any(one => one.body == "Smudge is lost.")
  }
}

test "a file is refused if its first From line has no date that can be read" {
  expect mailbox_of(["{separator.trim_end()}0\n", bobs_message]) fails mbox.FormatError {}
}

test "ordinary uses of From get no warning, even above a line that's like a header" {
  use = each(
    "Ann",
    "bob@example.org",
    "bob@example.org on 5 May 2027 at 10:00",
    "10:00 on 5 May 2027",
    "noon Sat Jun 5 2027",
    "Monday 4 Jan 2027 10:00",
    "Mon Jan 4 09:00:00 2027",
    "Mon Jan 4 09:00:00 2027 to Tue Jan 5 09:00:00 2027",
    "my phone on Tue Jan 5 09:00:00 2027",
  )

  text = "{each("Sent ", "> ", "\u{feff}")}From {use}\n{each("Subject", "Date", "Where")}: Fair"
  expect mailbox_of([mail("[Events] Fair", text)]).warnings.is_empty()
}

test "a From line with no header below it gets no warning" {
  below = each("", "\nThanks", "\nNote: it bounced", "\n\nSubject: Cat", "\n> Subject: Cat")
  text = "It said From {each(SenderAndDate.all).text}{below}"
  expect mailbox_of([mail("[Letters] Mail", text)]).warnings.is_empty()
}
