import ./samples { mail, mailbox_of }

pub fn warnings_of(box: Mailbox) -> List<Text> { box.warnings.map(warning => "{warning}") }

pub fn sheet_of(box: Mailbox) -> List<Text> { box.submissions.map(one => "{one.id} {one.words}") }

test "submissions are counted, and grouped by section whatever its case" {
  box = mailbox_of([
    mail("[Events] Fair", "From noon, all-day fun"),
    mail("=?utf-8?Q?Caf=C3=A9?=: Opening", "Free tea"),
    mail("EVENTS: Choir", "Sing at 7:30"),
  ])

  expect box.section_names == ["Events", "Café"]
  expect box.submissions.map(one => "{one.section} {one.title} {one.words} {one.body}")
    == ["0 Fair 4 From noon, all-day fun", "0 Choir 3 Sing at 7:30", "1 Opening 2 Free tea"]

  expect box.warnings.is_empty()
}

test "a section's name matches in any case, beyond ASCII too" {
  box = mailbox_of([
    mail("=?utf-8?q?=5B=C3=89v=C3=A9nements=5D?= Fair", "Saturday at ten"),
    mail("[Council] Vote", "Passed 5-2"),
    mail("=?utf-8?q?=5B=C3=89V=C3=89NEMENTS=5D?= Choir", "Fridays at 7:30"),
  ])

  expect box.submissions.map(
    one => "{one.id} {one.words} [{box.section_names[one.section]}] {one.title}"
  )
    == [
      "1bc0f96c 3 [Événements] Fair",
      "cea67f5c 3 [Événements] Choir",
      "ae54ec71 2 [Council] Vote",
    ]
}

// Each name is written out in both cases, so that no library decides what matches.
table Name   | lower: Str   | upper: Str {
  accented   | "événements" | "ÉVÉNEMENTS"
  unaccented | "evenements" | "EVENEMENTS"
  greek      | "νέα"        | "ΝΈΑ"
  russian    | "новости"    | "НОВОСТИ"
}

// Each bit of `capitals` gives the case of one letter.
data Spelling { name: Name, capitals: u16 }

fn Spelling.text(self) -> Text {
  upper = @name.upper.char_list()
  var text = ""
  for at, c in @name.lower.char_list() {
    text.push_char(if ((@capitals >> at) & 1) == 1 { upper[at] } else { c })
  }

  text
}

test "two items share a section just if its name differs only in case" (a: Spelling, b: Spelling) {
  box = mailbox_of([mail("[{a.text()}] Fair", "Come along"), mail("[{b.text()}] Choir", "Sing")])
  expect box.section_names == if a.name == b.name { [a.text()] } else { [a.text(), b.text()] }
}

test "an id doesn't depend on the other mail, or on being read" {
  alone = mailbox_of([mail("[Events] Fair", "Come along")])
  later =
    mailbox_of([mail("[Pets] Cat", "Lost"), mail("[Events] Fair", "Come along", "Status: RO\n")])
  expect alone.submissions[0].id == later.submissions[1].id
  expect later.submissions[0].id != later.submissions[1].id
}

test "submissions whose digests begin alike still have different ids" {
  [first, second] = mailbox_of([
    mail("[Events] Fair", "19393"),
    mail("[Events] Fair", "87480"),
  ]).submissions else panic("both are kept")
  expect first.id.first_bytes(short_id_size) == second.id.first_bytes(short_id_size)
  expect first.id != second.id
}

test "an empty file is an empty mailbox, and another kind of file is refused" {
  expect mailbox_of([]) == Mailbox {}
  expect mailbox_of(["Dear editor,\n"]) fails mbox.FormatError {}
}

test "every message that's left out or damaged gets a warning" {
  box = mailbox_of([
    mail("[Events] Fair", "Come along"),
    mail("Fwd: events: Fair", "Come along"),
    mail("[Pets] Photo", " - "),
    mail("[Ads] Pills", "Buy now", "X-Status: D\n"),
    mail("[Events] Cut", "--b\n\nHalf of", "Content-Type: multipart/mixed; boundary=b\n"),
  ])

  expect box.section_names == ["Events"]
  expect box.submissions.map(one => one.body) == ["Come along", "Half of"]
  expect warnings_of(box) == [
    "message 2 ([events] Fair) is left out: it repeats message 1",
    "message 3 ([Pets] Photo) is left out: it has no text",
    "message 4 ([Ads] Pills) is left out: it's marked as deleted",
    "message 5 ([Events] Cut) is damaged, so check its text",
  ]
}

test "mail that's read from its HTML gets a warning, since some of its meaning may be lost" {
  page = `Book <a href="https://example.org">here</a> by 7<sup>30</sup>`
  box = mailbox_of([mail("[Events] Fair", page, "Content-Type: text/html\n")])
  expect box.submissions.size == 1
  expect warnings_of(box) == ["message 1 ([Events] Fair) is read from its HTML, so check its text"]
}

test "only the first message can be the mail program's own data, and it gets a warning" {
  field = "X-IMAP: 1 2\n"
  box = mailbox_of([mail("Don't delete", "Data", field), mail("[Pets] Cat", "Lost", field)])
  expect box.submissions.map(one => one.title) == ["Cat"]
  expect warnings_of(box)
    == ["message 1 ([Other] Don't delete) is left out: it's the mail program's own data"]
}

// There are few of each, so that messages often share a section or repeat one another.
table Section | written: Str    | key: Str {
  events      | "[Events] "     | "events"
  shouted     | "Fwd: EVENTS: " | "events"
  pets        | "Pets: "        | "pets"
  missing     | ""              | "other"
}

table Content      | text: Str                        | words: Size {
  short            | "Come along"                     | 2
  like_a_separator | "Fair\nFrom 10:00 on 5 May 2027" | 7
  dash             | "-"                              | 0
}

pub table Extra | header: Str {
  nothing       | ""
  deleted       | "X-Status: D\n"
  folder_data   | "X-IMAP: 1 2\n"
}

data Sent { section: Section, has_title: Bool, content: Content, extra: Extra }

test "each message is a submission, or else has a warning that says why not" (sent: List<Sent>) {
  box = mailbox_of(sent.map(one => {
    title = if one.has_title { "Fair" } else { "" }
    mail("{one.section.written}{title}", one.content.text, one.extra.header)
  }))

  var kept = List<(Text, Size)>(), left_out = List<(Size, Problem)>(), sections = List<Text>()
  for at, one in sent {
    title = if one.has_title { "Fair" } else { "Untitled" }
    line = "{one.section.key}|{title}|{one.content.text}|{one.content.words}"
    if at == 0 and one.extra is :folder_data {
      left_out.push((at + 1, :left_out(:folder_data)))
    } else if one.extra is :deleted {
      left_out.push((at + 1, :left_out(:deleted)))
    } else if one.content.words == 0 {
      left_out.push((at + 1, :left_out(:no_text)))
    } else if kept.first_where(earlier => earlier.0 == line) is some(earlier) {
      left_out.push((at + 1, :left_out(:repeats(earlier.1))))
    } else {
      kept.push((line, at + 1))
      sections.push_unique(one.section.key)
    }
  }

  lines = kept.map(one => one.0)
  expect box.submissions.map(one => {
    "{box.section_names[one.section].lower_ascii()}|{one.title}|{one.body}|{one.words}"
  }) == sections.flat_map(name => lines.filter(line => line.starts_with(name)))

  expect box.warnings.map(warning => (warning.message, warning.problem)) == left_out
  expect Set.of(box.submissions.map(one => one.id)).size == kept.size
}
