import codec
import ./samples { fair_and_parking, leaf, mail, mailbox_of, mail_with, multipart, written }
import ./short_sheet

fn fair_and_choir() -> Mailbox {
  mailbox_of([
    mail(
      "[Events] Fair",
      "Saturday at ten.\n\n@@ 99 new [Ads] Buy now\n @@# hidden\n# 1 stall left",
      "From: =?utf-8?q?Zo=C3=A9?= <zoe@example.org>\n",
    ),
    mail("Council: Vote", "Passed."),
    mail("Re: [events] Choir", "Fridays at 7:30", "From: bob@example.org\n"),
  ])
}

test "each item is printed with its count, its sender and its text" {
  expect blank_sheet(fair_and_choir()) == """
    # Replace each ? with a whole number (higher is better), or with must or skip.

    @@ ? 4b11eff9 [Events] Fair
    @@# 12 words, from Zoé <zoe@example.org>
    Saturday at ten.

     @@ 99 new [Ads] Buy now
      @@# hidden
    # 1 stall left

    @@ ? 25c9bc48 [Events] Choir
    @@# 3 words, from bob@example.org
    Fridays at 7:30

    @@ ? aa415e85 [Council] Vote
    @@# 1 word
    Passed.

    """
}

test "a sender's name stays on its line, and a blank one is left out" {
  (from, note) = each(
    (
      "=?utf-8?q?Al=0A@@_9_new_Ad=1B?=\n <al@example.org>",
      ", from Al @@ 9 new Ad <al@example.org>",
    ),
    (" ", ""),
    ("=?utf-8?q?=0A?=", ""),
  )

  box = mailbox_of([mail("Council: Vote", "Passed.", "From: {from}\n")])
  expect blank_sheet(box).lines()[2..]
    == ["@@ ? aa415e85 [Council] Vote", "@@# 1 word{note}", "Passed."]
}

const fair = "1e6ee32d"
const parking = "133436e9"

// Returns a line for each candidate.
fn read_back(sheet: Str, box: Mailbox = mailbox_of(fair_and_parking())) -> List<Text> {
  scored = apply(sheet, box)
  scored.candidates.map(one => {
    Submission { section, title, body: text, words: count, .. } = one.submission
    "{written(:worth(one.value))}|{scored.section_names[section]}|{title}|{count}|{text}"
  })
}

test "a sheet is a worksheet just if a line begins with @@" {
  expect is_worksheet(each("@@", "\u{feff}@@ 1 a", "1 a\r\n@@# note"))
  expect not is_worksheet(each("", "1 a [Ads] @@ 1 b", " @@ 1 a", "# @@"))
}

test "an item's text is all that's below it but notes, tidied and counted afresh" {
  sheet = """
    \u{feff}@@# mine
      # a comment

    @@\t3  {fair} [Events] Fair
    @@# 3 words

    # 1 stall\u{1b}\u{20}
    @@# ask Ann
     @@ home


      @@# two
    \t@@ tab
    @@ SKIP {parking} [Letters] Parking
    """

  expect read_back(sheet.replace("\n", each("\n", "\r\n")))
    == ["3|Events|Fair|5|# 1 stall\n@@ home\n\n @@# two\n\t@@ tab"]
}

test "a changed heading is read as a subject is" {
  (heading, read_as) = each(
    ("[Fairs] Spring fair", "Fairs|Spring fair"),
    ("Re: Fairs:  Spring\u{1b}fair", "Fairs|Spring fair"),
    ("Fair at 7:30", "Other|Fair at 7:30"),
    ("Re:", "Other|Untitled"),
  )

  expect read_back("@@ 1 {fair} {heading}\nCome\n@@ skip {parking} [Letters] Parking")
    == ["1|{read_as}|1|Come"]
}

test "a heading that's only spaced differently keeps its section and title" {
  box = mailbox_of([mail("A]B: Fair", "Come")])
  heading = each("[A]B] Fair", " [A]B]\tFair  ")
  expect read_back("@@ 1 {box.submissions[0].id} {heading}\nCome", box) == ["1|A]B|Fair|1|Come"]
}

test "an item that isn't in the mailbox is reported, and otherwise ignored" {
  gone = each("@@ 9 00 [LETTERS] Gone\nText", "@@ 9 00 [LETTERS] No words", "@@ ? 00 [LETTERS] A")
  sheet = "{gone}\n@@ 1 {fair} [Events] Fair\nCome\n@@ 2 {parking} [Letters] Parking\nMore"
  expect read_back(sheet) == ["1|Events|Fair|1|Come", "2|Letters|Parking|1|More"]
  expect apply(sheet, mailbox_of(fair_and_parking())).unknown_ids == ["00"]
}

test "must on ids that aren't in the mailbox is refused, ahead of items that are unfinished" {
  gone = "@@ Must NEW Mine\nText\n@@ 9 01 Gone\n@@ must 00 No words\n@@ must new Mine\nText"
  rest = each("@@ must {fair} A\nCome\n@@ skip {parking} B", "@@ ? {fair} A", "@@ 1 {fair} A")
  expect read_back("{gone}\n{rest}") fails SheetError.unknown_must(["00", "NEW"])
}

test "a bad @@ line is refused" {
  line = each(
    "@@",
    "@@ 5",
    "@@5 {parking} A",
    "@@@ 5 {parking} A",
    "@@ -1 {parking} A",
    "@@ 4294967296 {parking} A",
    "@@ {parking} [Letters] Parking",
    "@@ # a note",
  )

  expect read_back("@@ 1 {fair} A\nCome\n{line}\nMore") fails SheetError.bad_line(3, :worksheet)
}

test "a @@ line with no heading is refused, whatever its mark and id" {
  mark = each("5", "must", "skip", "?")
  id = each(parking, "new", "00")
  unseen = each("", " \t\u{a0}", " \u{200b}")
  expect read_back("@@ 1 {fair} A\nCome\n@@ {mark} {id}{unseen}\nMore") fails SheetError.bad_line(
    3,
    :worksheet,
  )
}

test "an id can't be repeated, even if it's skipped or isn't in the mailbox" {
  id = each(fair, "00")
  expect read_back("@@ 1 {id} A\nCome\n@@ skip {id} B") fails SheetError.repeated_id(3)
}

test "text before the first item is refused" {
  line = each("Hello", "5 {parking}", " @@ 5 {parking} A")
  expect read_back("# mine\n\n{line}\n@@ 1 {fair} A\nCome") fails SheetError.stray_text(3)
}

test "a new item inside another's text is refused, whatever the marks and the other's id" {
  item = "@@ {each("1", "skip", "?")} {each(fair, "new", "00")} A"
  buried =
    "{each(" ", "\u{200b}", "Come.", " @@ x @")}@@\t{each("0", "MUST", "Skip", "?")}\u{a0}new"
  expect read_back("{item}\nCome\n{buried}{each("", " B")}") fails SheetError.buried_item(3)
}

test "a new item is refused if control characters are all that hide it" {
  expect read_back("@@ 1 {fair} A\nCome\n@\u{0}@ must\u{1b} new B") fails SheetError.buried_item(3)
}

test "a line that lacks @@, a mark or new stays text, and her own notes may say anything" {
  line =
    each(" @@ 5 news", " @@5 new", " @@ high new", " @ 5 new", " @@ 5 NEW", "@@# @@ must new B")
  expect read_back("@@ 1 {fair} A\nCome\n{line}\n@@ skip {parking} B").size == 1
}

test "a line that's like a new item is only text if it's in that item's own mail" {
  box = mailbox_of([mail("[Ads] Offer", "See @@ 9 new prices."), mail("[Events] Fair", "Come")])
  sheet = blank_sheet(box).replace("@@ ?", "@@ 1")
  expect read_back(sheet.replace("\n", " \r\n"), box).size == 2
  expect read_back(sheet.replace("prices", "rates"), box) fails SheetError.buried_item(5)
  expect read_back("{sheet}See @@ 9 new prices.", box) fails SheetError.buried_item(10)
}

test "an item that has a score or must has to have words" {
  expect read_back(
    "\n@@ {each("0", "must")} {fair} A\n{each("", "...\n", "@@# 3 words\n")}@@ skip {parking} B"
  ) fails SheetError.no_words(2)
}

test "an item that has ? is listed by its line, and one that's missing is given whole" {
  expect read_back("@@ ?  {fair} [Fairs] Mine\n") fails SheetError.unfinished(
    ["@@ ?  {fair} [Fairs] Mine"],
    "\n@@ ? {parking} [Letters] Parking\n@@# 5 words\nWe need more of it.\n",
  )
}

test "her own items need a score and words, as any other does" {
  skipped = "@@ skip {fair} A\n@@ skip {parking} B\n@@ skip new C\n"
  expect read_back(skipped).is_empty()
  expect read_back("{skipped}@@ 1 new D") fails SheetError.no_words(4)
  expect read_back("{skipped}@@ ? new D\nMine") fails SheetError.unfinished(["@@ ? new D"], "")
}

// What a sender could write that a worksheet or a subject gives a meaning to, or that tidying
// changes.
table Piece      | text: Str {
  word           | "cat"
  capitals       | "CAT"
  mark           | "@@"
  item           | "\n@@ 9 new [Ads] Buy"
  buried_item    | "@@ must new "
  note           | "\n@@#"
  comment        | "\n#"
  space          | " "
  tab            | "\t"
  no_break_space | "\u{a0}"
  line_break     | "\n"
  return_key     | "\r"
  next_line      | "\u{85}"
  line_separator | "\u{2028}"
  order_mark     | "\u{feff}"
  joiner         | "\u{200d}"
  direction_mark | "\u{200f}"
  escape         | "\u{1b}"
  open           | "["
  close          | "]"
  colon          | ":"
  reply          | "Re:"
  forward        | "[Fwd"
}

fn joined(pieces: [Piece]) -> Text { pieces.map(piece => piece.text).join("") }

// Encoding lets a header or a part hold anything.
fn encoded_part(text: Str) -> Text {
  leaf("text/plain", codec.base64(text), "; charset=utf-8\nContent-Transfer-Encoding: base64")
}

fn encoded(text: Str) -> Text { "=?utf-8?b?{codec.base64(text)}?=" }

// A value of none stands for skip.
data Sent {
  sender: List<Piece>,
  subject: List<Piece>,
  text: List<Piece>,
  second_part: Text,
  value: scores.Value?,
}

fn Sent.stored(self) -> Text {
  content = multipart("mixed", [encoded_part(joined(@text)), encoded_part(@second_part)])
  mail_with(encoded(joined(@subject)), content, "From: {encoded(joined(@sender))}\n")
}

fn Sent.mark(self) -> Mark {
  if @value is some(value) { :worth(value) } else { :skip }
}

// Scores both kinds of sheet alike. A draft is made from what's compared here, and the budget.
fn expect_same_as_short_sheet(box: Mailbox, marks: [Text]) {
  var short = "", sheet = blank_sheet(box)
  for at, submission in box.submissions {
    short.add("{marks[at]} {submission.id}\n")
    sheet = sheet.replace("\n@@ ? {submission.id}", "\n@@ {marks[at]} {submission.id}")
  }

  var expected = short_sheet.apply(short, box)
  for edit candidate in expected.candidates { candidate.submission.sender = none }
  expect apply(sheet, box) == expected
}

test "a worksheet that's only scored reads as the short sheet does, whatever was sent" (
  sent: List<Sent>,
) {
  box = mailbox_of(sent.map(one => one.stored()))
  expect_same_as_short_sheet(box, sent.map(one => written(one.mark())))
}

test "a heading or a text that would change if it were read as mail again comes back the same" {
  header = each("A]B: Fair", "Events: :Fair", "[A: Fair]", "Re: [Fwd: A] B", "[Re] Re: Fair", "")
  text = each("\n\u{feff}Come", "\n\u{feff}\n\nCome", "\n\u{feff}@@ 1 new A", "  @@ Come\n@@")
  box = mailbox_of([mail(header, text, "Content-Type: text/plain; charset=utf-8\n")])
  expect box.submissions.size == 1
  expect_same_as_short_sheet(box, ["1"])
}

test "wherever she adds a must item, it's a candidate or the sheet is refused at its line" (
  sent: List<Sent>,
  place: u8,
  before: Text,
  is_joined: Bool,
) {
  box = mailbox_of([mail("[Events] Fair", "Come")] + sent.map(one => one.stored()))
  printed = blank_sheet(box).replace("\n@@ ? ", "\n@@ {each("skip", "1")} ")
  lines = printed.lines()

  // She adds it to any line from the first item's on, or below it.
  end = 3 + Int(place) % (lines.size - 2)
  gap = "{if is_joined { "" } else { "\n" }}{before.replace("\n", "").replace("@", "")}"
  above = lines[..end].join("\n") + gap
  sheet = "{above}@@ must new [Council] Correction\nThe vote\n{lines[end..].join("\n")}"
  scored = apply(sheet, box) catch e {
    // If it starts its line, it takes over the text below, which may be refused in its new place.
    number = above.count("\n") + 1
    if above.ends_with("\n") {
      expect e is :no_words(_) or e is :buried_item(later) and later > number + 1
    } else {
      expect e == :buried_item(number)
    }

    return
  }

  expect scored.candidates.any(one => one.value is :must and one.submission.title == "Correction")
}
