// The worksheet: each submission with its text, for the editor to read, score and edit.
import unicode
import ./body
import ./mailbox { Mailbox, Submission }
import ./scores { Candidate, Mark, Scored }
import ./subject { Subject }
import ./words

pub fn blank_sheet(box: Mailbox) -> Text { scores.instructions + blank_items(box, box.submissions) }

// Each item has a blank line above it.
fn blank_items(box: Mailbox, submissions: [Submission]) -> Text {
  var items = ""
  for submission in submissions {
    items.add("\n@@ ? {submission.id} {box.heading(submission)}\n")
    items.add("@@# {submission.words.with_noun("word", "words")}")
    if submission.sender is some(sender) { items.add(", from {sender}") }
    items.add("\n{submission.body.split('\n').map(escaped).join("\n")}\n")
  }

  items
}

// A sender's line can't pass for one of the worksheet's own.
fn escaped(line: Str) -> Text {
  if has_mark_after_spaces(line) { " {line}" } else { line }
}

fn unescaped(line: Str) -> Str {
  if has_mark_after_spaces(line) { line.trim_prefix(" ") } else { line }
}

fn has_mark_after_spaces(line: Str) -> Bool { line.trim_start_chars(" ").starts_with("@@") }

// `unscored` holds the `@@` lines that still have `?`, and `missing` the items that the sheet
// lacks.
pub type SheetError =
  | bad_line(Size)
  | repeated_id(Size)
  | stray_text(Size)
  | no_words(Size)
  | unfinished(unscored: List<Text>, missing: Text)

// The missing items themselves are left for the caller to print below this.
pub SheetError is Shown {
  fn text(self) -> Text {
    match self {
      :bad_line(number) => "line {number} should have @@, a score (a whole number from 0 to {u32.max_value()}, or skip), an id and a heading"
      :repeated_id(number) => "line {number} has an id that's already on the sheet"
      :stray_text(number) => "line {number} has text before the first item"
      :no_words(number) => "line {number} scores an item that has no words"
      :unfinished(unscored, missing) => {
        var lines = List<Text>()
        if not unscored.is_empty() { lines += ["these items need a score, or skip:"] + unscored }
        if not missing.is_empty() {
          lines.push("these items aren't on the worksheet, so paste them in:")
        }

        lines.join("\n")
      }
    }
  }
}

pub fn is_worksheet(sheet: Str) -> Bool { sheet.lines().any(line => line.starts_with("@@")) }

// The id of an item that she wrote herself.
const own_id = "new"

// An item as she left it. `at` is the position of its `@@` line, counting from 0.
data Item { at: Size, mark: Mark, id: Text, heading: Text, text: Text }

// Every submission has to be on the sheet, so that one that arrived late isn't passed over unseen.
pub fn apply(sheet: Str, box: Mailbox) -> Scored {
  lines = sheet.lines()
  items = parse(lines)
  mailed = Map.of(box.submissions, submission => (submission.id, submission))
  known = items.filter(item => item.id == own_id or mailed.has(item.id))

  var sections = Sections {}, candidates = List<Candidate>()
  for item in known {
    heading = heading_of(item, mailed.get(item.id), box)
    section = sections.place(heading.section)
    :worth(score) = item.mark else continue
    submission = Submission {
      id: candidate_id(item),
      section,
      title: heading.title,
      body: item.text,
      words: words.count(item.text),
    }

    if submission.words == 0 { fail SheetError.no_words(item.at + 1) }
    candidates.push(Candidate { submission, score })
  }

  unscored: List<Text> = known.filter(item => item.mark is :blank).map(item => lines[item.at])
  ids = Set.of(known.map(item => item.id))
  missing = box.submissions.filter(submission => not ids.has(submission.id))
  if not unscored.is_empty() or not missing.is_empty() {
    fail SheetError.unfinished(unscored, blank_items(box, missing))
  }

  candidates.sort_by(candidate => candidate.submission.section)
  unknown_ids = items.map(item => item.id).filter(id => not ids.has(id)).sorted()
  Scored { section_names: sections.names, candidates, unknown_ids }
}

// The summary tells candidates apart by their ids, so each of her own gets a different one.
fn candidate_id(item: Item) -> Text {
  if item.id == own_id { "{own_id} {item.at}" } else { item.id }
}

// A heading that she hasn't changed isn't read again, since not every one would read back the same.
// The subject "A]B: Fair" is in the section A]B, but "[A]B] Fair" is in A.
fn heading_of(item: Item, original: read Submission?, box: Mailbox) -> Subject {
  if original is some(submission) and item.heading == box.heading(submission) {
    return Subject { section: box.section_names[submission.section], title: submission.title }
  }

  subject.parse(item.heading)
}

// The sections, in the order that they're first named, and as they're spelled there.
type Sections { names: List<Text> = [], by_key: Map<Text, Size> = Map() }

// Returns the section's position in `names`.
fn Sections.place(edit self, name: Str) -> Size {
  section = @by_key.get_or_insert(unicode.name_key(name), @names.size)
  if section == @names.size { @names.push(name) }
  section
}

fn parse(lines: [Str]) -> List<Item> {
  var items = List<Item>(), ids = Set<Text>()
  for at, line in lines {
    if starts_item(line) {
      item = item_at(lines, at) else fail SheetError.bad_line(at + 1)
      if item.id != own_id and not ids.add(item.id) { fail SheetError.repeated_id(at + 1) }
      items.push(item)
    } else if items.is_empty() and not is_note(line) and not is_blank_or_comment(line) {
      fail SheetError.stray_text(at + 1)
    }
  }

  items
}

fn is_blank_or_comment(line: Str) -> Bool {
  text = unicode.trim(line)
  text.is_empty() or text.starts_with("#")
}

fn is_note(line: Str) -> Bool { line.starts_with("@@#") }
fn starts_item(line: Str) -> Bool { line.starts_with("@@") and not is_note(line) }

fn item_at(lines: [Str], at: Size) -> Item? {
  fields = unicode.words(lines[at])
  ["@@", written, id, ..] = fields else return none
  mark = try scores.parse_mark(written)
  Item { at, mark, id, heading: fields[3..].join(" "), text: text_of(lines[at + 1..]) }
}

// Reads up to the next item. A line break goes before the first line too, or `tidy` would drop a
// byte order mark that the mailed text begins with.
fn text_of(below: [Str]) -> Text {
  own = below[..below.find_where(starts_item) else below.size]
  body.tidy("\n" + own.filter(line => not is_note(line)).map(unescaped).join("\n"))
}
