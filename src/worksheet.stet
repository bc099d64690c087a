// The worksheet: each submission with its text, for the editor to read, score and edit.
part proofs/worksheet

import unicode
import ./mailbox { Mailbox, Submission }
import ./plain_text
import ./scores { Candidate, Mark, Scored, SheetError }
import ./sections { Sections }
import ./subject { Subject }
import ./words

pub fn blank_sheet(box: Mailbox) -> Text { scores.instructions + blank_items(box, box.submissions) }

// Each item has a blank line above it.
fn blank_items(box: Mailbox, submissions: [Submission]) -> Text {
  var items = ""
  for submission in submissions {
    items.add("\n@@ ? {submission.id} {box.heading(submission)}\n")
    items.add("{note_for(submission)}\n{submission.body.split('\n').map(escaped).join("\n")}\n")
  }

  items
}

fn note_for(submission: Submission) -> Text {
  note = "@@# {submission.words.with_noun("word", "words")}"
  if submission.sender is some(sender) { "{note}, from {sender}" } else { note }
}

// A sender's line can't pass for one of the worksheet's own.
fn escaped(line: Str) -> Text {
  if has_mark_after_spaces(line) { " {line}" } else { line }
}

fn unescaped(line: Str) -> Str {
  if has_mark_after_spaces(line) { line.trim_prefix(" ") } else { line }
}

// No line of a sender's text starts an item or is ignored, and each is read back as it was.
pub proof fn lines_are_read_back(line: Str) {
  claim not escaped(line).starts_with("@@") and unescaped(escaped(line)) == line
}

fn has_mark_after_spaces(line: Str) -> Bool { line.trim_start_chars(" ").starts_with("@@") }

pub fn is_worksheet(sheet: Str) -> Bool { sheet.lines().any(line => line.starts_with("@@")) }

// The id of an item that she wrote herself.
const own_id = "new"

// An item as she left it. `at` is the position of its `@@` line, counting from 0. `below` is the
// rest of its lines, as they're written, and `text` is what they say.
data Item { at: Size, mark: Mark, id: Text, heading: Text, below: [Str], text: Text }

// Whether it's her own or in the mailbox. Any other item takes no part in the draft.
fn Item.is_known(self, mailed: Map<Text, Submission>) -> Bool { @id == own_id or mailed.has(@id) }

spec fn is_wanted(item: Item, box: Mailbox) -> Bool {
  item.mark is not :skip and (item.id == "new" or box.submissions.any(one => one.id == item.id))
}

spec fn stands_for(candidate: Candidate, item: Item) -> Bool {
  item.mark == :worth(candidate.value)
    and candidate.submission.body == item.text
    and candidate.submission.words == words.words_in(item.text)
}

// The line starts an item, and has this mark and this id.
spec fn gives(line: Str, id: Str, mark: Mark) -> Bool {
  fields = unicode.words(line)
  starts_item(line)
    and fields.size >= 3
    and fields[2] == id
    and scores.is_written_as(mark, fields[1])
}

// Every submission has to be on the sheet, so that one that arrived late isn't passed over unseen.
pub fn apply(sheet: Str, box: Mailbox) -> Scored {
  claim if succeeds and mailbox.is_well_formed(box) { scores.is_well_formed(result) }

  // Each candidate is an item on the sheet, with the mark on its line and the text below that.
  claim if succeeds {
    every candidate in result.candidates {
      any item in parse(sheet.lines()) { is_wanted(item, box) and stands_for(candidate, item) }
    }
  }

  // An item is only passed over if it has skip, or if its id is neither new nor in the mailbox.
  claim if succeeds {
    every item in parse(sheet.lines()) {
      if is_wanted(item, box) {
        any candidate in result.candidates { stands_for(candidate, item) }
      }
    }
  }

  // No item with must is ignored, whatever its id.
  claim if succeeds {
    every item in parse(sheet.lines()) {
      if item.mark is :worth(:must) {
        any candidate in result.candidates { stands_for(candidate, item) }
      }
    }
  }

  // No item is a candidate twice.
  claim if succeeds {
    result.candidates.size == parse(sheet.lines()).count(item => is_wanted(item, box))
  }

  // No submission is left off the sheet.
  claim if succeeds {
    every submission in box.submissions {
      any item in parse(sheet.lines()) { item.id == submission.id }
    }
  }

  lines = sheet.lines()
  items = parse(lines)
  mailed = Map.of(box.submissions, submission => (submission.id, submission))
  known = items.filter(item => item.is_known(mailed))
  unknown = items.filter(item => not item.is_known(mailed))
  for item in items { refuse_buried_item(item, mailed.get(item.id), box) }

  // This comes before the rest, since a mistyped id also leaves its item missing.
  unknown_must = unknown.filter(item => item.mark is :worth(:must))
  if not unknown_must.is_empty() { fail SheetError.unknown_must(sorted_ids(unknown_must)) }
  (section_names, candidates) = arrange(known, mailed, box)
  refuse_unfinished(known, lines, box)
  proof wanted_items_are_known(items, known, mailed, box)
  Scored { section_names, candidates, unknown_ids: sorted_ids(unknown) }
}

fn sorted_ids(items: [Item]) -> List<Text> { items.map(item => item.id).sorted() }

fn refuse_unfinished(items: [Item], lines: [Str], box: Mailbox) {
  claim if succeeds {
    (every item in items { item.mark is not :blank }) and every submission in box.submissions {
      any item in items { item.id == submission.id }
    }
  }

  unscored: List<Text> = items.filter(item => item.mark is :blank).map(item => lines[item.at])
  ids = Set.of(items.map(item => item.id))
  missing = box.submissions.filter(submission => not ids.has(submission.id))
  if not unscored.is_empty() or not missing.is_empty() {
    fail SheetError.unfinished(unscored, blank_items(box, missing))
  }
}

// An item of hers would be lost if it were inside another, so the first line that has one is
// refused. What came in the mail is left alone, so that no sender can get her sheet refused.
fn refuse_buried_item(item: Item, original: read Submission?, box: Mailbox) {
  if has_new_item(item.heading) and item.heading != original.map(one => box.heading(one)) {
    fail SheetError.buried_item(item.at + 1)
  }

  in_note = item.below.find_where(line => is_joined_to_note(line, original))
  in_text = find_in_text(item, original?.body else "")
  if [in_note, in_text].filter_map(found => found).min() is some(offset) {
    at = item.at + 1 + offset
    fail SheetError.buried_item(at + 1)
  }
}

// Her own notes may say anything, but the printed one may have had a new item joined to it.
fn is_joined_to_note(line: Str, original: read Submission?) -> Bool {
  is_note(line)
    and original is some(submission)
    and line.strip_prefix(note_for(submission)) is some(joined)
    and has_new_item(joined)
}

// Returns the position in `item.below` of the first line of text that has a new item, and that
// isn't a line of the mail.
fn find_in_text(item: Item, mailed_text: Str) -> Size? {
  // Tidying each line by itself takes time, so the whole text is tried first.
  if not has_new_item(item.text) { return none }
  mailed_lines = Set.of(mailed_text.split('\n').filter(has_new_item))
  item.below.find_where(line => {
    text = text_of([line])
    has_new_item(text) and not mailed_lines.has(text)
  })
}

// Whether it has `@@`, a mark and `new` in a row, whatever comes before them.
fn has_new_item(text: Str) -> Bool {
  if not text.contains("@@") { return false }
  fields = unicode.words(text)
  any at in 2..fields.size {
    fields[at - 2].ends_with("@@")
      and scores.parse_mark(fields[at - 1]) is not none
      and fields[at] == own_id
  }
}

// Returns the sections' names, and a candidate for each item that has a score or must, in the
// draft's order.
fn arrange(
  items: [Item],
  mailed: Map<Text, Submission>,
  box: Mailbox,
) -> (List<Text>, List<Candidate>) {
  claim if succeeds {
    result.1.size == items.count(item => item.mark is :worth(_))
      and (every one in result.1 {
        any item in items { stands_for(one, item) }
      })
      and every item in items {
        if item.mark is :worth(_) {
          any one in result.1 { stands_for(one, item) }
        }
      }
  }

  claim if succeeds { scores.is_by_section(result.1) }
  claim if succeeds and has_plain_headings(mailed, box) {
    (every name in result.0 { not name.has('\n') })
      and every one in result.1 { not one.submission.title.has('\n') }
  }

  var sections = Sections.new(), candidates = List<Candidate>()
  for at, item in items {
    invariant every done in items[..at] {
      if done.mark is :worth(_) {
        any one in candidates { stands_for(one, done) }
      }
    }

    heading = heading_of(item, mailed.get(item.id), box)
    section = sections.place(heading.section)
    :worth(value) = item.mark else continue
    submission = Submission {
      id: item.id,
      section,
      title: heading.title,
      body: item.text,
      words: words.count(item.text),
    }

    if submission.words == 0 { fail SheetError.no_words(item.at + 1) }
    candidates.push(Candidate { submission, value })
  }

  candidates.sort_by(candidate => candidate.submission.section)
  (sections.names, candidates)
}

spec fn has_plain_headings(mailed: Map<Text, Submission>, box: Mailbox) -> Bool {
  mailbox.is_well_formed(box) and every _, one in mailed { not one.title.has('\n') }
}

// A heading that she hasn't changed isn't read again, since not every one would read back the same.
// The subject "A]B: Fair" is in the section A]B, but "[A]B] Fair" is in A.
fn heading_of(item: Item, original: read Submission?, box: Mailbox) -> Subject {
  if original is some(submission) and item.heading == box.heading(submission) {
    return Subject { section: box.section_names[submission.section], title: submission.title }
  }

  subject.parse(item.heading)
}

fn parse(lines: [Str]) -> List<Item> {
  // There's one item for each line that starts one, with that line's mark and id and the text
  // below.
  claim if succeeds {
    result.map(item => Int(item.at))
      == range_list(0, lines.size).filter(at => starts_item(lines[at]))
  }

  claim if succeeds {
    every item in result {
      item.at < lines.size
        and gives(lines[item.at], item.id, item.mark)
        and item.text == text_of(up_to_next_item(lines[item.at + 1..]))
    }
  }

  // Only her own items share an id.
  claim if succeeds {
    every later, item in result {
      item.id == "new" or every earlier in 0..later { result[earlier].id != item.id }
    }
  }

  var items = List<Item>(), ids = Set<Text>()
  for at, line in lines {
    invariant every item in items { item.id == own_id or ids.has(item.id) }

    if starts_item(line) {
      item = item_at(lines, at) else fail SheetError.bad_line(at + 1, :worksheet)
      if item.id != own_id and not ids.add(item.id) { fail SheetError.repeated_id(at + 1) }
      items.push(item)
    } else if items.is_empty() and not is_note(line) and not is_blank_or_comment(line) {
      fail SheetError.stray_text(at + 1)
    }
  }

  items
}

fn is_blank_or_comment(line: Str) -> Bool {
  text = unicode.trim(line)
  text.is_empty() or text.starts_with("#")
}

fn is_note(line: Str) -> Bool { line.starts_with("@@#") }
fn starts_item(line: Str) -> Bool { line.starts_with("@@") and not is_note(line) }

fn item_at(lines: [Str], at: Size) -> Item? {
  fields = unicode.words(lines[at])
  ["@@", written, id, ..] = fields else return none
  mark = try scores.parse_mark(written)
  heading = fields[3..].join(" ")
  if subject.one_line(heading).is_empty() { return none }
  below = up_to_next_item(lines[at + 1..])
  Item { at, mark, id, heading, below, text: text_of(below) }
}

fn up_to_next_item(lines: [Str]) -> [Str] { lines[..lines.find_where(starts_item) else lines.size] }

// A line break goes before the first line too, or `tidy` would drop a byte order mark that the
// mailed text begins with.
fn text_of(lines: [Str]) -> Text {
  plain_text.tidy("\n" + lines.filter(line => not is_note(line)).map(unescaped).join("\n"))
}
