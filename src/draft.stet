// The draft's layout, and how it's recounted after editing.
part proofs/draft

import ./mailbox { Submission }
import ./words { words_in }

const section_mark = "==="
const title_mark = "---"
const spaces = ascii_set(" \t\n\r\u{c}")

// The words on all the lines that aren't headings.
pub spec fn counted_words(text: [u8]) -> Int { text.parts('\n').sum(line => line_words(line)) }

spec fn line_words(line: [u8]) -> Int {
  if looks_like_heading(line) { 0 } else { words_in(line) }
}

spec fn looks_like_heading(line: [u8]) -> Bool {
  (line.starts_with("=== ") and trimmed(line).ends_with(" ==="))
    or (line.starts_with("--- ") and trimmed(line).ends_with(" ---"))
}

spec fn trimmed(line: [u8]) -> [u8] { line.trim_end_chars(spaces) }

pub spec fn body_words(submissions: [Submission]) -> Int {
  submissions.sum(submission => words_in(submission.body))
}

// The submissions have to be grouped by section.
pub fn compose(section_names: [Text], submissions: [Submission]) -> Text {
  proved require every name in section_names { not name.has('\n') }
  proved require every submission in submissions { not submission.title.has('\n') }

  // An untouched draft has exactly the words of its items.
  claim counted_words(result) == body_words(submissions)
  claim not result.starts_with("\u{feff}")

  var blocks = List<Text>()
  groups = submissions.chunks_by(submission => submission.section)
  for done, group in groups {
    invariant blocks.sum(block => counted_words(block))
      == groups[..done].sum(one => body_words(one))
    invariant blocks.is_empty() or blocks[0].starts_with("=")

    spec earlier_words = blocks.sum(block => counted_words(block))
    blocks.push(heading(section_mark, section_names[group[0].section]))
    for at, submission in group {
      invariant blocks.sum(block => counted_words(block)) == earlier_words + body_words(group[..at])
      invariant blocks.size > 0 and blocks[0].starts_with("=")

      blocks.push(heading(title_mark, submission.title))
      blocks.push(body_block(submission.body))
    }
  }

  proof words_by_group(submissions)
  proof joined_blocks(blocks.map(block => block.bytes))
  blocks.join("\n\n") + "\n"
}

// Headings are free, since the budget was spent on bodies alone when the items were chosen.
pub fn count_words(text: Str) -> Size {
  claim if not text.starts_with("\u{feff}") { result == counted_words(text) }

  proof lines_agree(text)
  text.lines().sum(line => if is_heading(line) { 0 } else { words.count(line) })
}

fn heading(mark: Str, name: Str) -> Text {
  claim if (mark == "===" or mark == "---") and not name.has('\n') { counted_words(result) == 0 }

  "{mark} {name} {mark}"
}

// A heading has its mark at both ends, so text that gets joined to one by accident is counted.
fn is_heading(line: Str) -> Bool {
  claim result == looks_like_heading(line)

  [section_mark, title_mark].any(mark => {
    line.starts_with("{mark} ") and line.trim_end().ends_with(" {mark}")
  })
}

fn body_block(body: Str) -> Text {
  claim counted_words(result) == words_in(body)

  lines = body.split('\n').map(body_line)
  proof joined_lines(lines.map(line => line.bytes))
  proof words_by_line(body)
  lines.join("\n")
}

// A sender's line that looks like a heading is indented, so that its words still count.
fn body_line(line: Str) -> Text {
  claim line_words(result) == words_in(line) and result.has('\n') == line.has('\n')

  proof words.gap_separates([], ' ', line)
  if is_heading(line) { " {line}" } else { line }
}
