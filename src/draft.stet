// The draft's layout, and how it's recounted after editing.
part proofs/draft

import ./mailbox { Submission }
import ./words { words_in }

const section_mark = "==="
const title_mark = "---"
const spaces = ascii_set(" \t\n\r\u{c}")

// The words on all the lines that aren't headings.
pub spec fn counted_words(text: [u8]) -> Int { text.parts('\n').sum(line => line_words(line)) }

spec fn line_words(line: [u8]) -> Int {
  if looks_like_heading(line) { 0 } else { words_in(line) }
}

spec fn looks_like_heading(line: [u8]) -> Bool {
  (line.starts_with("=== ") and trimmed(line).ends_with(" ==="))
    or (line.starts_with("--- ") and trimmed(line).ends_with(" ---"))
}

spec fn trimmed(line: [u8]) -> [u8] { line.trim_end_chars(spaces) }

// The text has a heading for each submission's section, and its title with its body below.
pub spec fn shows(text: [u8], section_names: [Text], submissions: [Submission]) -> Bool {
  every submission in submissions {
    section_names.get(submission.section) is some(name)
      and text.contains(section_heading(name))
      and text.contains(item_text(submission))
  }
}

spec fn section_heading(name: Str) -> [u8] { "=== ".bytes + name + " ===" }

spec fn item_text(submission: Submission) -> [u8] {
  "--- ".bytes + submission.title + " ---\n\n" + indented(submission.body)
}

spec fn indented(body: [u8]) -> [u8] {
  body.parts('\n')
    .map(line => if looks_like_heading(line) { [' '] + line } else { line })
    .join("\n")
}

// The submissions have to be grouped by section.
pub fn compose(section_names: [Text], submissions: [Submission]) -> Text {
  proved require every name in section_names { not name.has('\n') }
  proved require every submission in submissions {
    submission.words == words_in(submission.body) and not submission.title.has('\n')
  }

  claim shows(result, section_names, submissions)

  // An untouched draft has exactly the words of its items.
  claim counted_words(result) == submissions.sum(submission => submission.words)
  claim not result.starts_with("\u{feff}")

  groups = submissions.chunks_by(submission => submission.section)
  blocks = groups.flat_map(group => section_blocks(section_names[group[0].section], group))
  proof words_by_group(submissions)
  prove body_words(submissions) == submissions.sum(submission => submission.words)
  prove blocks.sum(block => counted_words(block)) == groups.sum(group => body_words(group))
  prove every group in groups { has_blocks(blocks, section_names, group) }
  proof blocks_by_group(blocks, section_names, submissions)
  prove blocks.is_empty() or blocks[0].starts_with("=")
  proof joined_blocks(blocks.map(block => block.bytes))
  blocks.join("\n\n") + "\n"
}

fn section_blocks(name: Str, group: [Submission]) -> List<Text> {
  claim result.size > 0 and result[0] == section_heading(name)
  claim every submission in group {
    any block in result { block.bytes == item_text(submission) }
  }

  claim if not name.has('\n') and every submission in group { not submission.title.has('\n') } {
    result.sum(block => counted_words(block)) == body_words(group)
  }

  [heading(section_mark, name)] + group.map(item_block)
}

// Headings are free, since the budget was spent on bodies alone when the items were chosen.
pub fn count_words(text: Str) -> Size {
  spec content = text.trim_prefix("\u{feff}")
  claim result == counted_words(content)

  proof lines_agree(content)
  text.lines().sum(line => if is_heading(line) { 0 } else { words.count(line) })
}

fn heading(mark: Str, name: Str) -> Text {
  claim if (mark == "===" or mark == "---") and not name.has('\n') { counted_words(result) == 0 }

  "{mark} {name} {mark}"
}

// A heading has its mark at both ends, so text that gets joined to one by accident is counted.
fn is_heading(line: Str) -> Bool {
  claim result == looks_like_heading(line)

  [section_mark, title_mark].any(mark => {
    line.starts_with("{mark} ") and line.trim_end().ends_with(" {mark}")
  })
}

fn item_block(submission: Submission) -> Text {
  claim result == item_text(submission)
  claim if not submission.title.has('\n') { counted_words(result) == words_in(submission.body) }

  title = heading(title_mark, submission.title)
  body = body_block(submission.body)
  proof line_break_separates(title, [])
  prove counted_words([]) == 0
  "{title}\n\n{body}"
}

fn body_block(body: Str) -> Text {
  claim result == indented(body)
  claim counted_words(result) == words_in(body)

  lines = body.split('\n').map(body_line)
  proof joined_lines(lines.map(line => line.bytes))
  proof words_by_line(body)
  prove lines.sum(line => line_words(line)) == body.bytes.parts('\n').sum(line => words_in(line))
  lines.join("\n")
}

// A sender's line that looks like a heading is indented, so that its words still count.
fn body_line(line: Str) -> Text {
  claim line_words(result) == words_in(line) and result.has('\n') == line.has('\n')

  // The space adds no word.
  proof words.gap_separates([], ' ', line)
  if is_heading(line) { " {line}" } else { line }
}
