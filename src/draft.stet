// The draft's layout, and how it's recounted after editing.
part proofs/draft

import ./mailbox { Submission }
import ./words { words_in }

const section_mark = "==="
const title_mark = "---"
const spaces = ascii_set(" \t\n\r\u{c}")

// The words on all the lines that aren't headings.
pub spec fn counted_words(text: [u8]) -> Int { text.parts('\n').sum(line => line_words(line)) }

spec fn line_words(line: [u8]) -> Int {
  if looks_like_heading(line) { 0 } else { words_in(line) }
}

spec fn looks_like_heading(line: [u8]) -> Bool {
  opaque

  ((line.starts_with("=== ") and trimmed(line).ends_with(" ==="))
      or (line.starts_with("--- ") and trimmed(line).ends_with(" ---")))
    and not has_mark(between_marks(trimmed(line)))
}

spec fn between_marks(line: [u8]) -> [u8] {
  if line.size < 8 { [] } else { line[4..line.size - 4] }
}

spec fn has_mark(text: [u8]) -> Bool { text.contains("===") or text.contains("---") }

spec fn could_begin_heading(line: [u8]) -> Bool {
  line == "===" or line == "---" or line.starts_with("=== ") or line.starts_with("--- ")
}

spec fn trimmed(line: [u8]) -> [u8] { line.trim_end_chars(spaces) }

// The text has a heading for each submission's section, and its title with its body below.
pub spec fn shows(text: [u8], section_names: [Text], submissions: [Submission]) -> Bool {
  every submission in submissions {
    section_names.get(submission.section) is some(name)
      and text.contains(section_heading(name))
      and text.contains(item_text(submission))
  }
}

spec fn section_heading(name: Str) -> [u8] { "=== ".bytes + label(name) + " ===" }

spec fn item_text(submission: Submission) -> [u8] {
  "--- ".bytes + label(submission.title) + " ---\n\n" + indented(submission.body)
}

spec fn indented(body: [u8]) -> [u8] {
  body.parts('\n')
    .map(line => if could_begin_heading(line) { [' '] + line } else { line })
    .join("\n")
}

// The submissions have to be grouped by section.
pub fn compose(section_names: [Text], submissions: [Submission]) -> Text {
  proved require every name in section_names { not name.has('\n') }
  proved require every submission in submissions {
    submission.words == words_in(submission.body) and not submission.title.has('\n')
  }

  claim shows(result, section_names, submissions)

  // An untouched draft has exactly the words of its items.
  claim counted_words(result) == submissions.sum(submission => submission.words)
  claim not result.starts_with("\u{feff}")

  groups = submissions.chunks_by(submission => submission.section)
  blocks = groups.flat_map(group => section_blocks(section_names[group[0].section], group))
  proof words_by_group(submissions)
  prove blocks.sum(block => counted_words(block)) == groups.sum(group => body_words(group))
  proof blocks_by_group(blocks, section_names, submissions)
  prove blocks.is_empty() or blocks[0].starts_with("=")
  proof joined_blocks(blocks.map(block => block.bytes))
  blocks.join("\n\n") + "\n"
}

fn section_blocks(name: Str, group: [Submission]) -> List<Text> {
  claim result.size > 0 and result[0] == section_heading(name)
  claim every submission in group {
    any block in result { block.bytes == item_text(submission) }
  }

  claim if not name.has('\n') and every submission in group { not submission.title.has('\n') } {
    result.sum(block => counted_words(block)) == body_words(group)
  }

  [heading(section_mark, name)] + group.map(item_block)
}

// Headings are free, since the budget was spent on bodies alone when the items were chosen.
pub fn count_words(text: Str) -> Size {
  spec content = text.trim_prefix("\u{feff}")
  claim result == counted_words(content)

  lines = text.lines()
  proof lines_agree(content)
  prove lines.map(line => line.bytes) == content.bytes.line_list()
  prove lines.sum(line => line_words(line)) == counted_words(content)
  prove lines.sum(line => count_line(line)) == lines.sum(line => line_words(line))
  lines.sum(line => count_line(line))
}

fn count_line(line: Str) -> Size {
  claim result == line_words(line)

  if is_heading(line) { 0 } else { words.count(line) }
}

fn heading(mark: Str, name: Str) -> Text {
  claim if (mark == "===" or mark == "---") and not name.has('\n') { counted_words(result) == 0 }

  "{mark} {label(name)} {mark}"
}

// Shortens each run of - or = that would be taken for a mark.
fn label(name: Str) -> Text {
  claim not has_mark(result)
  claim name.has('\n') or not result.has('\n')
  claim has_mark(name) or result == name

  if not name.contains(section_mark) and not name.contains(title_mark) { return name }

  var shown = ""
  for c in name.chars {
    invariant name.has('\n') or not (shown.has('\n') or _rest.has('\n'))

    if (c == '-' and shown.ends_with("--")) or (c == '=' and shown.ends_with("==")) { continue }
    shown.push_char(c)
  }

  shown
}

// A heading has its mark at both ends and none between, so text that gets joined to one is counted.
fn is_heading(line: Str) -> Bool {
  claim result == looks_like_heading(line)

  text = line.trim_end()
  name = text.bytes.slice(4, text.size - 4) else []
  [section_mark, title_mark].any(mark => line.starts_with("{mark} ") and text.ends_with(" {mark}"))
    and not name.contains(section_mark)
    and not name.contains(title_mark)
}

fn item_block(submission: Submission) -> Text {
  claim result == item_text(submission)
  claim if not submission.title.has('\n') { counted_words(result) == words_in(submission.body) }

  title = heading(title_mark, submission.title)
  body = body_block(submission.body)
  proof line_break_separates(title, [])
  "{title}\n\n{body}"
}

fn body_block(body: Str) -> Text {
  claim result == indented(body)
  claim counted_words(result) == words_in(body)

  lines = body.split('\n').map(body_line)
  proof joined_lines(lines.map(line => line.bytes))
  proof words_by_line(body)
  prove lines.sum(line => line_words(line)) == body.bytes.parts('\n').sum(line => words_in(line))
  lines.join("\n")
}

// A sender's line that begins like a heading is indented, so that its words still count, even if
// more is joined to it.
fn body_line(line: Str) -> Text {
  claim result == if could_begin_heading(line) { [' '] + line } else { line }
  claim line_words(result) == words_in(line) and result.has('\n') == line.has('\n')

  // The space adds no word.
  proof words.gap_separates([], ' ', line)
  if line.cut(' ').0 is "===" | "---" { " {line}" } else { line }
}
