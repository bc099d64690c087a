// Reads the section and the title out of a message's subject.

// Both are on one line, and neither is blank.
pub data Subject { section: Text, title: Text }

const default_section = "Other"
const default_title = "Untitled"

// Accepts "[Events] Bake sale" and "Events: Bake sale", after any "Re:" or "Fwd:".
pub fn parse(header: Str) -> Subject {
  claim not result.section.has('\n') and not result.title.has('\n')

  line = one_line(header)
  rest = without_reply_marks(line)
  (section, title) = split_section(rest) else ("", rest)
  Subject {
    section: if section.is_blank() { default_section } else { section },
    title: if title.is_blank() { default_title } else { title },
  }
}

// A header can hold any character, including line breaks and terminal escapes.
pub fn one_line(header: Str) -> Text {
  claim not result.has('\n')

  var line = "", needs_space = false
  for c in header.chars {
    if c.is_space() or c.is_unsafe_to_print() {
      needs_space = not line.is_empty()
    } else if not is_unseen(c) {
      if needs_space { line.push(' ') }
      line.push_char(c)
      needs_space = false
    }
  }

  line
}

// These come along with pasted text. Joiners aren't among them, since emoji and some scripts need
// those.
fn is_unseen(c: Char) -> Bool { c is '\u{ad}' | '\u{200b}' | '\u{2060}' | '\u{feff}' }

// Some programs count their replies, as in "Re[2]:", and some put a whole forward in brackets.
fn without_reply_marks(line: Str) -> Str {
  claim line.has('\n') or not result.has('\n')

  var rest = line
  while rest.cut(':') is (mark, some(after)) {
    if is_reply_mark(mark) {
      rest = after.trim()
    } else if mark.equals_no_case_ascii("[fwd") and after.strip_suffix("]") is some(inside) {
      rest = inside.trim()
    } else {
      break
    }
  }

  rest
}

fn is_reply_mark(mark: Str) -> Bool {
  (word, count) = mark.trim().cut('[')
  if count is some(rest) and rest.strip_suffix("]")?.parse_digits(10) is none { return false }
  word.trim().lower_ascii() is "re" | "fw" | "fwd"
}

fn split_section(line: Str) -> (Str, Str)? {
  claim if result is some((section, title)) and not line.has('\n') {
    not section.has('\n') and not title.has('\n')
  }

  if line.strip_prefix("[") is some(inside) and inside.cut(']') is (section, some(title)) {
    return (section.trim(), title.trim_prefix(":").trim())
  }

  // The colon in "7:30" or "https://" doesn't end a section's name.
  for at, byte in line.bytes {
    if byte == ':' and not is_inside_time_or_link(line.bytes, at) {
      return (line[..at].trim(), line[at + 1..].trim())
    }
  }

  none
}

fn is_inside_time_or_link(line: [u8], colon: Size) -> Bool {
  (some(before), some(after)) = (line.get(colon - 1), line.get(colon + 1)) else return false
  after == '/' or (before.is_digit() and after.is_digit())
}
