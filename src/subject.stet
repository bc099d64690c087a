// Reads the section and the title out of a message's subject.
import unicode

// Both are on one line, and neither is empty.
pub data Subject { section: Text, title: Text }

const default_section = "Other"
const default_title = "Untitled"

// Accepts "[Events] Bake sale" and "Events: Bake sale", after any "Re:" or "Fwd:".
pub fn parse(header: Str) -> Subject {
  line = one_line(header)
  rest = without_reply_marks(line)
  (section, title) = split_section(rest) else ("", rest)
  Subject {
    section: if section.is_empty() { default_section } else { section },
    title: if title.is_empty() { default_title } else { title },
  }
}

// A subject can hold any character, including line breaks and terminal escapes.
fn one_line(header: Str) -> Text {
  pieces = unicode.split_where(header, c => c.is_space() or c.is_unsafe_to_print())
  pieces.filter(piece => not piece.is_empty()).join(" ")
}

fn without_reply_marks(line: Str) -> Str {
  var rest = line
  while rest.cut(':') is (mark, some(after)) and mark.trim().lower_ascii() is "re" | "fw" | "fwd" {
    rest = after.trim()
  }

  rest
}

fn split_section(line: Str) -> (Str, Str)? {
  if line.strip_prefix("[") is some(inside) and inside.cut(']') is (section, some(title)) {
    return (section.trim(), title.trim_prefix(":").trim())
  }

  // The colon in "7:30" or "https://" doesn't end a section's name.
  for at, byte in line.bytes {
    if byte == ':' and not is_inside_time_or_link(line.bytes, at) {
      return (line[..at].trim(), line[at + 1..].trim())
    }
  }

  none
}

fn is_inside_time_or_link(line: [u8], colon: Size) -> Bool {
  (some(before), some(after)) = (line.get(colon - 1), line.get(colon + 1)) else return false
  after == '/' or (before.is_digit() and after.is_digit())
}
