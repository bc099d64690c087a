// Turns one part of a message into plain text, and tidies text.
import unicode
import extra/mime
import ./html_text

// Takes a part's header, and its body once that's been decoded.
pub fn of(headers: mime.Headers, decoded: Str) -> Text {
  if headers.content_type() == "text/html" { return html_text.read(decoded) }
  if not has_parameter(headers, "format", "flowed") { return decoded }
  unflow(decoded, has_parameter(headers, "delsp", "yes"))
}

fn has_parameter(headers: mime.Headers, name: Str, value: Str) -> Bool {
  headers.param_lossy("content-type", name) is some(found) and found.equals_no_case_ascii(value)
}

// Rejoins the lines that the sender's program wrapped (RFC 3676). It marks each break with a space,
// and if `deletes_space` is set, the break may be in the middle of a word.
fn unflow(text: Str, deletes_space: Bool) -> Text {
  var joined = "", open_depth: Int? = none
  for line in text.lines() {
    depth = line.skip(0, ">")
    content = line[depth..].trim_prefix(" ")
    is_signature_mark = content == "-- "
    if open_depth != depth or is_signature_mark {
      joined.add(if depth == 0 { "\n" } else { "\n{line[..depth]} " })
    }

    is_wrapped = content.ends_with(" ") and not is_signature_mark
    joined.add(if is_wrapped and deletes_space { content.trim_suffix(" ") } else { content })
    open_depth = if is_wrapped { depth } else { none }
  }

  joined
}

// Ends lines with LF, and removes control characters, spaces at the ends of lines and extra blank
// lines. The text is going to an editor in a terminal, and then into other people's mail.
pub fn tidy(text: Str) -> Text {
  var printable = ""
  for c in text.replace("\r\n", "\n").chars {
    if c == '\t' or unicode.category(c) is not :control {
      printable.push_char(c)
    } else if c.is_space() {
      printable.push('\n')
    }
  }

  var tidied = "", gap = ""
  for line in printable.lines() {
    if unicode.trim(line).is_empty() {
      if not tidied.is_empty() { gap = "\n\n" }
    } else {
      tidied.add("{gap}{line.trim_end()}")
      gap = "\n"
    }
  }

  tidied
}
