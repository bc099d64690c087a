// Pulls the plain text out of a message, whatever its parts, encodings and attachments.
import html
import unicode
import extra/mime
import html/appearance
import ./attachments
import ./words

// `is_damaged` means that some of the text couldn't be decoded, and is missing or replaced.
// `unread` has a name for each attachment.
pub data Body { text: Text, is_damaged: Bool, is_from_html: Bool = false, unread: List<Text> = [] }

// Some programs send a plain version with nothing in it, beside the real one.
pub fn extract(message: mime.Part) -> Body {
  plain = version_of(message, "text/plain")
  if words.count(plain.text) > 0 { plain } else { version_of(message, "text/html") }
}

fn version_of(message: mime.Part, preferred_type: Str) -> Body {
  var pieces = List<Text>(), is_damaged = false, is_from_html = false
  parts = message.body_parts(preferred_type)
  for part in parts {
    decoded = part.text_strict() catch _ {
      is_damaged = true
      part.text_lossy()
    }

    piece = tidy(plain_text(part.headers, decoded))
    if piece.is_empty() { continue }
    if part.headers.content_type() == "text/html" { is_from_html = true }
    pieces.push(piece)
  }

  unread = attachments.unread(message, parts, only_in_html(message))
  Body { text: pieces.join("\n\n"), is_damaged, is_from_html, unread }
}

// Returns the HTML that has words where its plain version has none. It isn't read if there's other
// plain text, such as a list's footer.
fn only_in_html(part: mime.Part) -> List<mime.Part> {
  if not part.is_multipart { return [] }
  if part.headers.content_type() != "multipart/alternative" {
    return part.parts.flat_map(only_in_html)
  }

  if part.body_parts("text/plain").any(has_words) { return [] }
  part.body_parts("text/html").filter(has_words)
}

fn has_words(part: mime.Part) -> Bool {
  words.count(plain_text(part.headers, part.text_lossy())) > 0
}

fn plain_text(headers: mime.Headers, decoded: Str) -> Text {
  if headers.content_type() == "text/html" { return html_text(decoded) }
  if not has_parameter(headers, "format", "flowed") { return decoded }
  unflow(decoded, has_parameter(headers, "delsp", "yes"))
}

fn has_parameter(headers: mime.Headers, name: Str, value: Str) -> Bool {
  headers.param_lossy("content-type", name) is some(found) and found.equals_no_case_ascii(value)
}

// Rejoins the lines that the sender's program wrapped (RFC 3676). It marks each break with a space,
// and if `deletes_space` is set, the break may be in the middle of a word.
fn unflow(text: Str, deletes_space: Bool) -> Text {
  var joined = "", open_depth: Int? = none
  for line in text.lines() {
    depth = line.skip(0, ">")
    content = line[depth..].trim_prefix(" ")
    is_signature_mark = content == "-- "
    if open_depth != depth or is_signature_mark {
      joined.add(if depth == 0 { "\n" } else { "\n{line[..depth]} " })
    }

    is_wrapped = content.ends_with(" ") and not is_signature_mark
    joined.add(if is_wrapped and deletes_space { content.trim_suffix(" ") } else { content })
    open_depth = if is_wrapped { depth } else { none }
  }

  joined
}

// An element whose text is to be dropped, from `start` on. `depth` counts the open tags of its
// name.
type Unwanted { tag: Text, start: Size, depth: Size = 0 }

// For mail that has no plain version. It keeps the words and the breaks between paragraphs. An
// element's text is only dropped once its end tag is found, so a missing one can't lose the rest.
fn html_text(source: Str) -> Text {
  var text = "", is_hidden = false, unwanted: Unwanted? = none
  for token in html.tokenizer(source) {
    match token {
      :start(tag) => {
        is_hidden = tag.name is "script" | "style" | "title"
        if unwanted is none and is_unwanted(tag) {
          unwanted = Unwanted { tag: tag.name, start: text.size }
        }

        if edit unwanted is some(open) and open.tag == tag.name { open.depth += 1 }
        add_break(edit text, tag.name)
      }
      :end(name) => {
        is_hidden = false
        if edit unwanted is some(open) and open.tag == name {
          open.depth -= 1
          if open.depth == 0 {
            drop_from(edit text, open.start)
            unwanted = none
          }
        }

        add_break(edit text, name)
      }
      :text(run) => if not is_hidden { text.add(run.replace("\r", " ").replace("\n", " ")) }
      :comment(_) => {}
    }
  }

  text.lines().map(line => unicode.words(line).join(" ")).join("\n")
}

// Whether the sender hid the element, or struck it out.
fn is_unwanted(tag: html.Tag) -> Bool {
  if html.is_void(tag.name) { return false }
  style = appearance.read_style(tag.get("style") else "", tag.get("hidden"))
  tag.name is "s" | "strike" | "del" | "template" or style.is_struck or style.is_displayed == false
}

// The words on either side stay apart, if the dropped text was all that parted them.
fn drop_from(edit text: Text, start: Size) {
  had_gap = text[start..].bytes.any(byte => byte.is_space())
  text.truncate(start)
  if had_gap { text.push(' ') }
}

fn add_break(edit text: Text, tag: Str) {
  match tag {
    "p" => text.add("\n\n")
    "br" => text.add("\n")
    "td" | "th" => text.add(" ")
    else => if appearance.separates_words(tag) and not text.trim_suffix(" ").ends_with("\n") {
      text.add("\n")
    }
  }
}

// Ends lines with LF, and removes control characters, spaces at the ends of lines and extra blank
// lines. The text is going to an editor in a terminal, and then into other people's mail.
pub fn tidy(text: Str) -> Text {
  var printable = ""
  for c in text.replace("\r\n", "\n").chars {
    if c == '\t' or unicode.category(c) is not :control {
      printable.push_char(c)
    } else if c.is_space() {
      printable.push('\n')
    }
  }

  var tidied = "", gap = ""
  for line in printable.lines() {
    if unicode.trim(line).is_empty() {
      if not tidied.is_empty() { gap = "\n\n" }
    } else {
      tidied.add("{gap}{line.trim_end()}")
      gap = "\n"
    }
  }

  tidied
}
