// Pulls the plain text out of a message, whatever its parts, encodings and attachments.
import html
import unicode
import extra/mime
import html/appearance
import ./attachments
import ./end_tags
import ./words

// `is_damaged` means that some of the text couldn't be decoded, and is missing or replaced.
// `unread` has a name for each attachment.
pub data Body { text: Text, is_damaged: Bool, is_from_html: Bool = false, unread: List<Text> = [] }

// Some programs send a plain version with nothing in it, beside the real one.
pub fn extract(message: mime.Part) -> Body {
  plain = body_from(message, with_first_plain_versions(message).body_parts("text/plain"))
  if words.has_any(plain.text) { return plain }
  body_from(message, message.body_parts("text/html"))
}

fn body_from(message: mime.Part, parts: [mime.Part]) -> Body {
  var pieces = List<Text>(), is_damaged = false, is_from_html = false
  for part in parts {
    decoded = part.text_strict() catch _ {
      is_damaged = true
      part.text_lossy()
    }

    piece = tidy(plain_text(part.headers, decoded))
    if piece.is_empty() { continue }
    if part.headers.content_type() == "text/html" { is_from_html = true }
    pieces.push(piece)
  }

  unread = attachments.unread(message, parts, with_other_words(message, parts, pieces))
  Body { text: pieces.join("\n\n"), is_damaged, is_from_html, unread }
}

// Leaves each text that has a plain version with words only the first of those. The library would
// take the last, which may be a list's footer.
fn with_first_plain_versions(part: mime.Part) -> mime.Part {
  if not part.is_multipart { return part }
  var parts = part.parts.map(with_first_plain_versions)
  if is_alternative(part) and parts.find_where(is_plain_with_words) is some(first) {
    parts = [parts.swap_remove(first)]
  }

  mime.Part { ..part, parts }
}

fn is_plain_with_words(version: mime.Part) -> Bool {
  parts = version.body_parts("text/plain").filter(has_words)
  not parts.is_empty()
    and parts.all(part => is_plain(part) and not attachments.is_bundled_file(part, version))
}

// Returns the texts that aren't among `read_parts`, and that say something else. `pieces` are what
// those parts say.
fn with_other_words(
  message: mime.Part,
  read_parts: [mime.Part],
  pieces: [Text],
) -> List<mime.Part> {
  read_starts = Set.of(read_parts.map(part => part.start))
  others = possible_notices(message).filter(part => not read_starts.has(part.start))
  if others.is_empty() { return [] }
  known = Set.of(pieces.map(words.bare) + [words.bare(pieces.join(" ")), ""])
  others.filter(part => {
    // A part's uuencoded files aren't its words, and have their own warnings.
    text = part.body_parts("text/plain").map(piece => plain_text(piece.headers, piece.text_lossy()))
    not known.has(words.bare(tidy(text.join("\n"))))
  })
}

// Returns all the plain text, and the HTML that no plain version stands in for. One that follows a
// blank one may only be a footer, so it doesn't stand in for the HTML before it.
fn possible_notices(part: mime.Part) -> List<mime.Part> {
  if not part.is_multipart {
    return if is_plain(part) { [part] } else { [] }
  }

  var found = part.parts.flat_map(possible_notices)
  if is_alternative(part) {
    earlier = part.parts[..part.parts.find_where(is_plain_with_words) else part.parts.size]
    if earlier.size == part.parts.size or earlier.any(is_plain) {
      found += earlier.flat_map(version => version.body_parts("text/html"))
    }
  }

  found
}

fn is_alternative(part: mime.Part) -> Bool {
  part.headers.content_type() == "multipart/alternative"
}

fn is_plain(part: mime.Part) -> Bool { part.headers.content_type() == "text/plain" }

fn has_words(part: mime.Part) -> Bool { words.has_any(plain_text(part.headers, part.text_lossy())) }

fn plain_text(headers: mime.Headers, decoded: Str) -> Text {
  if headers.content_type() == "text/html" { return html_text(decoded) }
  if not has_parameter(headers, "format", "flowed") { return decoded }
  unflow(decoded, has_parameter(headers, "delsp", "yes"))
}

fn has_parameter(headers: mime.Headers, name: Str, value: Str) -> Bool {
  headers.param_lossy("content-type", name) is some(found) and found.equals_no_case_ascii(value)
}

// Rejoins the lines that the sender's program wrapped (RFC 3676). It marks each break with a space,
// and if `deletes_space` is set, the break may be in the middle of a word.
fn unflow(text: Str, deletes_space: Bool) -> Text {
  var joined = "", open_depth: Int? = none
  for line in text.lines() {
    depth = line.skip(0, ">")
    content = line[depth..].trim_prefix(" ")
    is_signature_mark = content == "-- "
    if open_depth != depth or is_signature_mark {
      joined.add(if depth == 0 { "\n" } else { "\n{line[..depth]} " })
    }

    is_wrapped = content.ends_with(" ") and not is_signature_mark
    joined.add(if is_wrapped and deletes_space { content.trim_suffix(" ") } else { content })
    open_depth = if is_wrapped { depth } else { none }
  }

  joined
}

// An element whose text is to be dropped, from `start` on. Elements are numbered in order.
type Unwanted { number: Size, start: Size }

// A page's text so far. `open` has the numbers of the elements that haven't ended, by name.
type Page {
  text: Text = "",
  element_count: Size = 0,
  open: Map<Text, List<Size>> = Map(),
  unwanted: List<Unwanted> = [],
}

// For mail that has no plain version. It keeps the words and the breaks between paragraphs. An
// element's text is only dropped once its end is known, so a missing end tag can't lose the rest.
fn html_text(source: Str) -> Text {
  var page = Page {}, blocks = end_tags.OpenBlocks.new(), is_hidden = false
  for token in html.tokenizer(source) {
    match token {
      :start(tag) => {
        is_hidden = tag.name is "script" | "style" | "title"
        page.end_without_tags(blocks.start(tag.name))
        page.start(tag)
      }
      :end(name) => {
        is_hidden = false
        page.end_without_tags(blocks.end(name))
        page.end(name)
      }
      :text(run) => if not is_hidden { page.text.add(run.replace("\r", " ").replace("\n", " ")) }
      :comment(_) => {}
    }
  }

  page.end_without_tags(blocks.finish())
  page.text.lines().map(line => unicode.words(line).join(" ")).join("\n")
}

fn Page.start(edit self, tag: html.Tag) {
  if not html.is_void(tag.name) {
    @element_count += 1
    @open.get_or_insert(tag.name, []).push(@element_count)
    if is_unwanted(tag) {
      @unwanted.push(Unwanted { number: @element_count, start: @text.size })
    }
  }

  add_break(edit @text, tag.name)
}

fn Page.end(edit self, name: Str) {
  if @take_open(name) is some(number) {
    at = @unwanted.partition_point(one => one.number < number)
    if @unwanted.get(at) is some(found) and found.number == number {
      drop_from(edit @text, found.start)
      @unwanted.truncate(at)
    }
  }

  add_break(edit @text, name)
}

fn Page.end_without_tags(edit self, endings: [end_tags.Ending]) {
  for ending in endings {
    if ending.is_implied {
      @end(ending.name)
    } else {
      // It keeps its text, and mustn't take the end tag of an element that's around it.
      _ = @take_open(ending.name)
      if end_tags.has_optional_end(ending.name) { add_break(edit @text, ending.name) }
    }
  }
}

fn Page.take_open(edit self, name: Str) -> Size? {
  edit numbers = try @open.get(name)
  numbers.pop()
}

// Whether the sender hid the element, or struck it out.
fn is_unwanted(tag: html.Tag) -> Bool {
  style = appearance.read_style(tag.get("style") else "", tag.get("hidden"))
  tag.name is "s" | "strike" | "del" | "template" or style.is_struck or style.is_displayed == false
}

// The words on either side stay apart, if the dropped text was all that parted them.
fn drop_from(edit text: Text, start: Size) {
  had_gap = text[start..].bytes.any(byte => byte.is_space())
  text.truncate(start)
  if had_gap { text.push(' ') }
}

fn add_break(edit text: Text, tag: Str) {
  match tag {
    "p" => text.add("\n\n")
    "br" => text.add("\n")
    "td" | "th" => text.add(" ")
    else => if appearance.separates_words(tag) and not text.trim_suffix(" ").ends_with("\n") {
      text.add("\n")
    }
  }
}

// Ends lines with LF, and removes control characters, spaces at the ends of lines and extra blank
// lines. The text is going to an editor in a terminal, and then into other people's mail.
pub fn tidy(text: Str) -> Text {
  var printable = ""
  for c in text.replace("\r\n", "\n").chars {
    if c == '\t' or unicode.category(c) is not :control {
      printable.push_char(c)
    } else if c.is_space() {
      printable.push('\n')
    }
  }

  var tidied = "", gap = ""
  for line in printable.lines() {
    if unicode.trim(line).is_empty() {
      if not tidied.is_empty() { gap = "\n\n" }
    } else {
      tidied.add("{gap}{line.trim_end()}")
      gap = "\n"
    }
  }

  tidied
}
