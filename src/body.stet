// Decides which parts of a message are its text, and which of the others are warned of.
//
// A multipart/alternative has several versions of one text, such as plain and HTML. A version may
// be a bundle (multipart/related), which has the text's pictures and files beside it.
import extra/mime
import ./plain_text
import ./subject
import ./words

// `is_damaged` means that some of the text couldn't be decoded, and is missing or replaced.
// `unread` has a name for each part that's warned of, in the message's order.
pub data Body { text: Text, is_damaged: Bool, is_from_html: Bool = false, unread: List<Text> = [] }

pub fn extract(message: mime.Part) -> Body {
  outline = outline_of(message)
  var reading = read_parts(outline.narrowed.body_parts("text/plain"))

  // Some programs send a plain version with nothing in it, beside the real one.
  if not reading.pieces.any(piece => words.has_any(piece)) {
    reading = read_parts(message.body_parts("text/html"))
  }

  unread = names_to_warn_of(message, outline, edit reading)
  Body {
    text: reading.pieces.join("\n\n"),
    is_damaged: reading.is_damaged,
    is_from_html: reading.is_from_html,
    unread,
  }
}

type Fate = read | ignored | warned_of

// This is the one place that says what becomes of a part. The first rule that fits decides.
fn fate(part: mime.Part, edit reading: Reading, files: Starts, notices: Starts) -> Fate {
  if reading.has_text_from(part) { return :read }
  if files.has(part.start) and not is_picture_or_signature(part) { return :warned_of }
  if notices.has(part.start) and reading.differs_from(part) { return :warned_of }

  // What's left is a picture, a signature or a formatted version, or is blank or repeats the text.
  :ignored
}

// A part is known by where it starts in the message.
type Starts = Set<Size>

fn names_to_warn_of(
  message: mime.Part,
  take outline: Outline,
  edit reading: Reading,
) -> List<Text> {
  // The library's attachments include any text that has a file name, or is neither plain nor HTML.
  attachments = message.attachments()
  versions = Set.of(outline.version_starts)
  files = Set.of(attachments.map(part => part.start).filter(start => not versions.has(start)))
  notices = Set.of(outline.notices.map(part => part.start))

  // A text with a file name is in both lists, and needn't be decoded twice.
  var parts = attachments + take outline.notices
  parts.sort_by_int(part => part.start)
  parts.dedup_by(part => (part.start, part.end))
  parts.retain(part => fate(part, edit reading, files, notices) is :warned_of)

  // A part with no header may start with a uuencoded file, and then they share a warning.
  parts.dedup_by(part => part.start)
  parts.map(part => file_name(part.headers) else part.headers.content_type())
}

// What one walk through a part finds.
// - `narrowed` is the part with only the first plain version of each text that has one. The library
//   would read the last, which may be a list's footer.
// - `version_starts` has where the text of each version starts.
// - `notices` are the texts that may be the only place where the sender says something: all the
//   plain text, and the HTML that no plain version stands in for.
type Outline { narrowed: mime.Part, version_starts: List<Size>, notices: List<mime.Part> }

fn outline_of(part: mime.Part) -> Outline {
  if not part.is_multipart {
    return Outline {
      narrowed: part,
      version_starts: [],
      notices: if is_plain(part) { [part] } else { [] },
    }
  }

  var kept = List<mime.Part>(), version_starts = List<Size>(), notices = List<mime.Part>()
  for inner in take part.parts.map(outline_of) {
    kept.push(inner.narrowed)
    version_starts += inner.version_starts
    notices += inner.notices
  }

  if part.headers.content_type() == "multipart/alternative" {
    version_starts += part.parts.filter_map(text_start)
    notices += html_with_no_stand_in(part.parts)

    // A version may have versions inside it, so the one to read is picked by what's kept of each.
    if kept.find_where(is_plain_version) is some(first) { kept = [kept.swap_remove(first)] }
  }

  Outline { narrowed: mime.Part { ..part, parts: kept }, version_starts, notices }
}

// A plain version stands in for the others. But one that follows a blank one may only be a footer,
// so it doesn't stand in for the HTML before it.
fn html_with_no_stand_in(versions: [mime.Part]) -> List<mime.Part> {
  first_plain = versions.find_where(is_plain_version)
  earlier = versions[..first_plain else versions.size]
  if first_plain is not none and not earlier.any(is_plain) { return [] }
  earlier.flat_map(version => version.body_parts("text/html"))
}

// Returns where a version's text starts, or none if it's really a file or an invitation, which can
// say more than the text does.
fn text_start(version: mime.Part) -> Size? {
  text = if is_bundle(version) { main_part(version) } else { version }
  disposition = text.headers.get_text("content-disposition") else ""
  if disposition.lower_ascii().starts_with("attachment") { return none }
  is_text = match text.headers.content_type() {
    "text/plain" => not is_bundled_file(text, version)
    "text/html" => true
    "text/enriched" | "text/richtext" | "text/rtf" | "application/rtf" | "text/markdown"
      | "text/watch-html" | "text/x-amp-html" => file_name(text.headers) is none
    else => false
  }

  if is_text { text.start } else { none }
}

// Whether a version has words, and has them all in plain text of its own.
fn is_plain_version(version: mime.Part) -> Bool {
  parts = version.body_parts("text/plain").filter(part => words.has_any(text_of(part)))
  not parts.is_empty() and parts.all(part => is_plain(part) and not is_bundled_file(part, version))
}

// A text file in a bundle isn't the version's text, wherever it comes.
fn is_bundled_file(part: mime.Part, version: mime.Part) -> Bool {
  is_bundle(version) and is_plain(part) and file_name(part.headers) is not none
}

// A bundle may name its main part, which then needn't come first. The library follows that name.
fn main_part(bundle: mime.Part) -> mime.Part {
  bundle.body_parts("text/html").first() else bundle.parts.first() else bundle
}

// The parts that were read. `starts` is sorted, and `pieces` has the text of each that isn't blank.
// `wordings` is only filled once there's a part to compare with them, since most mail has none.
type Reading {
  starts: List<Size>,
  pieces: List<Text> = [],
  wordings: Set<Text> = Set(),
  is_damaged: Bool = false,
  is_from_html: Bool = false,
}

fn read_parts(parts: [mime.Part]) -> Reading {
  var reading = Reading { starts: parts.map(part => part.start).sorted() }
  for part in parts {
    decoded = part.text_strict() catch _ {
      reading.is_damaged = true
      part.text_lossy()
    }

    piece = plain_text.tidy(plain_text.of(part.headers, decoded))
    if piece.is_empty() { continue }
    if part.headers.content_type() == "text/html" { reading.is_from_html = true }
    reading.pieces.push(piece)
  }

  reading
}

// A part with a uuencoded file in it is read in pieces, which don't start where it does.
fn Reading.has_text_from(self, part: mime.Part) -> Bool {
  @starts.get(@starts.partition_point(start => start < part.start)) is some(next)
    and next < part.end
}

// Whether the part has words, but neither those of the whole text nor those of one of its pieces.
fn Reading.differs_from(edit self, part: mime.Part) -> Bool {
  if @wordings.is_empty() {
    @wordings = Set.of(@pieces.map(words.bare) + [words.bare(@pieces.join(" ")), ""])
  }

  // A part's uuencoded files aren't its words, and have their own warnings.
  text = part.body_parts("text/plain").map(text_of).join("\n")
  not @wordings.has(words.bare(plain_text.tidy(text)))
}

fn text_of(part: mime.Part) -> Text { plain_text.of(part.headers, part.text_lossy()) }
fn is_plain(part: mime.Part) -> Bool { part.headers.content_type() == "text/plain" }

fn is_bundle(part: mime.Part) -> Bool {
  part.is_multipart and part.headers.content_type() == "multipart/related"
}

fn is_picture_or_signature(part: mime.Part) -> Bool {
  content_type = part.headers.content_type()
  content_type.starts_with("image/")
    or content_type is "application/pgp-signature" | "application/pkcs7-signature"
      | "application/x-pkcs7-signature"
}

// `Headers.file_name` is for saving a file. It cuts a name at a slash, and refuses a line break.
fn file_name(headers: mime.Headers) -> Text? {
  for (field, parameter) in [("content-disposition", "filename"), ("content-type", "name")] {
    name = subject.one_line(headers.param_lossy(field, parameter) else "")
    if not name.is_blank() { return name }
  }

  none
}
