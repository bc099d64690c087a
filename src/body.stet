// Pulls the plain text out of a message, whatever its parts, encodings and attachments.
import extra/mime
import ./attachments
import ./plain_text
import ./words

// `is_damaged` means that some of the text couldn't be decoded, and is missing or replaced.
// `unread` has a name for each attachment.
pub data Body { text: Text, is_damaged: Bool, is_from_html: Bool = false, unread: List<Text> = [] }

// Some programs send a plain version with nothing in it, beside the real one.
pub fn extract(message: mime.Part) -> Body {
  plain = body_from(message, with_first_plain_versions(message).body_parts("text/plain"))
  if words.has_any(plain.text) { return plain }
  body_from(message, message.body_parts("text/html"))
}

fn body_from(message: mime.Part, parts: [mime.Part]) -> Body {
  var pieces = List<Text>(), is_damaged = false, is_from_html = false
  for part in parts {
    decoded = part.text_strict() catch _ {
      is_damaged = true
      part.text_lossy()
    }

    piece = plain_text.tidy(plain_text.of(part.headers, decoded))
    if piece.is_empty() { continue }
    if part.headers.content_type() == "text/html" { is_from_html = true }
    pieces.push(piece)
  }

  unread = attachments.unread(message, parts, with_other_words(message, parts, pieces))
  Body { text: pieces.join("\n\n"), is_damaged, is_from_html, unread }
}

// Leaves each text that has a plain version with words only the first of those. The library would
// take the last, which may be a list's footer.
fn with_first_plain_versions(part: mime.Part) -> mime.Part {
  if not part.is_multipart { return part }
  var parts = part.parts.map(with_first_plain_versions)
  if is_alternative(part) and parts.find_where(is_plain_with_words) is some(first) {
    parts = [parts.swap_remove(first)]
  }

  mime.Part { ..part, parts }
}

fn is_plain_with_words(version: mime.Part) -> Bool {
  parts = version.body_parts("text/plain").filter(has_words)
  not parts.is_empty()
    and parts.all(part => is_plain(part) and not attachments.is_bundled_file(part, version))
}

// Returns the texts that aren't among `read_parts`, and that say something else. `pieces` are what
// those parts say.
fn with_other_words(
  message: mime.Part,
  read_parts: [mime.Part],
  pieces: [Text],
) -> List<mime.Part> {
  read_starts = Set.of(read_parts.map(part => part.start))
  others = possible_notices(message).filter(part => not read_starts.has(part.start))
  if others.is_empty() { return [] }
  known = Set.of(pieces.map(words.bare) + [words.bare(pieces.join(" ")), ""])
  others.filter(part => {
    // A part's uuencoded files aren't its words, and have their own warnings.
    text =
      part.body_parts("text/plain").map(piece => plain_text.of(piece.headers, piece.text_lossy()))
    not known.has(words.bare(plain_text.tidy(text.join("\n"))))
  })
}

// Returns all the plain text, and the HTML that no plain version stands in for. One that follows a
// blank one may only be a footer, so it doesn't stand in for the HTML before it.
fn possible_notices(part: mime.Part) -> List<mime.Part> {
  if not part.is_multipart {
    return if is_plain(part) { [part] } else { [] }
  }

  var found = part.parts.flat_map(possible_notices)
  if is_alternative(part) {
    earlier = part.parts[..part.parts.find_where(is_plain_with_words) else part.parts.size]
    if earlier.size == part.parts.size or earlier.any(is_plain) {
      found += earlier.flat_map(version => version.body_parts("text/html"))
    }
  }

  found
}

fn is_alternative(part: mime.Part) -> Bool {
  part.headers.content_type() == "multipart/alternative"
}

fn is_plain(part: mime.Part) -> Bool { part.headers.content_type() == "text/plain" }

fn has_words(part: mime.Part) -> Bool {
  words.has_any(plain_text.of(part.headers, part.text_lossy()))
}
