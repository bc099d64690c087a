// Finds the parts of a message that may hold a notice, but that its text isn't taken from.
import extra/mime
import ./subject

// Returns a name for each, in the message's order. `text_parts` are the parts that were read, and
// `other_texts` are those that say something else, even if they're sent as versions of the text.
pub fn unread(message: mime.Part, text_parts: [mime.Part], other_texts: [mime.Part]) -> List<Text> {
  read_starts = text_parts.map(part => part.start).sorted()
  versions = Set.of(version_starts(message))

  // The library lists some of the text too: what has a file name, or is neither plain nor HTML.
  var parts = message.attachments().filter(part => not versions.has(part.start))
  parts.extend(other_texts)
  parts.retain(part => not is_picture_or_signature(part) and not holds_any(part, read_starts))
  parts.sort_by(part => part.start)
  parts.dedup_by(part => part.start)
  parts.map(part => file_name(part.headers) else part.headers.content_type())
}

fn is_picture_or_signature(part: mime.Part) -> Bool {
  content_type = part.headers.content_type()
  content_type.starts_with("image/")
    or content_type is "application/pgp-signature" | "application/pkcs7-signature"
      | "application/x-pkcs7-signature"
}

// A part with a uuencoded file in it is read in pieces, which don't start where it does.
fn holds_any(part: mime.Part, sorted_starts: [Size]) -> Bool {
  sorted_starts.get(sorted_starts.partition_point(start => start < part.start)) is some(next)
    and next < part.end
}

// Returns where each version of the text starts. A version may be bundled with its pictures.
fn version_starts(part: mime.Part) -> List<Size> {
  if not part.is_multipart { return [] }
  var starts = part.parts.flat_map(inner => version_starts(inner))
  if part.headers.content_type() == "multipart/alternative" {
    for version in part.parts {
      text = if is_bundle(version) { main_part(version) } else { version }
      if can_be_version(text.headers) and not is_bundled_file(text, version) {
        starts.push(text.start)
      }
    }
  }

  starts
}

fn is_bundle(part: mime.Part) -> Bool { part.headers.content_type() == "multipart/related" }

// A bundle may name its main part, which then needn't come first. The library follows that name.
fn main_part(bundle: mime.Part) -> mime.Part {
  bundle.body_parts("text/html").first() else bundle.parts.first() else bundle
}

// A text file in a bundle isn't a version of the text, wherever it comes.
pub fn is_bundled_file(part: mime.Part, version: mime.Part) -> Bool {
  is_bundle(version)
    and part.headers.content_type() == "text/plain"
    and file_name(part.headers) is not none
}

// A file or an invitation may be sent as a version too, but can say more than the text does.
fn can_be_version(headers: mime.Headers) -> Bool {
  disposition = headers.get_text("content-disposition") else ""
  if disposition.lower_ascii().starts_with("attachment") { return false }
  match headers.content_type() {
    "text/plain" | "text/html" => true
    "text/enriched" | "text/richtext" | "text/rtf" | "application/rtf" | "text/markdown"
      | "text/watch-html" | "text/x-amp-html" => file_name(headers) is none
    else => false
  }
}

// `Headers.file_name` is for saving a file. It cuts a name at a slash, and refuses a line break.
fn file_name(headers: mime.Headers) -> Text? {
  for (field, parameter) in [("content-disposition", "filename"), ("content-type", "name")] {
    name = subject.one_line(headers.param_lossy(field, parameter) else "")
    if not name.is_blank() { return name }
  }

  none
}
