// Mail and marks for the other modules' tests.
import extra/mbox
import extra/mime
import ./body { Body }
import ./mailbox { Mailbox }
import ./scores { Mark }

// Returns one message as it's stored in an mbox file. `header` has any extra lines of its header.
pub fn mail(subject: Str, text: Str, header: Str = "") -> Text {
  var stored = List<u8>()
  mbox.write(mbox.Message { bytes: concat(["Subject: {subject}\n{header}\n{text}"]) }, edit stored)
  stored.utf8_lossy()
}

// The file arrives in small chunks, so that each message spans several.
pub fn mailbox_of(messages: [Text]) -> Mailbox {
  var chunks = messages.join("").bytes.chunks(7).map(chunk => copy chunk).reversed()
  mailbox.read(() => chunks.pop())
}

pub fn body_of(message: [u8]) -> Body { body.extract(mime.parse(message, mime.Limits {}).0) }

// Returns a part of a message. `header` has any more parameters of its type, and then more lines.
pub fn leaf(content_type: Str, text: Str, header: Str = "") -> Text {
  "Content-Type: {content_type}{header}\n\n{text}"
}

// Its boundary comes from its size, and so isn't that of any multipart inside it.
pub fn multipart(kind: Str, parts: [Text], parameters: Str = "") -> Text {
  boundary = "b{parts.sum(one => one.size)}."
  inside = parts.map(one => "--{boundary}\n{one}\n").join("")
  leaf("multipart/{kind}", "{inside}--{boundary}--", "; boundary={boundary}{parameters}")
}

pub fn file(content_type: Str, name: Str) -> Text {
  leaf(content_type, "Contents", "\nContent-Disposition: attachment; filename={name}")
}

pub fn plain(text: Str) -> Text { leaf("text/plain", text, "; charset=utf-8") }

// Returns the mark as she'd write it on a sheet.
pub fn written(mark: Mark) -> Text {
  match mark {
    :worth(:score(score)) => "{score}"
    :worth(:must) => "must"
    :skip => "skip"
    :blank => "?"
  }
}
