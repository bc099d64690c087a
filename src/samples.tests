// Mail and marks for the other modules' tests.
import extra/mbox
import extra/mime
import ./body { Body }
import ./mailbox { Mailbox }
import ./scores { Mark }

// The From line that comes before each of these messages.
pub const separator = "From a@example.org Mon Jan  4 09:00:00 2027\n"

// Returns one message as it's stored in an mbox file. `part` is what it holds, such as a
// `multipart`, and `header` has any extra lines of its header.
pub fn mail_with(subject: Str, part: Str, header: Str = "") -> Text {
  var stored = List<u8>()
  mbox.write(mbox.Message { bytes: concat(["Subject: {subject}\n{header}{part}"]) }, edit stored)
  separator + (stored.utf8_lossy().cut('\n').1 else panic("it has a From line of its own"))
}

pub fn mail(subject: Str, text: Str, header: Str = "") -> Text {
  mail_with(subject, "\n{text}", header)
}

// Their ids are 1e6ee32d and 133436e9.
pub fn fair_mail() -> Text { mail("[Events] Fair", "Saturday at ten.") }
pub fn parking_mail() -> Text { mail("[Letters] Parking", "We need more of it.") }
pub fn fair_and_parking() -> List<Text> { [fair_mail(), parking_mail()] }

// The file arrives in small chunks, so that each message spans several.
pub fn mailbox_of(messages: [Text]) -> Mailbox {
  var chunks = messages.join("").bytes.chunks(7).map(chunk => copy chunk).reversed()
  mailbox.read(() => chunks.pop())
}

pub fn body_of(message: [u8]) -> Body { body.extract(mime.parse(message, mime.Limits {}).0) }

// Returns a part of a message. `header` has any more parameters of its type, and then more lines.
pub fn leaf(content_type: Str, text: Str, header: Str = "") -> Text {
  "Content-Type: {content_type}{header}\n\n{text}"
}

// Its boundary comes from its size, and so isn't that of any multipart inside it.
pub fn multipart(kind: Str, parts: [Text], parameters: Str = "") -> Text {
  boundary = "b{parts.sum(one => one.size)}."
  inside = parts.map(one => "--{boundary}\n{one}\n").join("")
  leaf("multipart/{kind}", "{inside}--{boundary}--", "; boundary={boundary}{parameters}")
}

pub fn file(content_type: Str, name: Str) -> Text {
  leaf(content_type, "Contents", "\nContent-Disposition: attachment; filename={name}")
}

pub fn plain(text: Str) -> Text { leaf("text/plain", text, "; charset=utf-8") }

// Returns the mark as she'd write it on a sheet.
pub fn written(mark: Mark) -> Text {
  match mark {
    :worth(:score(score)) => "{score}"
    :worth(:must) => "must"
    :skip => "skip"
    :blank => "?"
  }
}

// Marks for generated items. The scores are few and small, so that ties are common.
pub table SmallMark | text: Str | points: u32 {
  zero              | "0"       | 0
  one               | "1"       | 1
  two               | "2"       | 2
  three             | "3"       | 3
  four              | "4"       | 4
  five              | "5"       | 5
  must              | "must"    | 0
  skip              | "skip"    | 0
}
