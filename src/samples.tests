// Mail for the other modules' tests.
import extra/mbox
import ./mailbox { Mailbox }

// Returns one message as it's stored in an mbox file. `header` has any extra lines of its header.
pub fn mail(subject: Str, text: Str, header: Str = "") -> Text {
  var stored = List<u8>()
  mbox.write(mbox.Message { bytes: concat(["Subject: {subject}\n{header}\n{text}"]) }, edit stored)
  stored.utf8_lossy()
}

// The file arrives in small chunks, so that each message spans several.
pub fn mailbox_of(messages: [Text]) -> Mailbox {
  var chunks = messages.join("").bytes.chunks(7).map(chunk => copy chunk).reversed()
  mailbox.read(() => chunks.pop())
}
