// Turns an exported mailbox into submissions, grouped by section.
import codec
import sha256
import system
import unicode
import extra/mbox
import extra/mime
import ./body
import ./joined_mail { mail_fields }
import ./subject { Subject }
import ./words

// `id` comes from the submission's own text and not from its place in the file, so scores still go
// with the right items after the mailbox is exported again.
pub data Submission {
  id: Text,
  section: Size,
  title: Text,
  body: Text,
  words: Size,
  sender: Text? = none,
}

// A submission's `section` is a position in `section_names`, and the submissions are sorted by it.
// Otherwise, sections and submissions are both in the order that they arrived.
pub data Mailbox {
  section_names: List<Text> = [],
  submissions: List<Submission> = [],
  warnings: List<Warning> = [],
}

// How a sheet names a submission.
pub fn Mailbox.heading(self, submission: Submission) -> Text {
  "[{@section_names[submission.section]}] {submission.title}"
}

// `message` is its place in the file, counting from 1.
pub data Warning { message: Size, subject: Subject, problem: Problem }

pub type Problem =
  | left_out(Reason)
  | unread_attachment(name: Text)
  | damaged
  | read_from_html
  | may_be_cut_short
  | may_hide_another

pub type Reason = folder_data | deleted | no_text | repeats(message: Size)

pub Warning is Shown {
  fn text(self) -> Text {
    "message {@message} ([{@subject.section}] {@subject.title}) " + match @problem {
      :left_out(:folder_data) => "is left out: it's the mail program's own data"
      :left_out(:deleted) => "is left out: it's marked as deleted"
      :left_out(:no_text) => "is left out: it has no text"
      :left_out(:repeats(earlier)) => "is left out: it repeats message {earlier}"
      :unread_attachment(name) => "has an attachment that isn't read: {name}"
      :damaged => "is damaged, so check its text"
      :read_from_html => "is read from its HTML, so check its text"
      :may_be_cut_short => "may be cut short, so check the mailbox"
      :may_hide_another => "may have another message inside it, so check the mailbox"
    }
  }
}

// The number of messages that are either submissions, or have a warning that they're left out.
pub spec fn accounted_for(box: Mailbox) -> Int {
  box.submissions.size + box.warnings.count(warning => warning.problem is :left_out(_))
}

// What the choice and the draft rely on: each count is its body's, and each heading is one line.
pub spec fn is_well_formed(box: Mailbox) -> Bool {
  (every name in box.section_names { not name.has('\n') }) and every submission in box.submissions {
    submission.words == words.words_in(submission.body) and not submission.title.has('\n')
  }
}

pub spec fn is_by_section(submissions: [Submission]) -> Bool {
  every later, one in submissions {
    every earlier in 0..later { submissions[earlier].section <= one.section }
  }
}

const short_id_size = 8

// Holds one message in memory at a time, and keeps only its text. `source` returns the file's next
// chunk, or none at its end.
pub fn read<E>(
  source: fn() -> List<u8>? fails E | mbox.FormatError | mbox.TooLargeError,
) -> Mailbox {
  // It reads to the end of the file, and passes over no message in silence.
  claim if succeeds {
    last mbox.Reader.next returned none and accounted_for(result) == mbox.Reader.next.calls.size - 1
  }

  claim if succeeds { is_well_formed(result) and is_by_section(result.submissions) }

  var reader = mbox.Reader.new(), collector = Collector {}
  reader.max_message_bytes = system.no_limit
  while reader.next(source) is some(message) { collector.add(message) }
  collector.finish()
}

// Until `finish`, each submission's id is its whole digest.
type Collector {
  mailbox: Mailbox = Mailbox {},
  message_count: Size = 0,
  last_heading: Subject? = none,
  section_by_key: Map<Text, Size> = Map(),
  message_by_digest: Map<Text, Size> = Map(),
}
  claim accounted_for(@mailbox) == @message_count
  claim is_well_formed(@mailbox)

fn Collector.add(edit self, take message: mbox.Message) {
  claim @message_count == old @message_count + 1

  @message_count += 1

  // A sender can write the field that this looks at, so it isn't passed over in silence.
  is_folder_data = @message_count == 1 and message.is_folder_data()

  // This comes before the flags' fields are taken out, since a From line may be joined to one.
  may_hide_another = joined_mail.may_hide_another(message)

  flags = message.take_flags()
  (root, problems) = mime.parse(message.bytes, mime.Limits {})
  heading = subject.parse(root.headers.get_text("subject") else "")
  content = body.extract(root)
  word_count = words.count(content.text)
  key = unicode.name_key(heading.section)
  digest = codec.hex(sha256.sha256("{key}\n{heading.title}\n{content.text}"))

  number = @message_count
  previous = replace(edit @last_heading, heading)
  edit box = @mailbox

  // If a body's From line wasn't quoted, the rest of that body arrives as a message with no header.
  if previous is some(cut) and not mail_fields.any(name => root.headers.get(name) is not none) {
    box.warn(number - 1, cut, :may_be_cut_short)
  }

  if not message.bytes.ends_with("\n") { box.warn(number, heading, :may_be_cut_short) }
  if may_hide_another { box.warn(number, heading, :may_hide_another) }
  if is_folder_data { return box.warn(number, heading, :left_out(:folder_data)) }
  if flags.standard.has(:deleted) { return box.warn(number, heading, :left_out(:deleted)) }
  for name in content.unread {
    invariant accounted_for(box) == number - 1 and is_well_formed(box)

    box.warn(number, heading, :unread_attachment(name))
  }

  if word_count == 0 { return box.warn(number, heading, :left_out(:no_text)) }
  if @message_by_digest.get(digest) is some(earlier) {
    return box.warn(number, heading, :left_out(:repeats(earlier)))
  }

  if content.is_damaged or not problems.is_empty() { box.warn(number, heading, :damaged) }
  if content.is_from_html { box.warn(number, heading, :read_from_html) }

  section = @section_by_key.get_or_insert(key, box.section_names.size)
  if section == box.section_names.size { box.section_names.push(heading.section) }
  @message_by_digest[digest] = number
  box.submissions.push(Submission {
    id: digest,
    section,
    title: heading.title,
    body: content.text,
    words: word_count,
    sender: sender_of(root.headers),
  })
}

fn sender_of(headers: mime.Headers) -> Text? {
  sender = subject.one_line(try headers.get_text("from"))
  if sender.is_blank() { none } else { sender }
}

fn Mailbox.warn(edit self, message: Size, heading: Subject, problem: Problem) {
  @warnings.push(Warning { message, subject: heading, problem })
}

// Shortens each id, unless two would then be the same.
fn Collector.finish(take self) -> Mailbox {
  claim accounted_for(result) == old @message_count and is_well_formed(result)
  claim is_by_section(result.submissions)

  var mailbox = take @mailbox, uses = Map<Text, Int>()
  for submission in mailbox.submissions { uses.increment(submission.id.first_bytes(short_id_size)) }
  for edit submission in mailbox.submissions {
    if uses.get(submission.id.first_bytes(short_id_size)) == 1 {
      submission.id.truncate(short_id_size)
    }
  }

  mailbox.submissions.sort_by(submission => submission.section)
  mailbox
}
