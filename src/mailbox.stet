// Turns an exported mailbox into submissions, grouped by section.
import codec
import sha256
import system
import extra/mbox
import extra/mime
import ./body { Body }
import ./joined_mail
import ./sections { Sections }
import ./subject { Subject }
import ./words

// `id` comes from the submission's own text and not from its place in the file, so scores still go
// with the right items after the mailbox is exported again.
pub data Submission {
  id: Text,
  section: Size,
  title: Text,
  body: Text,
  words: Size,
  sender: Text? = none,
}

// A submission's `section` is a position in `section_names`, and the submissions are sorted by it.
// Otherwise, sections and submissions are both in the order that they arrived.
pub data Mailbox {
  section_names: List<Text> = [],
  submissions: List<Submission> = [],
  warnings: List<Warning> = [],
}

// How a sheet names a submission.
pub fn Mailbox.heading(self, submission: Submission) -> Text {
  "[{@section_names[submission.section]}] {submission.title}"
}

// `message` is its place in the file, counting from 1.
pub data Warning { message: Size, subject: Subject, problem: Problem }

pub type Problem =
  | left_out(Reason)
  | unread_attachment(name: Text)
  | damaged
  | read_from_html
  | may_be_cut_short
  | may_hide_another

pub type Reason = folder_data | deleted | no_text | repeats(message: Size)

pub Warning is Shown {
  fn text(self) -> Text {
    "message {@message} ([{@subject.section}] {@subject.title}) " + match @problem {
      :left_out(:folder_data) => "is left out: it's the mail program's own data"
      :left_out(:deleted) => "is left out: it's marked as deleted"
      :left_out(:no_text) => "is left out: it has no text"
      :left_out(:repeats(earlier)) => "is left out: it repeats message {earlier}"
      :unread_attachment(name) => "has an attachment that isn't read: {name}"
      :damaged => "is damaged, so check its text"
      :read_from_html => "is read from its HTML, so check its text"
      :may_be_cut_short => "may be cut short, so check the mailbox"
      :may_hide_another => "may have another message inside it, so check the mailbox"
    }
  }
}

// The number of messages that are either submissions, or have a warning that they're left out.
pub spec fn accounted_for(box: Mailbox) -> Int {
  box.submissions.size + left_out_count(box.warnings)
}

spec fn left_out_count(warnings: [Warning]) -> Int {
  warnings.count(warning => warning.problem is :left_out(_))
}

// What the choice and the draft rely on: each count is its body's, and each heading is one line.
pub spec fn is_well_formed(box: Mailbox) -> Bool {
  are_well_formed(box.section_names, box.submissions)
}

spec fn are_well_formed(section_names: [Text], submissions: [Submission]) -> Bool {
  (every name in section_names { not name.has('\n') }) and every submission in submissions {
    submission.words == words.words_in(submission.body) and not submission.title.has('\n')
  }
}

pub spec fn is_by_section(submissions: [Submission]) -> Bool {
  every later, one in submissions {
    every earlier in 0..later { submissions[earlier].section <= one.section }
  }
}

const short_id_size = 8

// Holds one message in memory at a time, and keeps only its text. `source` returns the file's next
// chunk, or none at its end.
pub fn read<E>(
  source: fn() -> List<u8>? fails E | mbox.FormatError | mbox.TooLargeError,
) -> Mailbox {
  // It reads to the end of the file, and passes over no message in silence.
  claim if succeeds {
    last mbox.Reader.next returned none and accounted_for(result) == mbox.Reader.next.calls.size - 1
  }

  claim if succeeds { is_well_formed(result) and is_by_section(result.submissions) }

  var reader = mbox.Reader.new(), collector = Collector {}
  reader.max_message_bytes = system.no_limit
  while reader.next(source) is some(message) {
    collector.add(parse(message, is_first: collector.message_count == 0))
  }

  collector.finish()
}

// All that's needed from one message. `has_header` means that it has a sender or a subject, and
// `is_whole` that its last line has an end.
type Parsed {
  heading: Subject,
  sender: Text?,
  content: Body,
  words: Size,
  has_header: Bool,
  is_whole: Bool,
  is_damaged: Bool,
  is_deleted: Bool,
  is_folder_data: Bool,
  may_hide_another: Bool,
}
  claim @words == words.words_in(@content.text)
  claim not @heading.section.has('\n') and not @heading.title.has('\n')

fn parse(take message: mbox.Message, is_first: Bool) -> Parsed {
  // These come before the flags' fields are taken out, since a From line may be joined to one.
  is_folder_data = is_first and message.is_folder_data()
  may_hide_another = joined_mail.may_hide_another(message)

  flags = message.take_flags()
  (root, problems) = mime.parse(message.bytes, mime.Limits {})
  from = root.headers.get_text("from")
  subject_line = root.headers.get_text("subject")
  content = body.extract(root)
  Parsed {
    has_header: from is not none or subject_line is not none,
    heading: subject.parse(subject_line else ""),
    sender: sender_in(from else ""),
    words: words.count(content.text),
    is_whole: message.bytes.ends_with("\n"),
    is_damaged: content.is_damaged or not problems.is_empty(),
    is_deleted: flags.standard.has(:deleted),
    is_folder_data,
    may_hide_another,
    content,
  }
}

fn sender_in(from: Str) -> Text? {
  sender = subject.one_line(from)
  if sender.is_blank() { none } else { sender }
}

// Messages that have the same digest repeat one another. An id is its start.
fn Parsed.digest(self) -> Text {
  codec.hex(sha256.sha256("{sections.key(@heading.section)}\n{@heading.title}\n{@content.text}"))
}

// `earlier` is the message that has the same digest, if one was kept.
fn Parsed.reason_to_leave_out(self, earlier: Size?) -> Reason? {
  // A sender can write the field that marks folder data, so even that gets a warning.
  if @is_folder_data { return :folder_data }
  if @is_deleted { return :deleted }
  if @words == 0 { return :no_text }
  :repeats(try earlier)
}

// Returns what she's told about a message, in order.
fn Parsed.problems(self, left_out: Reason?) -> List<Problem> {
  claim result.count(problem => problem is :left_out(_)) == if left_out is none { 0 } else { 1 }

  var problems = List<Problem>()
  if not @is_whole { problems.push(:may_be_cut_short) }
  if @may_hide_another { problems.push(:may_hide_another) }
  if left_out is not some(:folder_data | :deleted) {
    for name in @content.unread { problems.push(:unread_attachment(name)) }
  }

  if left_out is some(reason) {
    problems.push(:left_out(reason))
  } else {
    if @is_damaged { problems.push(:damaged) }
    if @content.is_from_html { problems.push(:read_from_html) }
  }

  problems
}

// Until `finish`, each submission's id is its whole digest.
type Collector {
  sections: Sections = Sections.new(),
  submissions: List<Submission> = [],
  warnings: List<Warning> = [],
  message_count: Size = 0,
  last_heading: Subject? = none,
  message_by_digest: Map<Text, Size> = Map(),
}
  claim @submissions.size + left_out_count(@warnings) == @message_count
  claim are_well_formed(@sections.names, @submissions)

fn Collector.add(edit self, take message: Parsed) {
  claim @message_count == old @message_count + 1

  // If a body's From line wasn't quoted, the rest of that body arrives as a message with no header.
  if replace(edit @last_heading, message.heading) is some(previous) and not message.has_header {
    warn(edit @warnings, @message_count, previous, [:may_be_cut_short])
  }

  @message_count += 1
  digest = message.digest()
  left_out = message.reason_to_leave_out(@message_by_digest.get(digest))
  warn(edit @warnings, @message_count, message.heading, message.problems(left_out))
  if left_out is not none { return }

  @message_by_digest[digest] = @message_count
  @submissions.push(Submission {
    id: digest,
    section: @sections.place(message.heading.section),
    title: message.heading.title,
    body: message.content.text,
    words: message.words,
    sender: message.sender,
  })
}

fn warn(edit warnings: List<Warning>, message: Size, heading: Subject, problems: [Problem]) {
  claim left_out_count(warnings)
    == left_out_count(old warnings) + problems.count(problem => problem is :left_out(_))

  for problem in problems {
    warnings.push(Warning { message, subject: heading, problem })
  }
}

// Shortens each id, unless two would then be the same.
fn Collector.finish(take self) -> Mailbox {
  claim accounted_for(result) == old @message_count and is_well_formed(result)
  claim is_by_section(result.submissions)

  var submissions = take @submissions, uses = Map<Text, Int>()
  for submission in submissions { uses.increment(submission.id.first_bytes(short_id_size)) }
  for edit submission in submissions {
    if uses.get(submission.id.first_bytes(short_id_size)) == 1 {
      submission.id.truncate(short_id_size)
    }
  }

  submissions.sort_by(submission => submission.section)
  Mailbox { section_names: @sections.names, submissions, warnings: take @warnings }
}
