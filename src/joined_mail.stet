// Notices a message that the mailbox's reader has taken for a part of another.
//
// A From line is what comes before each message in the file. Two things here may be one:
// - Any line that begins with "From ". Prose can too, so it needs a sender or a subject below it.
// - A dated one, which ends with "From ", a sender and a date, whatever comes before that. Prose
//   hardly ever does, so any common field below it will do.
import extra/mbox

const fields_below_any: List<Text> = ["from", "subject"]

const fields_below_dated: List<Text> =
  fields_below_any + ["to", "date", "received", "return-path", "message-id", "content-type"]

// Looks for a From line with a header below it. The reader passes over one that has an unusual
// form, that a wrong Content-Length takes in, or that has something before it on its line.
pub fn may_hide_another(message: mbox.Message) -> Bool {
  // If what's before it begins with From too, the reader takes that for a part of the sender.
  if message.sender.contains("From ") { return true }

  var is_below_from = false, is_below_dated = false
  for line in message.bytes.split('\n') {
    if line.trim().is_empty() {
      is_below_from = false
      is_below_dated = false
    } else if is_below_from and has_field(line, fields_below_any)
        or is_below_dated and has_field(line, fields_below_dated) {
      return true
    } else if line.contains("From ") {
      if line.starts_with("From ") { is_below_from = true }
      if is_dated_from_line(line.utf8_lossy()) { is_below_dated = true }
    }
  }

  false
}

fn has_field(line: [u8], fields: [Text]) -> Bool {
  line.cut(':') is (name, some(_)) and fields.any(field => name.equals_no_case_ascii(field))
}

// Whether the last "From " on the line is followed by a sender, and then nothing but a date.
fn is_dated_from_line(line: Str) -> Bool {
  after_from = line.split_text("From ").last() else return false
  fields = after_from.cut_text(" remote from ").0.words().list()
  if fields.size < 2 { return false }
  date = fields[sender_size(fields)..]
  is_address = fields[0] == "-" or fields[0].has('@')

  // "From noon Sat Jun 5 2027" is prose, so a plain name needs the usual form of date.
  is_usual = date is [weekday, month, _, time, ..]
    and is_weekday(weekday)
    and is_month(month)
    and time.has(':')
  (is_address or is_usual) and date.all(can_be_in_date) and date.any(has_year)
}

// Returns how many words the sender takes up. Some archives write "bob at example.org".
fn sender_size(fields: [Str]) -> Size {
  match fields {
    [_, "at", _, ..] => 3
    [first, ..] if first.starts_with("\"") => (fields.find_where(one => one.has('@')) else 0) + 1
    else => 1
  }
}

fn is_weekday(word: Str) -> Bool {
  word is "Mon" | "Tue" | "Wed" | "Thu" | "Fri" | "Sat" | "Sun"
}

fn is_month(word: Str) -> Bool {
  word is "Jan" | "Feb" | "Mar" | "Apr" | "May" | "Jun" | "Jul" | "Aug" | "Sep" | "Oct" | "Nov"
    | "Dec"
}

// Numbers, times and time zones have no small letters.
fn can_be_in_date(word: Str) -> Bool {
  word.split('-').all(piece => {
    piece == piece.upper_ascii() or is_weekday(piece.trim_suffix(",")) or is_month(piece)
  })
}

fn has_year(word: Str) -> Bool {
  word.split('-').any(piece => piece.size == 4 and piece.parse_digits(10) is not none)
}
