// The score sheet: a line for each submission, on which the editor writes what it's worth.
import unicode
import ./mailbox { Mailbox, Submission }

const instructions = "# Replace each ? with a whole number (higher is better), or with skip.\n"

pub fn blank_sheet(box: Mailbox) -> Text { instructions + blank_lines(box, box.submissions) }

fn blank_lines(box: Mailbox, submissions: [Submission]) -> Text {
  rows: List<List<Text>> = submissions.map(submission => [
    "?",
    submission.id,
    submission.words.with_noun("word", "words"),
    "[{box.section_names[submission.section]}] {submission.title}",
  ])

  unicode.format_table(rows, [:left, :left, :right])
}
