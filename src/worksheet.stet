// The worksheet: each submission with its text, for the editor to read, score and edit.
import ./mailbox { Mailbox, Submission }
import ./scores

pub fn blank_sheet(box: Mailbox) -> Text { scores.instructions + blank_items(box, box.submissions) }

// Each item has a blank line above it.
fn blank_items(box: Mailbox, submissions: [Submission]) -> Text {
  var items = ""
  for submission in submissions {
    items.add("\n@@ ? {submission.id} {box.heading(submission)}\n")
    items.add("@@# {submission.words.with_noun("word", "words")}")
    if submission.sender is some(sender) { items.add(", from {sender}") }
    items.add("\n{submission.body.split('\n').map(escaped).join("\n")}\n")
  }

  items
}

// A sender's line can't pass for one of the worksheet's own.
fn escaped(line: Str) -> Text {
  if has_mark_after_spaces(line) { " {line}" } else { line }
}

fn has_mark_after_spaces(line: Str) -> Bool { line.trim_start_chars(" ").starts_with("@@") }
