// The draft's layout, and how it's recounted after editing.
import ./mailbox { Submission }
import ./words

const section_mark = "==="
const title_mark = "---"

// The submissions have to be grouped by section.
pub fn compose(section_names: [Text], submissions: [Submission]) -> Text {
  var blocks = List<Text>()
  for group in submissions.chunks_by(submission => submission.section) {
    blocks.push(heading(section_mark, section_names[group[0].section]))
    for submission in group {
      blocks.push(heading(title_mark, submission.title))
      blocks.push(submission.body.split('\n').map(body_line).join("\n"))
    }
  }

  blocks.join("\n\n") + "\n"
}

// Headings are free, since the budget was spent on bodies alone when the items were chosen.
pub fn count_words(text: Str) -> Size {
  text.lines().sum(line => if is_heading(line) { 0 } else { words.count(line) })
}

fn heading(mark: Str, name: Str) -> Text { "{mark} {name} {mark}" }

// A heading has its mark at both ends, so text that gets joined to one by accident is counted.
fn is_heading(line: Str) -> Bool {
  [section_mark, title_mark].any(mark => {
    line.starts_with("{mark} ") and line.trim_end().ends_with(" {mark}")
  })
}

// A sender's line that looks like a heading is indented, so that its words still count.
fn body_line(line: Str) -> Text {
  if is_heading(line) { " {line}" } else { line }
}
