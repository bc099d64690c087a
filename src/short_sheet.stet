// The short sheet: a line for each submission, on which the editor writes what it's worth.
import unicode
import ./mailbox { Mailbox, Submission }
import ./scores { Candidate, Mark, Scored, SheetError }

pub fn blank_sheet(box: Mailbox) -> Text { scores.instructions + blank_lines(box, box.submissions) }

fn blank_lines(box: Mailbox, submissions: [Submission]) -> Text {
  rows: List<List<Text>> = submissions.map(submission => [
    "?",
    submission.id,
    submission.words.with_noun("word", "words"),
    box.heading(submission),
  ])

  unicode.format_table(rows, [:left, :left, :right])
}

// The line's first two words are this mark and this id.
spec fn gives(line: Str, id: Str, mark: Mark) -> Bool {
  fields = unicode.words(line)
  fields.size >= 2 and fields[1] == id and scores.is_written_as(mark, fields[0])
}

// The line says must, and this is the id that follows.
spec fn promised_id(line: Str) -> Str? {
  fields = unicode.words(line)
  if fields.size >= 2 and fields[0].lower_ascii() == "must" { fields[1] } else { none }
}

// Every submission needs a mark, so that one that arrived late isn't passed over unseen.
pub fn apply(sheet: Str, box: Mailbox) -> Scored {
  // Each candidate is one of the submissions, with the score or must that's beside its own id.
  claim if succeeds {
    every candidate in result.candidates {
      box.submissions.has(candidate.submission) and any line in sheet.lines() {
        gives(line, candidate.submission.id, :worth(candidate.value))
      }
    }
  }

  // A submission is only passed over if she wrote skip beside its id.
  claim if succeeds {
    every submission in box.submissions {
      result.candidates.any(candidate => candidate.submission == submission)
        or any line in sheet.lines() { gives(line, submission.id, :skip) }
    }
  }

  // No line with must is ignored.
  claim if succeeds {
    every line in sheet.lines() {
      if promised_id(line) is some(id) {
        any one in result.candidates { one.submission.id == id and one.value is :must }
      }
    }
  }

  // No submission is a candidate twice, and no score is used for two.
  claim if succeeds {
    every later, one in result.candidates {
      every earlier in 0..later {
        result.candidates[earlier].submission.id != one.submission.id
      }
    }
  }

  claim if succeeds { result.section_names == box.section_names }
  claim if succeeds and mailbox.is_by_section(box.submissions) {
    scores.is_by_section(result.candidates)
  }

  var marks = parse(sheet), candidates = List<Candidate>(), unscored = List<Submission>()
  spec all_marks = marks
  for submission in box.submissions {
    invariant every id, mark in all_marks {
      if mark is :worth(:must) {
        marks.get(id) == mark
          or any one in candidates { one.submission.id == id and one.value is :must }
      }
    }

    // A mark is removed when it's used, so no later submission can have it.
    invariant every one in candidates {
      box.submissions.has(one.submission) and not marks.has(one.submission.id)
    }

    match marks.swap_remove(submission.id) else :blank {
      :worth(value) => candidates.push(Candidate { submission, value })
      :skip => {}
      :blank => unscored.push(submission)
    }
  }

  // This comes first, since a mistyped id also leaves its item unscored.
  unknown_must = marks.keys().filter(id => marks.get(id) == :worth(:must))
  if not unknown_must.is_empty() { fail SheetError.unknown_must(unknown_must.sorted()) }
  prove every _, mark in marks { mark is not :worth(:must) }
  if not unscored.is_empty() {
    fail SheetError.unfinished(blank_lines(box, unscored).lines().map(line => copy line), "")
  }

  Scored { section_names: box.section_names, candidates, unknown_ids: marks.keys().sorted() }
}

// Reads each line's mark and id. The rest of a line is only there for the editor to read.
fn parse(sheet: Str) -> Map<Text, Mark> {
  claim if succeeds {
    every id, mark in result {
      any line in sheet.lines() { gives(line, id, mark) }
    }
  }

  claim if succeeds {
    every line in sheet.lines() {
      if promised_id(line) is some(id) { result.get(id) == :worth(:must) }
    }
  }

  var marks = Map<Text, Mark>()
  for index, line in sheet.lines() {
    fields = unicode.words(line)
    if fields.is_empty() or fields[0].starts_with("#") { continue }
    [written, id, ..] = fields else fail SheetError.bad_line(index + 1, :short_sheet)
    mark = scores.parse_mark(written) else fail SheetError.bad_line(index + 1, :short_sheet)
    if marks.has(id) { fail SheetError.repeated_id(index + 1) }
    marks[id] = mark
  }

  marks
}
