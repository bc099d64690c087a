// The score sheet: a line for each submission, on which the editor writes what it's worth.
import unicode
import ./mailbox { Mailbox, Submission }
import ./packing { Score }
import ./words

pub const instructions =
  "# Replace each ? with a whole number (higher is better), or with must or skip.\n"

pub fn blank_sheet(box: Mailbox) -> Text { instructions + blank_lines(box, box.submissions) }

fn blank_lines(box: Mailbox, submissions: [Submission]) -> Text {
  rows: List<List<Text>> = submissions.map(submission => [
    "?",
    submission.id,
    submission.words.with_noun("word", "words"),
    box.heading(submission),
  ])

  unicode.format_table(rows, [:left, :left, :right])
}

// An item either competes by its score, or must run.
pub type Value = score(Score) | must

// A submission that the editor wants considered.
pub data Candidate { submission: Submission, value: Value }

// Returns what it adds to a draft's score.
pub fn Candidate.score(self) -> Score {
  match @value {
    :score(score) => score
    :must => 0
  }
}

pub spec fn is_by_section(candidates: [Candidate]) -> Bool {
  every at in 1..candidates.size {
    candidates[at - 1].submission.section <= candidates[at].submission.section
  }
}

// `candidates` are in the draft's order, and each one's section is a position in `section_names`.
// `unknown_ids` were on the sheet but not in the mailbox.
pub data Scored { section_names: List<Text>, candidates: List<Candidate>, unknown_ids: List<Text> }

// What the choice and the draft rely on: each count is its text's, and each heading is one line.
pub spec fn is_well_formed(scored: Scored) -> Bool {
  is_by_section(scored.candidates)
    and (every name in scored.section_names { not name.has('\n') })
    and every one in scored.candidates {
      one.submission.words == words.words_in(one.submission.body)
        and not one.submission.title.has('\n')
    }
}

// `unscored` holds the lines that the sheet lacks.
pub type SheetError =
  | bad_line(Size)
  | repeated_id(Size)
  | unknown_must(ids: List<Text>)
  | unscored(Text)

pub SheetError is Shown {
  fn text(self) -> Text {
    match self {
      :bad_line(number) => "line {number} should begin with a score (a whole number from 0 to {u32.max_value()}, must or skip) and an id"
      :repeated_id(number) => "line {number} has an id that's already on the sheet"
      :unknown_must(ids) => unknown_must_message(ids)
      :unscored(lines) => "these items need a score, must or skip:\n{lines.trim_end()}"
    }
  }
}

pub fn unknown_must_message(ids: [Text]) -> Text {
  "these ids have must, but aren't in the mailbox: {ids.join(", ")}"
}

pub type Mark = worth(Value) | skip | blank

// The line's first two words are this mark and this id.
spec fn gives(line: Str, id: Str, mark: Mark) -> Bool {
  fields = unicode.words(line)
  fields.size >= 2 and fields[1] == id and is_written_as(mark, fields[0])
}

// The line says must, and this is the id that follows.
spec fn promised_id(line: Str) -> Str? {
  fields = unicode.words(line)
  if fields.size >= 2 and fields[0].lower_ascii() == "must" { fields[1] } else { none }
}

pub spec fn is_written_as(mark: Mark, written: Str) -> Bool {
  match mark {
    :worth(:score(score)) => written.parse_digits(10) is some(number) and number == score
    :worth(:must) => written.lower_ascii() == "must"
    :skip => written.lower_ascii() == "skip"
    :blank => written.lower_ascii() == "?"
  }
}

// Every submission needs a mark, so that one that arrived late isn't passed over unseen.
pub fn apply(sheet: Str, box: Mailbox) -> Scored {
  // Each candidate is one of the submissions, with the score or must that's beside its own id.
  claim if succeeds {
    every candidate in result.candidates {
      box.submissions.has(candidate.submission) and any line in sheet.lines() {
        gives(line, candidate.submission.id, :worth(candidate.value))
      }
    }
  }

  // A submission is only passed over if she wrote skip beside its id.
  claim if succeeds {
    every submission in box.submissions {
      result.candidates.any(candidate => candidate.submission == submission)
        or any line in sheet.lines() { gives(line, submission.id, :skip) }
    }
  }

  // No line with must is ignored.
  claim if succeeds {
    every line in sheet.lines() {
      if promised_id(line) is some(id) {
        any one in result.candidates { one.submission.id == id and one.value is :must }
      }
    }
  }

  // No submission is a candidate twice, and no score is used for two.
  claim if succeeds {
    every later, one in result.candidates {
      every earlier in 0..later {
        result.candidates[earlier].submission.id != one.submission.id
      }
    }
  }

  claim if succeeds { result.section_names == box.section_names }
  claim if succeeds and mailbox.is_by_section(box.submissions) { is_by_section(result.candidates) }

  var marks = parse(sheet), candidates = List<Candidate>(), unscored = List<Submission>()
  spec all_marks = marks
  for submission in box.submissions {
    invariant every id, mark in all_marks {
      if mark is :worth(:must) {
        marks.get(id) == mark
          or any one in candidates { one.submission.id == id and one.value is :must }
      }
    }

    // A mark is removed when it's used, so no later submission can have it.
    invariant every one in candidates {
      box.submissions.has(one.submission) and not marks.has(one.submission.id)
    }

    match marks.swap_remove(submission.id) else :blank {
      :worth(value) => candidates.push(Candidate { submission, value })
      :skip => {}
      :blank => unscored.push(submission)
    }
  }

  // This comes first, since a mistyped id also leaves its item unscored.
  unknown_must = marks.keys().filter(id => marks.get(id) == :worth(:must))
  if not unknown_must.is_empty() { fail SheetError.unknown_must(unknown_must.sorted()) }
  prove every _, mark in marks { mark is not :worth(:must) }
  if not unscored.is_empty() { fail SheetError.unscored(blank_lines(box, unscored)) }
  Scored { section_names: box.section_names, candidates, unknown_ids: marks.keys().sorted() }
}

// Reads each line's mark and id. The rest of a line is only there for the editor to read.
fn parse(sheet: Str) -> Map<Text, Mark> {
  claim if succeeds {
    every id, mark in result {
      any line in sheet.lines() { gives(line, id, mark) }
    }
  }

  claim if succeeds {
    every line in sheet.lines() {
      if promised_id(line) is some(id) { result.get(id) == :worth(:must) }
    }
  }

  var marks = Map<Text, Mark>()
  for index, line in sheet.lines() {
    fields = unicode.words(line)
    if fields.is_empty() or fields[0].starts_with("#") { continue }
    [written, id, ..] = fields else fail SheetError.bad_line(index + 1)
    mark = parse_mark(written) else fail SheetError.bad_line(index + 1)
    if marks.has(id) { fail SheetError.repeated_id(index + 1) }
    marks[id] = mark
  }

  marks
}

pub fn parse_mark(written: Str) -> Mark? {
  match written.lower_ascii() {
    "?" => :blank
    "skip" => :skip
    "must" => :worth(:must)
    else => :worth(:score(try Score.of(try written.parse_digits(10))))
  }
}
