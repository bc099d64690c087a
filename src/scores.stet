// What both kinds of sheet share: the marks that she writes, what a sheet gives if it's accepted,
// and why it may be refused.
import ./mailbox { Submission }
import ./packing { Score }
import ./words

pub const instructions =
  "# Replace each ? with a whole number (higher is better), or with must or skip.\n"

pub type Mark = worth(Value) | skip | blank

pub fn parse_mark(written: Str) -> Mark? {
  match written.lower_ascii() {
    "?" => :blank
    "skip" => :skip
    "must" => :worth(:must)
    else => :worth(:score(try Score.of(try written.parse_digits(10))))
  }
}

pub spec fn is_written_as(mark: Mark, written: Str) -> Bool {
  match mark {
    :worth(:score(score)) => written.parse_digits(10) is some(number) and number == score
    :worth(:must) => written.lower_ascii() == "must"
    :skip => written.lower_ascii() == "skip"
    :blank => written.lower_ascii() == "?"
  }
}

// An item either competes by its score, or must run.
pub type Value = score(Score) | must

// A submission that the editor wants considered.
pub data Candidate { submission: Submission, value: Value }

// Returns what it adds to a draft's score.
pub fn Candidate.score(self) -> Score {
  match @value {
    :score(score) => score
    :must => 0
  }
}

pub spec fn is_by_section(candidates: [Candidate]) -> Bool {
  every at in 1..candidates.size {
    candidates[at - 1].submission.section <= candidates[at].submission.section
  }
}

// `candidates` are in the draft's order, and each one's section is a position in `section_names`.
// `unknown_ids` were on the sheet but not in the mailbox.
pub data Scored { section_names: List<Text>, candidates: List<Candidate>, unknown_ids: List<Text> }

// What the choice and the draft rely on: each count is its text's, and each heading is one line.
pub spec fn is_well_formed(scored: Scored) -> Bool {
  is_by_section(scored.candidates)
    and (every name in scored.section_names { not name.has('\n') })
    and every one in scored.candidates {
      one.submission.words == words.words_in(one.submission.body)
        and not one.submission.title.has('\n')
    }
}

pub type SheetKind = short_sheet | worksheet

// `line` counts from 1. `unscored` has a line for each item that has no mark yet, and `missing` has
// the items that a worksheet lacks, whole. Only a worksheet can have the last three.
pub type SheetError =
  | bad_line(line: Size, SheetKind)
  | repeated_id(line: Size)
  | unknown_must(ids: List<Text>)
  | unfinished(unscored: List<Text>, missing: Text)
  | stray_text(line: Size)
  | buried_item(line: Size)
  | no_words(line: Size)

// The missing items themselves are left for the caller to print below this.
pub SheetError is Shown {
  fn text(self) -> Text {
    a_score = "a score (a whole number from 0 to {u32.max_value()}, must or skip)"
    match self {
      :bad_line(line, :short_sheet) => "line {line} should begin with {a_score} and an id"
      :bad_line(line, :worksheet) => "line {line} should have @@, {a_score}, an id and a heading"
      :repeated_id(line) => "line {line} has an id that's already on the sheet"
      :unknown_must(ids) => "these ids have must, but aren't in the mailbox: {ids.join(", ")}"
      :unfinished(unscored, missing) => unfinished_message(unscored, missing)
      :stray_text(line) => "line {line} has text before the first item"
      :buried_item(line) => "line {line} has a new item, but @@ has to start its line"
      :no_words(line) => "line {line} scores an item that has no words"
    }
  }
}

fn unfinished_message(unscored: [Text], missing: Str) -> Text {
  var lines = List<Text>()
  if not unscored.is_empty() {
    lines.push("these items need a score, must or skip:")
    lines.extend(unscored)
  }

  if not missing.is_empty() {
    lines.push("these items aren't on the worksheet, so paste them in:")
  }

  lines.join("\n")
}
