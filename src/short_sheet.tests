import random
import ./packing { Score }
import ./samples { written }
import ./scores { Value }

fn submission(id: Str) -> Submission {
  Submission { id, section: 0, title: "About {id}", body: "Hello", words: 1 }
}

fn two_items() -> Mailbox {
  Mailbox { section_names: ["Events"], submissions: [submission("aa"), submission("bb")] }
}

fn scores_from(sheet: Str) -> List<Text> {
  apply(sheet, two_items()).candidates
    .map(one => "{one.submission.id}={written(:worth(one.value))}")
}

test "a sheet that's filled in reads back" (score: Score) {
  sheet = blank_sheet(two_items()).replace("\n?", "\n{score}")
  expect scores_from(sheet) == ["aa={score}", "bb={score}"]
}

test "scores go by id, in any order and layout" {
  expect scores_from("\u{feff}# mine\r\n\r\n 0\tbb 9 words\r\n7 aa") == ["aa=7", "bb=0"]
}

test "a skipped item isn't a candidate" { expect scores_from("Skip aa\n3 bb") == ["bb=3"] }

test "must stands in place of a score, in any case" {
  expect scores_from("{each("must", "Must", "MUST")} aa\n3 bb") == ["aa=must", "bb=3"]
}

test "an item with no score is refused, with the line to fill in" {
  expect scores_from(each("1 aa", "1 aa\n? bb")) fails SheetError.unfinished(
    ["?  bb  1 word  [Events] About bb"],
    "",
  )
}

test "a line that can't be read is refused" {
  line = each("7", "-1 bb", "2.5 bb", "4294967296 bb", "99999999999999999999 bb", "?5 bb", "bb 5")
  expect scores_from("1 aa\n{line}") fails SheetError.bad_line(2, :short_sheet)
}

test "an item can't have two scores" {
  expect scores_from("1 aa\n2 bb\n3 aa") fails SheetError.repeated_id(3)
}

test "ids that aren't in the mailbox are reported" {
  expect apply("1 aa\n2 bb\n3 cc", two_items()).unknown_ids == ["cc"]
}

test "must on ids that aren't in the mailbox is refused, ahead of an item that's unscored" {
  expect scores_from(
    "MUST new\n1 aa\n2 dd\nmust cc\n{each("must bb", "")}"
  ) fails SheetError.unknown_must(["cc", "new"])
}

// `gone` isn't in the mailbox. The others begin alike, and one looks like a score.
table Id | text: Str {
  short  | "12"
  longer | "12ab"
  other  | "ab12"
  gone   | "12a"
}

table Layout      | before: Str       | gap: Str | after: Str {
  plain           | ""                | " "      | "\n"
  as_listed       | ""                | "  "     | "  7 words  [Events] 5 ab12\n"
  loose           | "\n \t"           | "\u{a0}" | "\r\n"
  after_a_comment | "#9 12\n# 9 12\n" | "\t"     | "\n"
}

data SheetLine { id: Id, mark: Mark, layout: Layout }

fn SheetLine.is_unknown_must(self) -> Bool { @id is :gone and @mark is :worth(:must) }

fn sheet_of(lines: [SheetLine]) -> Text {
  lines
    .map(line => {
      "{line.layout.before}{written(line.mark)}{line.layout.gap}{line.id.text}{line.layout.after}"
    })
    .join("")
}

fn three_items() -> Mailbox {
  submissions = [Id.short, :longer, :other].map(id => submission(id.text))
  Mailbox { section_names: ["Events"], submissions }
}

test "each score lands on its own item, whatever the sheet's order and layout" (
  marks: [(Value?, Layout); 4],
  seed: u64,
) {
  var lines = List<SheetLine>(), expected = List<Candidate>()
  for at, (given, layout) in marks {
    id = Id.all[at]
    lines.push(SheetLine {
      id,
      mark: if given is some(value) { :worth(value) } else { :skip },
      layout,
    })

    if given is some(value) and id is not :gone {
      expected.push(Candidate { submission: submission(id.text), value })
    }
  }

  var rng = random.new(seed)
  rng.shuffle(edit lines)
  if lines.any(line => line.is_unknown_must()) {
    expect apply(sheet_of(lines), three_items()) fails SheetError.unknown_must(["12a"])
  } else {
    expect apply(sheet_of(lines), three_items())
      == Scored { section_names: ["Events"], candidates: expected, unknown_ids: ["12a"] }
  }
}

type SheetLines = List<SheetLine> where it.size <= 5

test "a sheet is refused just when it repeats an id, has must on an unknown one or lacks a mark" (
  lines: SheetLines,
) {
  unmarked = three_items().submissions.filter(one => {
    not lines.any(line => line.id.text == one.id and line.mark is not :blank)
  })

  sheet = sheet_of(lines)
  if Set.of(lines.map(line => line.id)).size < lines.size {
    expect apply(sheet, three_items()) fails SheetError.repeated_id(_)
  } else if lines.any(line => line.is_unknown_must()) {
    expect apply(sheet, three_items()) fails SheetError.unknown_must(["12a"])
  } else if unmarked.is_empty() {
    expect apply(sheet, three_items()) succeeds
  } else {
    expect apply(sheet, three_items()) fails SheetError.unfinished(unscored, "")
      and unscored.join("\n") + "\n" == blank_lines(three_items(), unmarked)
  }
}
