fn submission(id: Str) -> Submission {
  Submission { id, section: 0, title: "About {id}", body: "Hello", words: 1 }
}

fn two_items() -> Mailbox {
  Mailbox { section_names: ["Events"], submissions: [submission("aa"), submission("bb")] }
}

fn scores_from(sheet: Str) -> List<Text> {
  apply(sheet, two_items()).candidates.map(one => "{one.submission.id}={one.score}")
}

test "a sheet that's filled in reads back" (score: Score) {
  sheet = blank_sheet(two_items()).replace("\n?", "\n{score}")
  expect scores_from(sheet) == ["aa={score}", "bb={score}"]
}

test "scores go by id, in any order and layout" {
  expect scores_from("\u{feff}# mine\r\n\r\n 0\tbb 9 words\r\n7 aa") == ["aa=7", "bb=0"]
}

test "a skipped item isn't a candidate" { expect scores_from("Skip aa\n3 bb") == ["bb=3"] }

test "an item with no score is refused, with the line to fill in" {
  expect scores_from(each("1 aa", "1 aa\n? bb")) fails SheetError.unscored(
    "?  bb  1 word  [Events] About bb\n"
  )
}

test "a line that can't be read is refused" {
  line = each("7", "-1 bb", "2.5 bb", "4294967296 bb", "99999999999999999999 bb", "?5 bb", "bb 5")
  expect scores_from("1 aa\n{line}") fails SheetError.bad_line(2)
}

test "an item can't have two scores" {
  expect scores_from("1 aa\n2 bb\n3 aa") fails SheetError.repeated_id(3)
}

test "ids that aren't in the mailbox are reported" {
  expect apply("1 aa\n2 bb\n3 cc", two_items()).unknown_ids == ["cc"]
}
