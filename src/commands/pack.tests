// Packing from a short sheet: the summary, the preview, and the reasons for having no draft.
import server/scenarios { CommandResult, main_host, read_file, run_command, write_file }
import /src/main {
  first_draft, marks, only_draft, pack_eight, preview, summary, unchanged_note, with_tool,
}
import /src/samples { fair_and_parking, mail }

test "a section that's too long for the budget is shown as left out" with scenarios {
  with_tool(() => {
    expect run_command("pack week.mbox -s marks -b 3").stdout == """
      too long  score 5  4 words  [Events] Bake sale
      too long  score 9  6 words  [Events] Choir
      in        score 1  2 words  [Lost pets] Tabby
      Chose 1 of 3: 2 of 3 words, with a score of 1.
      Copied to the clipboard: 2 of 3 words.

      """
  })
}

fn all_files() -> List<(Text, List<u8>)> {
  main_host().edit_disk(disk => disk.files.map((path, contents) => (copy path, copy contents)))
}

test "a preview prints the summary and the draft, and touches nothing" with scenarios {
  with_tool(each("EDITOR=ed", "EDITOR="), () => {
    write_file("typed", "The editor would save this")
    before = all_files()
    expect run_command("{pack_eight} --preview")
      == CommandResult { stdout: "{summary}\n{first_draft}" }
    expect all_files() == before
  })
}

test "there's no draft when the rules can't be met" with scenarios {
  (arguments, reason) = each(
    (
      "-s marks -b 5",
      "one item from each section won't fit. Raise the budget to 6, or skip a section's items",
    ),
    ("-s marks -b 1", "every submission is longer than the budget"),
    ("-s skips -b 9", "there are no submissions to choose from"),
  )

  with_tool(() => {
    write_file("skips", "skip 2a338f26\nskip c98d3873\nskip 78d5eb2c\n")
    expect run_command("pack week.mbox {arguments}{each("", " --preview")}")
      == CommandResult { exit_code: 1, stderr: "digest: {reason}\n" }
    expect read_file("clipboard") is none
  })
}

test "the budget that's suggested has room for sections that only fit once it's raised"
    with scenarios {
  messages = fair_and_parking() + [mail("[Council] Meeting", "The annual meeting is on 3 March.")]
  (sheet, reason) = each(
    (
      "6 1e6ee32d\n2 133436e9\n1 38570cbd\n",
      "one item from each section won't fit. Raise the budget to 15, or skip a section's items",
    ),
    (
      "6 1e6ee32d\nskip 133436e9\nmust 38570cbd\n",
      "the must items are longer than the budget. Raise the budget to 10, or mark fewer items must",
    ),
  )

  with_tool(() => {
    expect preview(messages, sheet, 6)
      == CommandResult { exit_code: 1, stderr: "digest: {reason}\n" }
  })
}

test "a sheet from an earlier export shows what has come and gone" with scenarios {
  with_tool(() => {
    write_file("marks", marks + "4 0ddba11\n")
    expect run_command(pack_eight).stderr
      == "digest: marks: 0ddba11 isn't in the mailbox, so it's ignored\n"
        + unchanged_note(8, only_draft())

    write_file("marks", "5 2a338f26\n9 c98d3873\n")
    expect run_command(pack_eight) == CommandResult {
      exit_code: 2,
      stderr: "digest: marks: these items need a score, must or skip:\n?  78d5eb2c  2 words  [Lost pets] Tabby\n",
    }
  })
}
