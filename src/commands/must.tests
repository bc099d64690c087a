// Items that have to run.
import server/scenarios { CommandResult, read_file, run_command }
import /src/main { drafts_left, preview, with_tool }
import /src/samples { fair_and_parking, fair_mail, mail, parking_mail }

fn meeting_week() -> List<Text> {
  [
    fair_mail(),
    mail("[Events] Choir", "New voices welcome on Fridays."),
    mail("[Events] Annual meeting", "The annual meeting is on 3 March."),
    parking_mail(),
  ]
}

test "a must item runs in its usual place, and the scored ones compete for the rest"
    with scenarios {
  sheet = """
    # Replace each ? with a whole number (higher is better), or with must or skip.
    6 1e6ee32d
    9 a74d6d11
    must a0781260
    2 133436e9

    """

  stdout = """
    out  score 6  3 words  [Events] Fair
    in   score 9  5 words  [Events] Choir
    in   must     7 words  [Events] Annual meeting
    in   score 2  5 words  [Letters] Parking
    Chose 3 of 4: 17 of 17 words, with a score of 11.

    === Events ===

    --- Choir ---

    New voices welcome on Fridays.

    --- Annual meeting ---

    The annual meeting is on 3 March.

    === Letters ===

    --- Parking ---

    We need more of it.

    """

  with_tool(() => {
    expect preview(meeting_week(), sheet, 17) == CommandResult { stdout }
  })
}

test "her own item can have must, and then stands for its section" with scenarios {
  messages = [
    fair_mail(),
    mail("[Events] Choir", "New voices welcome on Fridays."),
    mail("[Council] Bins", "Bins go out Friday."),
  ]

  sheet = """
    # Replace each ? with a whole number (higher is better), or with must or skip.

    @@ 6 1e6ee32d [Events] Fair
    Saturday at ten.

    @@ 4 a74d6d11 [Events] Choir
    Voices welcome on Fridays.

    @@ 1 f09aaf59 [Council] Bins
    Bins go out Friday.

    @@ MUST new [Council] Correction
    The vote was 5-2.

    """

  stdout = """
    in   score 6  3 words  [Events] Fair
    in   score 4  4 words  [Events] Choir
    out  score 1  4 words  [Council] Bins
    in   must     4 words  [Council] Correction
    Chose 3 of 4: 11 of 11 words, with a score of 10.

    === Events ===

    --- Fair ---

    Saturday at ten.

    --- Choir ---

    Voices welcome on Fridays.

    === Council ===

    --- Correction ---

    The vote was 5-2.

    """

  with_tool(() => {
    expect preview(messages, sheet, 11) == CommandResult { stdout }
  })
}

test "several items can have must, even on an old sheet, and a tie goes to fewer words"
    with scenarios {
  messages = meeting_week() + [mail("[Letters] Thanks", "Thank you all.")]
  sheet = """
    # Replace each ? with a whole number (higher is better), or with skip.
    Must 1e6ee32d
    0 a74d6d11
    must a0781260
    3 133436e9
    3 7542aea2

    """

  stdout = """
    in   must     3 words  [Events] Fair
    out  score 0  5 words  [Events] Choir
    in   must     7 words  [Events] Annual meeting
    out  score 3  5 words  [Letters] Parking
    in   score 3  3 words  [Letters] Thanks
    Chose 3 of 5: 13 of 15 words, with a score of 3.

    === Events ===

    --- Fair ---

    Saturday at ten.

    --- Annual meeting ---

    The annual meeting is on 3 March.

    === Letters ===

    --- Thanks ---

    Thank you all.

    """

  with_tool(() => {
    expect preview(messages, sheet, 15) == CommandResult { stdout }
  })
}

test "a must item can be the whole draft" with scenarios {
  stdout = """
    in  must  3 words  [Events] Fair
    Chose 1 of 1: 3 of 3 words, with a score of 0.

    === Events ===

    --- Fair ---

    Saturday at ten.

    """

  with_tool(() => {
    expect preview(fair_and_parking(), "must 1e6ee32d\nskip 133436e9\n", 3)
      == CommandResult { stdout }
  })
}

test "there's no draft without a must item, or without a section that they crowd out"
    with scenarios {
  too_long =
    "the must items are longer than the budget. Raise the budget to 15, or mark fewer items must"
  crowded = "the must items and one item from each other section won't fit. Raise the budget to 15, or skip a section's items"
  (budget, reason) = each((2, too_long), (6, too_long), (9, too_long), (10, crowded), (14, crowded))
  with_tool(() => {
    refused = CommandResult { exit_code: 1, stderr: "digest: {reason}\n" }
    sheet = "must 1e6ee32d\n9 a74d6d11\nmust a0781260\n2 133436e9\n"
    expect preview(meeting_week(), sheet, budget) == refused
    expect run_command("pack mail -s sheet -b {budget}") == refused
    expect read_file("clipboard") is none and drafts_left().is_empty()
    expect preview(meeting_week(), sheet, 15).exit_code == 0
  })
}

test "must on an id that isn't in the mailbox is refused, on either kind of sheet" with scenarios {
  sheet = each(
    "5 1e6ee32d\nmust 0badc0de\n",
    "@@ 5 1e6ee32d [Events] Fair\nCome\n@@ must 0badc0de [Ads] Paid\nBuy now\n",
  )

  stderr = "digest: sheet: these ids have must, but aren't in the mailbox: 0badc0de\n"
  with_tool(() => {
    refused = CommandResult { exit_code: 2, stderr }
    expect preview([fair_mail()], sheet, 20) == refused
    expect run_command("pack mail -s sheet -b 20") == refused
  })
}
