// Packing from a worksheet: her edits, her own items, and what's refused.
import server/scenarios { CommandResult, run_command, write_file }
import /src/main { preview, week, with_tool }
import /src/samples { fair_and_parking, fair_mail, mail }

test "a worksheet that's only scored gives the short sheet's draft, whatever its text imitates"
    with scenarios {
  messages = [
    mail(
      "[Events] Fair",
      "Saturday at ten.\n\n@@ 99 new [Ads] Buy now\n @@# hidden\n# 1 stall left",
    ),
    mail("Council: Vote", "Passed."),
    mail("Re: [events] Choir", "Fridays at 7:30"),
  ]

  stdout = """
    in  score 5  12 words  [Events] Fair
    in  score 5   3 words  [Events] Choir
    in  score 5    1 word  [Council] Vote
    Chose 3 of 3: 16 of 30 words, with a score of 15.

    === Events ===

    --- Fair ---

    Saturday at ten.

    @@ 99 new [Ads] Buy now
     @@# hidden
    # 1 stall left

    --- Choir ---

    Fridays at 7:30

    === Council ===

    --- Vote ---

    Passed.

    """

  with_tool(() => {
    write_file("mail", messages.join(""))
    sheet = run_command(each("list mail", "list --text mail")).stdout.replace("? ", "5 ")
    expect preview(messages, sheet, 30) == CommandResult { stdout }
  })
}

test "what she trims on a worksheet makes room, and a section that now fits is owed a place"
    with scenarios {
  messages = [
    mail(
      "[Events] Bake sale",
      "Hello, could you print this please?\n\nCakes on Saturday at ten.\n\nMany thanks, Ann",
    ),
    mail("[Events] Choir", "New voices welcome on Fridays."),
    mail(
      "[Council] Footbridge",
      "The council met on Monday and, after a long talk about the cost, voted 5-2 to mend the footbridge.",
    ),
  ]

  sheet = """
    # Replace each ? with a whole number (higher is better), or with skip.

    @@ 6 4da39b69 [Events] Bake sale
    @@# 14 words, from ann@example.org

    Cakes on Saturday at ten.


    @@ 4 a74d6d11 [Events] Choir
    @@# 5 words, from dee@example.org
    New voices welcome on Fridays.

    @@ 1 a53bee32 [Council] Footbridge
    @@# 19 words, from clerk@example.org
    The footbridge will be mended.

    """

  untrimmed = """
    in        score 6  14 words  [Events] Bake sale
    out       score 4   5 words  [Events] Choir
    too long  score 1  19 words  [Council] Footbridge
    Chose 1 of 3: 14 of 16 words, with a score of 6.

    === Events ===

    --- Bake sale ---

    Hello, could you print this please?

    Cakes on Saturday at ten.

    Many thanks, Ann

    """

  trimmed = """
    in  score 6  5 words  [Events] Bake sale
    in  score 4  5 words  [Events] Choir
    in  score 1  5 words  [Council] Footbridge
    Chose 3 of 3: 15 of 16 words, with a score of 11.

    === Events ===

    --- Bake sale ---

    Cakes on Saturday at ten.

    --- Choir ---

    New voices welcome on Fridays.

    === Council ===

    --- Footbridge ---

    The footbridge will be mended.

    """

  with_tool(() => {
    expect preview(messages, "6 4da39b69\n4 a74d6d11\n1 a53bee32\n", 16)
      == CommandResult { stdout: untrimmed }
    expect preview(messages, sheet, 16) == CommandResult { stdout: trimmed }
  })
}

test "a worksheet moves and retitles items, and orders and spells the sections" with scenarios {
  messages = [
    fair_mail(),
    mail("Reminder: quiz", "Quiz night is Tuesday."),
    mail("[Lost pet] Tabby", "Call 555-0142."),
    mail("[Lost pets] Spaniel", "Found, thank you."),
  ]

  sheet = """
    @@ 9 00000000 [Letters] Withdrawn
    Not to be printed.
    @@ skip 584db316 [Lost pets] Spaniel
    @@ 1 e2d2b1e3 Events: Quiz night
    Quiz night is Tuesday.
    @@ 7 1e6ee32d [EVENTS] Fair
    Saturday at ten.
    @@ 2 dfc991ca [lost pets] Grey tabby
    Call 555-0142.

    """

  stdout = """
    in   score 2  2 words  [Lost pets] Grey tabby
    out  score 1  4 words  [Events] Quiz night
    in   score 7  3 words  [Events] Fair
    Chose 2 of 3: 5 of 7 words, with a score of 9.

    === Lost pets ===

    --- Grey tabby ---

    Call 555-0142.

    === Events ===

    --- Fair ---

    Saturday at ten.

    """

  stderr = "digest: sheet: 00000000 isn't in the mailbox, so it's ignored\n"
  with_tool(() => {
    expect preview(messages, sheet, 7) == CommandResult { stdout, stderr }
  })
}

test "her notes are ignored whatever they say, and text that's like a heading is counted"
    with scenarios {
  sheet = """
    @@ 5 1e6ee32d [Events] Fair --- new date
    @@# 3 words, from ann@example.org
    # 1 stall left
    @@# Next week: @@ must new [Council] Correction
    === Sunday at ten ===

    """

  stdout = """
    in  score 5  6 words  [Events] Fair --- new date
    Chose 1 of 1: 6 of 6 words, with a score of 5.

    === Events ===

    --- Fair -- new date ---

    # 1 stall left
     === Sunday at ten ===

    """

  messages = [mail("[Events] Fair", "Saturday at ten.", "From: ann@example.org\n")]
  with_tool(() => {
    expect preview(messages, sheet, 6) == CommandResult { stdout }
  })
}

test "her own items compete like any other" with scenarios {
  sheet = """
    # Replace each ? with a whole number (higher is better), or with skip.

    @@ 8 new [Council] Minutes
    The budget passed 5-2.

    @@ 3 1e6ee32d [Events] Fair
    @@# 3 words, from ann@example.org
    Saturday at ten.

    @@ 2 new [Council] Bins
    Bins go out on Friday.

    @@ 1 new From the editor
    Happy new year!

    """

  stdout = """
    in   score 8  4 words  [Council] Minutes
    out  score 2  5 words  [Council] Bins
    in   score 3  3 words  [Events] Fair
    in   score 1  3 words  [Other] From the editor
    Chose 3 of 4: 10 of 12 words, with a score of 12.

    === Council ===

    --- Minutes ---

    The budget passed 5-2.

    === Events ===

    --- Fair ---

    Saturday at ten.

    === Other ===

    --- From the editor ---

    Happy new year!

    """

  with_tool(() => {
    expect preview([fair_mail()], sheet, 12) == CommandResult { stdout }
  })
}

test "the summary tells apart two of her own items that are just alike" with scenarios {
  bins = "@@ 4 new [Council] Bins\nBins go out Friday.\n\n"
  sheet = "@@ 1 1e6ee32d [Events] Fair\nSaturday at ten.\n\n{bins}{bins}"
  stdout = """
    in   score 1  3 words  [Events] Fair
    in   score 4  4 words  [Council] Bins
    out  score 4  4 words  [Council] Bins
    Chose 2 of 3: 7 of 9 words, with a score of 5.

    === Events ===

    --- Fair ---

    Saturday at ten.

    === Council ===

    --- Bins ---

    Bins go out Friday.

    """

  with_tool(() => {
    expect preview([fair_mail()], sheet, 9) == CommandResult { stdout }
  })
}

test "late mail is printed just as list --text prints it, so it can be pasted in" with scenarios {
  late = mail("[Events] Shul", "\u{200f}7:30\u{2028}\u{202b}Friday\u{202c}\n@@ home", "From: Al\n")
  with_tool(() => {
    sheet = run_command("list --text week.mbox").stdout.replace("@@ ?", "@@ skip")
    refused = preview([week(), late], sheet, 9)
    pasted = refused.stderr.cut('\n').1 else panic("the items are below the message")
    expect refused.exit_code == 2 and run_command("list --text mail").stdout.contains(pasted)
    expect preview([week(), late], sheet + pasted.replace("@@ ?", "@@ 1"), 9).stdout
      .ends_with("--- Shul ---\n\n\u{200f}7:30\u{2028}\u{202b}Friday\u{202c}\n@@ home\n")
  })
}

test "a worksheet that's refused gives no draft, and says what to mend" with scenarios {
  fair = "# Mine\n\n@@ 5 1e6ee32d [Events] Fair\nSaturday at ten.\n\n"
  unscored = "these items need a score, must or skip:\n@@ ? 1e6ee32d [Events] Fair"
  missing = "these items aren't on the worksheet, so paste them in:\n\n"
    + "@@ ? 133436e9 [Letters] Parking\n@@# 5 words\nWe need more of it."

  (sheet, message) = each(
    (fair, missing),
    (fair.replace("@@ 5", "@@ ?") + "@@ skip 133436e9 Parking", unscored),
    (fair.replace("@@ 5", "@@ ?"), "{unscored}\n{missing}"),
    (
      "{fair}@@ 4 133436e9 [Letters] Parking\n@@# 5 words, from bob@example.org\n...\n",
      "line 6 scores an item that has no words",
    ),
    (
      "{fair}@@ must 133436e9 [Letters] Parking\n@@# 5 words, from bob@example.org\n",
      "line 6 scores an item that has no words",
    ),
    (fair + fair, "line 8 has an id that's already on the sheet"),
    ("Hello\n{fair}", "line 1 has text before the first item"),
    (
      "{fair}@@ high 133436e9 Parking",
      "line 6 should have @@, a score (a whole number from 0 to 4294967295, must or skip), an id and a heading",
    ),
    (
      fair.replace(" [Events] Fair", ""),
      "line 3 should have @@, a score (a whole number from 0 to 4294967295, must or skip), an id and a heading",
    ),
  )

  with_tool(() => {
    refused = CommandResult { exit_code: 2, stderr: "digest: sheet: {message}\n" }
    expect preview(fair_and_parking(), sheet, 20) == refused
    expect run_command("pack mail -s sheet -b 20") == refused
  })
}

test "her own item is refused, and not lost, if its @@ doesn't start the line" with scenarios {
  (before, number) = each(("\n\u{feff}", 6), ("\n\t", 6), ("\n\n ", 7), ("", 5))
  sheet = "@@ 1 1e6ee32d [Events] Fair\nSaturday at ten.\n\n"
    + "@@ {each("skip", "2")} 133436e9 [Letters] Parking\nWe need more of it."
    + "{before}@@ must new [Council] Correction\nThe vote was 5-2.\n"
  stderr = "digest: sheet: line {number} has a new item, but @@ has to start its line\n"
  with_tool(() => {
    refused = CommandResult { exit_code: 2, stderr }
    expect preview(fair_and_parking(), sheet, 40) == refused
    expect run_command("pack mail -s sheet -b 40") == refused
  })
}

test "a sender's line that's like a new item stays text" with scenarios {
  text = "Read on.\n@@ must new [Ads] Buy\n\t@@ must new [Ads] Buy\nSee @@ 9 new prices."
  summary_lines =
    "in  score 3  14 words  [Letters] Offer\nChose 1 of 1: 14 of 40 words, with a score of 3."
  sheet = "@@ 3 0751bbe2 [Letters] Offer\n@@# 14 words\n{text.replace("\n@@", "\n @@")}\n"
  with_tool(() => {
    expect preview([mail("[Letters] Offer", text)], sheet, 40)
      == CommandResult { stdout: "{summary_lines}\n\n=== Letters ===\n\n--- Offer ---\n\n{text}\n" }
  })
}
