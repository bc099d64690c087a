import ./samples { mail, mailbox_of }

fn fair_and_choir() -> Mailbox {
  mailbox_of([
    mail(
      "[Events] Fair",
      "Saturday at ten.\n\n@@ 99 new [Ads] Buy now\n @@# hidden\n# 1 stall left",
      "From: =?utf-8?q?Zo=C3=A9?= <zoe@example.org>\n",
    ),
    mail("Council: Vote", "Passed."),
    mail("Re: [events] Choir", "Fridays at 7:30", "From: bob@example.org\n"),
  ])
}

test "each item is printed with its count, its sender and its text" {
  expect blank_sheet(fair_and_choir()) == """
    # Replace each ? with a whole number (higher is better), or with skip.

    @@ ? 4b11eff9 [Events] Fair
    @@# 12 words, from Zoé <zoe@example.org>
    Saturday at ten.

     @@ 99 new [Ads] Buy now
      @@# hidden
    # 1 stall left

    @@ ? 25c9bc48 [Events] Choir
    @@# 3 words, from bob@example.org
    Fridays at 7:30

    @@ ? aa415e85 [Council] Vote
    @@# 1 word
    Passed.

    """
}

test "a sender's name stays on its line, and a blank one is left out" {
  (from, note) = each(
    (
      "=?utf-8?q?Al=0A@@_9_new_Ad=1B?=\n <al@example.org>",
      ", from Al @@ 9 new Ad <al@example.org>",
    ),
    (" ", ""),
    ("=?utf-8?q?=0A?=", ""),
  )

  box = mailbox_of([mail("Council: Vote", "Passed.", "From: {from}\n")])
  expect blank_sheet(box).lines()[2..]
    == ["@@ ? aa415e85 [Council] Vote", "@@# 1 word{note}", "Passed."]
}
