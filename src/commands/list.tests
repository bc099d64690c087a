// Listing a mailbox, and the warnings about its mail.
import server/scenarios { CommandResult, run_command, start_command, write_file }
import /src/main { pack_eight, week, with_tool }
import /src/samples { leaf, mail, mail_with, multipart, plain }
import /src/scores { instructions }

test "list prints a score sheet" with scenarios {
  sheet = """
    # Replace each ? with a whole number (higher is better), or with must or skip.
    ?  2a338f26  4 words  [Events] Bake sale
    ?  c98d3873  6 words  [Events] Choir
    ?  78d5eb2c  2 words  [Lost pets] Tabby

    """
  with_tool(() => {
    expect run_command("list week.mbox") == CommandResult { stdout: sheet }
  })
}

test "list --text prints a worksheet, with the same warnings" with scenarios {
  sheet = """
    # Replace each ? with a whole number (higher is better), or with must or skip.

    @@ ? 2a338f26 [Events] Bake sale
    @@# 4 words
    Home-made cakes from $2.50

    @@ ? c98d3873 [Events] Choir
    @@# 6 words
    We sing at 7:30 on Friday

    @@ ? 78d5eb2c [Lost pets] Tabby
    @@# 2 words
    Call 555-0142

    """
  with_tool(() => {
    write_file("more.mbox", week() + mail("[Pets] Photo", ""))
    expect run_command("list --text more.mbox") == CommandResult {
      stdout: sheet,
      stderr: "digest: message 4 ([Pets] Photo) is left out: it has no text\n",
    }
  })
}

test "warnings about the mail stay out of the sheet" with scenarios {
  with_tool(() => {
    write_file("more.mbox", week() + mail("[Pets] Photo", ""))
    expect run_command("list more.mbox") == CommandResult {
      stdout: run_command("list week.mbox").stdout,
      stderr: "digest: message 4 ([Pets] Photo) is left out: it has no text\n",
    }
  })
}

test "list and pack both warn of an attachment, and print what they would without it"
    with scenarios {
  parts = "--b\n\nCall 555-0142\n--b\nContent-Type: application/pdf; name=poster.pdf\n\n%PDF\n--b--"
  attached = mail("Lost pets: Tabby", parts, "Content-Type: multipart/mixed; boundary=b\n")
  command = each("list week.mbox", pack_eight)
  with_tool(() => {
    write_file("typed", "Trimmed")
    without = run_command(command)
    write_file("week.mbox", week().replace(mail("Lost pets: Tabby", "Call 555-0142"), attached))
    expect run_command(command) == CommandResult {
      stdout: without.stdout,
      stderr: "digest: message 2 ([Lost pets] Tabby) has an attachment that isn't read: poster.pdf\n",
    }
  })
}

// Lists these messages, and leaves out the line of instructions.
fn listed(messages: [Text], options: Str = "") -> CommandResult {
  write_file("mail", messages.join(""))
  ran = run_command("list {options} mail")
  CommandResult { ..ran, stdout: ran.stdout.trim_prefix(instructions) }
}

const from_ann = "From: ann@example.org\n"

test "each item has its subject's section and title, and its own count" with scenarios {
  messages = [
    mail_with("Re[2]: Events: Bake sale", plain("Home-made cakes—from $2.50 - all day")),
    mail("Choir at 7:30", "Call 555-0142 & come"),
    mail("Fwd: [EVENTS]", "Quiz"),
    mail("Letters: Re: parking", "We need more of it."),
  ]

  stdout = """
    ?  f8cb6981  6 words  [Events] Bake sale
    ?  95ddf34b   1 word  [Events] Untitled
    ?  30c3df9c  3 words  [Other] Choir at 7:30
    ?  759eee5f  5 words  [Letters] Re: parking

    """

  with_tool(() => { expect listed(messages) == CommandResult { stdout } })
}

test "deleted mail is left out, and encoded, flowed text is printed tidily" with scenarios {
  header = "; charset=iso-8859-1; format=flowed\nContent-Transfer-Encoding: quoted-printable"
  text = leaf("text/plain", "The caf=E9 opens=20\non Saturday.\n=20\n\n\nAll welcome.", header)
  messages = [
    mail("[Ads] Pills", "Buy now.", "X-Status: D\n"),
    mail_with("[Events] Opening", text, from_ann),
  ]
  stdout = """

    @@ ? c828bb3c [Events] Opening
    @@# 7 words, from ann@example.org
    The café opens on Saturday.

    All welcome.

    """

  stderr = "digest: message 1 ([Ads] Pills) is left out: it's marked as deleted\n"
  with_tool(() => {
    expect listed(messages, "--text") == CommandResult { stdout, stderr }
  })
}

test "HTML mail is printed without what it hides, with a warning" with scenarios {
  page = `<title>Mail</title><style>p {color: red}</style><table>`
    + "<tr><td>Play <span hidden>on Sunday<td>Tickets <del>$5</del> $3"
    + "<tr><td hidden>Sold out<td>Tea &amp; cake</table>"
  messages = [mail_with("[Events] Play", leaf("text/html", page), from_ann)]
  stdout = """

    @@ ? 547ae0fa [Events] Play
    @@# 7 words, from ann@example.org
    Play on Sunday Tickets $3
    Tea & cake

    """

  stderr = "digest: message 1 ([Events] Play) is read from its HTML, so check its text\n"
  with_tool(() => {
    expect listed(messages, "--text") == CommandResult { stdout, stderr }
  })
}

test "a footer that's read in place of the HTML comes with a warning" with scenarios {
  versions = [plain(""), leaf("text/html", "<p>Smudge is lost.</p>"), plain("List footer")]
  messages = [mail_with("[Pets] Cat", multipart("alternative", versions), from_ann)]
  stdout = "\n@@ ? fb7f090f [Pets] Cat\n@@# 2 words, from ann@example.org\nList footer\n"
  stderr = "digest: message 1 ([Pets] Cat) has an attachment that isn't read: text/html\n"
  with_tool(() => {
    expect listed(messages, "--text") == CommandResult { stdout, stderr }
  })
}

test "a mailbox that can't be read is reported" with scenarios {
  with_tool(() => {
    write_file("letter", "Dear editor,\n")
    expect run_command("list letter")
      == CommandResult { exit_code: 2, stderr: "digest: letter isn't a mailbox in mbox format\n" }
    expect run_command("list x")
      == CommandResult { exit_code: 2, stderr: "digest: \"x\": no such file or folder\n" }
  })
}

test "a reader that goes away ends the tool with 141" with scenarios {
  with_tool(() => {
    process = start_command("list week.mbox")
    process.close_output()
    expect process.wait_for_exit(1m) == 141
  })
}
