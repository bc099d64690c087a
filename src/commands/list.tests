// Listing a mailbox, and the warnings about its mail.
import server/scenarios { CommandResult, run_command, start_command, write_file }
import /src/main { pack_eight, week, with_tool }
import /src/samples { mail }

test "list prints a score sheet" with scenarios {
  sheet = """
    # Replace each ? with a whole number (higher is better), or with must or skip.
    ?  2a338f26  4 words  [Events] Bake sale
    ?  c98d3873  6 words  [Events] Choir
    ?  78d5eb2c  2 words  [Lost pets] Tabby

    """
  with_tool(() => {
    expect run_command("list week.mbox") == CommandResult { stdout: sheet }
  })
}

test "list --text prints a worksheet, with the same warnings" with scenarios {
  sheet = """
    # Replace each ? with a whole number (higher is better), or with must or skip.

    @@ ? 2a338f26 [Events] Bake sale
    @@# 4 words
    Home-made cakes from $2.50

    @@ ? c98d3873 [Events] Choir
    @@# 6 words
    We sing at 7:30 on Friday

    @@ ? 78d5eb2c [Lost pets] Tabby
    @@# 2 words
    Call 555-0142

    """
  with_tool(() => {
    write_file("more.mbox", week() + mail("[Pets] Photo", ""))
    expect run_command("list --text more.mbox") == CommandResult {
      stdout: sheet,
      stderr: "digest: message 4 ([Pets] Photo) is left out: it has no text\n",
    }
  })
}

test "warnings about the mail stay out of the sheet" with scenarios {
  with_tool(() => {
    write_file("more.mbox", week() + mail("[Pets] Photo", ""))
    expect run_command("list more.mbox") == CommandResult {
      stdout: run_command("list week.mbox").stdout,
      stderr: "digest: message 4 ([Pets] Photo) is left out: it has no text\n",
    }
  })
}

test "list and pack both warn of an attachment, and print what they would without it"
    with scenarios {
  parts = "--b\n\nCall 555-0142\n--b\nContent-Type: application/pdf; name=poster.pdf\n\n%PDF\n--b--"
  attached = mail("Lost pets: Tabby", parts, "Content-Type: multipart/mixed; boundary=b\n")
  command = each("list week.mbox", pack_eight)
  with_tool(() => {
    write_file("typed", "Trimmed")
    without = run_command(command)
    write_file("week.mbox", week().replace(mail("Lost pets: Tabby", "Call 555-0142"), attached))
    expect run_command(command) == CommandResult {
      stdout: without.stdout,
      stderr: "digest: message 2 ([Lost pets] Tabby) has an attachment that isn't read: poster.pdf\n",
    }
  })
}

test "a mailbox that can't be read is reported" with scenarios {
  with_tool(() => {
    write_file("letter", "Dear editor,\n")
    expect run_command("list letter")
      == CommandResult { exit_code: 2, stderr: "digest: letter isn't a mailbox in mbox format\n" }
    expect run_command("list x")
      == CommandResult { exit_code: 2, stderr: "digest: \"x\": no such file or folder\n" }
  })
}

test "a reader that goes away ends the tool with 141" with scenarios {
  with_tool(() => {
    process = start_command("list week.mbox")
    process.close_output()
    expect process.wait_for_exit(1m) == 141
  })
}
