// These tests run the real main on a simulated machine.
import server/scenarios { CommandResult, run_command, start_command, write_file }
import ./samples { mail }

fn week() -> Text {
  [
    mail("[Events] Bake sale", "Home-made cakes from $2.50"),
    mail("Lost pets: Tabby", "Call 555-0142"),
    mail("[Events] Choir", "We sing at 7:30 on Friday"),
  ].join("")
}

fn with_tool(scene: fn()) {
  scenarios.run(main, autostart: false, files: [("week.mbox", week())], scene)
}

test "list prints a score sheet" with scenarios {
  sheet = """
    # Replace each ? with a whole number (higher is better), or with skip.
    ?  2a338f26  4 words  [Events] Bake sale
    ?  c98d3873  6 words  [Events] Choir
    ?  78d5eb2c  2 words  [Lost pets] Tabby

    """
  with_tool(() => {
    expect run_command("list week.mbox") == CommandResult { stdout: sheet }
  })
}

test "warnings about the mail stay out of the sheet" with scenarios {
  with_tool(() => {
    write_file("more.mbox", week() + mail("[Pets] Photo", ""))
    expect run_command("list more.mbox") == CommandResult {
      stdout: run_command("list week.mbox").stdout,
      stderr: "digest: message 4 ([Pets] Photo) is left out: it has no text\n",
    }
  })
}

test "a mailbox that can't be read is reported" with scenarios {
  with_tool(() => {
    write_file("letter", "Dear editor,\n")
    expect run_command("list letter")
      == CommandResult { exit_code: 2, stderr: "digest: letter isn't a mailbox in mbox format\n" }
    expect run_command("list x")
      == CommandResult { exit_code: 2, stderr: "digest: \"x\": no such file or folder\n" }
  })
}

test "a reader that goes away ends the tool with 141" with scenarios {
  with_tool(() => {
    process = start_command("list week.mbox")
    process.close_output()
    expect process.wait_for_exit(1m) == 141
  })
}
