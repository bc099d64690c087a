// What reaches the clipboard once the editor has closed.
import server/scenarios { CommandResult, read_file, run_command, start_command, wait, write_file }
import /src/main {
  drafts_left, first_draft, only_draft, pack_eight, summary, unchanged_note, with_tool,
}

test "an untouched draft that fills the budget is copied" with scenarios {
  with_tool(() => {
    expect run_command(pack_eight) == CommandResult {
      stdout: "{summary}Copied to the clipboard: 8 of 8 words.\n",
      stderr: unchanged_note(8, only_draft()),
    }

    expect read_file("clipboard") == first_draft
  })
}

test "what's saved is recounted, and copied only if it fits" with scenarios {
  with_tool(() => {
    words = each(0..=10)
    typed = "=== Events ===\n" + "well-known ".repeat(words)
    write_file("typed", typed)
    ran = run_command(pack_eight)
    if 1 <= words <= 8 {
      expect ran
        == CommandResult { stdout: "{summary}Copied to the clipboard: {words} of 8 words.\n" }
      expect read_file("clipboard") == typed
    } else {
      expect ran.exit_code == 1 and read_file("clipboard") is none
      expect ran.stderr.lines()[0] == match words {
        0 => "digest: not copied: the draft has no words"
        9 => "digest: not copied: the draft is 1 word over budget (9 of 8)"
        else => "digest: not copied: the draft is 2 words over budget (10 of 8)"
      }
    }
  })
}

test "an item that's joined to the headings on both sides of it still counts" with scenarios {
  with_tool(() => {
    write_file("kept", "--- Fair --- Come along at noon --- Choir ---\n\nSing\n")
    ran = run_command("resume kept -b 4")
    expect ran.exit_code == 1 and read_file("clipboard") is none
    expect ran.stderr.lines()[0] == "digest: not copied: the draft is 3 words over budget (7 of 4)"
  })
}

test "nothing is copied without an editor, or after one that fails" with scenarios {
  (editor, reason) = each(
    ("EDITOR=", "set VISUAL or EDITOR to your editor's command"),
    ("EDITOR=ed", "the editor didn't exit normally"),
  )

  with_tool(editor, () => {
    write_file("editor-fails", "")
    expect run_command(pack_eight)
      == CommandResult { exit_code: 1, stdout: summary, stderr: "digest: not copied: {reason}\n" }
    expect read_file("clipboard") is none
  })
}

test "resume opens the file that it's given, and holds it to the budget" with scenarios {
  with_tool(() => {
    write_file("kept", first_draft)
    expect run_command("resume kept -b 7").stderr.lines()[0]
      == "digest: not copied: the draft is 1 word over budget (8 of 7)"
    expect read_file("clipboard") is none
    expect run_command("resume kept -b 8").exit_code == 0
    expect read_file("clipboard") == first_draft
  })
}

test "the mark that stands for damaged text in a message can be copied" with scenarios {
  with_tool(() => {
    write_file("kept", "caf\u{fffd} one")
    expect run_command("resume kept -b 2").exit_code == 0
    expect read_file("clipboard") == "caf\u{fffd} one"
  })
}

test "Ctrl-C in the editor doesn't end the command" with scenarios {
  with_tool(() => {
    process = start_command(pack_eight)
    wait(1s)  // The editor is open now.
    process.signal(each(:int, :quit))
    expect process.wait_for_exit(1m) == 0
    expect read_file("clipboard") == first_draft and drafts_left() == [copy first_draft.bytes]
  })
}
