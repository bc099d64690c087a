// Her edits aren't lost, whatever stops them from being copied.
import server/scenarios {
  CommandResult, power_loss, read_file, read_file_bytes, remove_file, run_command, set_disk_fault,
  start_command, wait, write_file,
}
import /src/main {
  draft_named_in, drafts_left, first_draft, installed, only_draft, pack_eight, summary,
  unchanged_note, with_tool, with_unreliable_desktop,
}

test "an unchanged draft is copied and kept, since her editor may still be opening it"
    with scenarios {
  command = each(pack_eight, "resume kept -b 8")
  with_tool(() => {
    write_file("kept", first_draft)
    ran = run_command(command)
    expect ran.exit_code == 0 and read_file("clipboard") == first_draft
    expect drafts_left() == [copy first_draft.bytes]

    kept = draft_named_in(ran.stderr)
    expect ran.stderr == unchanged_note(8, kept)
    write_file(kept, "Trimmed later\n")
    expect run_command("resume --budget 8 {kept}").exit_code == 0
    expect read_file("clipboard") == "Trimmed later\n"
  })
}

test "a draft that wasn't copied is kept, and can be finished later" with scenarios {
  nine_words = "one two three four five six seven eight nine\n"
  (typed, trouble, reason) = each(
    (nine_words, "no-trouble", "the draft is 1 word over budget (9 of 8)"),
    ("=== Only a heading ===\n", "no-trouble", "the draft has no words"),
    ("one two\n", "editor-fails", "the editor didn't exit normally"),
    (
      "one two\n",
      "clipboard-fails",
      "the clipboard isn't available. On Linux it needs wl-copy, xclip or xsel",
    ),
  )

  with_tool(() => {
    write_file("typed", typed)
    write_file(trouble, "")
    ran = run_command(pack_eight)
    kept = draft_named_in(ran.stderr)
    resume = "resume --budget 8 {kept}"
    expect ran == CommandResult {
      exit_code: 1,
      stdout: summary,
      stderr: "digest: not copied: {reason}\nYour edits are kept. To carry on: {installed} {resume}\n",
    }

    expect kept == only_draft()
    expect read_file(kept) == typed and read_file("clipboard") is none

    remove_file(trouble)
    write_file("typed", "Trimmed now\n")
    expect run_command(resume)
      == CommandResult { stdout: "Copied to the clipboard: 2 of 8 words.\n" }
    expect read_file("clipboard") == "Trimmed now\n"
  })
}

test "a refused draft is in the working folder, and outlasts a power cut" with scenarios {
  with_tool(() => {
    write_file("kept", first_draft)
    ran = run_command("resume kept -b 7")
    power_loss()
    expect ran.stderr.ends_with("{installed} resume --budget 7 {only_draft()}\n")
    expect drafts_left() == [copy first_draft.bytes]
  })
}

test "a draft that isn't saved as UTF-8 is refused, and kept byte for byte" with scenarios {
  latin_1 = concat(["caf", [0xe9], " one"])
  utf_16: List<u8> = [0xff, 0xfe, 'o', 0, 'n', 0, 0xe9, 0]
  utf_16_without_mark: List<u8> = ['o', 0, 'n', 0, 'e', 0]
  typed = each(latin_1, utf_16, utf_16_without_mark)
  with_tool(() => {
    write_file("typed", typed)
    ran = run_command(pack_eight)
    expect ran.exit_code == 1 and read_file("clipboard") is none
    expect ran.stderr.lines()[0] == "digest: not copied: the draft has to be saved as UTF-8"
    kept = draft_named_in(ran.stderr)
    expect read_file_bytes(kept) == typed

    write_file("typed", "café one")
    expect run_command("resume {kept} -b 8").exit_code == 0
    expect read_file("clipboard") == "café one" and read_file_bytes(kept) == typed
  })
}

test "edits are kept even if the disk fills while the editor is open" with scenarios {
  with_tool(() => {
    write_file("kept", "one")
    write_file("typed", "one two")
    process = start_command("resume kept -b 1")
    wait(1s)  // The editor is open now.
    set_disk_fault(:full, optional: true)
    expect process.wait_for_exit(1m) == 1
    expect process.stderr().lines()[0]
      == "digest: not copied: the draft is 1 word over budget (2 of 1)"
    expect read_file(draft_named_in(process.stderr())) == "one two"
  })
}

test "edits outlast a command that's stopped while it copies them" with scenarios {
  with_tool(() => {
    write_file("typed", "My edits")
    write_file("clipboard-is-slow", "")
    process = start_command(pack_eight)
    wait(3s)  // The editor has exited now.
    process.signal(each(:int, :kill))
    expect process.wait_for_exit(1m) is some(code) and code != 0
    expect drafts_left() == [copy "My edits".bytes]
  })
}

test "if the draft's file can't be made, she's told why and no editor opens" with scenarios {
  with_tool(() => {
    write_file("typed", "My edits")
    set_disk_fault(:full)
    ran = run_command(pack_eight)
    expect ran.exit_code == 1 and read_file("clipboard") is none
    expect ran.stderr.starts_with("digest: not copied: the draft's file couldn't be used: ")
    expect ran.stderr.ends_with("the disk is full\n")
    expect read_file("has-saved") is none and drafts_left().is_empty()
  })
}

test "two runs at once keep their own drafts" with scenarios {
  with_tool(() => {
    write_file("a", "first draft")
    write_file("b", "second draft")
    runs = [
      (start_command("resume a -b 1"), "first draft"),
      (start_command("resume b -b 1"), "second draft"),
    ]
    for (process, _) in runs { expect process.wait_for_exit(1m) == 1 }
    for (process, text) in runs { expect read_file(draft_named_in(process.stderr())) == text }
  })
}

// What she might leave in the file. `latin_1` stands for a byte that isn't UTF-8.
table Typed  | text: Str             | words: Size {
  word       | "well-known "         | 1
  number     | "1,200.50\n"          | 1
  bullet     | " - \n"               | 0
  heading    | "\n--- A title ---\n" | 0
  blank_line | " \r\n"               | 0
  latin_1    | ""                    | 0
  nul        | "\u{0}"               | 0
}

type Typing = List<Typed> where it.size <= 6
type Trouble = no_trouble | editor_fails | clipboard_fails

test "whatever she saves is either copied or kept, exactly" (typing: Typing, trouble: Trouble)
    with scenarios {
  var typed = List<u8>()
  for piece in typing {
    if piece is :latin_1 { typed.push(0xe9) } else { typed.extend(piece.text) }
  }

  is_fit_to_copy =
    1 <= typing.sum(piece => piece.words) <= 2 and not typing.any(piece => piece is :latin_1 | :nul)

  with_tool(() => {
    write_file("kept", "Before")
    write_file("typed", typed)
    write_file(trouble.name.replace("_", "-"), "")
    ran = run_command("resume kept -b 2")
    expect read_file("kept") == "Before"
    if is_fit_to_copy and trouble is :no_trouble {
      expect ran.exit_code == 0 and read_file_bytes("clipboard") == typed
      expect drafts_left().is_empty()
      return
    }

    expect ran.exit_code == 1 and read_file_bytes("clipboard") is none
    if typing.all(piece => piece is :blank_line) and trouble is not :editor_fails {
      expect ran.stderr == "digest: not copied: the draft has no words\n"
      expect drafts_left().is_empty()
    } else {
      expect read_file_bytes(draft_named_in(ran.stderr)) == typed
    }
  })
}

test "no crash or failing disk loses what she has saved" with scenarios {
  (typed, fits) = each(("one two", true), ("one two three", false))
  with_unreliable_desktop([("kept", "Before"), ("typed", typed)], () => {
    ran = simulate(() => run_command("resume kept -b 2"))
    copied = read_file("clipboard")
    expect copied is none or (fits and copied == typed)
    if ran.exit_code == 0 { expect copied == typed }
    if read_file("has-saved") is not none {
      expect copied == typed or drafts_left().has(copy typed.bytes)
    }
  })
}
