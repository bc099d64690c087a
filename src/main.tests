// These tests run the real main on a simulated machine.
import io
import tasks
import server/scenarios {
  CommandResult, main_host, power_loss, read_file, read_file_bytes, run_command, remove_file,
  set_disk_fault, start_command, wait, write_file,
}
import ./samples { SmallMark, fair_and_parking, fair_mail, mail, parking_mail }

fn week() -> Text {
  [
    mail("[Events] Bake sale", "Home-made cakes from $2.50"),
    mail("Lost pets: Tabby", "Call 555-0142"),
    mail("[Events] Choir", "We sing at 7:30 on Friday"),
  ].join("")
}

// Where the simulated machine has the program.
const installed = "/usr/bin/fake"

const marks = "5 2a338f26\n9 c98d3873\n1 78d5eb2c\n"
const pack_eight = "pack week.mbox --scores marks --budget 8"

const summary = """
  out  score 5  4 words  [Events] Bake sale
  in   score 9  6 words  [Events] Choir
  in   score 1  2 words  [Lost pets] Tabby
  Chose 2 of 3: 8 of 8 words, with a score of 10.

  """

const first_draft = """
  === Events ===

  --- Choir ---

  We sing at 7:30 on Friday

  === Lost pets ===

  --- Tabby ---

  Call 555-0142

  """

// Plays the editor and the clipboard. The editor saves what's in the file "typed", if there is one.
// Each of them fails if there's a file that says so.
fn desktop(program: Str) -> u8 {
  play(program) catch e { panic("the desktop couldn't use its files: {e}") }
}

// For a simulation, in which the disk may fail them too.
fn unreliable_desktop(program: Str) -> u8 {
  play(program) catch _ { 1 }
}

fn play(program: Str) -> u8 {
  if program.ends_with("sh") { return play_editor() }
  if io.exists("clipboard-fails") { return 1 }
  if io.exists("clipboard-is-slow") { _ = tasks.sleep(5s) }
  io.save("clipboard", io.read_stdin())
  0
}

fn play_editor() -> u8 {
  file = Env.get("APP_FILE") else panic("the editor's shell gets the draft in this variable")
  if io.exists("typed") {
    io.save("{file}", io.read("typed"))
    io.save("has-saved", "")
  }

  _ = tasks.sleep(2s)
  if io.exists("editor-fails") { 1 } else { 0 }
}

fn with_tool(editor: Str = "EDITOR=ed", scene: fn()) {
  scenarios.run(
    main,
    autostart: false,
    settings: [editor, "DISPLAY=:0"],
    files: [("week.mbox", week()), ("marks", marks)],
    other_programs: desktop,
    scene,
  )
}

// Returns what each draft in the working folder holds.
fn drafts_left() -> List<List<u8>> {
  main_host().edit_disk(disk => {
    disk.files.filter_map((path, contents) => if path.starts_with("digest-") {
      copy contents
    } else {
      none
    })
  })
}

fn all_files() -> List<(Text, List<u8>)> {
  main_host().edit_disk(disk => disk.files.map((path, contents) => (copy path, copy contents)))
}

// Returns the full path of the one draft that's left.
fn only_draft() -> Text {
  paths = main_host().edit_disk(disk => disk.files.keys())
  [path] = paths.filter(one => one.starts_with("digest-")) else panic("there's just one")
  "/here/{path}"
}

// A message about a draft that's kept ends with its path.
fn draft_named_in(message: Str) -> Text { message.words().last() else panic("it names a file") }

fn unchanged_note(budget: Int, file: Str) -> Text {
  "digest: the draft wasn't changed. If your editor is still open, save it there and run: "
    + "{installed} resume --budget {budget} {file}\n"
}

test "list prints a score sheet" with scenarios {
  sheet = """
    # Replace each ? with a whole number (higher is better), or with must or skip.
    ?  2a338f26  4 words  [Events] Bake sale
    ?  c98d3873  6 words  [Events] Choir
    ?  78d5eb2c  2 words  [Lost pets] Tabby

    """
  with_tool(() => {
    expect run_command("list week.mbox") == CommandResult { stdout: sheet }
  })
}

test "list --text prints a worksheet, with the same warnings" with scenarios {
  sheet = """
    # Replace each ? with a whole number (higher is better), or with must or skip.

    @@ ? 2a338f26 [Events] Bake sale
    @@# 4 words
    Home-made cakes from $2.50

    @@ ? c98d3873 [Events] Choir
    @@# 6 words
    We sing at 7:30 on Friday

    @@ ? 78d5eb2c [Lost pets] Tabby
    @@# 2 words
    Call 555-0142

    """
  with_tool(() => {
    write_file("more.mbox", week() + mail("[Pets] Photo", ""))
    expect run_command("list --text more.mbox") == CommandResult {
      stdout: sheet,
      stderr: "digest: message 4 ([Pets] Photo) is left out: it has no text\n",
    }
  })
}

test "warnings about the mail stay out of the sheet" with scenarios {
  with_tool(() => {
    write_file("more.mbox", week() + mail("[Pets] Photo", ""))
    expect run_command("list more.mbox") == CommandResult {
      stdout: run_command("list week.mbox").stdout,
      stderr: "digest: message 4 ([Pets] Photo) is left out: it has no text\n",
    }
  })
}

test "list and pack both warn of an attachment, and print what they would without it"
    with scenarios {
  parts = "--b\n\nCall 555-0142\n--b\nContent-Type: application/pdf; name=poster.pdf\n\n%PDF\n--b--"
  attached = mail("Lost pets: Tabby", parts, "Content-Type: multipart/mixed; boundary=b\n")
  command = each("list week.mbox", pack_eight)
  with_tool(() => {
    write_file("typed", "Trimmed")
    without = run_command(command)
    write_file("week.mbox", week().replace(mail("Lost pets: Tabby", "Call 555-0142"), attached))
    expect run_command(command) == CommandResult {
      stdout: without.stdout,
      stderr: "digest: message 2 ([Lost pets] Tabby) has an attachment that isn't read: poster.pdf\n",
    }
  })
}

test "a mailbox that can't be read is reported" with scenarios {
  with_tool(() => {
    write_file("letter", "Dear editor,\n")
    expect run_command("list letter")
      == CommandResult { exit_code: 2, stderr: "digest: letter isn't a mailbox in mbox format\n" }
    expect run_command("list x")
      == CommandResult { exit_code: 2, stderr: "digest: \"x\": no such file or folder\n" }
  })
}

test "a reader that goes away ends the tool with 141" with scenarios {
  with_tool(() => {
    process = start_command("list week.mbox")
    process.close_output()
    expect process.wait_for_exit(1m) == 141
  })
}

test "an untouched draft that fills the budget is copied" with scenarios {
  with_tool(() => {
    expect run_command(pack_eight) == CommandResult {
      stdout: "{summary}Copied to the clipboard: 8 of 8 words.\n",
      stderr: unchanged_note(8, only_draft()),
    }

    expect read_file("clipboard") == first_draft
  })
}

test "an unchanged draft is copied and kept, since her editor may still be opening it"
    with scenarios {
  command = each(pack_eight, "resume kept -b 8")
  with_tool(() => {
    write_file("kept", first_draft)
    ran = run_command(command)
    expect ran.exit_code == 0 and read_file("clipboard") == first_draft
    expect drafts_left() == [copy first_draft.bytes]

    kept = draft_named_in(ran.stderr)
    expect ran.stderr == unchanged_note(8, kept)
    write_file(kept, "Trimmed later\n")
    expect run_command("resume --budget 8 {kept}").exit_code == 0
    expect read_file("clipboard") == "Trimmed later\n"
  })
}

test "what's saved is recounted, and copied only if it fits" with scenarios {
  with_tool(() => {
    words = each(0..=10)
    typed = "=== Events ===\n" + "well-known ".repeat(words)
    write_file("typed", typed)
    ran = run_command(pack_eight)
    if 1 <= words <= 8 {
      expect ran
        == CommandResult { stdout: "{summary}Copied to the clipboard: {words} of 8 words.\n" }
      expect read_file("clipboard") == typed
    } else {
      expect ran.exit_code == 1 and read_file("clipboard") is none
      expect ran.stderr.lines()[0] == match words {
        0 => "digest: not copied: the draft has no words"
        9 => "digest: not copied: the draft is 1 word over budget (9 of 8)"
        else => "digest: not copied: the draft is 2 words over budget (10 of 8)"
      }
    }
  })
}

test "an item that's joined to the headings on both sides of it still counts" with scenarios {
  with_tool(() => {
    write_file("kept", "--- Fair --- Come along at noon --- Choir ---\n\nSing\n")
    ran = run_command("resume kept -b 4")
    expect ran.exit_code == 1 and read_file("clipboard") is none
    expect ran.stderr.lines()[0] == "digest: not copied: the draft is 3 words over budget (7 of 4)"
  })
}

test "nothing is copied without an editor, or after one that fails" with scenarios {
  (editor, reason) = each(
    ("EDITOR=", "set VISUAL or EDITOR to your editor's command"),
    ("EDITOR=ed", "the editor didn't exit normally"),
  )

  with_tool(editor, () => {
    write_file("editor-fails", "")
    expect run_command(pack_eight)
      == CommandResult { exit_code: 1, stdout: summary, stderr: "digest: not copied: {reason}\n" }
    expect read_file("clipboard") is none
  })
}

test "a section that's too long for the budget is shown as left out" with scenarios {
  with_tool(() => {
    expect run_command("pack week.mbox -s marks -b 3").stdout == """
      too long  score 5  4 words  [Events] Bake sale
      too long  score 9  6 words  [Events] Choir
      in        score 1  2 words  [Lost pets] Tabby
      Chose 1 of 3: 2 of 3 words, with a score of 1.
      Copied to the clipboard: 2 of 3 words.

      """
  })
}

test "a preview prints the summary and the draft, and touches nothing" with scenarios {
  with_tool(each("EDITOR=ed", "EDITOR="), () => {
    write_file("typed", "The editor would save this")
    before = all_files()
    expect run_command("{pack_eight} --preview")
      == CommandResult { stdout: "{summary}\n{first_draft}" }
    expect all_files() == before
  })
}

test "there's no draft when the rules can't be met" with scenarios {
  (arguments, reason) = each(
    (
      "-s marks -b 5",
      "one item from each section won't fit. Raise the budget to 6, or skip a section's items",
    ),
    ("-s marks -b 1", "every submission is longer than the budget"),
    ("-s skips -b 9", "there are no submissions to choose from"),
  )

  with_tool(() => {
    write_file("skips", "skip 2a338f26\nskip c98d3873\nskip 78d5eb2c\n")
    expect run_command("pack week.mbox {arguments}{each("", " --preview")}")
      == CommandResult { exit_code: 1, stderr: "digest: {reason}\n" }
    expect read_file("clipboard") is none
  })
}

test "a sheet from an earlier export shows what has come and gone" with scenarios {
  with_tool(() => {
    write_file("marks", marks + "4 0ddba11\n")
    expect run_command(pack_eight).stderr
      == "digest: marks: 0ddba11 isn't in the mailbox, so it's ignored\n"
        + unchanged_note(8, only_draft())

    write_file("marks", "5 2a338f26\n9 c98d3873\n")
    expect run_command(pack_eight) == CommandResult {
      exit_code: 2,
      stderr: "digest: marks: these items need a score, must or skip:\n?  78d5eb2c  2 words  [Lost pets] Tabby\n",
    }
  })
}

test "a sheet or a draft that can't be read is reported" with scenarios {
  (arguments, message) = each(
    ("pack week.mbox -s x -b 8", "\"x\": no such file or folder"),
    ("resume x -b 8", "\"x\": no such file or folder"),
    ("pack week.mbox -s twice -b 8", "twice: line 4 has an id that's already on the sheet"),
    (
      "pack week.mbox -s bad -b 8",
      "bad: line 4 should begin with a score (a whole number from 0 to 4294967295, must or skip) and an id",
    ),
  )

  with_tool(() => {
    write_file("twice", marks + "skip 2a338f26\n")
    write_file("bad", marks + "high 0ddba11\n")
    expect run_command(arguments) == CommandResult { exit_code: 2, stderr: "digest: {message}\n" }
  })
}

test "the budget has to be a positive number" with scenarios {
  with_tool(() => {
    expect run_command("pack week.mbox -s marks {each("", "-b 0", "-b -5", "-b ten")}").exit_code
      == 2
  })
}

test "a budget that's out of range is told the range that's accepted" with scenarios {
  command = each("pack week.mbox -s marks", "resume marks")
  stderr = "digest: --budget must be 1 to 4294967295 (see --help)\n"
  with_tool(() => {
    expect run_command("{command} --budget {each(-1, 0, 4294967296)}")
      == CommandResult { exit_code: 2, stderr }
    expect run_command("{command} --budget 4294967295").exit_code == 0
  })
}

test "a draft that wasn't copied is kept, and can be finished later" with scenarios {
  nine_words = "one two three four five six seven eight nine\n"
  (typed, trouble, reason) = each(
    (nine_words, "no-trouble", "the draft is 1 word over budget (9 of 8)"),
    ("=== Only a heading ===\n", "no-trouble", "the draft has no words"),
    ("one two\n", "editor-fails", "the editor didn't exit normally"),
    (
      "one two\n",
      "clipboard-fails",
      "the clipboard isn't available. On Linux it needs wl-copy, xclip or xsel",
    ),
  )

  with_tool(() => {
    write_file("typed", typed)
    write_file(trouble, "")
    ran = run_command(pack_eight)
    kept = draft_named_in(ran.stderr)
    resume = "resume --budget 8 {kept}"
    expect ran == CommandResult {
      exit_code: 1,
      stdout: summary,
      stderr: "digest: not copied: {reason}\nYour edits are kept. To carry on: {installed} {resume}\n",
    }

    expect kept == only_draft()
    expect read_file(kept) == typed and read_file("clipboard") is none

    remove_file(trouble)
    write_file("typed", "Trimmed now\n")
    expect run_command(resume)
      == CommandResult { stdout: "Copied to the clipboard: 2 of 8 words.\n" }
    expect read_file("clipboard") == "Trimmed now\n"
  })
}

test "a refused draft is in the working folder, and outlasts a power cut" with scenarios {
  with_tool(() => {
    write_file("kept", first_draft)
    ran = run_command("resume kept -b 7")
    power_loss()
    expect ran.stderr.ends_with("{installed} resume --budget 7 {only_draft()}\n")
    expect drafts_left() == [copy first_draft.bytes]
  })
}

test "resume opens the file that it's given, and holds it to the budget" with scenarios {
  with_tool(() => {
    write_file("kept", first_draft)
    expect run_command("resume kept -b 7").stderr.lines()[0]
      == "digest: not copied: the draft is 1 word over budget (8 of 7)"
    expect read_file("clipboard") is none
    expect run_command("resume kept -b 8").exit_code == 0
    expect read_file("clipboard") == first_draft
  })
}

test "a draft that isn't saved as UTF-8 is refused, and kept byte for byte" with scenarios {
  latin_1 = concat(["caf", [0xe9], " one"])
  utf_16: List<u8> = [0xff, 0xfe, 'o', 0, 'n', 0, 0xe9, 0]
  utf_16_without_mark: List<u8> = ['o', 0, 'n', 0, 'e', 0]
  typed = each(latin_1, utf_16, utf_16_without_mark)
  with_tool(() => {
    write_file("typed", typed)
    ran = run_command(pack_eight)
    expect ran.exit_code == 1 and read_file("clipboard") is none
    expect ran.stderr.lines()[0] == "digest: not copied: the draft has to be saved as UTF-8"
    kept = draft_named_in(ran.stderr)
    expect read_file_bytes(kept) == typed

    write_file("typed", "café one")
    expect run_command("resume {kept} -b 8").exit_code == 0
    expect read_file("clipboard") == "café one" and read_file_bytes(kept) == typed
  })
}

test "the mark that stands for damaged text in a message can be copied" with scenarios {
  with_tool(() => {
    write_file("kept", "caf\u{fffd} one")
    expect run_command("resume kept -b 2").exit_code == 0
    expect read_file("clipboard") == "caf\u{fffd} one"
  })
}

test "edits are kept even if the disk fills while the editor is open" with scenarios {
  with_tool(() => {
    write_file("kept", "one")
    write_file("typed", "one two")
    process = start_command("resume kept -b 1")
    wait(1s)  // The editor is open now.
    set_disk_fault(:full, optional: true)
    expect process.wait_for_exit(1m) == 1
    expect process.stderr().lines()[0]
      == "digest: not copied: the draft is 1 word over budget (2 of 1)"
    expect read_file(draft_named_in(process.stderr())) == "one two"
  })
}

test "edits outlast a command that's stopped while it copies them" with scenarios {
  with_tool(() => {
    write_file("typed", "My edits")
    write_file("clipboard-is-slow", "")
    process = start_command(pack_eight)
    wait(3s)  // The editor has exited now.
    process.signal(each(:int, :kill))
    expect process.wait_for_exit(1m) is some(code) and code != 0
    expect drafts_left() == [copy "My edits".bytes]
  })
}

test "Ctrl-C in the editor doesn't end the command" with scenarios {
  with_tool(() => {
    process = start_command(pack_eight)
    wait(1s)  // The editor is open now.
    process.signal(each(:int, :quit))
    expect process.wait_for_exit(1m) == 0
    expect read_file("clipboard") == first_draft and drafts_left() == [copy first_draft.bytes]
  })
}

// What she might leave in the file. `latin_1` stands for a byte that isn't UTF-8.
table Typed  | text: Str             | words: Size {
  word       | "well-known "         | 1
  number     | "1,200.50\n"          | 1
  bullet     | " - \n"               | 0
  heading    | "\n--- A title ---\n" | 0
  blank_line | " \r\n"               | 0
  latin_1    | ""                    | 0
  nul        | "\u{0}"               | 0
}

type Typing = List<Typed> where it.size <= 6
type Trouble = no_trouble | editor_fails | clipboard_fails

test "whatever she saves is either copied or kept, exactly" (typing: Typing, trouble: Trouble)
    with scenarios {
  var typed = List<u8>()
  for piece in typing {
    if piece is :latin_1 { typed.push(0xe9) } else { typed.extend(piece.text) }
  }

  is_fit_to_copy =
    1 <= typing.sum(piece => piece.words) <= 2 and not typing.any(piece => piece is :latin_1 | :nul)

  with_tool(() => {
    write_file("kept", "Before")
    write_file("typed", typed)
    write_file(trouble.name.replace("_", "-"), "")
    ran = run_command("resume kept -b 2")
    expect read_file("kept") == "Before"
    if is_fit_to_copy and trouble is :no_trouble {
      expect ran.exit_code == 0 and read_file_bytes("clipboard") == typed
      expect drafts_left().is_empty()
      return
    }

    expect ran.exit_code == 1 and read_file_bytes("clipboard") is none
    if typing.all(piece => piece is :blank_line) and trouble is not :editor_fails {
      expect ran.stderr == "digest: not copied: the draft has no words\n"
      expect drafts_left().is_empty()
    } else {
      expect read_file_bytes(draft_named_in(ran.stderr)) == typed
    }
  })
}

test "no crash or failing disk loses what she has saved" with scenarios {
  (typed, fits) = each(("one two", true), ("one two three", false))
  scenarios.run(
    main,
    autostart: false,
    settings: ["EDITOR=ed", "DISPLAY=:0"],
    files: [("kept", "Before"), ("typed", typed)],
    other_programs: unreliable_desktop,
    () => {
      ran = simulate(() => run_command("resume kept -b 2"))
      copied = read_file("clipboard")
      expect copied is none or (fits and copied == typed)
      if ran.exit_code == 0 { expect copied == typed }
      if read_file("has-saved") is not none {
        expect copied == typed or drafts_left().has(copy typed.bytes)
      }
    },
  )
}

test "if the draft's file can't be made, she's told why and no editor opens" with scenarios {
  with_tool(() => {
    write_file("typed", "My edits")
    set_disk_fault(:full)
    ran = run_command(pack_eight)
    expect ran.exit_code == 1 and read_file("clipboard") is none
    expect ran.stderr.starts_with("digest: not copied: the draft's file couldn't be used: ")
    expect ran.stderr.ends_with("the disk is full\n")
    expect read_file("has-saved") is none and drafts_left().is_empty()
  })
}

test "two runs at once keep their own drafts" with scenarios {
  with_tool(() => {
    write_file("a", "first draft")
    write_file("b", "second draft")
    runs = [
      (start_command("resume a -b 1"), "first draft"),
      (start_command("resume b -b 1"), "second draft"),
    ]
    for (process, _) in runs { expect process.wait_for_exit(1m) == 1 }
    for (process, text) in runs { expect read_file(draft_named_in(process.stderr())) == text }
  })
}

// The numbers are small so that ties and exact fits are common.
type Sent { section: Size, words: Size, mark: SmallMark }
  where section < 3 and 1 <= words <= 4 and mark.points <= 3

type Week = List<Sent> where it.size <= 5
type SmallBudget = Size where 1 <= it <= 12

// Each item has its own word, so its text shows which item it is.
fn text_of(at: Size, item: Sent) -> Text { "item-{at} ".repeat(item.words).trim_end() }

// Tries every subset, and returns those that the spec allows.
fn allowed_subsets(sent: Week, budget: Size) -> List<List<Size>> {
  var subsets: List<List<Size>> = [[]]
  for at, item in sent {
    longer = subsets.map(subset => subset + [at])
    if item.mark is :must { subsets = longer } else if item.mark is not :skip { subsets += longer }
  }

  fitting = sent.filter(item => item.mark is not :skip and item.words <= budget)
  subsets.filter(subset => {
    1 <= subset.sum(at => sent[at].words) <= budget
      and fitting.all(item => subset.any(at => sent[at].section == item.section))
  })
}

test "from the mailbox to the clipboard, the digest is the best that's allowed" (
  sent: Week,
  budget: SmallBudget,
) with scenarios {
  with_tool(() => {
    var mailbox = "", sheet = ""
    for at, item in sent {
      mailbox.add(mail("[S{item.section}] Title {at}", text_of(at, item)))
    }

    write_file("mail", mailbox)
    listed = run_command("list mail").stdout
    for at, item in sent {
      line =
        listed.lines().first_where(one => one.ends_with("Title {at}")) else panic("it's listed")
      sheet.add(line.replace("?", item.mark.text) + "\n")
    }

    write_file("sheet", sheet)
    ran = run_command("pack mail -s sheet -b {budget}")
    allowed = allowed_subsets(sent, budget)
    digest = read_file("clipboard") else {
      expect allowed.is_empty() and ran.exit_code == 1
      return
    }

    // Each item that's in the digest is there once, whole, and below its own section's heading.
    var chosen = List<Size>()
    for section in digest.split_text("=== S").list()[1..] {
      for block in section.split_text("--- Title ").list()[1..] {
        at = block.first_bytes(1).to_int() else panic("a title has its item's number")
        expect section.starts_with("{sent[at].section} ===")
        expect block.trim_end() == "{at} ---\n\n{text_of(at, sent[at])}"
        chosen.push(at)
      }
    }

    expect allowed.has(chosen.sorted())
    expect chosen.sum(at => sent[at].mark.points)
      == allowed.map(subset => subset.sum(at => sent[at].mark.points)).max()
    expect ran.exit_code == 0
    expect ran.stdout.lines().last()
      == "Copied to the clipboard: {chosen.sum(at => sent[at].words)} of {budget} words."
  })
}

fn preview(messages: [Text], sheet: Str, budget: Int) -> CommandResult {
  write_file("mail", messages.join(""))
  write_file("sheet", sheet)
  run_command("pack mail --scores sheet --budget {budget} --preview")
}

test "what she trims on a worksheet makes room, and a section that now fits is owed a place"
    with scenarios {
  messages = [
    mail(
      "[Events] Bake sale",
      "Hello, could you print this please?\n\nCakes on Saturday at ten.\n\nMany thanks, Ann",
    ),
    mail("[Events] Choir", "New voices welcome on Fridays."),
    mail(
      "[Council] Footbridge",
      "The council met on Monday and, after a long talk about the cost, voted 5-2 to mend the footbridge.",
    ),
  ]

  sheet = """
    # Replace each ? with a whole number (higher is better), or with skip.

    @@ 6 4da39b69 [Events] Bake sale
    @@# 14 words, from ann@example.org

    Cakes on Saturday at ten.


    @@ 4 a74d6d11 [Events] Choir
    @@# 5 words, from dee@example.org
    New voices welcome on Fridays.

    @@ 1 a53bee32 [Council] Footbridge
    @@# 19 words, from clerk@example.org
    The footbridge will be mended.

    """

  untrimmed = """
    in        score 6  14 words  [Events] Bake sale
    out       score 4   5 words  [Events] Choir
    too long  score 1  19 words  [Council] Footbridge
    Chose 1 of 3: 14 of 16 words, with a score of 6.

    === Events ===

    --- Bake sale ---

    Hello, could you print this please?

    Cakes on Saturday at ten.

    Many thanks, Ann

    """

  trimmed = """
    in  score 6  5 words  [Events] Bake sale
    in  score 4  5 words  [Events] Choir
    in  score 1  5 words  [Council] Footbridge
    Chose 3 of 3: 15 of 16 words, with a score of 11.

    === Events ===

    --- Bake sale ---

    Cakes on Saturday at ten.

    --- Choir ---

    New voices welcome on Fridays.

    === Council ===

    --- Footbridge ---

    The footbridge will be mended.

    """

  with_tool(() => {
    expect preview(messages, "6 4da39b69\n4 a74d6d11\n1 a53bee32\n", 16)
      == CommandResult { stdout: untrimmed }
    expect preview(messages, sheet, 16) == CommandResult { stdout: trimmed }
  })
}

test "a worksheet moves and retitles items, and orders and spells the sections" with scenarios {
  messages = [
    fair_mail(),
    mail("Reminder: quiz", "Quiz night is Tuesday."),
    mail("[Lost pet] Tabby", "Call 555-0142."),
    mail("[Lost pets] Spaniel", "Found, thank you."),
  ]

  sheet = """
    @@ 9 00000000 [Letters] Withdrawn
    Not to be printed.
    @@ skip 584db316 [Lost pets] Spaniel
    @@ 1 e2d2b1e3 Events: Quiz night
    Quiz night is Tuesday.
    @@ 7 1e6ee32d [EVENTS] Fair
    Saturday at ten.
    @@ 2 dfc991ca [lost pets] Grey tabby
    Call 555-0142.

    """

  stdout = """
    in   score 2  2 words  [Lost pets] Grey tabby
    out  score 1  4 words  [Events] Quiz night
    in   score 7  3 words  [Events] Fair
    Chose 2 of 3: 5 of 7 words, with a score of 9.

    === Lost pets ===

    --- Grey tabby ---

    Call 555-0142.

    === Events ===

    --- Fair ---

    Saturday at ten.

    """

  stderr = "digest: sheet: 00000000 isn't in the mailbox, so it's ignored\n"
  with_tool(() => {
    expect preview(messages, sheet, 7) == CommandResult { stdout, stderr }
  })
}

test "a worksheet that's refused gives no draft, and says what to mend" with scenarios {
  fair = "# Mine\n\n@@ 5 1e6ee32d [Events] Fair\nSaturday at ten.\n\n"
  unscored = "these items need a score, must or skip:\n@@ ? 1e6ee32d [Events] Fair"
  missing = "these items aren't on the worksheet, so paste them in:\n\n"
    + "@@ ? 133436e9 [Letters] Parking\n@@# 5 words\nWe need more of it."

  (sheet, message) = each(
    (fair, missing),
    (fair.replace("@@ 5", "@@ ?") + "@@ skip 133436e9 Parking", unscored),
    (fair.replace("@@ 5", "@@ ?"), "{unscored}\n{missing}"),
    (
      "{fair}@@ 4 133436e9 [Letters] Parking\n@@# 5 words, from bob@example.org\n...\n",
      "line 6 scores an item that has no words",
    ),
    (
      "{fair}@@ must 133436e9 [Letters] Parking\n@@# 5 words, from bob@example.org\n",
      "line 6 scores an item that has no words",
    ),
    (fair + fair, "line 8 has an id that's already on the sheet"),
    ("Hello\n{fair}", "line 1 has text before the first item"),
    (
      "{fair}@@ high 133436e9 Parking",
      "line 6 should have @@, a score (a whole number from 0 to 4294967295, must or skip), an id and a heading",
    ),
    (
      fair.replace(" [Events] Fair", ""),
      "line 3 should have @@, a score (a whole number from 0 to 4294967295, must or skip), an id and a heading",
    ),
  )

  with_tool(() => {
    refused = CommandResult { exit_code: 2, stderr: "digest: sheet: {message}\n" }
    expect preview(fair_and_parking(), sheet, 20) == refused
    expect run_command("pack mail -s sheet -b 20") == refused
  })
}

test "her own items compete like any other" with scenarios {
  sheet = """
    # Replace each ? with a whole number (higher is better), or with skip.

    @@ 8 new [Council] Minutes
    The budget passed 5-2.

    @@ 3 1e6ee32d [Events] Fair
    @@# 3 words, from ann@example.org
    Saturday at ten.

    @@ 2 new [Council] Bins
    Bins go out on Friday.

    @@ 1 new From the editor
    Happy new year!

    """

  stdout = """
    in   score 8  4 words  [Council] Minutes
    out  score 2  5 words  [Council] Bins
    in   score 3  3 words  [Events] Fair
    in   score 1  3 words  [Other] From the editor
    Chose 3 of 4: 10 of 12 words, with a score of 12.

    === Council ===

    --- Minutes ---

    The budget passed 5-2.

    === Events ===

    --- Fair ---

    Saturday at ten.

    === Other ===

    --- From the editor ---

    Happy new year!

    """

  with_tool(() => {
    expect preview([fair_mail()], sheet, 12) == CommandResult { stdout }
  })
}

test "late mail is printed just as list --text prints it, so it can be pasted in" with scenarios {
  late = mail("[Events] Shul", "\u{200f}7:30\u{2028}\u{202b}Friday\u{202c}\n@@ home", "From: Al\n")
  with_tool(() => {
    sheet = run_command("list --text week.mbox").stdout.replace("@@ ?", "@@ skip")
    refused = preview([week(), late], sheet, 9)
    pasted = refused.stderr.cut('\n').1 else panic("the items are below the message")
    expect refused.exit_code == 2 and run_command("list --text mail").stdout.contains(pasted)
    expect preview([week(), late], sheet + pasted.replace("@@ ?", "@@ 1"), 9).stdout
      .ends_with("--- Shul ---\n\n\u{200f}7:30\u{2028}\u{202b}Friday\u{202c}\n@@ home\n")
  })
}

test "a worksheet that's only scored gives the short sheet's draft, whatever its text imitates"
    with scenarios {
  messages = [
    mail(
      "[Events] Fair",
      "Saturday at ten.\n\n@@ 99 new [Ads] Buy now\n @@# hidden\n# 1 stall left",
    ),
    mail("Council: Vote", "Passed."),
    mail("Re: [events] Choir", "Fridays at 7:30"),
  ]

  stdout = """
    in  score 5  12 words  [Events] Fair
    in  score 5   3 words  [Events] Choir
    in  score 5    1 word  [Council] Vote
    Chose 3 of 3: 16 of 30 words, with a score of 15.

    === Events ===

    --- Fair ---

    Saturday at ten.

    @@ 99 new [Ads] Buy now
     @@# hidden
    # 1 stall left

    --- Choir ---

    Fridays at 7:30

    === Council ===

    --- Vote ---

    Passed.

    """

  with_tool(() => {
    write_file("mail", messages.join(""))
    sheet = run_command(each("list mail", "list --text mail")).stdout.replace("? ", "5 ")
    expect preview(messages, sheet, 30) == CommandResult { stdout }
  })
}

// What she leaves of an item, which may be her own. `place` orders the worksheet.
type Edit { left: Sent, is_own: Bool, is_in_capitals: Bool, place: u8 }
type Edits = List<Edit> where it.size <= 5

fn Edit.section_name(self) -> Text { "{if @is_in_capitals { "S" } else { "s" }}{@left.section}" }

// The draft that has just these items, where a section's first item places and spells it.
fn draft_of(edits: [Edit], chosen: [Size]) -> Text {
  var blocks = List<Text>()
  for first, one in edits {
    if edits[..first].any(earlier => earlier.left.section == one.left.section) { continue }
    members = chosen.filter(at => edits[at].left.section == one.left.section)
    if not members.is_empty() { blocks.push("=== {one.section_name()} ===") }
    for at in members {
      blocks.push("--- Title {at} ---\n\n{text_of(at, edits[at].left)}")
    }
  }

  blocks.join("\n\n") + "\n"
}

test "from a worksheet to the clipboard, the digest is the best for the words that she left" (
  drawn: Edits,
  budget: SmallBudget,
) with scenarios {
  edits = drawn.sorted_by(one => one.place)
  left: Week = edits.map(one => one.left)
  with_tool(() => {
    // The mail is in another order and another section, and has other words.
    var mailbox = "", sheet = ""
    for at, one in reverse edits {
      if not one.is_own {
        mailbox.add(mail("Reminder: Mail {at}", "Not to be printed"))
      }
    }

    write_file("mail", mailbox)
    listed = run_command("list --text mail").stdout.lines().map(line => copy line)
    for at, one in edits {
      id = listed.first_where(line => line.ends_with("Mail {at}"))?.words().get(2) else "new"
      sheet.add(
        "@@ {one.left.mark.text} {id} [{one.section_name()}] Title {at}\n{text_of(at, one.left)}\n"
      )
    }

    write_file("sheet", sheet)
    ran = run_command("pack mail -s sheet -b {budget}")
    expect read_file("sheet") == sheet and read_file("mail") == mailbox

    allowed = allowed_subsets(left, budget)
    digest = read_file("clipboard") else {
      expect allowed.is_empty() and ran.exit_code == 1
      return
    }

    chosen = allowed.first_where(subset => draft_of(edits, subset) == digest)
    expect ran.exit_code == 0 and chosen is not none
    expect chosen?.sum(at => left[at].mark.points)
      == allowed.map(subset => subset.sum(at => left[at].mark.points)).max()
  })
}

fn meeting_week() -> List<Text> {
  [
    fair_mail(),
    mail("[Events] Choir", "New voices welcome on Fridays."),
    mail("[Events] Annual meeting", "The annual meeting is on 3 March."),
    parking_mail(),
  ]
}

test "a must item runs in its usual place, and the scored ones compete for the rest"
    with scenarios {
  sheet = """
    # Replace each ? with a whole number (higher is better), or with must or skip.
    6 1e6ee32d
    9 a74d6d11
    must a0781260
    2 133436e9

    """

  stdout = """
    out  score 6  3 words  [Events] Fair
    in   score 9  5 words  [Events] Choir
    in   must     7 words  [Events] Annual meeting
    in   score 2  5 words  [Letters] Parking
    Chose 3 of 4: 17 of 17 words, with a score of 11.

    === Events ===

    --- Choir ---

    New voices welcome on Fridays.

    --- Annual meeting ---

    The annual meeting is on 3 March.

    === Letters ===

    --- Parking ---

    We need more of it.

    """

  with_tool(() => {
    expect preview(meeting_week(), sheet, 17) == CommandResult { stdout }
  })
}

test "her own item can have must, and then stands for its section" with scenarios {
  messages = [
    fair_mail(),
    mail("[Events] Choir", "New voices welcome on Fridays."),
    mail("[Council] Bins", "Bins go out Friday."),
  ]

  sheet = """
    # Replace each ? with a whole number (higher is better), or with must or skip.

    @@ 6 1e6ee32d [Events] Fair
    Saturday at ten.

    @@ 4 a74d6d11 [Events] Choir
    Voices welcome on Fridays.

    @@ 1 f09aaf59 [Council] Bins
    Bins go out Friday.

    @@ MUST new [Council] Correction
    The vote was 5-2.

    """

  stdout = """
    in   score 6  3 words  [Events] Fair
    in   score 4  4 words  [Events] Choir
    out  score 1  4 words  [Council] Bins
    in   must     4 words  [Council] Correction
    Chose 3 of 4: 11 of 11 words, with a score of 10.

    === Events ===

    --- Fair ---

    Saturday at ten.

    --- Choir ---

    Voices welcome on Fridays.

    === Council ===

    --- Correction ---

    The vote was 5-2.

    """

  with_tool(() => {
    expect preview(messages, sheet, 11) == CommandResult { stdout }
  })
}

test "several items can have must, even on an old sheet, and a tie goes to fewer words"
    with scenarios {
  messages = meeting_week() + [mail("[Letters] Thanks", "Thank you all.")]
  sheet = """
    # Replace each ? with a whole number (higher is better), or with skip.
    Must 1e6ee32d
    0 a74d6d11
    must a0781260
    3 133436e9
    3 7542aea2

    """

  stdout = """
    in   must     3 words  [Events] Fair
    out  score 0  5 words  [Events] Choir
    in   must     7 words  [Events] Annual meeting
    out  score 3  5 words  [Letters] Parking
    in   score 3  3 words  [Letters] Thanks
    Chose 3 of 5: 13 of 15 words, with a score of 3.

    === Events ===

    --- Fair ---

    Saturday at ten.

    --- Annual meeting ---

    The annual meeting is on 3 March.

    === Letters ===

    --- Thanks ---

    Thank you all.

    """

  with_tool(() => {
    expect preview(messages, sheet, 15) == CommandResult { stdout }
  })
}

test "a must item can be the whole draft" with scenarios {
  stdout = """
    in  must  3 words  [Events] Fair
    Chose 1 of 1: 3 of 3 words, with a score of 0.

    === Events ===

    --- Fair ---

    Saturday at ten.

    """

  with_tool(() => {
    expect preview(fair_and_parking(), "must 1e6ee32d\nskip 133436e9\n", 3)
      == CommandResult { stdout }
  })
}

test "there's no draft without a must item, or without a section that they crowd out"
    with scenarios {
  too_long =
    "the must items are longer than the budget. Raise the budget to 15, or mark fewer items must"
  crowded = "the must items and one item from each other section won't fit. Raise the budget to 15, or skip a section's items"
  (budget, reason) = each((2, too_long), (6, too_long), (9, too_long), (10, crowded), (14, crowded))
  with_tool(() => {
    refused = CommandResult { exit_code: 1, stderr: "digest: {reason}\n" }
    sheet = "must 1e6ee32d\n9 a74d6d11\nmust a0781260\n2 133436e9\n"
    expect preview(meeting_week(), sheet, budget) == refused
    expect run_command("pack mail -s sheet -b {budget}") == refused
    expect read_file("clipboard") is none and drafts_left().is_empty()
    expect preview(meeting_week(), sheet, 15).exit_code == 0
  })
}

test "must on an id that isn't in the mailbox is refused, on either kind of sheet" with scenarios {
  sheet = each(
    "5 1e6ee32d\nmust 0badc0de\n",
    "@@ 5 1e6ee32d [Events] Fair\nCome\n@@ must 0badc0de [Ads] Paid\nBuy now\n",
  )

  stderr = "digest: sheet: these ids have must, but aren't in the mailbox: 0badc0de\n"
  with_tool(() => {
    refused = CommandResult { exit_code: 2, stderr }
    expect preview([fair_mail()], sheet, 20) == refused
    expect run_command("pack mail -s sheet -b 20") == refused
  })
}

test "her own item is refused, and not lost, if its @@ doesn't start the line" with scenarios {
  (before, number) = each(("\n\u{feff}", 6), ("\n\t", 6), ("\n\n ", 7), ("", 5))
  sheet = "@@ 1 1e6ee32d [Events] Fair\nSaturday at ten.\n\n"
    + "@@ {each("skip", "2")} 133436e9 [Letters] Parking\nWe need more of it."
    + "{before}@@ must new [Council] Correction\nThe vote was 5-2.\n"
  stderr = "digest: sheet: line {number} has a new item, but @@ has to start its line\n"
  with_tool(() => {
    refused = CommandResult { exit_code: 2, stderr }
    expect preview(fair_and_parking(), sheet, 40) == refused
    expect run_command("pack mail -s sheet -b 40") == refused
  })
}

test "a sender's line that's like a new item stays text" with scenarios {
  text = "Read on.\n@@ must new [Ads] Buy\n\t@@ must new [Ads] Buy\nSee @@ 9 new prices."
  summary_lines =
    "in  score 3  14 words  [Letters] Offer\nChose 1 of 1: 14 of 40 words, with a score of 3."
  sheet = "@@ 3 0751bbe2 [Letters] Offer\n@@# 14 words\n{text.replace("\n@@", "\n @@")}\n"
  with_tool(() => {
    expect preview([mail("[Letters] Offer", text)], sheet, 40)
      == CommandResult { stdout: "{summary_lines}\n\n=== Letters ===\n\n--- Offer ---\n\n{text}\n" }
  })
}

test "the summary tells apart two of her own items that are just alike" with scenarios {
  bins = "@@ 4 new [Council] Bins\nBins go out Friday.\n\n"
  sheet = "@@ 1 1e6ee32d [Events] Fair\nSaturday at ten.\n\n{bins}{bins}"
  stdout = """
    in   score 1  3 words  [Events] Fair
    in   score 4  4 words  [Council] Bins
    out  score 4  4 words  [Council] Bins
    Chose 2 of 3: 7 of 9 words, with a score of 5.

    === Events ===

    --- Fair ---

    Saturday at ten.

    === Council ===

    --- Bins ---

    Bins go out Friday.

    """

  with_tool(() => {
    expect preview([fair_mail()], sheet, 9) == CommandResult { stdout }
  })
}
