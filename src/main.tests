// Runs the real main on a simulated machine. The tests here are of its arguments, and those in
// commands/ use these helpers for the rest.
import io
import tasks
import server/scenarios { CommandResult, main_host, run_command, write_file }
import ./samples { mail }

pub fn week() -> Text {
  [
    mail("[Events] Bake sale", "Home-made cakes from $2.50"),
    mail("Lost pets: Tabby", "Call 555-0142"),
    mail("[Events] Choir", "We sing at 7:30 on Friday"),
  ].join("")
}

// Where the simulated machine has the program.
pub const installed = "/usr/bin/fake"

pub const marks = "5 2a338f26\n9 c98d3873\n1 78d5eb2c\n"
pub const pack_eight = "pack week.mbox --scores marks --budget 8"

pub const summary = """
  out  score 5  4 words  [Events] Bake sale
  in   score 9  6 words  [Events] Choir
  in   score 1  2 words  [Lost pets] Tabby
  Chose 2 of 3: 8 of 8 words, with a score of 10.

  """

pub const first_draft = """
  === Events ===

  --- Choir ---

  We sing at 7:30 on Friday

  === Lost pets ===

  --- Tabby ---

  Call 555-0142

  """

// Plays the editor and the clipboard. The editor saves what's in the file "typed", if there is one.
// Each of them fails if there's a file that says so.
fn desktop(program: Str) -> u8 {
  play(program) catch e { panic("the desktop couldn't use its files: {e}") }
}

// For a simulation, in which the disk may fail them too.
fn unreliable_desktop(program: Str) -> u8 {
  play(program) catch _ { 1 }
}

fn play(program: Str) -> u8 {
  if program.ends_with("sh") { return play_editor() }
  if io.exists("clipboard-fails") { return 1 }
  if io.exists("clipboard-is-slow") { _ = tasks.sleep(5s) }
  io.save("clipboard", io.read_stdin())
  0
}

fn play_editor() -> u8 {
  file = Env.get("APP_FILE") else panic("the editor's shell gets the draft in this variable")
  if io.exists("typed") {
    io.save("{file}", io.read("typed"))
    io.save("has-saved", "")
  }

  _ = tasks.sleep(2s)
  if io.exists("editor-fails") { 1 } else { 0 }
}

pub fn with_tool(editor: Str = "EDITOR=ed", scene: fn()) {
  scenarios.run(
    main,
    autostart: false,
    settings: [editor, "DISPLAY=:0"],
    files: [("week.mbox", week()), ("marks", marks)],
    other_programs: desktop,
    scene,
  )
}

pub fn with_unreliable_desktop(files: [(Str, [u8])], scene: fn()) {
  scenarios.run(
    main,
    autostart: false,
    settings: ["EDITOR=ed", "DISPLAY=:0"],
    files,
    other_programs: unreliable_desktop,
    scene,
  )
}

pub fn preview(messages: [Text], sheet: Str, budget: Int) -> CommandResult {
  write_file("mail", messages.join(""))
  write_file("sheet", sheet)
  run_command("pack mail --scores sheet --budget {budget} --preview")
}

// Returns what each draft in the working folder holds.
pub fn drafts_left() -> List<List<u8>> {
  main_host().edit_disk(disk => {
    disk.files.filter_map((path, contents) => if path.starts_with("digest-") {
      copy contents
    } else {
      none
    })
  })
}

// Returns the full path of the one draft that's left.
pub fn only_draft() -> Text {
  paths = main_host().edit_disk(disk => disk.files.keys())
  [path] = paths.filter(one => one.starts_with("digest-")) else panic("there's just one")
  "/here/{path}"
}

// A message about a draft that's kept ends with its path.
pub fn draft_named_in(message: Str) -> Text { message.words().last() else panic("it names a file") }

pub fn unchanged_note(budget: Int, file: Str) -> Text {
  "digest: the draft wasn't changed. If your editor is still open, save it there and run: "
    + "{installed} resume --budget {budget} {file}\n"
}

test "a sheet or a draft that can't be read is reported" with scenarios {
  (arguments, message) = each(
    ("pack week.mbox -s x -b 8", "\"x\": no such file or folder"),
    ("resume x -b 8", "\"x\": no such file or folder"),
    ("pack week.mbox -s twice -b 8", "twice: line 4 has an id that's already on the sheet"),
    (
      "pack week.mbox -s bad -b 8",
      "bad: line 4 should begin with a score (a whole number from 0 to 4294967295, must or skip) and an id",
    ),
  )

  with_tool(() => {
    write_file("twice", marks + "skip 2a338f26\n")
    write_file("bad", marks + "high 0ddba11\n")
    expect run_command(arguments) == CommandResult { exit_code: 2, stderr: "digest: {message}\n" }
  })
}

test "the budget has to be a positive number" with scenarios {
  with_tool(() => {
    expect run_command("pack week.mbox -s marks {each("", "-b 0", "-b -5", "-b ten")}").exit_code
      == 2
  })
}

test "a budget that's out of range is told the range that's accepted" with scenarios {
  command = each("pack week.mbox -s marks", "resume marks")
  stderr = "digest: --budget must be 1 to 4294967295 (see --help)\n"
  with_tool(() => {
    expect run_command("{command} --budget {each(-1, 0, 4294967296)}")
      == CommandResult { exit_code: 2, stderr }
    expect run_command("{command} --budget 4294967295").exit_code == 0
  })
}
