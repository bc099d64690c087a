// Runs the user's editor on a file.
//
// std's `user.any_editor` doesn't fit here. It replaces any bytes that aren't UTF-8 and then
// removes the file, so a draft that's saved in another encoding could be neither noticed nor kept.
import exec
import sockets

// A command with one of these may be more than a program and its arguments.
const shell_syntax = ascii_set("=;&|(\n")

// Has the shell give way to a program, so that signals reach it. `exec` can't run the shell's own
// commands, such as `command`, and those are the ones that have no path.
const define_start =
  `start_editor() { case $(command -v -- "$1") in */*) exec "$@";; esac; "$@"; };`

// Returns the command in VISUAL, or else the one in EDITOR.
pub fn command() -> Setting? {
  if Env.get("VISUAL") is some(visual) and not visual.is_blank() { return visual }
  editor = try Env.get("EDITOR")
  if editor.is_blank() { none } else { editor }
}

// Waits for the editor, and returns whether it exited normally. As in git, the command is run by
// `sh`, so it may have arguments.
pub fn run(editor: Setting, full_path: Str) -> Bool {
  options = exec.Start {
    input: :inherit,
    output: :inherit,
    error: :inherit,
    group: :inherit,
    env: [exec.Variable { name: "APP_FILE", value: full_path }],
    parent_death_signal: :hup,  // If this program is killed, the editor can still rescue her work.
  }

  // Ctrl-C is for the editor, so it mustn't end this program, or a shell that waits between them.
  start = if is_simple(editor) { "{define_start} start_editor" } else { "" }
  line = "trap : INT QUIT; {start} {editor} \"$APP_FILE\""
  shell = exec.any_program("sh", ["-c", line])
  ran = sockets.ignore_signals([:int, :quit], () => exec.run(shell, options)) catch _ {
    return false
  }

  ran.status == :exited(0)
}

// Whether it's just a name and its arguments, with none of the shell's keywords or punctuation.
fn is_simple(editor: Str) -> Bool {
  editor.find_in(shell_syntax) is none and editor.words().first() is not some("!" | "time")
}
