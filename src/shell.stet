// Writes paths into commands that the user can copy from a terminal and paste into `sh`.
import shlex
import system

// Returns a word that stands for this path, which mustn't end in a line break. If it has anything
// that can't be printed as it is, printf makes it again from its bytes.
pub fn word(path: Str) -> Text {
  if not path.chars.any(c => c.is_unsafe_to_print()) { return shlex.quote(path) }
  var format = ""
  for c in path.chars {
    if c.is_unsafe_to_print() or c is '%' | '\\' {
      for byte in system.raw_name_bytes("{c}") { format.add("\\{Int(byte).to_radix(8, 3)}") }
    } else {
      format.push_char(c)
    }
  }

  "\"$(printf {shlex.quote(format)})\""
}
