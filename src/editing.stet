// Opens the draft in the user's editor, and copies what she saves if it's within the budget.
import codec
import io
import user
import ./draft
import ./editor

// `kept` is the full path of the draft's file, if it still holds her work or her editor may yet
// open it.
pub type Outcome = copied(words: Size, kept: Text?) | not_copied(Reason, kept: Text?)

pub type Reason =
  | over_budget(words: Size)
  | emptied
  | not_utf8
  | no_clipboard
  | no_editor
  | editor_failed

// UTF-16 can pass for UTF-8, but then it has NULs, which no draft has.
pub spec fn is_text(saved: [u8]) -> Bool { is_utf8(saved) and not saved.has(0) }

// The draft is in one file from start to end, so her edits outlast a failure or a kill.
pub fn edit_and_copy(text: [u8], budget: Size) -> Outcome {
  // The only text that's copied is what her file held when the editor had exited normally, byte for
  // byte, and never when it's over budget.
  claim before user.any_copy(copied) {
    draft.count_words(copied) <= budget
      and is_text(copied)
      and last editor.run(_, edited) returned true
      and last io.read(file, _) returned saved
      and last io.real_path(found) returned full_path
      and found == file
      and full_path == edited
      and saved == copied.bytes
  }

  claim before io.read(_, _) { editor.run returned _ }
  claim after editor.run returned _ { io.read called }
  claim editor.run.calls.size <= 1 and io.read.calls.size <= 1

  // A draft that's over budget is reported with its true count.
  claim if succeeds {
    editor.run returned false or every io.read returned saved {
      if saved.utf8() is some(edited) and is_text(saved) and draft.count_words(edited) > budget {
        result is :not_copied(:over_budget(words), _) and words == draft.count_words(edited)
      }
    }
  }

  // Any other draft that has words goes to the clipboard, and the result says if it got there.
  claim editor.run returned false or after io.read returned saved {
    if saved.utf8() is some(edited) and is_text(saved) and 0 < draft.count_words(edited) <= budget {
      user.any_copy called
    }
  }

  claim if succeeds { (result is :copied(_, _)) == (user.any_copy returned true) }

  // The editor opens the text that was given, in a private file that replaced no other, and nothing
  // writes over it afterward.
  claim before editor.run(_, edited) {
    last io.save_new_private(file, written, _) returned _
      and written == text
      and last io.real_path(found) returned full_path
      and found == file
      and full_path == edited
  }

  claim before io.save_new_private(_, _, _) { not editor.run called }
  claim never uses files except [
    files.read,
    io.save_new_private,
    io.remove,
    editor.run,
    user.any_copy,
  ]

  // No file but the one that was made here is ever removed.
  claim before io.remove(removed, _) {
    last io.save_new_private(made, _, _) returned _ and made == removed
  }

  // Her file is only removed if she changed it and it was copied, if it's blank, or if it's
  // unchanged after her editor failed.
  claim before io.remove(removed, _) {
    last io.read(file, _) returned saved
      and file == removed
      and (saved != text and user.any_copy returned true
        or saved.utf8() is some(edited) and edited.is_blank()
        or saved == text and editor.run returned false)
  }

  // Otherwise the result has the path that the editor was given.
  claim if succeeds {
    io.remove called or every editor.run(_, file) returned _ {
      result is :copied(_, some(kept)) | :not_copied(_, some(kept)) and kept == file
    }
  }

  claim if succeeds and result is :copied(_, some(_)) | :not_copied(_, some(_)) {
    io.remove never called
  }

  // A draft that's copied is kept just if it's unchanged.
  claim if succeeds and result is :copied(_, kept) {
    last io.read returned saved and (kept is not none) == (saved == text)
  }

  command = editor.command() else return :not_copied(:no_editor, none)
  file: Path = "digest-{codec.hex(Random.bytes(8))}.txt"
  io.save_new_private(file, text)
  full_path = io.real_path(file)
  has_exited_normally = editor.run(command, full_path)
  saved = io.read(file)
  is_changed = saved != text
  outcome = if has_exited_normally {
    copy_if_it_fits(saved, is_changed, budget, full_path)
  } else {
    :not_copied(:editor_failed, if is_changed { full_path } else { none })
  }

  // A file that can't be removed is only a spare copy, and doesn't change the outcome.
  if outcome is :copied(_, none) | :not_copied(_, none) {
    io.remove(file, durable: false) catch _ {}
  }

  outcome
}

fn copy_if_it_fits(saved: [u8], is_changed: Bool, budget: Size, file: Str) -> Outcome {
  edited = saved.utf8() else return :not_copied(:not_utf8, file)
  if edited.has(0) { return :not_copied(:not_utf8, file) }
  words = draft.count_words(edited)
  if words == 0 {
    return :not_copied(:emptied, if edited.is_blank() { none } else { file })
  }

  if words > budget { return :not_copied(:over_budget(words), file) }
  if not user.any_copy(edited) { return :not_copied(:no_clipboard, file) }

  // Some editors return at once, and only then open the file.
  :copied(words, if is_changed { none } else { file })
}
