// Opens the draft in the user's editor, and copies what she saves if it's within the budget.
import codec
import io
import user
import ./draft

pub type Outcome = copied(words: Size) | not_copied(Reason, Edits)
pub type Reason = over_budget(words: Size) | emptied | no_clipboard | no_editor | editor_failed

// Where the user's work is when it wasn't copied. `unsaved` means that no file could be written.
pub type Edits = nothing | in_file(Path) | unsaved(Text)

pub fn edit_and_copy(text: Str, budget: Size) -> Outcome {
  // Only what she saved is copied, and never when it's over budget.
  claim before user.any_copy(copied) {
    draft.count_words(copied) <= budget
      and last user.any_editor returned saved
      and saved == :saved(copied)
  }

  // A draft that's over budget is reported with its true count.
  claim if succeeds {
    every user.any_editor returned saved {
      if saved is :saved(edited) and draft.count_words(edited) > budget {
        result is :not_copied(:over_budget(words), _) and words == draft.count_words(edited)
      }
    }
  }

  // Any other draft that has words goes to the clipboard, and the result says if it got there.
  claim after user.any_editor returned :saved(edited) {
    if 0 < draft.count_words(edited) <= budget { user.any_copy called }
  }

  claim if succeeds { (result is :copied(_)) == (user.any_copy returned true) }

  match user.any_editor(text, io.temp_folder(), ".txt") {
    :saved(edited) => copy_if_it_fits(edited, budget)
    :no_editor => :not_copied(:no_editor, :nothing)
    :failed(_) => :not_copied(:editor_failed, :nothing)
    :draft_left(file, _) => :not_copied(:editor_failed, :in_file(file))
  }
}

fn copy_if_it_fits(edited: Str, budget: Size) -> Outcome {
  words = draft.count_words(edited)
  if words == 0 {
    return :not_copied(:emptied, if edited.is_blank() { :nothing } else { keep(edited) })
  }

  if words > budget { return :not_copied(:over_budget(words), keep(edited)) }
  if user.any_copy(edited) { :copied(words) } else { :not_copied(:no_clipboard, keep(edited)) }
}

// The file that the editor worked on is gone by now.
fn keep(edited: Str) -> Edits {
  file: Path = "{io.temp_folder()}/digest-{codec.hex(Random.bytes(8))}.txt"
  io.save_private(file, edited) catch _ { return :unsaved(edited) }
  :in_file(file)
}
