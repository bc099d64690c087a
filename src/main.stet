// The digest command: reads its arguments and files, and reports what happened.
import cli
import io
import unix
import user
import extra/mbox
import ./draft
import ./editing
import ./editor
import ./mailbox { Mailbox }
import ./scores { Scored }
import ./selection { picked }
import ./shell
import ./short_sheet
import ./worksheet

// Packs a week's submissions into a newsletter digest that fits a word budget.
type Command =
  | list(mailbox: cli.File, Listing)  // print a score sheet with a line for each submission
  | pack(mailbox: cli.File, Pack)     // choose the best items, edit the draft and copy it
  | resume(draft: cli.File, Resume)   // edit a draft that wasn't copied, and copy it

data Listing {
  text: Bool,  // print a worksheet, which has each submission's text to edit
}

data Pack {
  budget: Budget,    // the most words that the digest may have
  scores: cli.File,  // the score sheet or the worksheet, filled in
  preview: Bool,     // only print the summary and the draft
}

data Resume {
  budget: Budget,  // the most words that the digest may have
}

type Budget = Int where 1 <= it <= 4_294_967_295

Command is cli.Cli
Pack is cli.Cli { budget as "-b --budget WORDS", scores as "-s --scores SHEET" }
Resume is cli.Cli { budget as "-b --budget WORDS" }

// Why a run ended without doing its job. Each case holds the message for the user.
type Failure = not_copied(Text) | bad_input(Text) | unfinished(Text, items_to_paste: Text)

fn main() -> u8 {
  command = cli.read<Command>("digest") catch e { return cli.report(e) }
  run(command) catch failure {
    match failure {
      :not_copied(message) => {
        tell(message)
        return 1
      }
      :bad_input(message) => {
        tell(message)
        return 2
      }
      :unfinished(message, items_to_paste) => {
        tell(message)

        // `tell` would put escapes in the mail, such as for the direction marks in Hebrew.
        _ = Stderr.write(items_to_paste)
        return 2
      }
    }
  }

  0
}

fn run(command: Command) {
  // Whatever the command, the clipboard only gets a draft that's within the budget that she gave.
  claim before user.any_copy(copied) {
    match command {
      :list(_, _) => false
      :pack(_, options) => draft.count_words(copied) <= options.budget
      :resume(_, options) => draft.count_words(copied) <= options.budget
    }
  }

  // A draft that's resumed is opened just as its file has it.
  claim before editing.edit_and_copy(text, _) {
    if command is :resume(file, _) {
      last io.read(path, _) returned contents and path == file.path() and text == contents
    }
  }

  // Nothing else writes or removes a file, so her mailbox, sheet and earlier drafts are left alone.
  claim never uses files except [files.read, editing.edit_and_copy]
  claim never uses programs except [editor.run, user.any_copy]

  match command {
    :list(file, options) => list(file, options)
    :pack(file, options) => pack(file, options)
    :resume(file, options) => finish(read_draft(file), options.budget)
  }
}

fn list(file: cli.File, options: Listing) {
  box = read_mailbox(file)
  sheet = if options.text { worksheet.blank_sheet(box) } else { short_sheet.blank_sheet(box) }
  Console.print(sheet.trim_end())
}

fn pack(file: cli.File, options: Pack) {
  // The choice is made with her budget, from all that her sheet scored in this mailbox.
  claim before read_scores(sheet, scored_box) {
    identical(sheet, options.scores)
      and last read_mailbox(source) returned box
      and identical(source, file)
      and scored_box == box
  }

  claim before selection.choose(candidates, budget) {
    budget == options.budget
      and last read_scores returned scored
      and candidates == scored.candidates
  }

  // The draft that's opened is laid out from the chosen items, which include every must item. Left
  // untouched, it has exactly their words, and so is within the budget.
  claim before editing.edit_and_copy(text, budget) {
    budget == options.budget
      and last read_scores returned scored
      and last selection.choose returned picks
      and (every one in scored.candidates {
        if one.value is :must { picked(scored.candidates, picks).has(one) }
      })
      and draft.shows(
        text,
        scored.section_names,
        picked(scored.candidates, picks).map(one => one.submission),
      )
      and text.utf8() is some(untouched)
      and if draft.count_words(untouched) returns words {
        words == picked(scored.candidates, picks).sum(one => one.submission.words)
          and words <= budget
      }
  }

  // No step is left out once the one before it has worked, and success means that it was copied,
  // unless it's a preview.
  claim after read_scores returned _ { selection.choose called }
  claim options.preview or after selection.choose returned _ { editing.edit_and_copy called }
  claim options.preview or succeeds == (editing.edit_and_copy returned :copied(_, _))

  // A preview succeeds just if there's a draft. It opens no editor, makes no file and copies
  // nothing.
  claim if options.preview {
    succeeds == (selection.choose returned _) and editing.edit_and_copy never called
  }

  claim never uses files except [files.read, editing.edit_and_copy]
  claim never uses programs except [editing.edit_and_copy]

  box = read_mailbox(file)
  Scored { section_names, candidates, .. } = read_scores(options.scores, box)
  picks = selection.choose(candidates, options.budget) catch e {
    fail Failure.not_copied(match e {
      :nothing_to_pack => "there are no submissions to choose from"
      :nothing_fits => "every submission is longer than the budget"
      :crowded(workable) => "one item from each section won't fit. Raise the budget to {workable}, or skip a section's items"
      :must_items_too_long(workable) => "the must items are longer than the budget. Raise the budget to {workable}, or mark fewer items must"
      :crowded_with_must_items(workable) => "the must items and one item from each other section won't fit. Raise the budget to {workable}, or skip a section's items"
    })
  }

  Console.print(selection.summary(section_names, candidates, picks, options.budget))
  chosen = picks.map(at => candidates[at])
  prove chosen == picked(candidates, picks)
  text = draft.compose(section_names, chosen.map(one => one.submission))
  if options.preview {
    Console.print("\n{text.trim_suffix("\n")}")
  } else {
    finish(text, options.budget)
  }
}

fn finish(text: [u8], budget: Budget) {
  claim editing.edit_and_copy called
  claim succeeds == (editing.edit_and_copy returned :copied(_, _))

  // She's told by how much a draft is over, and where her edits are.
  claim every editing.edit_and_copy(_, given) returned outcome {
    given == budget
      and if outcome is :not_copied(reason, kept) {
        fails :not_copied(message)
          and (if reason is :over_budget(words) {
            message.starts_with("not copied: the draft is {(words - budget).with_commas()} word")
          })
          and (if kept is some(file) { message.ends_with(shell.word(file)) })
      }
  }

  // She's also told where a draft is if it's kept after being copied.
  claim after editing.edit_and_copy returned :copied(_, some(file)) {
    last tell(message) returned _ and message.ends_with(shell.word(file))
  }

  outcome = editing.edit_and_copy(text, budget) catch e {
    fail Failure.not_copied("not copied: the draft's file couldn't be used: {e}")
  }

  match outcome {
    :copied(words, kept) => {
      Console.print("Copied to the clipboard: {words} of {budget} words.")
      if kept is some(file) {
        tell(
          "the draft wasn't changed. If your editor is still open, save it there and run: {resume_command(file, budget)}"
        )
      }
    }
    :not_copied(reason, kept) =>
      fail Failure.not_copied("not copied: {explain(reason, budget)}{way_back(kept, budget)}")
  }
}

fn explain(reason: editing.Reason, budget: Budget) -> Text {
  match reason {
    :over_budget(words) =>
      "the draft is {(words - budget).with_noun("word", "words")} over budget ({words} of {budget})"
    :emptied => "the draft has no words"
    :not_utf8 => "the draft has to be saved as UTF-8"
    :no_clipboard => "the clipboard isn't available. On Linux it needs wl-copy, xclip or xsel"
    :no_editor => "set VISUAL or EDITOR to your editor's command"
    :editor_failed => "the editor didn't exit normally"
  }
}

fn way_back(kept: Text?, budget: Budget) -> Text {
  file = kept else return ""
  "\nYour edits are kept. To carry on: {resume_command(file, budget)}"
}

// It has the program's full path, since that may not be on the PATH.
fn resume_command(file: Str, budget: Budget) -> Text {
  program = if Process.program_path() is :ok(path) { shell.word(path) } else { "digest" }
  "{program} resume --budget {budget} {shell.word(file)}"
}

fn read_mailbox(file: cli.File) -> Mailbox {
  // Nothing is dropped from what was read, and she's told of every warning.
  claim if succeeds { last mailbox.read returned whole and result == whole }
  claim if succeeds { tell.calls.size == result.warnings.size }

  box = {
    var reader = io.reader(file.path())
    mailbox.read(() => reader.next())
  } catch e {
    fail Failure.bad_input(match e {
      io.Error(problem) => "{problem}"
      mbox.FormatError(_) | mbox.TooLargeError(_) => "{file.text()} isn't a mailbox in mbox format"
    })
  }

  for warning in box.warnings { tell("{warning}") }
  box
}

fn read_scores(file: cli.File, box: Mailbox) -> Scored {
  // The result is all that her sheet scored, read as the kind of sheet that it is.
  claim if succeeds {
    last io.read_text(path, _) returned sheet
      and path == file.path()
      and if worksheet.is_worksheet(sheet) {
        worksheet.apply(sheet, box) returns whole and result == whole
      } else {
        short_sheet.apply(sheet, box) returns whole and result == whole
      }
  }

  claim if succeeds and mailbox.is_well_formed(box) and mailbox.is_by_section(box.submissions) {
    scores.is_well_formed(result)
  }

  // A sheet that's accepted isn't refused here.
  claim if short_sheet.apply returned _ or worksheet.apply returned _ { succeeds }

  sheet = io.read_text(file.path()) catch e { fail Failure.bad_input("{e}") }
  scored = {
    if worksheet.is_worksheet(sheet) {
      worksheet.apply(sheet, box)
    } else {
      short_sheet.apply(sheet, box)
    }
  } catch e {
    message = "{file.text()}: {e}"
    if e is :unfinished(_, missing) { fail Failure.unfinished(message, missing) }
    fail Failure.bad_input(message)
  }

  for id in scored.unknown_ids {
    tell("{file.text()}: {id} isn't in the mailbox, so it's ignored")
  }

  scored
}

// It may be in any encoding, since she may have come back to save it as UTF-8.
fn read_draft(file: cli.File) -> List<u8> {
  io.read(file.path()) catch e { fail Failure.bad_input("{e}") }
}

fn tell(message: Str) { io.print_error("digest: {message}") }
