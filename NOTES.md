# Notes

## Rules that must always hold
1. The items picked for me never add up to more words than my budget.
2. Every draft that's packed for me has all of my `must` items, and every section that has an item
   that fits on its own.
3. No other selection that keeps those two rules scores higher, and if there is such a selection, I
   get a draft.
4. Each item in the draft has the text that I left on the worksheet, and the choice is made with
   those words. Words are counted the same way before and after I edit, so a draft that I don't
   touch has exactly the words of its items.
5. A draft that's over budget never reaches my clipboard, and I'm told by how much it's over.
6. What's copied is what I saved, and my edits aren't lost. A draft's file is only removed if I
   changed it and it was copied, if it's blank, or if it's unchanged after my editor failed.
7. No submission is passed over without my being told, and no score lands on the wrong item.
8. I'm told of every document or message attached to a submission that the digest doesn't read, and
   of any plain text that it doesn't read and that has other words.
9. A worksheet that I only score is accepted, and gives the same draft as the short sheet with those
   scores, whatever senders put in their names, subjects and text.
10. Packing never changes my worksheet or my mailbox. A preview also opens no editor, makes no file
    and copies nothing.

## Other rules
### Messages
- A message is left out, with a warning, if it has no words, is marked as deleted, or is the folder
  data that Dovecot and Alpine put first. So is one that repeats an earlier one's section, title and
  text, and the item has the earlier one's sender. Deleted mail and folder data get no warnings for
  their attachments, but the others do.
- A damaged message is kept, with a warning. So is one that may be cut short (its last line has no
  end, or what comes next has neither a sender nor a subject), and it isn't joined up again.
- A message that has a From line with a header below is kept whole, with a warning that it may have
  another inside it. A `From` with anything before it on its line only counts if the rest of the
  line is a sender and a date, as a mail program writes them.
- `Re[2]:` and `[Fwd: …]` are read as `Re:` and `Fwd:` are. Zero-width spaces and soft hyphens are
  removed from subjects.
- A From header that's blank counts as none.

### A message's text
- A sign-off and quoted text are part of the body.
- Control characters and runs of blank lines are removed, and flowed lines in mail are rejoined.
- Mail with no words in plain text is read from its HTML, with a warning, since links' addresses,
  pictures and formatting are lost. Text that its own tag hides or strikes out is dropped.
- An end tag that HTML makes optional is read as if it were written. An element that lacks any other
  end tag keeps its text, even if it's hidden. So does one whose end can't be placed because of
  that, such as the last item of a list that's never closed.
- Another version of the text is one that's sent as an alternative to it, isn't marked as an
  attachment, and is plain text, HTML, or formatted text with no file name. A calendar invitation is
  always an attachment, and so is a text file that's bundled with a version and isn't read.
- Plain text that isn't read needs no warning if it has no words, or the same words in the same
  order as the item or as one of the parts that were read. Spacing and bullets don't matter, but
  case and a word's punctuation do. HTML that isn't read is judged in the same way, if its text has
  no plain version with words, or only a later one that follows a blank one, as a footer may.
- An attached message is one attachment, whatever is inside it. So is whatever is nested more than
  100 parts deep. An attachment's name is put on one line as a subject is, and keeps any slashes.

### Sheets
- An id comes from the item's section, title and text, so a sheet outlasts a new export.
- An item whose id isn't in the mailbox needs no score or words, and doesn't place or spell a
  section. Its `@@` line still has to be a good one, with an id that isn't repeated. If such ids
  have `must`, the refusal names all of those, ahead of any items that are unscored, missing or have
  no words.
- The parts of a `@@` line are set apart by spaces, so `@@5` is a bad line. So is one with no
  heading, even with `skip`, or whose heading has nothing but characters that are removed from
  subjects. `skip` may be in any case, as `must` may, but `new` is an id, and is in lower case.
- A heading that differs only in its spacing is unchanged, and keeps the item's section and title
  even if it would read otherwise as a subject.
- A line of text that begins with `@@`, after any spaces, is printed with one more space in front,
  and loses one when it's read. A tab or a no-break space isn't such a space.
- A `new` item that's joined to a `@@` line, or to the note that was printed below one, is refused
  as it is in an item's text. My own `@@#` notes are ignored whatever they say. A sender's line
  that's like a `new` item only stays text while it's unchanged, and its item is in the mailbox.

### The choice
- Between selections with the same score, the one with fewer words wins. So an item that scores 0
  only gets in to represent its section.
- A skipped item isn't a submission, so a section whose items are all skipped needs no place.
- There's no draft if no item fits.

### The draft
- With the short sheet, sections are in the order of their first message, and a section's items in
  the mailbox's order.
- A heading has its mark, `===` or `---`, at both ends and none between, so text that's joined to
  one is counted. In a section's name or a title, a run of three or more `-` or `=` is shortened to
  two. A body line whose first word is a mark is indented by a space, so that it's still counted.
- A draft isn't copied if it has no words, if its editor exits with an error, or if it isn't UTF-8
  or has a NUL, as UTF-16 does. One that's in another encoding is kept as it was saved.
- The draft's file never replaces another, and it's still there if the command is killed. If it
  can't be made, I'm told why, no editor opens, and the exit code is 1.
- Every printed `resume` command has the full paths of the program and the file. A path with
  characters that can't be printed is written with `printf`, so that it can be pasted into `sh`.
