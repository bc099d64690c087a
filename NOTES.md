# Notes

## Open questions about the spec
- **What if every section has an item that fits alone, but one from each doesn't fit together?**
  The budget and the section rule can't both hold then. The command breaks neither: it makes no
  draft, and says the next budget that would work.
- **Do headings count?** The spec counts the words of bodies. So the section and title lines that
  the command adds are free, in the edited draft too, and an untouched draft is never over budget.
  A title of any length is free, and so is any line that's typed as a heading, so the copied text
  can be much longer than the budget. The alternative is to count titles as part of their items.
- **Should closing the editor without saving copy the draft?** It does. So does an editor that
  returns at once, such as `code` without `--wait`: the untrimmed draft is copied and its file is
  removed. The alternative is to ask first when the draft hasn't changed.
- **Is there a fixed list of sections?** Any name in a subject is a section, and is owed a place,
  as Other is. That includes `[EXTERNAL] Events: …`, the German reply `AW: …` and `Reminder: …`,
  and the only cure is to skip the item or edit the mailbox. The alternative is to be given the
  list, or to let the score sheet change an item's section.
- **What if the submission is in an attachment?** With "See attached" and a document or a forwarded
  message, the item is those two words, and there's no warning. The alternative is a warning for
  every attachment that isn't a picture.
- **Does the newsletter take languages that have no spaces?** A paragraph of Chinese counts as one
  word. The alternative is to count its characters.
- **How long should a refused draft be kept?** It's in the temporary folder, which many systems
  empty at a restart. The alternative is to keep it beside the mailbox.

## Rules that must always hold
1. The items picked for me never add up to more words than my budget.
2. Every section that has an item that fits on its own is in the draft.
3. No other selection that keeps those two rules scores higher, and if there is one that keeps
   them, I get a draft.
4. Words are counted the same way before and after I edit, so a draft that I don't touch has
   exactly the words of its items.
5. A draft that's over budget never reaches my clipboard, and I'm told by how much it's over.
6. What's copied is what I saved, and if it isn't copied, my edits aren't lost.
7. No submission is passed over without my being told, and no score lands on the wrong item.

## Other rules
- Between selections with the same score, the one with fewer words wins. So an item that scores 0
  only gets in to represent its section.
- Sections are in the order of their first message, and a section's items in the mailbox's order.
- `Re[2]:` and `[Fwd: …]` are read as `Re:` and `Fwd:` are. Zero-width spaces and soft hyphens are
  removed from subjects.
- Every item needs a score or `skip`. Otherwise there's no draft, and the missing lines are printed.
- A skipped item isn't a submission, so a section whose items are all skipped needs no place.
- A score's id comes from the item's section, title and text, so a sheet outlasts a new export. An
  id that's no longer in the mailbox gets a warning.
- A message is left out, with a warning, if it has no words, is marked as deleted, repeats an
  earlier one's section, title and text, or is the folder data that Dovecot and Alpine put first.
- A damaged message is kept, with a warning. So is one that may have another inside it (a From line
  with a header below), and one that may be cut short (its last line has no end, or what comes next
  has neither a sender nor a subject). Such messages aren't split or joined up again.
- Mail with no words in plain text is read from its HTML, with a warning, since links' addresses,
  pictures and formatting are lost. Text that its own tag hides or strikes out is dropped.
- Attachments and attached messages are ignored. Signatures and quoted text are part of the body.
- Control characters and runs of blank lines are removed from bodies, and flowed lines are rejoined.
- A heading has its mark, `===` or `---`, at both ends and none between, so text that's joined to one
  is counted. In a section's name or a title, a run of three or more `-` or `=` is shortened to two.
- A body line whose first word is a mark is indented by a space, so that it's still counted.
- There's no draft if no item fits. A draft with no words, or from an editor that exits with an
  error, isn't copied.
- A draft has to be saved as UTF-8. One that isn't, or that has a NUL as UTF-16 does, isn't copied,
  and is kept as it was saved.
- The draft is edited in a new file, `digest-….txt` in the temporary folder, so `resume` never
  changes the file that it's given. The new file is only removed if it was copied, is blank, or is
  unchanged after the editor failed. So it's still there if the command is killed.
