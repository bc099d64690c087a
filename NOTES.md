# Notes

## Open questions about the spec
- **What if every section has an item that fits alone, but one from each doesn't fit together?**
  The budget and the section rule can't both hold then. The command breaks neither: it makes no
  draft, and says the next budget that would work.
- **Do headings count?** The spec counts the words of bodies. So the section and title lines that
  the command adds are free, in the edited draft too, and an untouched draft is never over budget.

## Rules that must always hold
1. The items picked for me never add up to more words than my budget.
2. Every section that has an item that fits on its own is in the draft.
3. No other selection that keeps those two rules scores higher, and if there is one that keeps
   them, I get a draft.
4. Words are counted the same way before and after I edit, so a draft that I don't touch has
   exactly the words of its items.
5. A draft that's over budget never reaches my clipboard, and I'm told by how much it's over.
6. What's copied is what I saved, and if it isn't copied, my edits aren't lost.
7. No submission is passed over without my being told, and no score lands on the wrong item.
