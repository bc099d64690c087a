# Reviews

## 2027-01-07, at b16df6f
Three bugs, all in reading or printing text. I found none in the choice, the counts or the copying.

### What I tried
All of it went through the built program.
- 2,500 random mailboxes with odd text, scored with `must`, `skip`, ties and the largest score. The
  score, the words and the suggested budget matched trying every subset, and both sheets gave the
  same output, with CR LF and a byte order mark too. One in five went on to the clipboard.
- Mail in a dozen charsets, nested multiparts, HTML, flowed text, deleted mail, `From` lines in a
  body, a mailbox cut off at every byte, a link and a pipe.
- Worksheets with mistyped, repeated, indented and appended items.
- vim in a terminal with Ctrl-C, and editors that fail, return at once, or remove or replace the
  file. The printed `resume` command, from folders with odd names.
- Huge headers, HTML and part counts, each under a second, and up to 5,000 items.

### Bugs, worst first
**1. A `must` item is lost in silence if an invisible character comes before its `@@`.**

The mailbox has `[Events] Fair` ("Saturday at ten.") and `[Letters] Parking` ("We need more of
it."). She keeps her own item in a file that's saved as UTF-8 with a byte order mark, and adds it to
the worksheet:

    printf '@@ 1 1e6ee32d [Events] Fair\nSaturday at ten.\n\n' > worksheet.txt
    printf '@@ skip 133436e9 [Letters] Parking\nWe need more of it.\n' >> worksheet.txt
    printf '\357\273\277@@ must new [Council] Correction\nThe vote was 5-2.\n' > mine.txt
    cat mine.txt >> worksheet.txt
    digest pack week.mbox --scores worksheet.txt --budget 40

- Right: the draft has the correction, or the sheet is refused (NOTES.md, rule 14). The line looks
  like any other `must` line, and it works if mine.txt comes first.
- Seen: `Chose 1 of 1`, no warning and exit code 0. The digest is copied without the correction.
  If Parking has a score, the `@@ must new …` line is copied as part of that letter. A zero-width
  space before the `@@` loses the item too.

**2. In HTML mail, struck-out text is kept after an end tag that HTML lets a sender leave out.**

A message has `Content-Type: text/html` and this body, which is valid HTML:

    <ul><li style="text-decoration:line-through">Saturday<li>Sunday</ul><p>Tickets <s>$5</s> $3</p>

- Right: `Sunday` and `Tickets $3`, 3 words, which is what it gives with each `</li>` written out.
  NOTES.md says "Text that its own tag hides or strikes out is dropped".
- Seen: `Saturday`, `Sunday` and `Tickets $5 $3`, 5 words, with only the warning that all HTML mail
  gets. A test expects an unclosed element's own text to be kept, so `Saturday` may be deliberate.
  But `<s>$5</s>` is closed, and is kept too. A hidden `<p>` with no `</p>` does the same.

**3. The printed `resume` command fails in a folder whose name has a direction mark.**

Run `pack` in a folder named `a`, U+200F, `b` (Hebrew and Arabic names can have that mark), and save
a draft that's over budget.

- Right: the command that's printed opens her edits again (README.md, step 6). NOTES.md says that it
  "has the file's full path".
- Seen: it prints `digest resume --budget 35 '…/a\xe2\x80\x8fb/digest-….txt'`, which fails with "no
  such file or folder". So it does with U+2068, or a name in Latin-1. The draft itself is safe.

### For the owner to decide
Each of these was seen, and may be deliberate. The first five get no warning.
- **An indented `@@ must new …` line is text of the item above,** after a space or a tab. If that
  item is skipped or isn't chosen, the `must` item is gone. The space is how a sender's `@@` is
  escaped, but an editor that indents new lines can put one there too.
- **A `must` item that's deleted in the editor isn't missed.** The summary says `in`, and the rest
  is copied.
- **A notice can be lost behind a short text.** "Please run the attached." with notice.jpg is a
  4-word item. A plain version that only says "This email needs an HTML viewer." is taken for the
  notice, though the HTML version has the real one.
- **A mailbox that's cut off at the end of a line looks whole.** "The fair is on Saturday," ran
  without its "unless it rains."
- **The copied text can be well over the budget.** Titles are free at any length, and so is a line
  that she types as `--- Stop press: the fair is off ---`. 1,000 characters of Chinese are one word.
- **A larger budget can take the draft away.** With a 3-word `must` item and a 5-word item in another
  section, budgets of 3 and 4 give a draft, 5 to 7 give none, and 8 gives one. This is the open
  question in NOTES.md.
- **Subjects make stray sections, and each is owed a place.** `Bake sale :)` is the section
  "Bake sale" with the title ")". `[EXTERNAL] [Events] Fair` and `[EXTERNAL] [Letters] Parking`
  share one section, so Events and Letters aren't owed theirs.
- **A `#` line below the first item is text.** If a second worksheet is appended to the first, its
  "# Replace each ? …" line goes into the item above, and so into the draft.
- **Mail that Gmail labels Trash is a submission,** though mail that's marked as deleted isn't.
- **A document after a message's closing boundary isn't named.** She's only told that the message is
  damaged.
- **Packing is slow far beyond a week's size.** 5,000 items take 0.5 s with scores up to 10 and a
  budget of 5,000, but 110 s with scores up to 1,000 and a budget of 100,000.

## 2027-01-07, second review, at c9cab35
Four more bugs, all in reading mail. The code is as it was for the review above, so its three bugs
and its gaps still stand.

### What I tried
All of it went through the built program, and only the last item found bugs.
- 3,000 random sheets with many ties, against a build from before `must` (a07249b). With no `must`,
  the output was the same. With it, each draft was the one that a huge score used to give.
- 1,500 worksheets with items moved, retitled, rewritten and added. The score and the words matched
  trying every subset, and each item was below its own section, in the right order.
- vim and ed in a terminal, with Ctrl-Z, `:cq`, a closed terminal and pipes. Clipboard programs that
  fail, hang or stay running, and four runs at once. No saved edit was lost.
- A 1 GB mailbox, 500 items scored by their lengths, and text built to be slow, each within a second.
- Mailboxes joined at every byte, unusual MIME trees, HTML styles, uuencode and mail programs' flags.

### Bugs, worst first
**1. A submission vanishes into the one before it, with no warning, if that one's last line has no
end.**

This happens when two exports are joined, or mail is added after a write that was interrupted.

    printf 'From ann@example.org Mon Jan  4 09:00:00 2027\nSubject: [Events] Fair\n\n' > a.mbox
    printf 'Saturday at ten.' >> a.mbox
    printf 'From bob@example.org Tue Jan  5 09:00:00 2027\nSubject: [Pets] Cat\n\n' > b.mbox
    printf 'Smudge is lost.\n' >> b.mbox
    cat a.mbox b.mbox > week.mbox
    digest list week.mbox

- Right: two items, or a warning. NOTES.md has rule 7, "No submission is passed over without my
  being told", and promises a warning for a message "that may have another inside it". a.mbox alone
  gets "may be cut short".
- Seen: one item, `15 words  [Events] Fair`, with no warning and exit code 0. Pets has no place. If
  Fair is chosen, `Saturday at ten.From bob@example.org Tue Jan …` is copied, with Bob's header and
  text. If it isn't, Bob's notice is gone.
- If a whole multipart message is followed by a byte order mark and then the next `From` line, that
  next message is in no item's text at all, and again there's no warning.

**2. In HTML mail, text that's neither hidden nor struck out is dropped.**

A message has `Content-Type: text/html` and this body, which is valid HTML:

    <ul><li>Fair<ul><li style="text-decoration:line-through">Saturday</ul>Now on Sunday</li></ul>

- Right: `Fair` and `Now on Sunday`, 4 words, which is what it gives with the inner `</li>` written
  out. NOTES.md only drops text "that its own tag hides or strikes out".
- Seen: `Fair`, 1 word, with only the warning that all HTML mail gets. A `<td hidden>` with no
  `</td>`, in a table inside a table, does the same. Bug 2 of the review above has similar input, but
  keeps too much, so check a fix against both.

**3. Text that's hidden by `visibility:hidden` is kept.**

A message has `Content-Type: text/html` and this body:

    <p>Tickets <span style="visibility:hidden">$5</span> $3</p>

- Right: `Tickets $3`, 2 words, as with `display:none`. NOTES.md says "Text that its own tag hides
  or strikes out is dropped".
- Seen: `Tickets $5 $3`, 3 words, with only the warning that all HTML mail gets.

**4. A text file gets no warning if it comes before the HTML that it's bundled with.**

RFC 2387 allows this order, with `start` to name the HTML, though it's rare.

    From ann@example.org Mon Jan  4 09:00:00 2027
    Subject: [Council] Minutes
    Content-Type: multipart/alternative; boundary=a

    --a
    Content-Type: text/plain

    See the minutes.
    --a
    Content-Type: multipart/related; boundary=b; type="text/html"; start="<page>"

    --b
    Content-Type: text/plain; name=minutes.txt

    The vote was 5-2.
    --b
    Content-Type: text/html
    Content-ID: <page>

    See the minutes.
    --b--
    --a--

- Right: "has an attachment that isn't read: minutes.txt" (NOTES.md, rule 8), which is what it gives
  with the two inner parts swapped.
- Seen: the item is `See the minutes.`, and there's no warning.

### For the owner to decide
Each of these was seen, and may be deliberate. The first five get no warning.
- **Text that's joined to a `@@#` note is dropped.** The note is directly above an item's text, so
  one `J` in vim takes that text's first line out of the draft.
- **The last plain version wins, even if it's a footer or a file.** If a notice's plain and HTML
  versions are followed by a third that says "List footer", or is an inline rota.txt, that's the
  item. The notice is in neither the worksheet nor the draft.
- **A `new` item that's pasted twice runs twice,** though mail that repeats is left out.
- **Not all deleted mail is left out.** Thunderbird's `X-Mozilla-Status: 0009` is, but its mark for
  mail deleted over IMAP, `X-Mozilla-Status2: 00200000`, isn't.
- **A document with a picture's type isn't named,** even if it's a scan.tif or is called minutes.pdf.
- **Lost formatting can change a number,** with only the warning that all HTML mail gets.
  `$12<sup>50</sup>` is `$1250`, and `1<sup>1</sup>/<sub>2</sub> miles` is `11/2 miles`. "Room 4" and
  "10:00", in spans with `display:block`, are `Room 410:00`.
- **`@@ 5 must new [Council] Correction` is ignored,** where she added `must` and left the score. The
  exit code is 0, and the warning is "must isn't in the mailbox, so it's ignored".
- **The printed `resume` command needs `digest` on the PATH.** README.md builds and runs `./digest`,
  and then pasting the command gives "command not found".
