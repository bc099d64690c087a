#!/bin/sh
# Packs mailboxes that are far larger than a week's, whose best scores are known.
set -eu

mkdir fakes
for name in xclip pbcopy; do printf '#!/bin/sh\ncat > /dev/null\n' > "fakes/$name"; done
chmod +x fakes/*
unset VISUAL WAYLAND_DISPLAY
export PATH="$PWD/fakes:$PATH" DISPLAY=:99 EDITOR=true

# Prints COUNT messages in SECTIONS sections, with from 1 to LONGEST words each.
messages() {
  awk -v count="$1" -v sections="$2" -v longest="$3" 'BEGIN {
    for (i = 0; i < count; i++) {
      printf "From a@example.org Mon Jan  4 09:00:00 2027\nSubject: [S%d] Item %d\n\n", i % sections, i
      for (w = 0; w <= i % longest; w++) printf "well-known "
      printf "\n\n"
    }
  }'
}

# Each item scores its word count, so a selection that fills the budget exactly is the best.
expect_filled() {
  "$PROGRAM" list mailbox | awk 'NR > 1 { print $3, $2 }' > scores
  "$PROGRAM" pack mailbox --scores scores --budget "$1" > out
  grep -qF "$1 of $1 words, with a score of $1." out || { tail -2 out; exit 1; }
  grep -qF "Copied to the clipboard: $1 of $1 words." out || { tail -2 out; exit 1; }

  # A worksheet with the same scores gives the same summary and draft.
  "$PROGRAM" list --text mailbox |
    awk '$1 == "@@" { item = $0; next } $1 == "@@#" { sub(/\?/, $2, item); print item } 1' > worksheet
  "$PROGRAM" pack mailbox --scores scores --budget "$1" --preview > expected
  "$PROGRAM" pack mailbox --scores worksheet --budget "$1" --preview > out
  cmp expected out
}

# Takes a budget and N, and marks every Nth item must on the sheets that expect_filled left. Those
# are all in, and the others still fill the budget, so the score is the words that are left.
expect_filled_around_must() {
  awk -v every="$2" 'NR % every == 0 { $1 = "must" } 1' scores > must-scores
  awk -v every="$2" '$1 == "@@" && ++item % every == 0 { $2 = "must" } 1' worksheet > must-worksheet
  count=$(grep -c '^must' must-scores)
  left=$(awk -v every="$2" -v left="$1" 'NR % every == 0 { left -= $1 } END { print left }' scores)
  "$PROGRAM" pack mailbox --scores must-scores --budget "$1" --preview > expected
  grep -qF "$1 of $1 words, with a score of $left." expected || { grep ^Chose expected; exit 1; }
  [ "$(grep -c '^in  *must ' expected)" = "$count" ] || { echo "a must item is left out"; exit 1; }
  "$PROGRAM" pack mailbox --scores must-worksheet --budget "$1" --preview > out
  cmp expected out
}

# Many items, and one with a 40 MB attachment.
{
  messages 3000 13 400
  printf 'From a@example.org Mon Jan  4 09:00:00 2027\nSubject: [S0] Film\n'
  printf 'Content-Type: multipart/mixed; boundary=b\n\n--b\n\nSee the film\n--b\n'
  printf 'Content-Type: video/mp4; name=film.mp4\nContent-Transfer-Encoding: base64\n\n'
  head -c 40000000 /dev/zero | base64
  printf -- '--b--\n'
} > mailbox
expect_filled 10000
expect_filled_around_must 10000 100

# Every item has a section of its own, so all of them are chosen.
messages 200000 200000 1 > mailbox
expect_filled 200000
expect_filled_around_must 200000 2

# Deep HTML with no end tags, and a text whose every line is like a new item or a From line.
awk 'BEGIN {
  from = "From a@example.org Mon Jan  4 09:00:00 2027"
  printf "%s\nSubject: [S] Page\nContent-Type: text/html\n\n", from
  for (i = 0; i < 200000; i++) printf "<table><td><ul><li><p hidden>old<p>new</b></div>"
  for (i = 0; i < 200000; i++) printf "</ul></table>"
  printf "\n\n%s\nSubject: [S] Lines\n\n", from
  for (i = 0; i < 200000; i++) printf "See @@ %d new From From\n", i
}' > mailbox
"$PROGRAM" list --text mailbox 2> warnings | sed 's/^@@ ?/@@ 1/' > worksheet
"$PROGRAM" pack mailbox --scores worksheet --budget 1200000 --preview 2> warnings > out
grep -qF 'Chose 2 of 2: 1200000 of 1200000 words' out || { head -3 out; exit 1; }
