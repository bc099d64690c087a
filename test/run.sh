#!/bin/sh
# Tests the output and exit codes of the built program, $PROGRAM. It runs in an empty folder.
set -eu

# Runs a command, saves what it prints in the files out and err, and checks its exit code.
expect_exit() {
  expected_code=$1
  shift
  code=0
  "$@" > out 2> err || code=$?
  if [ "$code" != "$expected_code" ]; then
    echo "$*: expected exit code $expected_code, but got $code: $(cat err)"
    exit 1
  fi
}

expect_text() {
  grep -qF -- "$2" "$1" || { echo "expected '$2' in $1, but got: $(cat "$1")"; exit 1; }
}

# Stand-ins for the clipboard and the editor, so that the real ones are left alone.
mkdir fakes
for name in xclip pbcopy; do printf '#!/bin/sh\ncat > "%s/clipboard"\n' "$PWD" > "fakes/$name"; done
printf '#!/bin/sh\necho "three more words" >> "$1"\n' > fakes/add-words
printf '#!/bin/sh\ngrep -v "three more" "$1" > "$1.new" && mv "$1.new" "$1"\n' > fakes/trim
printf '#!/bin/sh\nprintf "caf\\351 one" > "$1"\n' > fakes/save-latin-1
printf '#!/bin/sh\nprintf %%s "$1" > "%s/to-open"\n' "$PWD" > fakes/open-later
chmod +x fakes/*
unset VISUAL WAYLAND_DISPLAY
export PATH="$PWD/fakes:$PATH" DISPLAY=:99

cat > week.mbox <<'END'
From ann@example.org Mon Jan  4 09:00:00 2027
Subject: [Events] Bake sale

Home-made cakes from $2.50

From bob@example.org Tue Jan  5 09:00:00 2027
Subject: Lost pets: Tabby
Content-Type: multipart/mixed; boundary=part

--part
Content-Type: text/plain

Call 555-0142
--part
Content-Type: image/png; name=tabby.png
Content-Transfer-Encoding: base64

iVBORw0KGgo=
--part--
END

cat > expected <<'END'
=== Events ===

--- Bake sale ---

Home-made cakes from $2.50

=== Lost pets ===

--- Tabby ---

Call 555-0142
END

expect_exit 0 "$PROGRAM" list week.mbox
expect_text out '4 words  [Events] Bake sale'
sed 's/^?/5/' out > scores

# Late mail is pasted into an edited worksheet. A preview of it copies nothing and makes no draft.
printf '@@ 5 2a338f26 [Events] Bake sale\nCakes\n' > worksheet
expect_exit 2 "$PROGRAM" pack week.mbox --scores worksheet --budget 7 --preview
sed '1d; s/^@@ ?/@@ 5/' err >> worksheet
expect_exit 0 env EDITOR=open-later "$PROGRAM" pack week.mbox --scores worksheet --budget 7 --preview
sed '1,/^$/d' out > previewed
sed 's/^Home-made.*/Cakes/' expected | diff - previewed
for file in clipboard to-open digest-*.txt; do
  [ ! -e "$file" ] || { echo "a preview made $file"; exit 1; }
done

expect_exit 1 env EDITOR=add-words "$PROGRAM" pack week.mbox --scores scores --budget 7
expect_text err '2 words over budget (9 of 7)'
[ ! -e clipboard ] || { echo "a draft that's over budget was copied"; exit 1; }

expect_exit 0 env EDITOR=trim "$PROGRAM" resume --budget 7 digest-*.txt
expect_text out 'Copied to the clipboard: 6 of 7 words.'
diff expected clipboard

# VISUAL comes before EDITOR, and may have arguments or be several commands.
for visual in 'sed -i.old s/Call/Ring/' 'LC_ALL=C sed -i.old s/Call/Ring/' 'true; sed -i.old s/Call/Ring/'; do
  rm clipboard
  expect_exit 0 env VISUAL="$visual" EDITOR=false "$PROGRAM" resume --budget 7 expected
  expect_text clipboard 'Ring 555-0142'
done

# It may begin with one of the shell's own commands.
rm clipboard
expect_exit 0 env EDITOR='command add-words' "$PROGRAM" resume --budget 9 expected
expect_text clipboard 'three more words'

# Whatever the command, it does to the draft what it does when sh runs it.
printf '#!/bin/sh\nadd-words "$1"\nexit 1\n' > fakes/add-and-fail
chmod +x fakes/add-and-fail
export RUN=command
for editor in add-words 'exec add-words' 'eval add-words' 'env add-words' '"command" add-words' \
  '$RUN add-words' '2>&1 command add-words' '</dev/null command add-words' '! add-and-fail' : ; do
  cp expected by-sh
  sh -c "$editor by-sh"
  expect_exit 0 env EDITOR="$editor" "$PROGRAM" resume --budget 9 expected
  diff by-sh clipboard
done

# A program that's the whole command is told if digest is killed, so that it can rescue her work.
cat > fakes/rescue <<'END'
#!/bin/sh
trap 'echo rescued > rescued; exit' HUP
touch opened
for _ in $(seq 100); do sleep 0.1; done
END
chmod +x fakes/rescue
wait_for() {
  for _ in $(seq 100); do
    if [ -e "$1" ]; then return; fi
    sleep 0.1
  done
  echo "there's no file $1"
  exit 1
}

EDITOR=rescue "$PROGRAM" resume --budget 9 expected &
wait_for opened
kill -KILL $!
wait_for rescued

# An editor that returns at once still finds the draft when it comes to open it.
rm digest-*.txt
expect_exit 0 env EDITOR=open-later "$PROGRAM" resume --budget 7 expected
expect_text err "the draft wasn't changed"
diff expected clipboard
diff expected "$(cat to-open)"

rm clipboard digest-*.txt
expect_exit 1 env EDITOR=save-latin-1 "$PROGRAM" resume --budget 7 expected
expect_text err 'has to be saved as UTF-8'
[ ! -e clipboard ] || { echo "a draft in Latin-1 was copied"; exit 1; }
printf 'caf\351 one' | cmp - digest-*.txt

# Takes a folder, a name for the program there, an editor, and the exit code that it leads to. The
# draft has to be kept in that folder, privately. Pasted into sh as it stands, there or elsewhere, the
# command that's printed has to open that draft with the same budget.
expect_kept() {
  (
    cd "$1"
    rm -f digest-*.txt
    cp "$top/expected" start
    expect_exit "$4" env EDITOR="$3" "$2" resume --budget 7 start
    cp err said
    cp digest-????????????????.txt "$top/kept"
    ls -l digest-*.txt > listing
    expect_text listing '-rw-------'

    pasted=$(sed -n 's/.*To carry on: //p; s/.* and run: //p' said)
    for place in . "$top/elsewhere"; do
      cd "$place"
      rm -f "$top/seen" "$top/clipboard"
      expect_exit 0 env EDITOR=look-and-trim sh -c "$pasted"
      expect_text out '6 of 7 words'
      cmp "$top/kept" "$top/seen"
      cmp "$top/expected" "$top/clipboard"
    done
  )
}

# A command is printed for a draft that's unchanged, and for one that's over budget.
expect_resumable() {
  expect_kept "$1" "$2" true 0
  cmp expected kept
  expect_kept "$1" "$2" add-words 1
  expect_text kept 'three more words'
}

top=$PWD
mkdir elsewhere
printf '#!/bin/sh\ncp "$1" "%s/seen" && trim "$1"\n' "$top" > fakes/look-and-trim
chmod +x fakes/look-and-trim
for folder in "my drafts" "Ann's" 'a$b;c'; do
  mkdir "$folder"
  expect_resumable "$folder" "$PROGRAM"
done

# The program needn't be on the PATH, and the folder's name needn't be one that can be printed.
cp "$PROGRAM" digest
expect_resumable . ./digest
for folder in "$(printf 'a\342\200\217b')" "$(printf 'caf\351')"; do
  # Some systems refuse a name that isn't UTF-8.
  if mkdir "$folder"; then expect_resumable "$folder" ../digest; fi
done

# Between them, these names have every byte but NUL and /, and the characters that a terminal or printf
# acts on. The program is in the folder too.
{
  awk 'BEGIN { for (b = 1; b < 256; b++) if (b != 47) printf "\\%03o%s", b, b % 8 == 7 ? "\n" : "" }'
  printf '%s\n' '\033[31mred' 'a\nb\n' '\342\201\250%%s\\n\0471' '\302\205\342\200\250\303\251' '\364\217\273\251'
} > names
while read -r name; do
  folder=$(printf "in${name}it")
  mkdir "$folder" || continue
  ln digest "$folder/digest"
  expect_resumable "$folder" ./digest < /dev/null

  # What can't be seen can't be copied from a terminal.
  iconv -f UTF-8 -t UTF-8 "$folder/said" > /dev/null
  if LC_ALL=C grep '[[:cntrl:]]' "$folder/said"; then echo "a control character was printed"; exit 1; fi
done < names

# The editor gets the full path too, so it may change its folder.
expect_exit 0 env EDITOR='cd fakes && sed -i.old s/Call/Dial/' "$PROGRAM" resume --budget 7 expected
expect_text clipboard 'Dial 555-0142'

# No editor opens if the draft's file can't be made, as in a folder that has been removed.
rm to-open
mkdir gone
expect_exit 1 env EDITOR=open-later sh -c 'cd gone && rmdir ../gone && exec "$PROGRAM" resume -b 7 "$0"' "$PWD/expected"
expect_text err 'no such file or folder'
[ ! -e to-open ] || { echo "an editor was opened with no draft"; exit 1; }

expect_exit 2 "$PROGRAM" list missing
expect_text err 'no such file or folder'

expect_exit 0 "$PROGRAM" --help
expect_text out usage
