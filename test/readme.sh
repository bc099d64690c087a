#!/bin/sh
# Runs the commands in README.md's console blocks, which have to print just what's shown there.
set -eu

project=$(dirname "$0")/..
cp -R "$project/example" .
ln -s "$PROGRAM" digest

# The editor makes a change that adds no words.
mkdir fakes
printf '#!/bin/sh\necho >> "$1"\n' > fakes/add-a-line
for name in xclip pbcopy; do printf '#!/bin/sh\ncat > /dev/null\n' > "fakes/$name"; done
chmod +x fakes/*
unset VISUAL WAYLAND_DISPLAY
export PATH="$PWD/fakes:$PATH" DISPLAY=:99 EDITOR=add-a-line

awk '/^```/ { is_shown = $0 == "```console"; next } is_shown' "$project/README.md" > shown
grep -q '^\$ ./digest' shown || { echo "README.md shows no commands"; exit 1; }
sed -n 's/^\$ //p' shown | while read -r command; do
  printf '$ %s\n' "$command"
  sh -c "$command" < /dev/null 2>&1 || echo "failed with exit code $?"
done > printed
diff shown printed
