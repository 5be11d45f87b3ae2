#!/bin/sh
# Tests the output and exit codes of the built program, $PROGRAM. It runs in an empty folder.
set -eu

# Runs a command, saves what it prints in the files out and err, and checks its exit code.
expect_exit() {
  expected_code=$1
  shift
  code=0
  "$@" > out 2> err || code=$?
  if [ "$code" != "$expected_code" ]; then
    echo "$*: expected exit code $expected_code, but got $code: $(cat err)"
    exit 1
  fi
}

expect_text() {
  grep -qF -- "$2" "$1" || { echo "expected '$2' in $1, but got: $(cat "$1")"; exit 1; }
}

cp "$(dirname "$0")/../examples/valve.scene" .
expect_exit 0 "$PROGRAM" valve.scene -o picture.png
expect_text out 'no overlaps'

# A stem that's a micrometre too thick.
sed 's/0,0,23.5 0,0,61 diameter 5/&.001/' valve.scene > tight.scene
expect_exit 1 "$PROGRAM" tight.scene -o picture.png
expect_text out 'overlap: stem and packing'

# However the picture gets to standard output, it and the report both arrive whole, and apart.
mv out report
ln -s /dev/stdout link
for name in /dev/stdout /dev/fd/1 link out; do
  expect_exit 1 "$PROGRAM" tight.scene -o $name
  cmp out picture.png
  cmp err report
done

for name in /dev/stdout /dev/fd/1 link; do
  "$PROGRAM" tight.scene -o $name 2> err | cat > out
  cmp out picture.png
  cmp err report
done

expect_exit 3 sh -c '"$PROGRAM" tight.scene -o /dev/stdout 2> /dev/full'

# Both can still be thrown away.
expect_exit 1 sh -c '"$PROGRAM" tight.scene -o /dev/null > /dev/null'
cmp err /dev/null

# Whatever stops the picture from being written, the exit code is the same.
ln -s loop loop
for name in loop "$(printf '%0300d' 0)" nowhere/a.png valve.scene/a.png . /dev/full; do
  expect_exit 3 "$PROGRAM" valve.scene -o "$name"
  expect_text err "the picture wasn't saved"
done

expect_exit 2 "$PROGRAM" missing -o picture.png
expect_text err 'no such file or folder'

expect_exit 0 "$PROGRAM" --help
expect_text out usage
