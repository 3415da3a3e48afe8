#!/bin/sh
# Tests the output and exit codes of the built program, $PROGRAM. It runs in an empty folder.
set -eu

# Runs a command, saves what it prints in the files out and err, and checks its exit code.
expect_exit() {
  expected_code=$1
  shift
  code=0
  "$@" > out 2> err || code=$?
  if [ "$code" != "$expected_code" ]; then
    echo "$*: expected exit code $expected_code, but got $code: $(cat err)"
    exit 1
  fi
}

expect_text() {
  grep -qF -- "$2" "$1" || { echo "expected '$2' in $1, but got: $(cat "$1")"; exit 1; }
}

printf 'Late\nPeople\n  Freeze [Ana]\nTools\n  Freeze [Ana, Bo]\n' > notes
expect_exit 0 "$PROGRAM" notes
expect_text out '>2 votes<'
expect_text out '>Root causes under several headings<'
mv out printed

expect_exit 0 "$PROGRAM" --out saved.svg < notes
cmp printed saved.svg

ln -s notes link
expect_exit 2 "$PROGRAM" notes --out link
expect_text notes Late

cp notes kept
expect_exit 2 "$PROGRAM" --out notes < notes
cmp notes kept

expect_exit 2 "$PROGRAM" saved.svg --out notes
sed 's/Ana/Cy/' notes | expect_exit 2 "$PROGRAM" --out link
cmp notes kept

printf 'Late\nPeople\n  Freeze [3]\n' > tally
expect_exit 1 "$PROGRAM" tally
expect_text err 'line 3: list the voters by name'

expect_exit 2 "$PROGRAM" missing
expect_text err 'no such file or folder'

expect_exit 0 "$PROGRAM" --help
expect_text out usage
