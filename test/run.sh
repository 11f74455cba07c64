#!/bin/sh
# Tests the output and exit codes of the built program, $PROGRAM. It runs in an empty folder.
set -eu

# Runs a command, saves what it prints in the files out and err, and checks its exit code.
expect_exit() {
  expected_code=$1
  shift
  code=0
  "$@" > out 2> err || code=$?
  if [ "$code" != "$expected_code" ]; then
    echo "$*: expected exit code $expected_code, but got $code: $(cat err)"
    exit 1
  fi
}

expect_text() {
  grep -qF -- "$2" "$1" || { echo "expected '$2' in $1, but got: $(cat "$1")"; exit 1; }
}

printf 'shot a 1-3\nframe a 1 m 1 2027-01-08T01:00:00Z 90\n' > in
printf 'Redo 2 of 3 frames:\n  a  2-3  missing\n' > expected
expect_exit 1 "$PROGRAM" in
diff expected out

expect_exit 2 "$PROGRAM" missing
expect_text err 'no such file or folder'

expect_exit 0 "$PROGRAM" --help
expect_text out usage

# A report that's lost mustn't pass for one that was delivered, even on a good night.
if [ -w /dev/full ]; then
  printf 'shot a 1\nframe a 1 m 1 2027-01-08T01:00:00Z 90\n' > good
  expect_exit 3 sh -c '"$PROGRAM" good > /dev/full'
  expect_text err 'the output is incomplete'
fi
