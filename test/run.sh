#!/bin/sh
# Tests the output and exit codes of the built program, $PROGRAM. It runs in an empty folder.
set -eu

# Runs a command, saves what it prints in the files out and err, and checks its exit code.
expect_exit() {
  expected_code=$1
  shift
  code=0
  "$@" > out 2> err || code=$?
  if [ "$code" != "$expected_code" ]; then
    echo "$*: expected exit code $expected_code, but got $code: $(cat err)"
    exit 1
  fi
}

expect_text() {
  grep -qF -- "$2" "$1" || { echo "expected '$2' in $1, but got: $(cat "$1")"; exit 1; }
}

# The examples in README.md.
examples=$(dirname "$0")/../examples
expect_exit 1 "$PROGRAM" "$examples/ramp.txt" --log "$examples/floats.log" --audit --tolerance 0.001
diff "$examples/floats.out" out

expect_exit 1 "$PROGRAM" "$examples/ramp.txt" --log "$examples/ramp.log"
diff "$examples/ramp.out" out

expect_exit 0 "$PROGRAM" --decimals 1 < "$examples/ramp.txt"
expect_text out 'ends at (17.2, 8.0)'

expect_exit 2 "$PROGRAM" missing
expect_text err 'no such file or folder'

# A report that's lost mustn't pass for a log that agrees.
if [ -w /dev/full ]; then
  expect_exit 3 sh -c '"$0" "$1" > /dev/full' "$PROGRAM" "$examples/ramp.txt"
  expect_text err 'the output is incomplete'
fi

expect_exit 0 "$PROGRAM" --help
expect_text out usage
