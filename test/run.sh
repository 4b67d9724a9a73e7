#!/bin/sh
# Tests the output and exit codes of the built program, $PROGRAM. It runs in an empty folder.
set -eu

# Runs a command, saves what it prints in the files out and err, and checks its exit code.
expect_exit() {
  expected_code=$1
  shift
  code=0
  "$@" > out 2> err || code=$?
  if [ "$code" != "$expected_code" ]; then
    echo "$*: expected exit code $expected_code, but got $code: $(cat err)"
    exit 1
  fi
}

expect_text() {
  grep -qF -- "$2" "$1" || { echo "expected '$2' in $1, but got: $(cat "$1")"; exit 1; }
}

small=$(dirname "$0")/small.json

expect_exit 0 "$PROGRAM" "$small"
expect_text out 'Lunch is confirmed for 3 of 5.'

expect_exit 0 "$PROGRAM" "$(dirname "$0")/../examples/friday.json" --cutoff 1m
expect_text out 'Lunch is confirmed for 28 of 30.'
expect_text err 'Sushi Go declines to confirm 4 meals'
expect_text err 'El Sol confirms an addition of 4 meals'
expect_text out '  Added later: Omar, Pia, Quinn, Rosa'

if [ -w /dev/full ]; then
  expect_exit 3 sh -c '"$PROGRAM" "$1" > /dev/full' sh "$small"
  expect_text err 'Lunch is confirmed for 3 of 5.'
fi

expect_exit 2 "$PROGRAM" missing
expect_text err 'no such file or folder'

expect_exit 0 "$PROGRAM" --help
expect_text out usage
expect_text out '--tip PERCENT'
