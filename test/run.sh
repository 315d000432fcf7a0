#!/bin/sh
# Tests the output and exit codes of the built program, $PROGRAM. It runs in an empty folder.
set -eu

# Runs a command, saves what it prints in the files out and err, and checks its exit code.
expect_exit() {
  expected_code=$1
  shift
  code=0
  "$@" > out 2> err || code=$?
  if [ "$code" != "$expected_code" ]; then
    echo "$*: expected exit code $expected_code, but got $code: $(cat err)"
    exit 1
  fi
}

expect_text() {
  grep -qF -- "$2" "$1" || { echo "expected '$2' in $1, but got: $(cat "$1")"; exit 1; }
}

printf '[parts]\n@P.P\n[copper]\no-o@\n[key]\nP: a b\n[nets]\n' > shorted
expect_exit 1 "$PROGRAM" shorted
expect_text out 'Short 1: unused pin a and unused pin b are joined.'

{ cat shorted; echo 'GND: a b'; } > good
expect_exit 0 "$PROGRAM" good
expect_text out 'No shorts and no breaks.'

# A good board mustn't exit with 0 if its report was lost.
if [ -w /dev/full ]; then
  expect_exit 3 sh -c '"$PROGRAM" good > /dev/full'
  expect_text err 'the report is incomplete'
  expect_exit 3 sh -c '"$PROGRAM" --mend shorted > /dev/full'
  expect_text err 'the report is incomplete'
  if grep -q 'matches its nets' err; then echo 'a lost file got a verdict'; exit 1; fi
fi

expect_exit 2 "$PROGRAM" missing
expect_text err 'no such file or folder'

expect_exit 0 "$PROGRAM" --help
expect_text out usage
