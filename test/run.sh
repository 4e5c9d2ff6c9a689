#!/bin/sh
# Tests the output and exit codes of the built program, $PROGRAM. It runs in an empty folder.
set -eu

# Runs a command, saves what it prints in the files out and err, and checks its exit code.
expect_exit() {
  expected_code=$1
  shift
  code=0
  "$@" > out 2> err || code=$?
  if [ "$code" != "$expected_code" ]; then
    echo "$*: expected exit code $expected_code, but got $code: $(cat err)"
    exit 1
  fi
}

expect_text() {
  grep -qF -- "$2" "$1" || { echo "expected '$2' in $1, but got: $(cat "$1")"; exit 1; }
}

# The message has a byte that isn't UTF-8.
printf 'night,job,status,stage,message\n2027-03-01,api,failed,build,no \377 space\n' > in
expect_exit 0 "$PROGRAM" --stages build < in
expect_text out 'no � space'

expect_exit 1 "$PROGRAM" --stages test in
expect_text err 'in: line 2: '

expect_exit 2 "$PROGRAM" --stages build missing
expect_text err 'no such file or folder'

if [ -c /dev/full ]; then
  expect_exit 3 sh -c '"$PROGRAM" --stages build in > /dev/full'
  expect_text err 'the output is incomplete'
fi

expect_exit 0 "$PROGRAM" --help
expect_text out usage
