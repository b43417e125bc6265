#!/bin/sh
# Tests the output and exit codes of the built program, $PROGRAM. It runs in an empty folder.
set -eu

# Runs a command, saves what it prints in the files out and err, and checks its exit code.
expect_exit() {
  expected_code=$1
  shift
  code=0
  "$@" > out 2> err || code=$?
  if [ "$code" != "$expected_code" ]; then
    echo "$*: expected exit code $expected_code, but got $code: $(cat err)"
    exit 1
  fi
}

expect_text() {
  grep -qF -- "$2" "$1" || { echo "expected '$2' in $1, but got: $(cat "$1")"; exit 1; }
}

example=$(dirname "$0")/../example
expect_exit 0 "$PROGRAM" "$example/log.csv" "$example/terms.txt"
diff "$example/statement.txt" out

grep -v departed "$example/log.csv" > log.csv
expect_exit 1 "$PROGRAM" log.csv "$example/terms.txt"
expect_text err "log.csv: the event 'departed' is missing"
test ! -s out

expect_exit 2 "$PROGRAM" missing "$example/terms.txt"
expect_text err 'no such file or folder'

# A statement that couldn't be written mustn't pass for a finished one.
if [ -c /dev/full ]; then
  expect_exit 3 sh -c '"$@" > /dev/full' sh "$PROGRAM" "$example/log.csv" "$example/terms.txt"
  expect_text err 'the statement is incomplete'
fi
