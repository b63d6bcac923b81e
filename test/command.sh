#!/bin/sh
# Tests the output and exit codes of the built program, $PROGRAM. It runs in an empty folder.
set -eu

# Runs a command, saves what it prints in the files out and err, and checks its exit code.
expect_exit() {
  expected_code=$1
  shift
  code=0
  "$@" > out 2> err || code=$?
  if [ "$code" != "$expected_code" ]; then
    echo "$*: expected exit code $expected_code, but got $code: $(cat err)"
    exit 1
  fi
}

expect_text() {
  grep -qF -- "$2" "$1" || { echo "expected '$2' in $1, but got: $(cat "$1")"; exit 1; }
}

demo=$(dirname "$0")/../demo
expect_exit 0 "$PROGRAM" "$demo/request.json"
diff "$demo/plan.jsonl" out

# README.md's example prints what the page shows.
readme=$(dirname "$0")/../README.md
sed -n "/^tmp\/main <<'END'$/,/^END$/p" "$readme" | sed '1d;$d' > in
expect_exit 0 "$PROGRAM" < in
sed -n '/^```jsonl$/,/^```$/p' "$readme" | sed '1d;$d' | diff - out

echo '{"now":"2027-01-15T13:00:00Z","regions":[],"customers":[{"id":"ann","places":[]}]}' > in
expect_exit 1 "$PROGRAM" in
expect_text err 'must name a place'

expect_exit 2 "$PROGRAM" missing
expect_text err 'no such file or folder'

expect_exit 0 "$PROGRAM" --help
expect_text out usage

expect_exit 2 "$PROGRAM" --no-such-option
expect_text err 'unknown option'

# A caller who took a cut-off plan for a whole one would lose messages. Some systems lack /dev/full.
if [ -c /dev/full ]; then
  expect_exit 3 sh -c '"$0" "$1" > /dev/full' "$PROGRAM" "$demo/request.json"
  expect_text err 'the output is incomplete'
fi
