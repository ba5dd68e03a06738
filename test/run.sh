#!/bin/sh
# Tests the output and exit codes of the built program, $PROGRAM. It runs in an empty folder.
set -eu

# Runs a command, saves what it prints in the files out and err, and checks its exit code.
expect_exit() {
  expected_code=$1
  shift
  code=0
  "$@" > out 2> err || code=$?
  if [ "$code" != "$expected_code" ]; then
    echo "$*: expected exit code $expected_code, but got $code: $(cat err)"
    exit 1
  fi
}

expect_text() {
  grep -qF -- "$2" "$1" || { echo "expected '$2' in $1, but got: $(cat "$1")"; exit 1; }
}

printf 'red red red blue\nred red red red\n' > patches
expect_exit 0 "$PROGRAM" patches --grid 2x1 --out quilt.svg
expect_text err '6 shown + 0 summarized = 6 steps'
expect_text quilt.svg 'Finished in 6 steps.'

expect_exit 0 "$PROGRAM" - --grid 2x1 < patches
cmp out quilt.svg

expect_exit 2 "$PROGRAM" missing --grid 2x1
expect_text err 'no such file or folder'

expect_exit 0 "$PROGRAM" --help
expect_text out usage
