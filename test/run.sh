#!/bin/sh
# Runs the built program, $PROGRAM, on the files in examples/. It starts in an empty folder.
set -eu
examples=$(dirname "$0")/../examples

# Runs the program, saves what it prints in the files out and err, and checks its exit code.
expect_exit() {
  expected_code=$1
  shift
  code=0
  "$PROGRAM" "$@" > out 2> err || code=$?
  if [ "$code" != "$expected_code" ]; then
    echo "$*: expected exit code $expected_code, but got $code: $(cat err)"
    exit 1
  fi
}

expect_text() {
  grep -qF -- "$2" "$1" || { echo "expected '$2' in $1, but got: $(cat "$1")"; exit 1; }
}

expect_exit 1 check "$examples/scenario.json" "$examples/handmade.json"
expect_text out 'Dunlin overlaps Aurora'

expect_exit 2 check missing missing
expect_text err 'no such file or folder'
