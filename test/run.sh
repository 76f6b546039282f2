#!/bin/sh
# Runs the built program, $PROGRAM, on the files in examples/. It starts in an empty folder.
set -eu
examples=$(dirname "$0")/../examples

# Runs the program, saves what it prints in the files out and err, and checks its exit code.
expect_exit() {
  expected_code=$1
  shift
  code=0
  "$PROGRAM" "$@" > out 2> err || code=$?
  if [ "$code" != "$expected_code" ]; then
    echo "$*: expected exit code $expected_code, but got $code: $(cat err)"
    exit 1
  fi
}

expect_text() {
  grep -qF -- "$2" "$1" || { echo "expected '$2' in $1, but got: $(cat "$1")"; exit 1; }
}

expect_lost_output() {
  code=0
  "$PROGRAM" "$@" > /dev/full 2> err || code=$?
  [ "$code" = 3 ] || { echo "$*: expected exit code 3 on a full disk, but got $code"; exit 1; }
  expect_text err 'output was lost'
}

expect_exit 1 check "$examples/scenario.json" "$examples/handmade.json"
expect_text out 'Dunlin overlaps Aurora'

expect_exit 1 plan "$examples/scenario.json"
expect_text err 'Goliath is refused'
mv out plan.json

expect_exit 1 replan "$examples/scenario.json" plan.json --delays "$examples/delays.json" \
  --now 2027-01-06T06:00:00Z
mv out new.json
expect_exit 0 check "$examples/scenario.json" new.json --delays "$examples/delays.json"
expect_text out 'The plan is safe: 4 booked, 1 refused.'
expect_exit 1 changes plan.json new.json
expect_text out '(+90 min)'

expect_lost_output plan "$examples/scenario.json"
expect_lost_output check "$examples/scenario.json" plan.json
expect_lost_output check "$examples/scenario.json" "$examples/handmade.json"
expect_lost_output replan "$examples/scenario.json" plan.json --now 2027-01-06T06:00:00Z
expect_lost_output changes plan.json plan.json
expect_lost_output changes plan.json new.json
expect_lost_output --help

expect_exit 0 replan --help
expect_text out 'usage: berth replan'
expect_text out '--now TIME'

expect_exit 2 check missing missing
expect_text err 'no such file or folder'
