#!/bin/sh
# Runs the built program, $PROGRAM, on the example plan.
set -eu
plan=$(dirname "$0")/../examples/plan.json

# Runs a command, saves what it prints in the files out and err, and checks its exit code.
expect_exit() {
  expected_code=$1
  shift
  code=0
  "$@" > out 2> err || code=$?
  if [ "$code" != "$expected_code" ]; then
    echo "$*: expected exit code $expected_code, but got $code: $(cat err)"
    exit 1
  fi
}

expect_text() {
  grep -qF -- "$2" "$1" || { echo "expected '$2' in $1, but got: $(cat "$1")"; exit 1; }
}

expect_exit 0 "$PROGRAM" --now 2027-01-07T07:00:00+10:00 "$plan"
expect_text out 'Payload limit: 631 kg'

# Without --now, the real clock shows that a plan from long ago is stale.
sed 's/"202\([67]\)-/"200\1-/' "$plan" > old.json
expect_exit 3 "$PROGRAM" old.json
expect_text out 'the planned time has already passed'

expect_exit 2 "$PROGRAM" missing
expect_text err 'no such file or folder'

expect_exit 0 "$PROGRAM" --help
expect_text out usage
