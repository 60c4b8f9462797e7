#!/bin/sh
# Adds the library to a new program, as its users would, and expects of it all that the command
# can print.
set -eu
project=$(cd "$(dirname "$0")/.." && pwd)

stet new dispatch tool empty
cd dispatch
stet add "$project" highland/airstrip
cat > src/main.stet <<'END'
import io
import json
import time
import highland/airstrip { Assessment, Plan, briefing, screen }

fn main() {
  now = time.parse("2027-01-07T07:00:00+10:00") else panic("that's a time")
  assessment: Assessment = screen(Plan.from_json(io.read_stdin()), now)
  Console.print("{assessment.verdict}")
  Console.print(briefing(assessment) + json.pretty(json.encode(assessment)))
}
END

# Takes an example's name, its verdict and the command's exit code.
expect_same() {
  plan=$project/examples/$1.json
  stet run < "$plan" > actual
  {
    echo "$2"
    "$PROGRAM" --now 2027-01-07T07:00:00+10:00 "$plan" || [ $? = "$3" ]
    "$PROGRAM" --now 2027-01-07T07:00:00+10:00 --json "$plan" || [ $? = "$3" ]
  } > expected
  diff expected actual
}

expect_same plan within_limits 0
expect_same manifest outside_limits 1
