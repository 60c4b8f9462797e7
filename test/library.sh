#!/bin/sh
# Adds the library to a new program, as its users would, and expects of it all that the command
# can print.
set -eu
project=$(cd "$(dirname "$0")/.." && pwd)

stet new dispatch tool empty
cd dispatch
stet add "$project" highland/airstrip
cat > src/main.stet <<'END'
import io
import json
import time
import highland/airstrip { Assessment, Plan, briefing, screen }

fn main() {
  [moment] = Env.args() else panic("the time is given")
  now = time.parse("{moment}") else panic("that's a time")
  assessment: Assessment = screen(Plan.from_json(io.read_stdin()), now)
  Console.print("{assessment.verdict}")
  Console.print(briefing(assessment) + json.pretty(json.encode(assessment)))
}
END

# Takes a plan, the time of day of the check, the verdict and the command's exit code.
expect_same() {
  plan=$1
  now=2027-01-07T$2:00+10:00
  stet run -- "$now" < "$plan" > actual
  {
    echo "$3"
    "$PROGRAM" --now "$now" "$plan" || [ $? = "$4" ]
    "$PROGRAM" --now "$now" --json "$plan" || [ $? = "$4" ]
  } > expected
  diff expected actual
}

expect_same "$project/examples/plan.json" 07:00 within_limits 0
expect_same "$project/examples/manifest.json" 07:00 outside_limits 1

sed 's/"crew_kg"/"landed": true, &/' "$project/examples/plan.json" > landed.json
expect_same landed.json 08:50 within_limits 0
