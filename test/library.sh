#!/bin/sh
# Adds the library to a new program, as its users would, and expects of it all that the command
# can print.
set -eu
project=$(cd "$(dirname "$0")/.." && pwd)

stet new dispatch tool empty
cd dispatch
stet add "$project" highland/airstrip
cat > src/main.stet <<'END'
import io
import json
import time
import highland/airstrip { Assessment, Plan, briefing, screen }

fn main() {
  [moment] = Env.args() else panic("the time is given")
  now = time.parse("{moment}") else panic("that's a time")
  source = io.read_stdin()
  plan = Plan.from_json(source) catch error { return Console.print("airstrip: {error}") }
  assessment: Assessment = screen(plan, now)
  Console.print("{assessment.verdict}")
  Console.print(briefing(assessment) + json.pretty(json.encode(assessment)))
}
END

# Takes a plan, the time of day of the check, the verdict and the command's exit code.
expect_same() {
  plan=$1
  now=2027-01-07T$2:00+10:00
  stet run -- "$now" < "$plan" > actual
  {
    echo "$3"
    "$PROGRAM" --now "$now" "$plan" || [ $? = "$4" ]
    "$PROGRAM" --now "$now" --json "$plan" || [ $? = "$4" ]
  } > expected
  diff expected actual
}

expect_same "$project/examples/plan.json" 07:00 within_limits 0
expect_same "$project/examples/manifest.json" 07:00 outside_limits 1

sed 's/"crew_kg"/"landed": true, &/' "$project/examples/plan.json" > landed.json
expect_same landed.json 08:50 within_limits 0

# Takes an edit to the example manifest, and a part of the message that refuses it.
expect_same_refusal() {
  sed "$1" "$project/examples/manifest.json" > refused.json
  stet run -- 2027-01-07T07:00:00+10:00 < refused.json > actual
  "$PROGRAM" refused.json 2> expected || [ $? = 2 ]
  diff expected actual
  grep -qF -- "$2" actual
}

expect_same_refusal 's/"observed_at": "2027/"observed_at": "2026/' '14 days'
expect_same_refusal 's/"surface":/"usable_length_m": 1300, &/' usable_length_m
expect_same_refusal '/Vaccines/s/clinic/Clinic /' '"clinic" and "Clinic "'
