#!/bin/sh
# Adds the library to a new program, as its users would, and calls it from there.
set -eu
project=$(cd "$(dirname "$0")/.." && pwd)
plan=$project/examples/plan.json

stet new dispatch tool empty
cd dispatch
stet add "$project" highland/airstrip
cat > src/main.stet <<'END'
import io
import time
import highland/airstrip { Plan, screen }

fn main() {
  now = time.parse("2027-01-07T07:00:00+10:00") else panic("that's a time")
  Console.print("{screen(Plan.from_json(io.read_stdin()), now).verdict}")
}
END

stet run < "$plan" > actual
echo within_limits | diff - actual
