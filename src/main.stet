// airstrip [--json] [--now TIME] [PLAN]
import cli
import io
import json
import ./briefing { briefing }
import ./findings { Verdict }
import ./plan { Plan }
import ./screening { screen }

// Screens a planned flight to a highland airstrip, and finds its payload limit. Exits with 0 for
// within limits, 1 for outside limits, 3 for insufficient information, 2 for bad input, and 4 if
// the answer couldn't be written.
data Options {
  plan: cli.File?,  // the plan, in JSON (default: standard input)
  as_json: Bool,    // print the assessment as JSON
  now: Moment?,     // check as of this time, such as 2027-01-07T07:00:00+10:00 (default: the clock)
}

Options is cli.Cli { plan as "PLAN", as_json as "--json", now as "--now TIME" }

const bad_input_code: u8 = 2
const lost_output_code: u8 = 4

table exit_code(verdict: Verdict) -> u8 {
  :within_limits            => 0
  :outside_limits           => 1
  :insufficient_information => 3
}

fn read_plan(file: cli.File?) -> Plan {
  Plan.from_json(io.reader_or_stdin(file?.path()).read_all())
}

fn main() -> u8 {
  options = cli.read<Options>("airstrip") catch e { return cli.report(e) }
  plan = read_plan(options.plan) catch e { return io.report(bad_input_code, "airstrip: {e}") }
  assessment = screen(plan, options.now else Clock.now())
  output = if options.as_json {
    json.pretty(json.encode(assessment)) + "\n"
  } else {
    briefing(assessment)
  }

  io.write_stdout(output) catch e {
    return io.report(lost_output_code, "airstrip: the answer was lost: {e}")
  }

  exit_code(assessment.verdict)
}
