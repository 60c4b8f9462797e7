// These tests run the real main on a simulated machine.
import server/scenarios { CommandResult, run_command, start_command }
import ./samples { example, example_json, limit_of, morning }

const at_seven = "--now 2027-01-07T07:00:00+10:00"

fn with_tool(scene: fn()) {
  scenarios.run(main, autostart: false, files: [("plan.json", example_json())], scene)
}

test "a plan is read from a file or from standard input" with scenarios {
  with_tool(() => {
    passed = CommandResult { stdout: briefing(screen(example(), morning())) }
    expect run_command("{at_seven} plan.json") == passed
    expect run_command(at_seven, input: example_json()) == passed
  })
}

test "each verdict has its own exit code" with scenarios {
  with_tool(() => {
    heavy = run_command(at_seven, input: example_json().replace(": 600,", ": 632,"))
    expect heavy.exit_code == 1 and heavy.stdout.starts_with("OUTSIDE LIMITS")
    stale = run_command("--now 2027-01-07T13:00:00+10:00 plan.json")
    expect stale.exit_code == 3 and stale.stdout.starts_with("INSUFFICIENT INFORMATION")
  })
}

test "the assessment as JSON" with scenarios {
  with_tool(() => {
    result = run_command("{at_seven} --json", input: example_json().replace("T12:", "T09:"))
    expired = `{"condition":"report_expired"}`
    expected = [
      `{"verdict":"insufficient_information","payload_kg":600,`,
      `"limit":{"payload_kg":null,"stopped_at_kg":0,`,
      `"set_by":[{"phase":"departure","direction":"downhill","finding":` + expired + `}]},`,
      `"runs":[{"phase":"landing","direction":"uphill","verdict":"within_limits",`,
      `"weight_kg":2850,"required_m":555,"available_m":560,"payload_limit_kg":631,"findings":[]},`,
      `{"phase":"departure","direction":"downhill","verdict":"insufficient_information",`,
      `"weight_kg":2840,"required_m":null,"available_m":null,"payload_limit_kg":null,`,
      `"findings":[` + expired + `]}]}`,
    ].join("")
    expect result == CommandResult { exit_code: 3, stdout: json.pretty(expected) + "\n" }
  })
}

test "a gust that's beyond the table is named in the JSON" with scenarios {
  with_tool(() => {
    gusty = example_json()
      .replace(`"wind_from_deg": 320`, `"wind_from_deg": 140`)
      .replace(`"wind_kt": 2,`, `"wind_kt": 15, "gust_kt": 21,`)
    result = run_command("{at_seven} --json", input: gusty)
    expect result.exit_code == 3
    expect result.stdout.words()
      .list()
      .join("")
      .contains(`"findings":[{"condition":"gust_off_table","actual":21.0}]`)
  })
}

test "bad input gets a message and no verdict" with scenarios {
  with_tool(() => {
    expect run_command("x")
      == CommandResult { exit_code: 2, stderr: "airstrip: \"x\": no such file or folder\n" }
    negative = run_command("", input: example_json().replace(": 600,", ": -1,"))
    expect negative.exit_code == 2 and negative.stdout == ""
    expect negative.stderr.contains("flight.payload_kg")
    expect run_command("--now tomorrow plan.json").exit_code == 2
  })
}

test "an answer that can't be delivered isn't a pass" with scenarios {
  with_tool(() => {
    process = start_command("{at_seven} plan.json")
    process.close_output()
    expect process.wait_for_exit(1m) == 4
  })
}

test "a damaged plan is refused or screened, and never panics" (position: u16, digit: u8?) {
  var input = copy example_json().bytes
  index = Int(position) % input.size
  if digit is some(n) { input[index] = '0' + n % 10 } else { _ = input.remove(index) }
  plan = Plan.from_json(input) catch _ { return }
  expect not limit_of(screen(plan, morning())).set_by.is_empty()
}
