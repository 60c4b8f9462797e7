// These tests run the real main on a simulated machine.
import server/scenarios { CommandResult, run_command, start_command }
import ./samples {
  example, example_json, example_json_with, limit_of, manifest_json, morning, mother_and_child,
  with_landed, with_report, with_usable_length,
}

const at_seven = "--now 2027-01-07T07:00:00+10:00"

fn with_tool(scene: fn()) {
  scenarios.run(main, autostart: false, files: [("plan.json", example_json())], scene)
}

test "a plan is read from a file or from standard input" with scenarios {
  with_tool(() => {
    passed = CommandResult { stdout: briefing(screen(example(), morning())) }
    expect run_command("{at_seven} plan.json") == passed
    expect run_command(at_seven, input: example_json()) == passed
  })
}

test "each verdict has its own exit code" with scenarios {
  with_tool(() => {
    heavy = run_command(at_seven, input: example_json().replace(": 600,", ": 632,"))
    expect heavy.exit_code == 1 and heavy.stdout.starts_with("OUTSIDE LIMITS")
    stale = run_command("--now 2027-01-07T13:00:00+10:00 plan.json")
    expect stale.exit_code == 3 and stale.stdout.starts_with("INSUFFICIENT INFORMATION")
  })
}

test "the assessment as JSON" with scenarios {
  with_tool(() => {
    result = run_command("{at_seven} --json", input: example_json().replace("T12:", "T09:"))
    expired = `{"condition":"report_expired"}`
    expected = [
      `{"verdict":"insufficient_information","payload_kg":600,`,
      `"limit":{"payload_kg":null,"stopped_at_kg":0,`,
      `"set_by":[{"phase":"departure","direction":"downhill","finding":` + expired + `}]},`,
      `"runs":[{"phase":"landing","direction":"uphill","verdict":"within_limits",`,
      `"weight_kg":2850,"required_m":555,"available_m":560,"payload_limit_kg":631,"findings":[]},`,
      `{"phase":"departure","direction":"downhill","verdict":"insufficient_information",`,
      `"weight_kg":2840,"required_m":null,"available_m":null,"payload_limit_kg":null,`,
      `"findings":[` + expired + `]}]}`,
    ].join("")
    expect result == CommandResult { exit_code: 3, stdout: json.pretty(expected) + "\n" }
  })
}

test "a gust that's beyond the table is named in the JSON" with scenarios {
  with_tool(() => {
    gusty = example_json()
      .replace(`"wind_from_deg": 320`, `"wind_from_deg": 140`)
      .replace(`"wind_kt": 2,`, `"wind_kt": 15, "gust_kt": 21,`)
    result = run_command("{at_seven} --json", input: gusty)
    expect result.exit_code == 3
    expect result.stdout.words()
      .list()
      .join("")
      .contains(`"findings":[{"condition":"gust_off_table","actual":21.0}]`)
  })
}

test "bad input gets a message and no verdict" with scenarios {
  with_tool(() => {
    expect run_command("x")
      == CommandResult { exit_code: 2, stderr: "airstrip: \"x\": no such file or folder\n" }
    negative = run_command("", input: example_json().replace(": 600,", ": -1,"))
    expect negative.exit_code == 2 and negative.stdout == ""
    expect negative.stderr.contains("flight.payload_kg")
    expect run_command("--now tomorrow plan.json").exit_code == 2
  })
}

test "an answer that can't be delivered isn't a pass" with scenarios {
  with_tool(() => {
    process = start_command("{at_seven} plan.json")
    process.close_output()
    expect process.wait_for_exit(1m) == 4
  })
}

test "a damaged plan is refused or screened, and never panics" (position: u16, digit: u8?) {
  var input = copy example_json().bytes
  index = Int(position) % input.size
  if digit is some(n) { input[index] = '0' + n % 10 } else { _ = input.remove(index) }
  plan = Plan.from_json(input) catch _ { return }
  expect not limit_of(screen(plan, morning())).set_by.is_empty()
}

fn run_on(plan_json: Str) -> CommandResult { run_command(at_seven, input: plan_json) }

// The answer as JSON, with no spaces.
fn json_for(plan_json: Str) -> Text {
  run_command("{at_seven} --json", input: plan_json).stdout.words().list().join("")
}

fn with_seats(seats: Int) -> Text { manifest_json().replace(`"seats": 5`, "\"seats\": {seats}") }

test "a manifest that's too heavy is told what to leave behind" with scenarios {
  with_tool(() => {
    stdout = """
      OUTSIDE LIMITS with 700 kg in and 715 kg out
      Landing payload limit: 631 kg. At 632 kg:
        - landing uphill: needs 561 m with margins, and only 560 m is available
      Departure payload limit: 688 kg. At 689 kg:
        - departure downhill: needs 561 m with margins, and only 560 m is available

      landing uphill: outside limits
        weighs 2950 kg, needs 571 m of 560 m, this leg alone could carry 631 kg
        - needs 571 m with margins, and only 560 m is available

      departure downhill: outside limits
        weighs 2955 kg, needs 570 m of 560 m, this leg alone could carry 688 kg
        - needs 570 m with margins, and only 560 m is available

      Suggested load: 500 kg in and 565 kg out. Leave behind:
        - Roofing: landing 69 kg over
        - Peanuts: departure 27 kg over

      This is a planning check. The decision is the pilot's.

      """
    expect run_on(manifest_json()) == CommandResult { exit_code: 1, stdout }
  })
}

test "a manifest's assessment as JSON" with scenarios {
  with_tool(() => {
    a_meter_short = `"finding":{"condition":"distance","actual":561,"limit":560}`
    expect json_for(manifest_json())
      == [
        `{"verdict":"outside_limits",`,
        `"landing":{"payload_kg":700,"seats":2,"limit":{"payload_kg":631,"stopped_at_kg":632,`,
        `"set_by":[{"phase":"landing","direction":"uphill",` + a_meter_short + `}]}},`,
        `"departure":{"payload_kg":715,"seats":4,"limit":{"payload_kg":688,"stopped_at_kg":689,`,
        `"set_by":[{"phase":"departure","direction":"downhill",` + a_meter_short + `}]}},`,
        `"suggestion":{"landing_kg":500,"departure_kg":565,`,
        `"carry":["Nurse","Rice","Teacher","Coffee","Vaccines","Mail","Patient"],`,
        `"leave":[{"name":"Roofing","over":[{"phase":"landing","unit":"kg","by":69}]},`,
        `{"name":"Peanuts","over":[{"phase":"departure","unit":"kg","by":27}]}]},`,
        `"no_suggestion":null,`,
        `"runs":[{"phase":"landing","direction":"uphill","verdict":"outside_limits",`,
        `"weight_kg":2950,"required_m":571,"available_m":560,"payload_limit_kg":631,`,
        `"findings":[{"condition":"distance","actual":571,"limit":560}]},`,
        `{"phase":"departure","direction":"downhill","verdict":"outside_limits",`,
        `"weight_kg":2955,"required_m":570,"available_m":560,"payload_limit_kg":688,`,
        `"findings":[{"condition":"distance","actual":570,"limit":560}]}]}`,
      ].join("")
  })
}

test "a manifest that's within limits leaves nothing behind, even if it's empty" with scenarios {
  with_tool(() => {
    lines = manifest_json().lines()
    kept = lines.filter(line => not line.contains("Roofing") and not line.contains("Peanuts"))
    lighter = run_on(kept.join("\n"))
    expect lighter.exit_code == 0
    expect lighter.stdout.contains("needs 539 m of") and lighter.stdout.contains("needs 514 m of")
    expect lighter.stdout.contains(
      "\n\nSuggested load: 500 kg in and 565 kg out. Nothing is left behind.\n\nThis is"
    )

    empty = run_on(example_json_with([]))
    expect empty.exit_code == 0
    expect empty.stdout.starts_with("WITHIN LIMITS with 0 kg in and 0 kg out\n")
  })
}

test "too few seats change what's left behind, and not the payload limits" with scenarios {
  with_tool(() => {
    printed = run_on(with_seats(3)).stdout
    expect printed.contains("Landing payload limit: 631 kg.")
    expect printed.contains("Departure payload limit: 688 kg.")
    expect printed.contains("""
        - needs 570 m with margins, and only 560 m is available
        - needs 4 seats, and the aircraft has 3

      Suggested load: 620 kg in and 635 kg out. Leave behind:
        - Teacher: landing 69 kg over, departure 27 kg over, departure 1 seat over

      This is
      """)
    expect json_for(with_seats(3)).contains(`{"condition":"seats","actual":4,"limit":3}]`)
    expect json_for(with_seats(3)).contains(`{"phase":"departure","unit":"seats","by":1}]`)
  })
}

test "there's no suggestion if what must fly doesn't fit" with scenarios {
  with_tool(() => {
    result = run_on(with_seats(2))
    expect result.exit_code == 1
    expect result.stdout.contains("\n\nNo suggested load: what must fly doesn't fit.\n\nThis is")
    expect json_for(with_seats(2)).contains(`"suggestion":null,"no_suggestion":"must_fly"`)
  })
}

test "there's no suggestion if one leg has no limit, and the other keeps its own" with scenarios {
  with_tool(() => {
    expiring = manifest_json().replace("T12:", "T09:")
    result = run_on(expiring)
    expect result.exit_code == 1
    expect result.stdout.starts_with("""
      OUTSIDE LIMITS with 700 kg in and 715 kg out
      Landing payload limit: 631 kg. At 632 kg:
        - landing uphill: needs 561 m with margins, and only 560 m is available
      No payload passes the departure. At 0 kg:
        - departure downhill: the newest strip report has expired, or will have by the planned time

      landing uphill: outside limits
      """)
    expect result.stdout.contains("\nNo suggested load: no payload passes on one or both legs.\n")
    expect json_for(expiring).contains(`"suggestion":null,"no_suggestion":"no_limit"`)
  })
}

test "there's no suggestion if the load that fits is too light for a table" with scenarios {
  with_tool(() => {
    rice = `{"name": "Rice", "kg": 500, "travels": "in"}`
    coffee = `{"name": "Coffee", "kg": 60, "travels": "out"}`
    one_way = example_json_with([rice]).replace(": 1900,", ": 1600,")
    result = run_on(one_way)
    expect result.exit_code == 3
    expect result.stdout.contains("Landing payload limit: 931 kg.")
    expect result.stdout.contains("Departure payload limit: 988 kg.")
    expect result.stdout.contains("""
        - weight of 1940 kg is beyond the table

      No suggested load: the tables have no figure for the load that fits.
      """)
    expect json_for(one_way).contains(`"suggestion":null,"no_suggestion":"off_table"`)
    expect run_on(example_json_with([rice, coffee]).replace(": 1900,", ": 1600,")).exit_code == 0
  })
}

test "a bad manifest, or swapped surface factors, get a message and no verdict" with scenarios {
  with_tool(() => {
    (source, good, bad, why) = each(
      (manifest_json(), `"crew_kg": 90,`, `"crew_kg": 90, "payload_kg": 600,`, "and not both"),
      (manifest_json(), `"Mail"`, `"Rice"`, "can't repeat an item's name"),
      (manifest_json(), `"kg": 20,`, `"kg": 0,`, "flight.manifest[7].kg"),
      (manifest_json(), `"seats": 5,`, "", "aircraft.seats is needed"),
      (example_json(), `"dry": 1, "wet": 1.3`, `"dry": 1.3, "wet": 1`, "wet can't be below dry"),
    )
    result = run_on(source.replace(good, bad))
    expect result.exit_code == 2 and result.stdout == "" and result.stderr.contains(why)
  })
}

fn run_at(clock: Str, plan_json: Str, options: Str = "") -> CommandResult {
  run_command("--now 2027-01-07T{clock}:00+10:00 {options}", input: plan_json)
}

test "from its landing to its departure, a landed flight gets its earlier answer" with scenarios {
  with_tool(() => {
    options = each("", "--json")
    result = run_at(each("08:30", "08:50", "09:15"), with_landed(example_json()), options)
    expect result.exit_code == 0 and result == run_at("07:00", example_json(), options)
  })
}

test "a flight that's marked as landed too soon has insufficient information" with scenarios {
  with_tool(() => {
    result = run_at("08:29", with_landed(example_json()), "--json")
    expect result.exit_code == 3 and result.stdout.contains(`"condition": "landed_in_future"`)
  })
}

test "a flight hasn't landed unless `landed` is true" with scenarios {
  with_tool(() => {
    stale = run_at("08:50", example_json())
    expect stale.exit_code == 3
    expect stale.stdout.contains("landing uphill: the planned time has already passed")
    expect run_at("08:50", with_landed(example_json(), "false")) == stale

    refused = run_at("08:50", with_landed(example_json(), `"yes"`))
    expect refused.exit_code == 2 and refused.stdout == ""
    expect refused.stderr.contains("flight.landed")
  })
}

test "once landed, only what's going out is left behind" with scenarios {
  with_tool(() => {
    kept = manifest_json().lines().filter(line => not line.contains("Roofing"))
    result = run_at("08:50", with_landed(kept.join("\n")))
    expect result.exit_code == 1
    expect result.stdout.starts_with("OUTSIDE LIMITS with 500 kg in and 715 kg out\n")
    expect result.stdout.contains("Landing payload limit: 631 kg.")
    expect result.stdout.contains("Departure payload limit: 688 kg.")
    expect result.stdout.contains("""
      Suggested load: 500 kg in and 565 kg out. Leave behind:
        - Peanuts: departure 27 kg over

      This is
      """)
  })
}

test "there's no suggestion if what came in was over the landing's limit" with scenarios {
  with_tool(() => {
    landed = with_landed(manifest_json())
    result = run_at("08:50", landed)
    expect result.exit_code == 1
    expect result.stdout.contains("\n\nNo suggested load: what must fly doesn't fit.\n\nThis is")
    expect run_at("08:50", landed, "--json").stdout.contains(`"no_suggestion": "must_fly"`)
  })
}

fn refused_with(message: Str) -> CommandResult {
  CommandResult { exit_code: 2, stderr: "airstrip: {message}\n" }
}

const lasts_too_long = `"strip.reports[0]": expires_at can't be more than 14 days after observed_at`

test "a closure that's dated a year too early is refused, and not passed over" with scenarios {
  with_tool(() => {
    closed = with_report(example_json(), "06:45", "12:00", "closed")
    expect run_on(closed).exit_code == 1
    mistyped = closed.replace(`"observed_at":"2027`, `"observed_at":"2026`)
    expect run_on(mistyped) == refused_with(lasts_too_long)
  })
}

test "a report may last 14 days and no longer, whatever its offset" with scenarios {
  with_tool(() => {
    usual = "2027-01-07T12:00:00+10:00"
    (last, beyond) = each(
      ("2027-01-21T06:00:00+10:00", "2027-01-21T06:00:01+10:00"),
      ("2027-01-20T20:00:00Z", "2027-01-20T20:00:00.000001Z"),
    )
    expect run_on(example_json().replace(usual, last)) == run_on(example_json())
    expect run_on(example_json().replace(usual, beyond)) == refused_with(lasts_too_long)
  })
}

test "a usable length that's greater than the strip's is refused, in any report" with scenarios {
  with_tool(() => {
    too_long = each(
      with_usable_length(example_json(), 1300),
      with_usable_length(example_json(), 561),
      with_report(example_json(), "04:00", "05:00", "dry", 561),
    )
    expect run_on(too_long)
      == refused_with(`"strip": reports can't give a usable_length_m that's greater than length_m`)
    expect run_on(with_usable_length(example_json(), 560)) == run_on(example_json())
  })
}

test "party labels that differ only in spaces or case are refused, with both" with scenarios {
  with_tool(() => {
    slip = each("Kila ", "kila", "Ki la")
    why = "party labels \"Kila\" and \"{slip}\" differ only in spaces or case"
    expect run_on(mother_and_child("Kila", slip).text())
      == refused_with(`"flight.manifest": ` + why)
  })
}

test "the same label keeps a party together, and a different one doesn't" with scenarios {
  with_tool(() => {
    (label, left) = each(
      ("Kila", "  - Mother: departure 7 kg over\n  - Child: departure 7 kg over\n"),
      ("Kila 2", "  - Child: departure 7 kg over\n"),
    )
    result = run_on(mother_and_child("Kila", label).text())
    expect result.exit_code == 1 and result.stdout.contains("Leave behind:\n{left}\n")
  })
}

fn in_party(name: Str, party: Str) -> Text {
  "\{\"name\": \"{name}\", \"kg\": 10, \"travels\": \"out\", \"party\": \"{party}\"}"
}

test "the first labels that are too alike are given, unless a name is repeated" with scenarios {
  with_tool(() => {
    (last_name, why) = each(
      ("D", `party labels "Wari" and "wari" differ only in spaces or case`),
      ("A", "can't repeat an item's name"),
    )
    plan = example_json_with([
      in_party("A", "Kila"),
      in_party("B", "Wari"),
      in_party("C", "wari"),
      in_party(last_name, "kila"),
    ])
    expect run_on(plan) == refused_with(`"flight.manifest": ` + why)
  })
}

test "a label that's refused is cut short after 1,000 bytes" with scenarios {
  with_tool(() => {
    plan = example_json_with([in_party("A", "x".repeat(1500)), in_party("B", "X".repeat(1500))])
    (lower, upper) = ("x".repeat(1000), "X".repeat(1000))
    why = "party labels \"{lower}...\" and \"{upper}...\" differ only in spaces or case"
    expect run_on(plan) == refused_with(`"flight.manifest": ` + why)
  })
}
