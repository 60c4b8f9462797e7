// These tests run the real main on a simulated machine.
import server/scenarios { CommandResult, run_command, start_command }
import ./drafts { Draft, raw }
import ./manifest { Item }
import ./samples {
  draft_with, example, example_draft, example_json, limit_of, local, manifest_draft, morning,
  mother_and_child, report, timestamp,
}
import ./strip { Report, Strip }

const at_seven = "2027-01-07T07:00:00+10:00"

const lasts_too_long = `"strip.reports[0]": expires_at can't be more than 14 days after observed_at`

fn with_tool(scene: fn()) {
  scenarios.run(main, autostart: false, files: [("plan.json", example_json())], scene)
}

// Runs the command, with any plan on its standard input.
fn airstrip(plan: Draft? = none, now: Str = at_seven, arguments: Str = "") -> CommandResult {
  run_command("--now {now} {arguments}", input: plan?.text() else "")
}

fn refused_with(message: Str) -> CommandResult {
  CommandResult { exit_code: 2, stderr: "airstrip: {message}\n" }
}

fn without_spaces(text: Str) -> Text { text.words().list().join("") }

// examples/manifest.json, without these items.
fn manifest_without(names: [Str]) -> Draft {
  items = manifest_draft().read().flight.manifest else panic("it has a manifest")
  kept = items.filter(item => not names.has(item.name))
  expect kept.size == items.size - names.size
  manifest_draft().set("flight.manifest", kept)
}

// The example, with another report at the start of its list.
fn with_first_report(first: Report) -> Draft {
  strip = example().strip
  example_draft().set("strip", Strip { ..strip, reports: [first] + strip.reports })
}

// Input, output and exit codes.

test "a plan is read from a file or from standard input" with scenarios {
  with_tool(() => {
    passed = CommandResult { stdout: briefing(screen(example(), morning())) }
    expect airstrip(arguments: "plan.json") == passed
    expect airstrip(example_draft()) == passed
  })
}

test "each verdict has its own exit code" with scenarios {
  with_tool(() => {
    heavy = airstrip(example_draft().set("flight.payload_kg", 632))
    expect heavy.exit_code == 1 and heavy.stdout.starts_with("OUTSIDE LIMITS")
    stale = airstrip(now: timestamp("13:00"), arguments: "plan.json")
    expect stale.exit_code == 3 and stale.stdout.starts_with("INSUFFICIENT INFORMATION")
  })
}

test "the assessment as JSON" with scenarios {
  with_tool(() => {
    expiring = example_draft().set("strip.reports.0.expires_at", local("09:00"))
    result = airstrip(expiring, arguments: "--json")
    expired = `{"condition":"report_expired"}`
    expected = [
      `{"verdict":"insufficient_information","payload_kg":600,`,
      `"limit":{"payload_kg":null,"stopped_at_kg":0,`,
      `"set_by":[{"phase":"departure","direction":"downhill","finding":` + expired + `}]},`,
      `"runs":[{"phase":"landing","direction":"uphill","verdict":"within_limits",`,
      `"weight_kg":2850,"required_m":555,"available_m":560,"payload_limit_kg":631,"findings":[]},`,
      `{"phase":"departure","direction":"downhill","verdict":"insufficient_information",`,
      `"weight_kg":2840,"required_m":null,"available_m":null,"payload_limit_kg":null,`,
      `"findings":[` + expired + `]}]}`,
    ].join("")
    expect result == CommandResult { exit_code: 3, stdout: json.pretty(expected) + "\n" }
  })
}

test "a gust that's beyond the table is named in the JSON" with scenarios {
  with_tool(() => {
    gusty = example_draft()
      .set("flight.landing.weather.wind_from_deg", 140)
      .set("flight.landing.weather.wind_kt", 15)
      .add("flight.landing.weather.gust_kt", 21)
    result = airstrip(gusty, arguments: "--json")
    expect result.exit_code == 3
    expect without_spaces(result.stdout)
      .contains(`"findings":[{"condition":"gust_off_table","actual":21.0}]`)
  })
}

test "an answer that can't be delivered isn't a pass" with scenarios {
  with_tool(() => {
    process = start_command("--now {at_seven} plan.json")
    process.close_output()
    expect process.wait_for_exit(1m) == 4
  })
}

// A manifest.

test "a manifest that's too heavy is told what to leave behind" with scenarios {
  with_tool(() => {
    stdout = """
      OUTSIDE LIMITS with 700 kg in and 715 kg out
      Landing payload limit: 631 kg. At 632 kg:
        - landing uphill: needs 561 m with margins, and only 560 m is available
      Departure payload limit: 688 kg. At 689 kg:
        - departure downhill: needs 561 m with margins, and only 560 m is available

      landing uphill: outside limits
        weighs 2950 kg, needs 571 m of 560 m, this leg alone could carry 631 kg
        - needs 571 m with margins, and only 560 m is available

      departure downhill: outside limits
        weighs 2955 kg, needs 570 m of 560 m, this leg alone could carry 688 kg
        - needs 570 m with margins, and only 560 m is available

      Suggested load: 500 kg in and 565 kg out. Leave behind:
        - Roofing: landing 69 kg over
        - Peanuts: departure 27 kg over

      This is a planning check. The decision is the pilot's.

      """
    expect airstrip(manifest_draft()) == CommandResult { exit_code: 1, stdout }
  })
}

test "a manifest's assessment as JSON" with scenarios {
  with_tool(() => {
    a_meter_short = `"finding":{"condition":"distance","actual":561,"limit":560}`
    expect without_spaces(airstrip(manifest_draft(), arguments: "--json").stdout)
      == [
        `{"verdict":"outside_limits",`,
        `"landing":{"payload_kg":700,"seats":2,"limit":{"payload_kg":631,"stopped_at_kg":632,`,
        `"set_by":[{"phase":"landing","direction":"uphill",` + a_meter_short + `}]}},`,
        `"departure":{"payload_kg":715,"seats":4,"limit":{"payload_kg":688,"stopped_at_kg":689,`,
        `"set_by":[{"phase":"departure","direction":"downhill",` + a_meter_short + `}]}},`,
        `"suggestion":{"landing_kg":500,"departure_kg":565,`,
        `"carry":["Nurse","Rice","Teacher","Coffee","Vaccines","Mail","Patient"],`,
        `"leave":[{"name":"Roofing","over":[{"phase":"landing","unit":"kg","by":69}]},`,
        `{"name":"Peanuts","over":[{"phase":"departure","unit":"kg","by":27}]}]},`,
        `"no_suggestion":null,`,
        `"runs":[{"phase":"landing","direction":"uphill","verdict":"outside_limits",`,
        `"weight_kg":2950,"required_m":571,"available_m":560,"payload_limit_kg":631,`,
        `"findings":[{"condition":"distance","actual":571,"limit":560}]},`,
        `{"phase":"departure","direction":"downhill","verdict":"outside_limits",`,
        `"weight_kg":2955,"required_m":570,"available_m":560,"payload_limit_kg":688,`,
        `"findings":[{"condition":"distance","actual":570,"limit":560}]}]}`,
      ].join("")
  })
}

test "a manifest that's within limits leaves nothing behind, even if it's empty" with scenarios {
  with_tool(() => {
    lighter = airstrip(manifest_without(["Roofing", "Peanuts"]))
    expect lighter.exit_code == 0
    expect lighter.stdout.contains("needs 539 m of") and lighter.stdout.contains("needs 514 m of")
    expect lighter.stdout.contains(
      "\n\nSuggested load: 500 kg in and 565 kg out. Nothing is left behind.\n\nThis is"
    )

    empty = airstrip(draft_with([]))
    expect empty.exit_code == 0
    expect empty.stdout.starts_with("WITHIN LIMITS with 0 kg in and 0 kg out\n")
  })
}

test "too few seats change what's left behind, and not the payload limits" with scenarios {
  with_tool(() => {
    three_seats = manifest_draft().set("aircraft.seats", 3)
    printed = airstrip(three_seats).stdout
    expect printed.contains("Landing payload limit: 631 kg.")
    expect printed.contains("Departure payload limit: 688 kg.")
    expect printed.contains("""
        - needs 570 m with margins, and only 560 m is available
        - needs 4 seats, and the aircraft has 3

      Suggested load: 620 kg in and 635 kg out. Leave behind:
        - Teacher: landing 69 kg over, departure 27 kg over, departure 1 seat over

      This is
      """)
    answer = without_spaces(airstrip(three_seats, arguments: "--json").stdout)
    expect answer.contains(`{"condition":"seats","actual":4,"limit":3}]`)
    expect answer.contains(`{"phase":"departure","unit":"seats","by":1}]`)
  })
}

test "the same label keeps a party together, and a different one doesn't" with scenarios {
  with_tool(() => {
    (label, left) = each(
      ("Kila", "  - Mother: departure 7 kg over\n  - Child: departure 7 kg over\n"),
      ("Kila 2", "  - Child: departure 7 kg over\n"),
    )
    result = airstrip(mother_and_child("Kila", label))
    expect result.exit_code == 1 and result.stdout.contains("Leave behind:\n{left}\n")
  })
}

test "there's no suggestion if what must fly doesn't fit" with scenarios {
  with_tool(() => {
    two_seats = manifest_draft().set("aircraft.seats", 2)
    result = airstrip(two_seats)
    expect result.exit_code == 1
    expect result.stdout.contains("\n\nNo suggested load: what must fly doesn't fit.\n\nThis is")
    expect without_spaces(airstrip(two_seats, arguments: "--json").stdout)
      .contains(`"suggestion":null,"no_suggestion":"must_fly"`)
  })
}

test "there's no suggestion if one leg has no limit, and the other keeps its own" with scenarios {
  with_tool(() => {
    expiring = manifest_draft().set("strip.reports.0.expires_at", local("09:00"))
    result = airstrip(expiring)
    expect result.exit_code == 1
    expect result.stdout.starts_with("""
      OUTSIDE LIMITS with 700 kg in and 715 kg out
      Landing payload limit: 631 kg. At 632 kg:
        - landing uphill: needs 561 m with margins, and only 560 m is available
      No payload passes the departure. At 0 kg:
        - departure downhill: the newest strip report has expired, or will have by the planned time

      landing uphill: outside limits
      """)
    expect result.stdout.contains("\nNo suggested load: no payload passes on one or both legs.\n")
    expect without_spaces(airstrip(expiring, arguments: "--json").stdout)
      .contains(`"suggestion":null,"no_suggestion":"no_limit"`)
  })
}

test "there's no suggestion if the load that fits is too light for a table" with scenarios {
  with_tool(() => {
    rice = Item { name: "Rice", kg: 500, travels: :inbound }
    coffee = Item { name: "Coffee", kg: 60, travels: :outbound }
    one_way = draft_with([rice]).set("aircraft.empty_weight_kg", 1600)
    result = airstrip(one_way)
    expect result.exit_code == 3
    expect result.stdout.contains("Landing payload limit: 931 kg.")
    expect result.stdout.contains("Departure payload limit: 988 kg.")
    expect result.stdout.contains("""
        - weight of 1940 kg is beyond the table

      No suggested load: the tables have no figure for the load that fits.
      """)
    expect without_spaces(airstrip(one_way, arguments: "--json").stdout)
      .contains(`"suggestion":null,"no_suggestion":"off_table"`)

    both_ways = draft_with([rice, coffee]).set("aircraft.empty_weight_kg", 1600)
    expect airstrip(both_ways).exit_code == 0
  })
}

// A flight that has landed.

test "from its landing to its departure, a landed flight gets its earlier answer" with scenarios {
  with_tool(() => {
    arguments = each("", "--json")
    landed = example_draft().add("flight.landed", true)
    result = airstrip(landed, timestamp(each("08:30", "08:50", "09:15")), arguments)
    expect result.exit_code == 0 and result == airstrip(example_draft(), at_seven, arguments)
  })
}

test "a flight that's marked as landed too soon has insufficient information" with scenarios {
  with_tool(() => {
    result = airstrip(example_draft().add("flight.landed", true), timestamp("08:29"), "--json")
    expect result.exit_code == 3 and result.stdout.contains(`"condition": "landed_in_future"`)
  })
}

test "a flight hasn't landed unless `landed` is true" with scenarios {
  with_tool(() => {
    now = timestamp("08:50")
    stale = airstrip(example_draft(), now)
    expect stale.exit_code == 3
    expect stale.stdout.contains("landing uphill: the planned time has already passed")
    expect airstrip(example_draft().add("flight.landed", false), now) == stale

    refused = airstrip(example_draft().add("flight.landed", "yes"), now)
    expect refused.exit_code == 2 and refused.stdout == ""
    expect refused.stderr.contains("flight.landed")
  })
}

test "once landed, only what's going out is left behind" with scenarios {
  with_tool(() => {
    landed = manifest_without(["Roofing"]).add("flight.landed", true)
    result = airstrip(landed, timestamp("08:50"))
    expect result.exit_code == 1
    expect result.stdout.starts_with("OUTSIDE LIMITS with 500 kg in and 715 kg out\n")
    expect result.stdout.contains("Landing payload limit: 631 kg.")
    expect result.stdout.contains("Departure payload limit: 688 kg.")
    expect result.stdout.contains("""
      Suggested load: 500 kg in and 565 kg out. Leave behind:
        - Peanuts: departure 27 kg over

      This is
      """)
  })
}

test "there's no suggestion if what came in was over the landing's limit" with scenarios {
  with_tool(() => {
    landed = manifest_draft().add("flight.landed", true)
    result = airstrip(landed, timestamp("08:50"))
    expect result.exit_code == 1
    expect result.stdout.contains("\n\nNo suggested load: what must fly doesn't fit.\n\nThis is")
    expect airstrip(landed, timestamp("08:50"), "--json").stdout
      .contains(`"no_suggestion": "must_fly"`)
  })
}

// Refusals.

test "bad input gets a message and no verdict" with scenarios {
  with_tool(() => {
    expect airstrip(arguments: "x") == refused_with(`"x": no such file or folder`)
    negative = airstrip(example_draft().set("flight.payload_kg", -1))
    expect negative.exit_code == 2 and negative.stdout == ""
    expect negative.stderr.contains("flight.payload_kg")
    expect airstrip(now: "tomorrow", arguments: "plan.json").exit_code == 2
  })
}

test "a damaged plan is refused or screened, and never panics" (position: u16, digit: u8?) {
  var input = copy example_json().bytes
  index = Int(position) % input.size
  if digit is some(n) { input[index] = '0' + n % 10 } else { _ = input.remove(index) }
  plan = Plan.from_json(input) catch _ { return }
  expect not limit_of(screen(plan, morning())).set_by.is_empty()
}

test "a bad manifest, or swapped surface factors, get a message and no verdict" with scenarios {
  with_tool(() => {
    swapped = raw(`{"dry": 1.3, "wet": 1}`)
    (plan, why) = each(
      (manifest_draft().add("flight.payload_kg", 600), "and not both"),
      (manifest_draft().set("flight.manifest.7.name", "Rice"), "can't repeat an item's name"),
      (manifest_draft().set("flight.manifest.7.kg", 0), "flight.manifest[7].kg"),
      (manifest_draft().remove("aircraft.seats"), "aircraft.seats is needed"),
      (example_draft().set("operator.landing.surface_factors", swapped), "wet can't be below dry"),
    )
    result = airstrip(plan)
    expect result.exit_code == 2 and result.stdout == "" and result.stderr.contains(why)
  })
}

test "a closure that's dated a year too early is refused, and not passed over" with scenarios {
  with_tool(() => {
    closed = with_first_report(report(:closed, "06:45", "12:00"))
    expect airstrip(closed).exit_code == 1
    mistyped = closed.set("strip.reports.0.observed_at", "2026-01-07T06:45:00+10:00")
    expect airstrip(mistyped) == refused_with(lasts_too_long)
  })
}

test "a report may last 14 days and no longer, whatever its offset" with scenarios {
  with_tool(() => {
    expiry = "strip.reports.0.expires_at"
    (last, beyond) = each(
      ("2027-01-21T06:00:00+10:00", "2027-01-21T06:00:01+10:00"),
      ("2027-01-20T20:00:00Z", "2027-01-20T20:00:00.000001Z"),
    )
    expect airstrip(example_draft().set(expiry, last)) == airstrip(example_draft())
    expect airstrip(example_draft().set(expiry, beyond)) == refused_with(lasts_too_long)
  })
}

test "a usable length that's greater than the strip's is refused, in any report" with scenarios {
  with_tool(() => {
    usable = "strip.reports.0.usable_length_m"
    too_long = each(
      example_draft().add(usable, 1300),
      example_draft().add(usable, 561),
      with_first_report(report(:dry, "04:00", "05:00")).add(usable, 561),
    )
    expect airstrip(too_long)
      == refused_with(`"strip": reports can't give a usable_length_m that's greater than length_m`)
    expect airstrip(example_draft().add(usable, 560)) == airstrip(example_draft())
  })
}

test "party labels that differ only in spaces or case are refused, with both" with scenarios {
  with_tool(() => {
    slip = each("Kila ", "kila", "Ki la")
    why = "party labels \"Kila\" and \"{slip}\" differ only in spaces or case"
    expect airstrip(mother_and_child("Kila", slip)) == refused_with(`"flight.manifest": ` + why)
  })
}

test "the first labels that are too alike are given, unless a name is repeated" with scenarios {
  with_tool(() => {
    (last_name, why) = each(
      ("D", `party labels "Wari" and "wari" differ only in spaces or case`),
      ("A", "can't repeat an item's name"),
    )
    plan = draft_with([
      Item { name: "A", kg: 10, travels: :outbound, party: "Kila" },
      Item { name: "B", kg: 10, travels: :outbound, party: "Wari" },
      Item { name: "C", kg: 10, travels: :outbound, party: "wari" },
      Item { name: last_name, kg: 10, travels: :outbound, party: "kila" },
    ])
    expect airstrip(plan) == refused_with(`"flight.manifest": ` + why)
  })
}

test "a label that's refused is cut short after 1,000 bytes" with scenarios {
  with_tool(() => {
    plan = draft_with([
      Item { name: "A", kg: 10, travels: :outbound, party: "x".repeat(1500) },
      Item { name: "B", kg: 10, travels: :outbound, party: "X".repeat(1500) },
    ])
    (lower, upper) = ("x".repeat(1000), "X".repeat(1000))
    why = "party labels \"{lower}...\" and \"{upper}...\" differ only in spaces or case"
    expect airstrip(plan) == refused_with(`"flight.manifest": ` + why)
  })
}
