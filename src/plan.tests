import ./drafts { Draft, raw }
import ./samples { draft_with, example, example_draft, limit_of, local, morning }
import ./screening { screen }

test "a plan reads back as it was written" {
  expect Plan.from_json(json.encode(example())) == example()
}

test "each phase gets its own terms" {
  landing = example().terms(:landing)
  expect landing.leg.at == local("08:30") and landing.performance?.max_weight_kg == 3200
  expect landing.margins.distance_factor == 1.43 and landing.permitted == :uphill

  departure = example().terms(:departure)
  expect departure.leg.at == local("09:15") and departure.performance?.max_weight_kg == 3300
  expect departure.margins.distance_factor == 1.25 and departure.permitted == :downhill
}

test "an approval is for one strip, one model and one period" {
  approval = Approval {
    strip: "Ridge",
    aircraft: "Turboprop",
    valid_from: local("08:00"),
    expires_at: local("09:00"),
  }

  expect approval.covers("Ridge", "Turboprop", local(each("08:00", "08:59")))
  expect not approval.covers("Ridge", "Turboprop", local(each("07:59", "09:00")))
  expect not approval.covers("Valley", "Turboprop", local("08:30"))
  expect not approval.covers("Ridge", "Piston", local("08:30"))
}

// Slips and ranges.

test "a slip in a plan is refused, with its place" {
  (path, value, place) = each(
    ("flight.departure.weather.gust_kt", "3", "gust_kt can't be below wind_kt"),
    (
      "flight.departure.weather.expires_at",
      `"2027-01-07T09:00:00+10:00"`,
      "expires_at has to be after valid_from",
    ),
    ("flight.payload_kg", "-1", "flight.payload_kg"),
    ("flight.payload_kg", "600.5", "flight.payload_kg"),
    ("operator.landing.distance_factor", "0.43", "operator.landing.distance_factor"),
    ("operator.landing.distance_factor", "1.434", "operator.landing.distance_factor"),
    ("operator.landing.surface_factors.wet", "0.99", "operator.landing.surface_factors.wet"),
    ("operator.landing.surface_factors.dry", "0.99", "operator.landing.surface_factors.dry"),
    (
      "operator.landing.surface_factors",
      `{"soft": 0.99, "wet": 1.3}`,
      "operator.landing.surface_factors.soft",
    ),
    (
      "pilot_approvals.0.expires_at",
      `"2026-07-01T00:00:00+10:00"`,
      "expires_at has to be after valid_from",
    ),
    ("aircraft.landing.slope_factors.2.at", "-12", "aircraft.landing.slope_factors"),
    ("aircraft.landing.slope_factors.2.at", "120", "aircraft.landing.slope_factors[2]"),
    ("aircraft.departure.wind_factors.2.factor", "1.01", "wind_factors can't grow"),
    ("strip.name", `" "`, "strip.name"),
    ("strip.reports.0.surface", `"damp"`, "strip.reports[0].surface"),
    (
      "strip.reports.0.expires_at",
      `"2027-01-07T06:00:00+10:00"`,
      "expires_at has to be after observed_at",
    ),
    ("strip.reports.0.expires_at", `"2027-01-07T12:00:00"`, "strip.reports[0].expires_at"),
  )
  expect example_draft().set(path, raw(value)).refusal().contains(place)
}

test "a field that's left out, misspelled or repeated is refused" {
  expect example_draft().remove("flight.crew_kg").refusal().contains("crew_kg")

  misspelled = example_draft()
    .remove("flight.departure.weather.gust_kt")
    .add("flight.departure.weather.gusts_kt", 8)
  expect misspelled.refusal().contains("gusts_kt isn't allowed here")

  // A draft can't hold a name twice.
  repeated = example_draft().text().replace(`"gust_kt":8`, `"gust_kt":8,"gust_kt":4`)
  expect Plan.from_json(repeated) fails json.Error { path: "flight.departure.weather.gust_kt", .. }
}

test "each range is accepted up to its ends, and refused a step beyond" {
  (path, under, least, most, over) = each(
    ("flight.crew_kg", "-1", "0", "100000", "100001"),
    ("strip.length_m", "0", "1", "10000", "10001"),
    ("strip.elevation_ft", "-2001", "-2000", "20000", "20001"),
    ("strip.slope_percent", "-0.1", "0", "100", "100.1"),
    ("flight.landing.weather.temperature_c", "-61", "-60", "60", "61"),
    ("flight.landing.weather.qnh_hpa", "849", "850", "1100", "1101"),
    ("flight.landing.weather.wind_kt", "-1", "0", "200", "201"),
    ("flight.landing.weather.wind_from_deg", "-1", "0", "360", "361"),
  )
  expect example_draft().set(path, raw(each(least, most))).refusal() == "accepted"
  expect example_draft().set(path, raw(each(under, over))).refusal().contains(path)
}

test "a factor is accepted up to the ends of its range, and refused a step beyond" {
  // Each end is tried on the side of the slope tables where it keeps them in order.
  (path, end, beyond) = each(
    ("aircraft.landing.slope_factors.2.factor", "0.01", "0"),
    ("aircraft.landing.slope_factors.0.factor", "10", "10.01"),
    ("aircraft.departure.slope_factors.0.factor", "0.01", "0"),
    ("aircraft.departure.slope_factors.2.factor", "10", "10.01"),
  )
  expect example_draft().set(path, raw(end)).refusal() == "accepted"
  expect example_draft().set(path, raw(beyond)).refusal().contains("].factor")
}

// Tables that run backward.

test "a wind table that takes a tailwind as positive is refused" {
  // With this table, gusts of 5 kt from behind would shorten the landing.
  reversed = example_draft()
    .set("aircraft.landing.wind_factors.0", raw(`{"at": -20, "factor": 0.85}`))
    .set("aircraft.landing.wind_factors.2", raw(`{"at": 10, "factor": 1.4}`))
  expect reversed.read() fails json.Error { .. }
}

test "a wind table may give no credit for a headwind" {
  expect example_draft().set("aircraft.landing.wind_factors.2.factor", 1).refusal() == "accepted"
}

test "a landing's slope table with its signs reversed is refused" {
  // With this table, a downhill landing that needs 760 m would pass on 700 m.
  reversed = example_draft()
    .set("strip.length_m", 700)
    .set("strip.slope_percent", 2)
    .set("strip.landing_direction", "downhill")
    .set("aircraft.landing.slope_factors.0", raw(`{"at": -12, "factor": 0.7}`))
    .set("aircraft.landing.slope_factors.2", raw(`{"at": 2, "factor": 1.2}`))
  expect reversed.refusal().contains("landing.slope_factors can't grow as the slope rises")
}

test "a departure's slope table with its signs reversed is refused" {
  reversed = example_draft()
    .set("aircraft.departure.slope_factors.0", raw(`{"at": -2, "factor": 1.2}`))
    .set("aircraft.departure.slope_factors.2", raw(`{"at": 12, "factor": 0.7}`))
  expect reversed.refusal().contains("departure.slope_factors can't fall as the slope rises")
}

test "a slope table is refused exactly when a worse slope has a smaller factor" {
  (best, worst) = (each(0.9, 1, 1.1), each(0.9, 1, 1.1))
  (phase, best_point, worst_point) = each(("landing", 2, 0), ("departure", 0, 2))
  draft = example_draft()
    .set("aircraft.{phase}.slope_factors.{best_point}.factor", best)
    .set("aircraft.{phase}.slope_factors.{worst_point}.factor", worst)
  expect (json.try_decode<Plan>(draft.text()) is none) == (best > 1 or worst < 1)
}

test "a distance that falls as the temperature rises is refused, even across a blank" {
  row = each("[266, 258, 250]", "[250, null, 249]")
  why = example_draft().set("aircraft.landing.distances.distances_m.0.0", raw(row)).refusal()
  expect why.contains("aircraft.landing.distances")
  expect why.contains("can't get shorter as the temperature rises")
}

test "a distance that falls as the altitude rises is refused, even across a blank" {
  sheet = each(
    "[[284, 294, 304], [266, 275, 284], [250, 258, 266]]",
    "[[250, 258, 266], [null, 275, 284], [249, 294, 304]]",
  )
  why = example_draft().set("aircraft.landing.distances.distances_m.0", raw(sheet)).refusal()
  expect why.contains("aircraft.landing.distances")
  expect why.contains("can't get shorter as the pressure altitude rises")
}

// Surface factors.

test "a wet or soft factor that's below the dry one is refused, in either phase" {
  path = "operator.{each("landing", "departure")}.surface_factors"
  (factors, surface) = each(
    (`{"dry": 1.3, "wet": 1}`, "wet"),
    (`{"dry": 1.3, "wet": 1.29}`, "wet"),
    (`{"dry": 1.3, "soft": 1.29}`, "soft"),
    (`{"dry": 1.3, "wet": 1.4, "soft": 1.29}`, "soft"),
  )
  expect example_draft().set(path, raw(factors)).refusal()
    == "\"{path}\": {surface} can't be below dry"
}

test "a surface factor is only compared with its own phase's dry one, and may equal it" {
  factors = each(
    `{"dry": 1.3, "wet": 1.3}`,
    `{"dry": 1.3, "wet": 1.3, "soft": 1.3}`,
    `{"dry": 1, "wet": 1.3, "soft": 1.2}`,
    `{"wet": 1.3, "soft": 1}`,
  )
  plan = example_draft().set("operator.landing.surface_factors", raw(factors)).read()
  expect plan != example() and screen(plan, morning()) == screen(example(), morning())
}

// The flight's times and its load.

// The example, with a report that expires at 09:00 and the departure's weather valid from 07:00.
fn departing_at(time: Str) -> Draft {
  example_draft()
    .set("strip.reports.0.expires_at", local("09:00"))
    .set("flight.departure.weather.valid_from", local("07:00"))
    .set("flight.departure.at", time)
}

test "a departure that's timed before the landing is refused, whatever its offset" {
  // The landing is at 08:30, so a slip of an hour would hide that the report expires on the ground.
  time = each("2027-01-07T08:15:00+10:00", "2027-01-06T22:29:59Z", "2027-01-07T09:15:00+11:00")
  expect departing_at(time).refusal() == `"flight": departure.at can't be before landing.at`
}

test "a departure at the moment of the landing is accepted, whatever its offset" {
  plan = departing_at(each("2027-01-07T08:30:00+10:00", "2027-01-06T22:30:00Z")).read()
  assessment = screen(plan, morning())
  expect assessment.verdict == :within_limits and limit_of(assessment).payload_kg == 631
}

test "a flight needs a payload or a manifest, and not both" {
  expect draft_with([]).refusal() == "accepted"
  draft = each(
    example_draft().remove("flight.payload_kg"),
    example_draft().set("flight.payload_kg", raw("null")),
    example_draft().add("flight.manifest", raw("[]")),
  )
  expect draft.refusal() == `"flight": needs payload_kg or manifest, and not both`
}

test "the aircraft's seats are needed only if an item takes one" {
  (seats, why) = each((0, "accepted"), (1, "aircraft.seats is needed"))
  draft = draft_with([Item { name: "Nurse", kg: 70, travels: :outbound, seats }])
  expect draft.refusal() == "accepted"
  expect draft.remove("aircraft.seats").refusal().contains(why)
}

test "an aircraft has 0 to 1,000 seats, and they play no part with one payload" {
  plan = example_draft().add("aircraft.seats", each(0, 1000)).read()
  expect screen(plan, morning()) == screen(example(), morning())
  expect example_draft().add("aircraft.seats", each(-1, 1001)).refusal().contains("aircraft.seats")
}
