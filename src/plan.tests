import ./samples { example, example_json, example_json_with, limit_of, local, morning }
import ./screening { screen }

fn refusal_of(source: Str) -> Text {
  _ = Plan.from_json(source) catch e { return "{e}" }
  "accepted"
}

// Returns why the example is refused once `good` is replaced with `bad`.
fn refusal(good: Str, bad: Str) -> Text { refusal_of(example_json().replace(good, bad)) }

test "a plan reads back as it was written" {
  expect Plan.from_json(json.encode(example())) == example()
}

test "each phase gets its own terms" {
  landing = example().terms(:landing)
  expect landing.leg.at == local("08:30") and landing.performance?.max_weight_kg == 3200
  expect landing.margins.distance_factor == 1.43 and landing.permitted == :uphill

  departure = example().terms(:departure)
  expect departure.leg.at == local("09:15") and departure.performance?.max_weight_kg == 3300
  expect departure.margins.distance_factor == 1.25 and departure.permitted == :downhill
}

test "an approval is for one strip, one model and one period" {
  approval = Approval {
    strip: "Ridge",
    aircraft: "Turboprop",
    valid_from: local("08:00"),
    expires_at: local("09:00"),
  }

  expect approval.covers("Ridge", "Turboprop", local(each("08:00", "08:59")))
  expect not approval.covers("Ridge", "Turboprop", local(each("07:59", "09:00")))
  expect not approval.covers("Valley", "Turboprop", local("08:30"))
  expect not approval.covers("Ridge", "Piston", local("08:30"))
}

test "a slip in a plan is refused, with its place" {
  (good, bad, place) = each(
    (`"gust_kt"`, `"gusts_kt"`, "gusts_kt isn't allowed here"),
    (`"gust_kt": 8`, `"gust_kt": 3`, "gust_kt can't be below wind_kt"),
    (`"gust_kt": 8`, `"gust_kt": 8, "gust_kt": 4`, "gust_kt"),
    (`"payload_kg": 600`, `"payload_kg": -1`, "flight.payload_kg"),
    (`"payload_kg": 600`, `"payload_kg": 600.5`, "flight.payload_kg"),
    (`"crew_kg": 90,`, "", "crew_kg"),
    ("1.43", "0.43", "operator.landing.distance_factor"),
    (`"wet": 1.3`, `"wet": 0.99`, "operator.landing.surface_factors.wet"),
    (`"dry": 1,`, `"dry": 0.99,`, "operator.landing.surface_factors.dry"),
    (`"dry": 1,`, `"soft": 0.99,`, "operator.landing.surface_factors.soft"),
    ("Example Ridge", " ", "strip.name"),
    ("2027-07-01", "2026-07-01", "expires_at has to be after valid_from"),
    ("T11:00", "T09:00", "expires_at has to be after valid_from"),
    ("1.43", "1.434", "operator.landing.distance_factor"),
    (`"at": 12,`, `"at": -12,`, "aircraft.landing.slope_factors"),
    (`"factor": 0.8 `, `"factor": 1.01 `, "wind_factors can't grow"),
    (`"at": 12,`, `"at": 120,`, "aircraft.landing.slope_factors[2]"),
    (`"surface": "wet"`, `"surface": "damp"`, "strip.reports[0].surface"),
    ("T12:00:00+10:00", "T06:00:00+10:00", "expires_at has to be after observed_at"),
    ("T12:00:00+10:00", "T12:00:00", "strip.reports[0].expires_at"),
  )
  expect refusal(good, bad).contains(place)
}

test "each range is accepted up to its ends, and refused a step beyond" {
  (field, usual, under, least, most, over) = each(
    ("crew_kg", "90", "-1", "0", "100000", "100001"),
    ("length_m", "560", "0", "1", "10000", "10001"),
    ("elevation_ft", "5200", "-2001", "-2000", "20000", "20001"),
    ("temperature_c", "18", "-61", "-60", "60", "61"),
    ("qnh_hpa", "1013", "849", "850", "1100", "1101"),
    ("wind_kt", "2", "-1", "0", "200", "201"),
    ("wind_from_deg", "320", "-1", "0", "360", "361"),
    ("slope_percent", "8", "-0.1", "0", "100", "100.1"),
  )
  key = "\"{field}\": "
  expect refusal(key + usual, key + each(least, most)) == "accepted"
  expect refusal(key + usual, key + each(under, over)).contains(field)
}

test "a factor is accepted up to the ends of its range, and refused a step beyond" {
  // Each end is tried on the side of the slope tables where it keeps them in order.
  (usual, end, beyond) = each(("0.7", "0.01", "0"), ("1.2", "10", "10.01"))
  key = `"factor": `
  expect refusal(key + usual, key + end) == "accepted"
  expect refusal(key + usual, key + beyond).contains("].factor")
}

test "a wind table that takes a tailwind as positive is refused" {
  // With this table, gusts of 5 kt from behind would shorten the landing.
  reversed = example_json()
    .replace(`{ "at": -10, "factor": 1.4 }`, `{ "at": -20, "factor": 0.85 }`)
    .replace(`{ "at": 20, "factor": 0.85 }`, `{ "at": 10, "factor": 1.4 }`)
  expect Plan.from_json(reversed) fails json.Error { .. }
}

test "a wind table may give no credit for a headwind" {
  expect refusal(`"factor": 0.85`, `"factor": 1`) == "accepted"
}

test "a landing's slope table with its signs reversed is refused" {
  // With this table, a downhill landing that needs 760 m would pass on 700 m.
  reversed = example_json()
    .replace(`"length_m": 560`, `"length_m": 700`)
    .replace(`"slope_percent": 8`, `"slope_percent": 2`)
    .replace(`"landing_direction": "uphill"`, `"landing_direction": "downhill"`)
    .replace(`{ "at": -2, "factor": 1.2 }`, `{ "at": -12, "factor": 0.7 }`)
    .replace(`{ "at": 12, "factor": 0.7 }`, `{ "at": 2, "factor": 1.2 }`)
  expect refusal_of(reversed).contains("landing.slope_factors can't grow as the slope rises")
}

test "a departure's slope table with its signs reversed is refused" {
  reversed = example_json()
    .replace(`{ "at": -12, "factor": 0.7 }`, `{ "at": -2, "factor": 1.2 }`)
    .replace(`{ "at": 2, "factor": 1.2 }`, `{ "at": 12, "factor": 0.7 }`)
  expect refusal_of(reversed).contains("departure.slope_factors can't fall as the slope rises")
}

test "a distance that falls as the temperature rises is refused, even across a blank" {
  why = refusal("[250, 258, 266]", each("[266, 258, 250]", "[250, null, 249]"))
  expect why.contains("aircraft.landing.distances")
  expect why.contains("can't get shorter as the temperature rises")
}

test "a distance that falls as the altitude rises is refused, even across a blank" {
  why = refusal(
    "[[250, 258, 266], [266, 275, 284], [284, 294, 304]]",
    each(
      "[[284, 294, 304], [266, 275, 284], [250, 258, 266]]",
      "[[250, 258, 266], [null, 275, 284], [249, 294, 304]]",
    ),
  )
  expect why.contains("aircraft.landing.distances")
  expect why.contains("can't get shorter as the pressure altitude rises")
}

// The example, with a report that expires at 09:00 and the departure's weather valid from 07:00.
fn departing_at(time: Str) -> Text {
  example_json()
    .replace("T12:00", "T09:00")
    .replace(`"valid_from": "2027-01-07T09:00`, `"valid_from": "2027-01-07T07:00`)
    .replace("2027-01-07T09:15:00+10:00", time)
}

test "a departure that's timed before the landing is refused, whatever its offset" {
  // The landing is at 08:30, so a slip of an hour would hide that the report expires on the ground.
  time = each("2027-01-07T08:15:00+10:00", "2027-01-06T22:29:59Z", "2027-01-07T09:15:00+11:00")
  expect refusal_of(departing_at(time)) == `"flight": departure.at can't be before landing.at`
}

test "a departure at the moment of the landing is accepted, whatever its offset" {
  plan = Plan.from_json(departing_at(each("2027-01-07T08:30:00+10:00", "2027-01-06T22:30:00Z")))
  assessment = screen(plan, morning())
  expect assessment.verdict == :within_limits and limit_of(assessment).payload_kg == 631
}

const landing_surfaces = `"dry": 1, "wet": 1.3`
const departure_surfaces = `"dry": 1, "wet": 1.1`

test "a wet or soft factor that's below the dry one is refused, in either phase" {
  (usual, phase) = each((landing_surfaces, "landing"), (departure_surfaces, "departure"))
  (factors, surface) = each(
    (`"dry": 1.3, "wet": 1`, "wet"),
    (`"dry": 1.3, "wet": 1.29`, "wet"),
    (`"dry": 1.3, "soft": 1.29`, "soft"),
    (`"dry": 1.3, "wet": 1.4, "soft": 1.29`, "soft"),
  )
  expect refusal(usual, factors)
    == "\"operator.{phase}.surface_factors\": {surface} can't be below dry"
}

test "a surface factor is only compared with its own phase's dry one, and may equal it" {
  factors = each(
    `"dry": 1.3, "wet": 1.3`,
    `"dry": 1.3, "wet": 1.3, "soft": 1.3`,
    `"dry": 1, "wet": 1.3, "soft": 1.2`,
    `"wet": 1.3, "soft": 1`,
  )
  plan = Plan.from_json(example_json().replace(landing_surfaces, factors))
  expect plan != example() and screen(plan, morning()) == screen(example(), morning())
}

test "a flight needs a payload or a manifest, and not both" {
  expect refusal_of(example_json_with([])) == "accepted"
  load = each("", `"payload_kg": null,`, `"payload_kg": 600, "manifest": [],`)
  expect refusal(`"payload_kg": 600,`, load)
    == `"flight": needs payload_kg or manifest, and not both`
}

test "the aircraft's seats are needed only if an item takes one" {
  (seats, why) = each(("0", "accepted"), ("1", "aircraft.seats is needed"))
  source =
    example_json_with([`{"name": "Nurse", "kg": 70, "travels": "out", "seats": ` + seats + "}"])
  expect refusal_of(source) == "accepted"
  expect refusal_of(source.replace(`"seats": 5,`, "")).contains(why)
}

test "an aircraft has 0 to 1,000 seats, and they play no part with one payload" {
  usual = `"max_payload_kg": 1200,`
  seats = usual + ` "seats": `
  plan = Plan.from_json(example_json().replace(usual, seats + each("0,", "1000,")))
  expect screen(plan, morning()) == screen(example(), morning())
  expect refusal(usual, seats + each("-1,", "1001,")).contains("aircraft.seats")
}

test "the labels that are refused may be far apart, and can't add a line to the message" {
  source = example_json_with([
    `{"name": "Nurse", "kg": 70, "travels": "in", "party": "clinic"}`,
    `{"name": "Mother", "kg": 70, "travels": "through", "party": "Kila\nPáu"}`,
    `{"name": "Rice", "kg": 300, "travels": "in"}`,
    `{"name": "Vaccines", "kg": 30, "travels": "in", "party": "clinic"}`,
    `{"name": "Child", "kg": 15, "travels": "out", "party": " kila\npáu"}`,
  ])
  expect refusal_of(source).contains(`party labels "Kila\x0aPáu" and " kila\x0apáu" differ`)
}

test "items' names may differ only in spaces or case, from each other or from a label" {
  source = example_json_with([
    `{"name": "Kila", "kg": 70, "travels": "out", "party": "KILA"}`,
    `{"name": "kila ", "kg": 15, "travels": "out"}`,
  ])
  expect refusal_of(source) == "accepted"
}
