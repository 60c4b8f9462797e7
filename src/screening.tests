import ./assessment { Limit }
import ./drafts { raw }
import ./findings { Reading }
import ./manifest { Item }
import ./samples {
  a_meter_short, blow, change_weather, example, example_draft, example_with, landed_example,
  limit_of, local, make_departure_hot, manifest_of, morning, on_departure, on_landing, screen_after,
}

// Both legs' verdicts together.

test "a departure that fails stops a flight whose landing passes" {
  // The departure's 560 m allows 519.48 m from the table, which is a payload of 688.8 kg.
  assessment = screen_after(plan => {
    plan.operator.landing.distance_factor = 1.2
    plan.flight.payload_kg = 700
  })

  expect assessment.runs.map(run => run.verdict) == [:within_limits, :outside_limits]
  expect assessment.verdict == :outside_limits
  expect limit_of(assessment).payload_kg == 688
  expect limit_of(assessment).set_by == [on_departure(a_meter_short)]
}

test "a broken limit on one leg outweighs a gap on the other" {
  assessment = screen_after(plan => {
    plan.flight.payload_kg = 650
    plan.flight.departure.weather = none
  })

  expect assessment.verdict == :outside_limits
}

// Directions, slopes and surfaces.

test "a direction that would pass is no help unless it's permitted" {
  var plan = example()
  plan.strip.slope_percent = 0
  plan.strip.length_m = 700
  change_weather(edit plan.flight.landing, weather => weather.wind_kt = 10)
  expect screen(plan, morning()).verdict == :outside_limits

  plan.strip.landing_direction = :either
  assessment = screen(plan, morning())
  expect assessment.verdict == :within_limits
  expect assessment.runs.map(run => (run.phase, run.direction, run.verdict)) == [
    (:landing, :uphill, :outside_limits),
    (:landing, :downhill, :within_limits),
    (:departure, :downhill, :within_limits),
  ]
}

test "a downhill landing pays for its slope" {
  assessment = screen_after(plan => {
    plan.strip.length_m = 700
    plan.strip.slope_percent = 2
    plan.strip.landing_direction = :downhill
  })

  expect assessment.verdict == :outside_limits and limit_of(assessment).payload_kg == 328
  expect assessment.runs[0].required_m == 760
}

test "a slope table may give no credit for a slope" {
  level = example_draft()
    .set("strip.length_m", 700)
    .set("aircraft.landing.slope_factors.0.factor", 1)
    .set("aircraft.landing.slope_factors.2.factor", 1)
    .set("aircraft.departure.slope_factors.0.factor", 1)
    .set("aircraft.departure.slope_factors.2.factor", 1)
  assessment = screen(level.read(), morning())
  expect assessment.verdict == :within_limits and limit_of(assessment).payload_kg == 631
  expect assessment.runs.map(run => run.required_m) == [694, 659]
}

test "a soft strip takes each leg's own soft factor" {
  assessment = screen_after(plan => {
    plan.strip.reports[0].surface = :soft
    plan.operator.landing.surface_factors.soft = 1.2
    plan.operator.departure.surface_factors.soft = 1.3
  })

  expect assessment.verdict == :outside_limits
  expect limit_of(assessment)
    == Limit { payload_kg: 459, stopped_at_kg: 460, set_by: [on_departure(a_meter_short)] }
  expect assessment.runs.map(run => run.required_m) == [513, 623]
  expect assessment.runs[0].payload_limit_kg == 922
}

// Weather.

test "a distance may stay the same as the temperature or the altitude rises" {
  sheet = each(
    "[[250, null, 250], [266, 275, 284], [284, 294, 304]]",
    "[[250, 258, 266], [null, 275, 284], [250, 294, 304]]",
  )
  plan = example_draft().set("aircraft.landing.distances.distances_m.0", raw(sheet)).read()
  expect plan != example() and screen(plan, morning()) == screen(example(), morning())
}

test "a leg goes by its own weather, even if the other leg's covers its time" {
  assessment = screen_after(plan => {
    change_weather(edit plan.flight.departure, weather => weather.valid_from = local("08:00"))
    blow(edit plan.flight.departure, 320, 10)
  })

  expect assessment.verdict == :within_limits and limit_of(assessment).payload_kg == 631
  expect assessment.runs[1].required_m == 484 and assessment.runs[1].payload_limit_kg == 821
}

test "a gust from ahead that's beyond the table doesn't pass, on either leg" {
  gust = each(21, 60)
  landing = screen_after(plan => blow(edit plan.flight.landing, 140, 15, gust))
  expect landing.verdict == :insufficient_information and limit_of(landing).payload_kg is none
  expect landing.runs.map(run => run.payload_limit_kg) == [none, 688]

  departure = screen_after(plan => blow(edit plan.flight.departure, 320, 15, gust))
  expect departure.verdict == :insufficient_information and limit_of(departure).payload_kg is none
  expect departure.runs.map(run => run.payload_limit_kg) == [631, none]
}

test "a gust that's exactly at the table's last point passes" {
  assessment = screen_after(plan => blow(edit plan.flight.landing, 140, 15, 20))
  expect assessment.verdict == :within_limits and limit_of(assessment).payload_kg == 688
}

test "a gust that's beyond the table is named, and the steady wind's distance is still shown" {
  run = screen_after(plan => blow(edit plan.flight.landing, 140, 15, 21)).runs[0]
  expect run.findings == [:gust_off_table(Reading { actual: 21 })]
  expect run.required_m == 456 and run.available_m == 560
}

test "a gust isn't named if the steady wind is beyond the table too" {
  run = screen_after(plan => blow(edit plan.flight.landing, 140, 21, 30)).runs[0]
  expect run.findings == [:wind_off_table(Reading { actual: 21 })] and run.required_m is none
}

test "a gust at an angle counts by its part from ahead, rounded down" {
  // These come to 19.92 kt and 20.78 kt.
  inside = screen_after(plan => blow(edit plan.flight.landing, 170, 10, 23))
  expect inside.verdict == :within_limits and inside.runs[0].required_m == 481

  beyond = screen_after(plan => blow(edit plan.flight.landing, 170, 10, 24))
  expect beyond.verdict == :insufficient_information
  expect beyond.runs[0].findings == [:gust_off_table(Reading { actual: 20.7 })]

  // This comes to 20.08 kt.
  expect screen_after(plan => blow(edit plan.flight.landing, 157, 10, 21)).verdict == :within_limits
}

test "a broken limit outweighs a gust that's beyond the table" {
  assessment = screen_after(plan => {
    blow(edit plan.flight.landing, 140, 15, 60)
    plan.operator.landing.distance_factor = 1.8
  })

  expect assessment.verdict == :outside_limits and limit_of(assessment).payload_kg is none
  expect assessment.runs[0].findings
    == [:gust_off_table(Reading { actual: 60 }), :distance(Compared { actual: 574, limit: 560 })]
}

// Seats.

test "each leg may fill the seats, and one more is outside limits whatever the weight" {
  var plan = example_with([
    Item { name: "Nurses", kg: 140, travels: :inbound, seats: 2 },
    Item { name: "Teacher", kg: 80, travels: :through, seats: 1 },
    Item { name: "Family", kg: 200, travels: :outbound, seats: 4 },
  ])
  full = screen(plan, morning())
  expect full.verdict == :within_limits
  expect manifest_of(full).landing.seats == 3 and manifest_of(full).departure.seats == 5

  plan.aircraft.seats = 4
  short = screen(plan, morning())
  expect short.verdict == :outside_limits
  expect short.runs.map(run => run.verdict) == [:within_limits, :outside_limits]
  expect short.runs[1].findings == [:seats(Compared { actual: 5, limit: 4 })]
  expect short.runs[1].payload_limit_kg == 688
  expect manifest_of(short).departure == manifest_of(full).departure
}

test "too few seats outweigh a gap, and are named last in each direction" {
  var plan = example_with([Item { name: "Team", kg: 500, travels: :inbound, seats: 6 }])
  plan.strip.landing_direction = :either
  plan.flight.landing.weather = none
  assessment = screen(plan, morning())
  too_few: Finding = :seats(Compared { actual: 6, limit: 5 })
  expect assessment.verdict == :outside_limits
  expect assessment.runs.map(run => run.findings) == [
    [:no_weather, too_few],
    [:no_weather, :slope_off_table(Reading { actual: -8 }), too_few],
    [],
  ]
}

// A flight that has landed.

test "a flight can't have landed before its landing's time" {
  assessment = screen(landed_example(), local("08:30") - each(1m, 1us))
  expect assessment.verdict == :insufficient_information
  expect limit_of(assessment)
    == Limit { payload_kg: none, stopped_at_kg: 0, set_by: [on_landing(:landed_in_future)] }
  expect assessment.runs.map(run => run.findings) == [[:landed_in_future], []]
  expect assessment.runs[1].verdict == :within_limits
  expect assessment.runs.map(run => run.payload_limit_kg) == [none, 688]
}

test "a landing in the future is named first in each direction, and a broken limit outweighs it" {
  var plan = landed_example()
  plan.strip.landing_direction = :either
  plan.pilot_approvals = some([])
  assessment = screen(plan, morning())
  expect assessment.verdict == :outside_limits
  expect assessment.runs.map(run => run.findings) == [
    [:landed_in_future, :pilot_not_approved],
    [:landed_in_future, :pilot_not_approved, :slope_off_table(Reading { actual: -8 })],
    [:pilot_not_approved],
  ]
}

test "a flight that has landed can still miss its departure's time" {
  assessment = screen(landed_example(), local("09:16"))
  expect assessment.verdict == :insufficient_information
  expect assessment.runs.map(run => run.findings) == [[], [:time_has_passed]]
  expect assessment.runs[0].verdict == :within_limits
  expect assessment.runs.map(run => run.payload_limit_kg) == [631, none]
}

test "a hotter day lowers the limit of a flight that has landed" {
  var plan = landed_example()
  make_departure_hot(edit plan)
  assessment = screen(plan, local("08:50"))
  expect assessment.verdict == :outside_limits and limit_of(assessment).payload_kg == 330
  expect assessment.runs[1].required_m == 689
}
