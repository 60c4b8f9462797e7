// A limit, and what sets it.
import ./findings { Compared, Finding, Reading, Verdict }
import ./samples {
  a_meter_short, change_weather, example, limit_of, local, morning, on_departure, on_landing,
  screen_after,
}

test "the limit is rounded down, and the verdict turns just above it" {
  // The landing's 560 m allows 348.65 m from the table, which is a payload of 631.7 kg.
  limit = Limit { payload_kg: 631, stopped_at_kg: 632, set_by: [on_landing(a_meter_short)] }
  (payload_kg, verdict) = each((631, Verdict.within_limits), (632, Verdict.outside_limits))
  assessment = screen_after(plan => plan.flight.payload_kg = payload_kg)
  expect assessment.verdict == verdict and limit_of(assessment) == limit
}

test "conditions that tie are all named" {
  over: Finding = :max_payload(Compared { actual: 632, limit: 631 })
  expect limit_of(screen_after(plan => plan.aircraft.max_payload_kg = 631)).set_by
    == [on_landing(over), on_landing(a_meter_short), on_departure(over)]
}

test "a direction that's no use anyway isn't what sets the limit" {
  assessment = screen_after(plan => plan.strip.landing_direction = :either)
  expect assessment.runs.map(run => run.payload_limit_kg) == [631, none, 688]
  expect limit_of(assessment).set_by == [on_landing(a_meter_short)]
}

test "both directions of a leg are named when they tie" {
  assessment = screen_after(plan => {
    plan.strip.landing_direction = :either
    plan.strip.slope_percent = 0
    plan.strip.length_m = 2000
    if edit plan.aircraft.landing is some(performance) { performance.max_weight_kg = 3000 }
  })

  over = on_landing(:max_weight(Compared { actual: 3001, limit: 3000 }))
  expect limit_of(assessment).set_by == [over, Restriction { ..over, direction: :downhill }]
}

test "the top of a table can set the limit, and a load above it is unknown" {
  assessment = screen_after(plan => {
    plan.strip.length_m = 2000
    plan.flight.payload_kg = 951
    if edit plan.aircraft.landing is some(performance) { performance.max_weight_kg = 3300 }
  })

  expect assessment.verdict == :insufficient_information and limit_of(assessment).payload_kg == 950
  expect limit_of(assessment).set_by == [on_landing(:weight_off_table(Reading { actual: 3201 }))]
}

test "a blank cell can set the limit, at the last weight that has a figure" {
  assessment = screen_after(plan => if edit plan.aircraft.landing is some(performance) {
    performance.distances.distances_m[2][1][1] = none
  })

  expect assessment.verdict == :insufficient_information
  expect limit_of(assessment)
    == Limit { payload_kg: 350, stopped_at_kg: 351, set_by: [on_landing(:blank_table_cell)] }
}

test "a limit of 0 kg is still a limit" {
  expect limit_of(screen_after(plan => plan.flight.landing.fuel_kg += 631))
    == Limit { payload_kg: 0, stopped_at_kg: 1, set_by: [on_landing(a_meter_short)] }
  expect limit_of(screen_after(plan => plan.flight.landing.fuel_kg += 632))
    == Limit { payload_kg: none, stopped_at_kg: 0, set_by: [on_landing(a_meter_short)] }
}

test "one leg's limit is found as if there were no other leg" {
  var plan = example()
  departure = [LegRuns.new(plan, morning(), :departure)]
  expect find_limit(departure, 1200)
    == Limit { payload_kg: 688, stopped_at_kg: 689, set_by: [on_departure(a_meter_short)] }

  // The landing's table starts at a payload of 50 kg, and the departure's at 60.
  plan.aircraft.empty_weight_kg = 1600
  plan.strip.length_m = 400
  limit = find_limit([LegRuns.new(plan, morning(), :landing)], 1200)
  expect limit.payload_kg is none and limit.stopped_at_kg == 50
}

// What's blamed when no payload passes.

test "a report that expires before the departure leaves no limit" {
  assessment = screen_after(plan => plan.strip.reports[0].expires_at = local("09:15"))
  expect assessment.verdict == :insufficient_information
  expect limit_of(assessment)
    == Limit { payload_kg: none, stopped_at_kg: 0, set_by: [on_departure(:report_expired)] }
}

test "a strip that's too short for any payload is blamed, and not the table's lower edge" {
  assessment = screen_after(plan => {
    plan.aircraft.empty_weight_kg = 1600
    plan.strip.length_m = 400
  })

  expect limit_of(assessment).payload_kg is none and limit_of(assessment).stopped_at_kg == 60
  expect limit_of(assessment).set_by
    == [on_landing(:distance(Compared { actual: 430, limit: 400 }))]
}

test "a strip that's too short for any payload is blamed, and not a blank for light loads" {
  assessment = screen_after(plan => {
    plan.strip.length_m = 500
    if edit plan.aircraft.landing is some(performance) {
      performance.distances.distances_m[0][0][0] = none
    }
  })

  // The first figure is 320.48 m, at 2,600 kg. With the margins, that's 514.7 m.
  too_short = on_landing(:distance(Compared { actual: 515, limit: 500 }))
  expect limit_of(assessment) == Limit { payload_kg: none, stopped_at_kg: 350, set_by: [too_short] }
}

test "tables that start above any load are blamed, and not the maximum payload" {
  limit = limit_of(screen_after(plan => plan.aircraft.empty_weight_kg = 190))
  expect limit.payload_kg is none and limit.stopped_at_kg == 0
  expect limit.set_by == [
    on_landing(:weight_off_table(Reading { actual: 540 })),
    on_departure(:weight_off_table(Reading { actual: 530 })),
  ]
}

test "air that's beyond one leg's table is blamed, and not the other table's lower edge" {
  assessment = screen_after(plan => {
    plan.aircraft.empty_weight_kg = 1600
    change_weather(edit plan.flight.landing, weather => weather.temperature_c = 31)
  })

  too_hot = on_landing(:temperature_off_table(Reading { actual: 31 }))
  expect limit_of(assessment) == Limit { payload_kg: none, stopped_at_kg: 60, set_by: [too_hot] }
}
