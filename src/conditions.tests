import ./reports { reported_for }
import ./samples { blow, change_weather, example, local, morning }
import ./weather { Degrees, Knots }

fn findings_on(plan: Plan, now: Moment, phase: Phase, direction: Direction) -> List<Finding> {
  standing_findings(plan, now, phase, direction, reported_for(plan.strip, plan.terms(phase), now))
}

// The findings on the example's uphill landing, after a change to the plan.
fn landing_after(change: fn(edit Plan)) -> List<Finding> {
  var plan = example()
  change(edit plan)
  findings_on(plan, morning(), :landing, :uphill)
}

fn landing_in_wind(from: Degrees, knots: Knots) -> List<Finding> {
  landing_after(plan => blow(edit plan.flight.landing, from, knots))
}

test "nothing stands in the way of the example" {
  expect findings_on(example(), morning(), :landing, :uphill) == []
  expect findings_on(example(), morning(), :departure, :downhill) == []
}

test "each missing piece is named" {
  expect landing_after(plan => plan.pilot_approvals = none) == [:no_pilot_approvals]
  expect landing_after(plan => plan.strip.reports = []) == [:no_report]
  expect landing_after(plan => plan.flight.landing.weather = none) == [:no_weather]
  expect landing_after(plan => plan.aircraft.landing = none) == [:no_tables]
  expect landing_after(plan => plan.strip.reports[0].surface = :soft) == [:no_surface_factor]
}

test "a closed strip and an unapproved pilot are both reported" {
  found = landing_after(plan => {
    plan.strip.reports[0].surface = :closed
    plan.pilot_approvals = some([])
  })

  expect found == [:pilot_not_approved, :strip_closed]
}

test "a report that expires on the ground covers only the landing" {
  var plan = example()
  plan.strip.reports[0].expires_at = local("09:00")
  expect findings_on(plan, morning(), :landing, :uphill) == []
  expect findings_on(plan, morning(), :departure, :downhill) == [:report_expired]
}

test "a stale plan can't lean on a report that has since expired" {
  expect findings_on(example(), local("08:30"), :landing, :uphill) == []
  expect findings_on(example(), local("11:59"), :landing, :uphill) == [:time_has_passed]
  expect findings_on(example(), local("13:00"), :landing, :uphill)
    == [:time_has_passed, :report_expired]
}

test "weather for another time isn't used" {
  expect landing_after(plan => plan.flight.landing.at = local("09:00")) == [:weather_not_valid]
}

test "wind at the operator's limit passes, and a knot more doesn't" {
  expect landing_in_wind(320, 5) == [] and landing_in_wind(230, 12) == []
  expect landing_in_wind(320, 6) == [:tailwind(Compared { actual: 6, limit: 5 })]
  expect landing_in_wind(230, 13) == [:crosswind(Compared { actual: 13, limit: 12 })]
}

test "visibility and cloud at the operator's minimum pass, and any less doesn't" {
  short_by = each(0, 1)
  found = landing_after(plan => change_weather(edit plan.flight.landing, weather => {
    weather.visibility_m = 5000 - short_by
    weather.cloud_base_ft = 1000 - short_by
  }))

  too_low: List<Finding> = [
    :visibility(Compared { actual: 4999, limit: 5000 }),
    :cloud_base(Compared { actual: 999, limit: 1000 }),
  ]
  expect found == too_low.first_items(2 * short_by)
}

test "even a helpful wind or slope isn't followed beyond its table" {
  expect landing_in_wind(140, 20) == []
  expect landing_in_wind(140, 21) == [:wind_off_table(Reading { actual: 21 })]
  expect landing_after(plan => plan.strip.slope_percent = 12.1)
    == [:slope_off_table(Reading { actual: 12.1 })]
}
