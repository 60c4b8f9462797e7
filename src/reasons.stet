// When each finding is true, with the figures that it quotes. This is stated for the proofs, and
// none of it is run.
import ./figures
import ./findings { Finding }
import ./interpolation { is_on_axis }
import ./loads
import ./plan { Phase, Plan, Terms }
import ./reports { ReportProblem }
import ./rules { Attempt, current_report, valid_weather }
import ./strip { Direction, Report, Strip }
import ./tables { DistanceTable, Miss, is_above_correction, is_in_correction }

pub spec fn holds(finding: Finding, attempt: Attempt, payload_kg: Int) -> Bool {
  opaque

  holds_at_any_load(finding, attempt)
    or holds_of_weights(finding, attempt, payload_kg)
    or holds_of_distance(finding, attempt, payload_kg)
}

pub spec fn holds_at_any_load(finding: Finding, attempt: Attempt) -> Bool {
  opaque

  Attempt { plan, now, direction, .. } = attempt
  terms = attempt.terms()
  (finding == :time_has_passed and not terms.is_flown and terms.leg.at < now)
    or (finding == :landed_in_future and terms.is_flown and now < terms.leg.at)
    or holds_of_pilot(finding, plan, terms.leg.at)
    or holds_of_reports(finding, attempt.reports(), terms, now)
    or holds_of_weather(finding, plan.strip, terms, direction)
    or holds_of_corrections(finding, plan.strip, terms, direction)
}

pub spec fn holds_of_pilot(finding: Finding, plan: Plan, time: Moment) -> Bool {
  opaque

  if plan.pilot_approvals is none { return finding == :no_pilot_approvals }
  finding == :pilot_not_approved and not rules.is_approved(plan, time)
}

pub spec fn holds_of_reports(
  finding: Finding,
  reports: [Report],
  terms: Terms,
  now: Moment,
) -> Bool {
  opaque

  if current_report(reports, now, terms.leg.at) is some(report) {
    if report.surface == :closed { return finding == :strip_closed }
    return finding == :no_surface_factor
      and figures.surface_factor(terms.margins.surface_factors, report.surface) is none
  }

  match report_problem(reports, now) {
    :missing => finding == :no_report
    :conflicting => finding == :reports_conflict
    :dated_in_future => finding == :report_dated_in_future
    :expired => finding == :report_expired
  }
}

// What's to blame, given that no report is in force.
pub spec fn report_problem(reports: [Report], now: Moment) -> ReportProblem {
  opaque

  has_one_newest = any newest in reports {
    every other in reports { other == newest or other.observed_at < newest.observed_at }
  }

  if reports.size == 0 { return :missing }
  if not has_one_newest { return :conflicting }
  if any report in reports { report.observed_at > now } { :dated_in_future } else { :expired }
}

pub spec fn holds_of_weather(
  finding: Finding,
  strip: Strip,
  terms: Terms,
  direction: Direction,
) -> Bool {
  opaque

  if terms.leg.weather is none { return finding == :no_weather }
  weather = valid_weather(terms.leg) else return finding == :weather_not_valid
  heading = figures.heading(strip, direction)
  margins = terms.margins
  match finding {
    :tailwind(kt) => kt.actual.units == -figures.headwind(weather, heading)
      and kt.limit.units == 10 * margins.max_tailwind_kt
      and kt.actual > kt.limit
    :crosswind(kt) => kt.actual.units == figures.crosswind(weather, heading)
      and kt.limit.units == 10 * margins.max_crosswind_kt
      and kt.actual > kt.limit
    :visibility(m) => m.actual == weather.visibility_m
      and m.limit == margins.min_visibility_m
      and m.actual < m.limit
    :cloud_base(ft) => ft.actual == weather.cloud_base_ft
      and ft.limit == margins.min_cloud_base_ft
      and ft.actual < ft.limit
    else => false
  }
}

pub spec fn holds_of_corrections(
  finding: Finding,
  strip: Strip,
  terms: Terms,
  direction: Direction,
) -> Bool {
  opaque

  performance = terms.performance else return finding == :no_tables
  match finding {
    :slope_off_table(slope) => slope.actual.units == figures.slope(strip, direction)
      and not is_in_correction(performance.slope_factors, slope.actual.units)
    :wind_off_table(kt) => valid_weather(terms.leg) is some(weather)
      and kt.actual.units == figures.headwind(weather, figures.heading(strip, direction))
      and not is_in_correction(performance.wind_factors, kt.actual.units)
    :gust_off_table(kt) => valid_weather(terms.leg) is some(weather)
      and kt.actual.units == figures.gust_headwind(weather, figures.heading(strip, direction))
      and is_above_correction(performance.wind_factors, kt.actual.units)
      and is_in_correction(
        performance.wind_factors,
        figures.headwind(weather, figures.heading(strip, direction)),
      )
    else => false
  }
}

pub spec fn holds_of_weights(finding: Finding, attempt: Attempt, payload_kg: Int) -> Bool {
  match finding {
    :max_payload(kg) => kg.actual == payload_kg
      and kg.limit == attempt.plan.aircraft.max_payload_kg
      and kg.actual > kg.limit
    :max_weight(kg) => attempt.terms().performance is some(performance)
      and kg.actual == attempt.weight_kg(payload_kg)
      and kg.limit == performance.max_weight_kg
      and kg.actual > kg.limit
    else => false
  }
}

// This is no part of `holds`, since a payload limit ignores seats.
pub spec fn holds_of_seats(finding: Finding, plan: Plan, phase: Phase) -> Bool {
  finding is :seats(seats)
    and seats.actual == loads.planned_seats(plan.flight, phase)
    and plan.aircraft.seats == seats.limit
    and seats.actual > seats.limit
}

// The distance table is only looked at if all of its factors are known.
pub spec fn holds_of_distance(finding: Finding, attempt: Attempt, payload_kg: Int) -> Bool {
  performance = attempt.terms().performance else return false
  weather = attempt.terms().leg.weather else return false
  factor = attempt.factor() else return false
  available_m = attempt.available_m() else return false
  holds_of_table(
    finding,
    performance.distances,
    attempt.weight_kg(payload_kg),
    figures.pressure_altitude(attempt.plan.strip, weather),
    weather.temperature_c,
    factor,
    available_m,
  )
}

pub spec fn holds_of_table(
  finding: Finding,
  grid: DistanceTable,
  weight_kg: Int,
  altitude_ft: Int,
  celsius: Int,
  factor: interpolation.Ratio,
  available_m: Int,
) -> Bool {
  opaque

  if interpolation.distance(grid, weight_kg, altitude_ft, celsius) is some(base) {
    return finding is :distance(m)
      and base.times(factor).rounds_up_to(m.actual)
      and m.limit == available_m
      and m.actual > m.limit
  }

  match table_miss(grid, weight_kg, altitude_ft, celsius) {
    :pressure_altitude => finding is :altitude_off_table(ft) and ft.actual == altitude_ft
    :temperature => finding is :temperature_off_table(c) and c.actual == celsius
    :weight => finding is :weight_off_table(kg) and kg.actual == weight_kg
    :blank_cell => finding == :blank_table_cell
  }
}

// What's to blame, given that the table has no figure.
pub spec fn table_miss(
  grid: DistanceTable,
  weight_kg: Int,
  altitude_ft: Int,
  celsius: Int,
) -> Miss {
  if not is_on_axis(grid.pressure_altitudes_ft, altitude_ft) { return :pressure_altitude }
  if not is_on_axis(grid.temperatures_c, celsius) { return :temperature }
  if is_on_axis(grid.weights_kg, weight_kg) { :blank_cell } else { :weight }
}
