// What it takes for a flight to pass, stated for the proofs. None of this is run.
import ./plan { Approval, Margins, Performance, Phase, Plan, Terms }
import ./strip { Direction, Report, Strip, is_in_force }
import ./tables { factor_at, is_in_correction }

pub spec fn is_approved(plan: Plan, time: Moment) -> Bool {
  plan.pilot_approvals is some(approvals) and any approval in approvals {
    approval.strip == plan.strip.name
      and approval.aircraft == plan.aircraft.model
      and approval.valid_from <= time < approval.expires_at
  }
}

pub spec fn has_usable_report(strip: Strip, terms: Terms, now: Moment) -> Bool {
  any report in strip.reports {
    is_in_force(report, strip.reports, now, terms.leg.at)
      and report.surface != :closed
      and terms.margins.surface_factors.on(report.surface) is not none
  }
}

pub spec fn has_flyable_weather(strip: Strip, terms: Terms, direction: Direction) -> Bool {
  weather = terms.leg.weather else return false
  wind = weather.wind(strip.heading(direction))
  weather.valid_from <= terms.leg.at < weather.expires_at
    and -wind.headwind_kt.units <= 10 * terms.margins.max_tailwind_kt
    and wind.crosswind_kt.units <= 10 * terms.margins.max_crosswind_kt
    and weather.visibility_m >= terms.margins.min_visibility_m
    and weather.cloud_base_ft >= terms.margins.min_cloud_base_ft
}

pub spec fn is_in_corrections(strip: Strip, terms: Terms, direction: Direction) -> Bool {
  terms.performance is some(performance)
    and terms.leg.weather is some(weather)
    and is_in_correction(performance.slope_factors, strip.slope(direction))
    and is_in_correction(
      performance.wind_factors,
      weather.wind(strip.heading(direction)).headwind_kt,
    )
}

pub spec fn conditions_allow(plan: Plan, now: Moment, terms: Terms, direction: Direction) -> Bool {
  now <= terms.leg.at
    and is_approved(plan, terms.leg.at)
    and has_usable_report(plan.strip, terms, now)
    and has_flyable_weather(plan.strip, terms, direction)
    and is_in_corrections(plan.strip, terms, direction)
}
