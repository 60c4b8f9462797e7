// What it takes for a flight to pass, stated for the proofs. None of this is run, and it takes no
// figure from the code that it judges.
import ./figures
import ./interpolation
import ./plan { Approval, Margins, Performance, Phase, Plan, Terms }
import ./strip { Direction, Report, Strip, is_in_force }
import ./tables { DistanceTable, is_in_correction }

pub spec fn is_approved(plan: Plan, time: Moment) -> Bool {
  plan.pilot_approvals is some(approvals) and any approval in approvals {
    approval.strip == plan.strip.name
      and approval.aircraft == plan.aircraft.model
      and approval.valid_from <= time < approval.expires_at
  }
}

pub spec fn has_usable_report(strip: Strip, terms: Terms, now: Moment) -> Bool {
  any report in strip.reports {
    is_in_force(report, strip.reports, now, terms.leg.at)
      and report.surface != :closed
      and figures.surface_factor(terms.margins.surface_factors, report.surface) is not none
  }
}

pub spec fn has_flyable_weather(strip: Strip, terms: Terms, direction: Direction) -> Bool {
  weather = terms.leg.weather else return false
  heading = figures.heading(strip, direction)
  weather.valid_from <= terms.leg.at < weather.expires_at
    and -figures.headwind(weather, heading) <= 10 * terms.margins.max_tailwind_kt
    and figures.crosswind(weather, heading) <= 10 * terms.margins.max_crosswind_kt
    and weather.visibility_m >= terms.margins.min_visibility_m
    and weather.cloud_base_ft >= terms.margins.min_cloud_base_ft
}

pub spec fn is_in_corrections(strip: Strip, terms: Terms, direction: Direction) -> Bool {
  terms.performance is some(performance)
    and terms.leg.weather is some(weather)
    and is_in_correction(performance.slope_factors, figures.slope(strip, direction))
    and is_in_correction(
      performance.wind_factors,
      figures.headwind(weather, figures.heading(strip, direction)),
    )
}

pub spec fn conditions_allow(plan: Plan, now: Moment, terms: Terms, direction: Direction) -> Bool {
  now <= terms.leg.at
    and is_approved(plan, terms.leg.at)
    and has_usable_report(plan.strip, terms, now)
    and has_flyable_weather(plan.strip, terms, direction)
    and is_in_corrections(plan.strip, terms, direction)
}

// The table covers these values, and its distance times `top / bottom` is at most `length_m`.
// Nothing here is rounded.
pub spec fn fits_in(
  distances: DistanceTable,
  weight_kg: Int,
  altitude_ft: Int,
  celsius: Int,
  top: Int,
  bottom: Int,
  length_m: Int,
) -> Bool {
  opaque

  base = interpolation.distance(distances, weight_kg, altitude_ft, celsius) else return false
  base.top * top <= length_m * (base.bottom * bottom)
}

// The distance, with this leg's own corrections and margins, fits what the report leaves usable.
pub spec fn distance_fits(
  strip: Strip,
  report: Report,
  terms: Terms,
  direction: Direction,
  weight_kg: Int,
) -> Bool {
  performance = terms.performance else return false
  weather = terms.leg.weather else return false
  headwind = figures.headwind(weather, figures.heading(strip, direction))
  slope = interpolation.factor(performance.slope_factors, figures.slope(strip, direction))
    else return false
  wind = interpolation.factor(performance.wind_factors, headwind) else return false
  surface = figures.surface_factor(terms.margins.surface_factors, report.surface) else return false
  fits_in(
    performance.distances,
    weight_kg,
    strip.elevation_ft + (1013 - weather.qnh_hpa) * 30,
    weather.temperature_c,
    slope.top * wind.top * surface.units * terms.margins.distance_factor.units,
    slope.bottom * wind.bottom * 10_000,
    min(strip.length_m, report.usable_length_m else strip.length_m),
  )
}

pub spec fn gross_weight(plan: Plan, terms: Terms, payload_kg: Int) -> Int {
  plan.aircraft.empty_weight_kg + plan.flight.crew_kg + terms.leg.fuel_kg + payload_kg
}

pub spec fn run_passes(
  plan: Plan,
  now: Moment,
  terms: Terms,
  direction: Direction,
  payload_kg: Int,
) -> Bool {
  opaque

  claim if result { payload_kg <= plan.aircraft.max_payload_kg }

  weight_kg = gross_weight(plan, terms, payload_kg)
  conditions_allow(plan, now, terms, direction)
    and payload_kg <= plan.aircraft.max_payload_kg
    and terms.performance is some(performance)
    and weight_kg <= performance.max_weight_kg
    and any report in plan.strip.reports {
      is_in_force(report, plan.strip.reports, now, terms.leg.at)
        and distance_fits(plan.strip, report, terms, direction, weight_kg)
    }
}

pub spec fn leg_passes(plan: Plan, now: Moment, terms: Terms, payload_kg: Int) -> Bool {
  (terms.permitted != :downhill and run_passes(plan, now, terms, :uphill, payload_kg))
    or (terms.permitted != :uphill and run_passes(plan, now, terms, :downhill, payload_kg))
}

pub spec fn flight_passes(plan: Plan, now: Moment, payload_kg: Int) -> Bool {
  leg_passes(plan, now, plan.terms(:landing), payload_kg)
    and leg_passes(plan, now, plan.terms(:departure), payload_kg)
}
