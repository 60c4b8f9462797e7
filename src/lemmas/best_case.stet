// A bound on a leg's distance, from the manual's own figures without any interpolation. A load is
// only offered if that bound fits.
import ../figures
import ../interpolation { Ratio }
import ../plan { Phase, Plan, Terms }
import ../rules { Attempt }
import ../screening { screen }
import ../strip { Report }
import ./last_word { is_last_word, last_word_is_used }
import ./offers { offered_leg_passes, offers_on }
import ./table_bounds {
  cells_around_are_between, distance_is_between, factor_is_between, factors_around_are_between,
}

// A distance in meters, and factors in hundredths.
pub data BestCase { meters: Size, slope: Size, wind: Size, surface: Size }

// Nothing in the tables is kinder to this leg: no cell around its weight and air, no factor around
// a slope that it may use, no wind at all, and not the factor for the report's surface.
pub spec fn BestCase.is_for(
  self,
  plan: Plan,
  terms: Terms,
  report: Report,
  payload_kg: Int,
) -> Bool {
  tables = terms.performance else return false
  weather = terms.leg.weather else return false
  kg = plan.aircraft.empty_weight_kg + plan.flight.crew_kg + terms.leg.fuel_kg + payload_kg
  feet = plan.strip.elevation_ft + 30 * (1013 - weather.qnh_hpa)
  rise = plan.strip.slope_percent.units
  surfaces = terms.margins.surface_factors
  cells_around_are_between(tables.distances, kg, feet, weather.temperature_c, @meters, 10_000)
    and (terms.permitted == :downhill
      or factors_around_are_between(tables.slope_factors, rise, @slope, 1000))
    and (terms.permitted == :uphill
      or factors_around_are_between(tables.slope_factors, -rise, @slope, 1000))
    and every point in tables.wind_factors { @wind <= point.factor.units }
    and (if report.surface == :dry and surfaces.dry is some(dry) { @surface <= dry.units })
    and (if report.surface == :wet and surfaces.wet is some(wet) { @surface <= wet.units })
    and (if report.surface == :soft and surfaces.soft is some(soft) { @surface <= soft.units })
}

pub spec fn BestCase.fits(self, terms: Terms, length_m: Int) -> Bool {
  @meters * (@slope * @wind * @surface * terms.margins.distance_factor.units)
    <= length_m * 100_000_000
}

pub proof fn offered_load_fits(
  plan: Plan,
  now: Moment,
  phase: Phase,
  payload_kg: Int,
  newest: Report,
  best: BestCase,
) {
  spec terms = plan.terms(phase)
  spec uphill = Attempt { plan, now, phase, direction: :uphill }

  require plan.strip.reports.has(newest), is_last_word(newest, plan, now, phase)
  require best.is_for(plan, terms, newest, payload_kg)

  // The length is the same in both directions.
  claim if screen(plan, now) returns assessment and offers_on(assessment, phase, payload_kg) {
    uphill.report() == newest
      and uphill.available_m() is some(available)
      and best.fits(terms, available)
  }

  offered_leg_passes(plan, now, phase, payload_kg)
  last_word_is_used(plan, now, phase)
  passing_run_fits(uphill, payload_kg, newest, best)
  passing_run_fits(Attempt { ..uphill, direction: :downhill }, payload_kg, newest, best)
}

proof fn passing_run_fits(attempt: Attempt, payload_kg: Int, report: Report, best: BestCase) {
  spec plan = attempt.plan
  spec terms = attempt.terms()

  require best.is_for(plan, terms, report, payload_kg)

  claim if rules.permitted_directions(plan, attempt.phase).has(attempt.direction)
      and attempt.passes(payload_kg)
      and attempt.report() == report {
    attempt.available_m() is some(available) and best.fits(terms, available)
  }

  if rules.permitted_directions(plan, attempt.phase).has(attempt.direction)
      and attempt.passes(payload_kg)
      and attempt.report() == report
      and terms.performance is some(tables)
      and terms.leg.weather is some(weather) {
    kg = attempt.weight_kg(payload_kg)
    feet = figures.pressure_altitude(plan.strip, weather)
    rise = figures.slope(plan.strip, attempt.direction)
    headwind = figures.headwind(weather, figures.heading(plan.strip, attempt.direction))
    distance_is_between(tables.distances, kg, feet, weather.temperature_c, best.meters, 10_000)
    factor_is_between(tables.slope_factors, rise, best.slope, 1000)
    factor_is_between(tables.wind_factors, headwind, best.wind, 1000)
    if interpolation.distance(tables.distances, kg, feet, weather.temperature_c) is some(base)
        and interpolation.factor(tables.slope_factors, rise) is some(slope)
        and interpolation.factor(tables.wind_factors, headwind) is some(wind)
        and figures.surface_factor(terms.margins.surface_factors, report.surface) is some(surface)
        and attempt.available_m() is some(available) {
      margin = terms.margins.distance_factor.units
      factor = Ratio {
        top: slope.top * wind.top * surface.units * margin,
        bottom: slope.bottom * wind.bottom * 10_000,
      }

      prove attempt.factor() == factor
      prove attempt.needed_m(payload_kg) == base.times(factor)
      prove base.times(factor).is_at_most(available)
      product_fits(best, base, slope, wind, surface.units, margin, available)
    }
  }
}

proof fn product_fits(
  best: BestCase,
  base: Ratio,
  slope: Ratio,
  wind: Ratio,
  surface: Int,
  margin: Int,
  length_m: Int,
) {
  spec bottom = slope.bottom * wind.bottom * 10_000
  spec top = slope.top * wind.top * surface * margin

  require base.bottom > 0, slope.bottom > 0, wind.bottom > 0, margin > 0
  require best.meters * base.bottom <= base.top, best.surface <= surface
  require best.slope * slope.bottom <= 100 * slope.top, best.wind * wind.bottom <= 100 * wind.top
  require base.top * top <= length_m * (base.bottom * bottom)

  claim best.meters * (best.slope * best.wind * best.surface * margin) <= length_m * 100_000_000

  corrections = best.slope * slope.bottom * (best.wind * wind.bottom)
  factors = corrections * (best.surface * margin)

  // Multiply the bounds together one at a time, and then cancel the denominators.
  product_grows(best.slope * slope.bottom, 100 * slope.top, best.wind * wind.bottom, 100 * wind.top)
  product_grows(corrections, 10_000 * slope.top * wind.top, best.surface * margin, surface * margin)
  product_grows(best.meters * base.bottom, base.top, factors, 10_000 * top)
  factor_cancels(
    best.meters * (best.slope * best.wind * best.surface * margin),
    length_m * 100_000_000,
    base.bottom * slope.bottom * wind.bottom,
  )
}

proof fn product_grows(a: Int, more_a: Int, b: Int, more_b: Int) {
  require 0 <= a <= more_a, 0 <= b <= more_b

  claim 0 <= a * b <= more_a * more_b
}

proof fn factor_cancels(a: Int, b: Int, factor: Int) {
  require factor > 0, a * factor <= b * factor

  claim a <= b
}
