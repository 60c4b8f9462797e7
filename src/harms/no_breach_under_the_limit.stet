// A dispatcher takes "limit" to mean that any less will do too.
import ../figures
import ../interpolation { Ratio }
import ../lemmas/offers { limit_is_greatest, shown_for }
import ../lemmas/table_bounds { factor_is_between }
import ../lemmas/table_order { heavier_is_longer }
import ../loads { planned_kg }
import ../plan { Phase, Plan }
import ../rules { Attempt, has_seats }
import ../screening { screen }
import ../strip { Direction }

// A payload under the limit is never outside limits if there are enough seats, though it may be too
// light for the tables. A flight with one payload takes no seats.
pub proof fn never_outside_limits_under_the_limit(plan: Plan, now: Moment) {
  claim if screen(plan, now) returns assessment
      and shown_for(assessment, :landing).1 is some(in_limit)
      and shown_for(assessment, :departure).1 is some(out_limit)
      and planned_kg(plan.flight, :landing) <= in_limit
      and planned_kg(plan.flight, :departure) <= out_limit
      and has_seats(plan, :landing)
      and has_seats(plan, :departure) {
    assessment.verdict != :outside_limits
  }

  // The same goes for what one leg could carry.
  claim if screen(plan, now) returns assessment {
    every run in assessment.runs {
      if run.payload_limit_kg is some(limit)
          and planned_kg(plan.flight, run.phase) <= limit
          and has_seats(plan, run.phase) {
        run.verdict != :outside_limits
      }
    }
  }

  limit_is_greatest(plan, now, :landing)
  limit_is_greatest(plan, now, :departure)
  prove every phase: Phase, direction: Direction, limit: Int {
    attempt = Attempt { plan, now, phase, direction }
    if attempt.passes(limit) and attempt.planned_kg() <= limit {
      not attempt.breaks_a_limit(attempt.planned_kg())
    }
  } by {
    less_breaks_no_limit(
      Attempt { plan, now, phase, direction },
      planned_kg(plan.flight, phase),
      limit,
    )
  }
}

// The rest are lemmas.

proof fn less_breaks_no_limit(attempt: Attempt, less_kg: Int, more_kg: Int) {
  require less_kg <= more_kg, attempt.passes(more_kg)

  claim not attempt.breaks_a_limit(less_kg)

  strip = attempt.plan.strip
  prove not attempt.breaks_a_limit_at_any_load()
  if attempt.terms().performance is some(tables)
      and attempt.terms().leg.weather is some(weather)
      and attempt.factor() is some(factor)
      and attempt.available_m() is some(available) {
    headwind = figures.headwind(weather, figures.heading(strip, attempt.direction))
    prove factor.top >= 0 by {
      // Neither correction is negative.
      factor_is_between(tables.wind_factors, headwind, 0, 1000)
      factor_is_between(tables.slope_factors, figures.slope(strip, attempt.direction), 0, 1000)
    }

    feet = figures.pressure_altitude(strip, weather)
    (lighter_kg, heavier_kg) = (attempt.weight_kg(less_kg), attempt.weight_kg(more_kg))
    if interpolation.distance(tables.distances, lighter_kg, feet, weather.temperature_c)
          is some(lighter)
        and interpolation.distance(tables.distances, heavier_kg, feet, weather.temperature_c)
          is some(heavier) {
      heavier_is_longer(tables.distances, lighter_kg, heavier_kg, feet, weather.temperature_c)

      // The factor is the same at both weights.
      prove attempt.needed_m(less_kg) == lighter.times(factor)
      prove attempt.needed_m(more_kg) == heavier.times(factor)
      less_fits(lighter, heavier, factor, available)
    }
  }
}

proof fn less_fits(less: Ratio, more: Ratio, factor: Ratio, length_m: Int) {
  require less.bottom > 0, more.bottom > 0, less.top * more.bottom <= more.top * less.bottom
  require factor.top >= 0, more.times(factor).is_at_most(length_m)

  claim less.times(factor).is_at_most(length_m)

  mul_monotonic(more.top * factor.top, length_m * more.bottom * factor.bottom, less.bottom)
}
