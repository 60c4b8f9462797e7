// A worse surface, wind, air or slope never makes a strip look easier.
import ../figures
import ../interpolation { Ratio }
import ../lemmas/table_bounds { distance_is_between, factor_is_between }
import ../lemmas/table_order { factor_falls, factor_rises, higher_is_longer, hotter_is_longer }
import ../plan { Performance, Phase, Plan, Terms }
import ../rules { Attempt }
import ../screening { screen }
import ../tables { Tenths, factor_at }

// A strip that's wet or soft is never taken to be better than a dry one.
pub proof fn never_credits_a_wet_or_soft_strip(plan: Plan, now: Moment, phase: Phase) {
  spec factors = plan.terms(phase).margins.surface_factors

  claim if screen(plan, now) returns _ and factors.dry is some(dry) {
    (if factors.wet is some(wet) { wet >= dry }) and (if factors.soft is some(soft) { soft >= dry })
  }
}

// A gust and rounding each take the least headwind. That's only safe if less headwind, or more
// tailwind, never earns a smaller factor.
pub proof fn never_helped_by_a_worse_wind(performance: Performance, worse: Tenths, better: Tenths) {
  require worse <= better

  claim if factor_at(performance.wind_factors, worse) returns some(longer)
      and factor_at(performance.wind_factors, better) returns some(shorter) {
    shorter.numerator * longer.denominator <= longer.numerator * shorter.denominator
  }

  factor_falls(performance.wind_factors, worse.units, better.units)
}

// The same aircraft flies the same leg, with the same margins, load, surface and headwind.
spec fn is_otherwise_equal(easy: Attempt, hard: Attempt) -> Bool {
  hard.phase == easy.phase
    and hard.plan.aircraft == easy.plan.aircraft
    and hard.plan.operator == easy.plan.operator
    and hard.weight_kg(hard.planned_kg()) == easy.weight_kg(easy.planned_kg())
    and hard.report()?.surface == easy.report()?.surface
    and easy.terms().leg.weather is some(before)
    and hard.terms().leg.weather is some(after)
    and figures.headwind(after, figures.heading(hard.plan.strip, hard.direction))
      == figures.headwind(before, figures.heading(easy.plan.strip, easy.direction))
}

// It's the same, or hotter, or higher. Cells that differ in both ways aren't compared, and there
// may be only blanks between them.
spec fn has_air_no_better(easy: Attempt, hard: Attempt) -> Bool {
  before = easy.terms().leg.weather else return false
  after = hard.terms().leg.weather else return false
  hotter_c = after.temperature_c - before.temperature_c
  higher_ft = figures.pressure_altitude(hard.plan.strip, after)
    - figures.pressure_altitude(easy.plan.strip, before)
  (hotter_c >= 0 and higher_ft == 0) or (hotter_c == 0 and higher_ft >= 0)
}

// It's the same, or more downhill to land, or more uphill to depart.
spec fn has_slope_no_better(easy: Attempt, hard: Attempt) -> Bool {
  before = figures.slope(easy.plan.strip, easy.direction)
  after = figures.slope(hard.plan.strip, hard.direction)
  if easy.phase == :landing { after <= before } else { after >= before }
}

// Hotter air, a higher pressure altitude or a worse slope never gives a shorter distance.
pub proof fn never_shorter_in_worse_conditions(easy: Attempt, hard: Attempt) {
  require is_otherwise_equal(easy, hard)
  require has_air_no_better(easy, hard), has_slope_no_better(easy, hard)

  claim if screen(easy.plan, easy.now) returns first
      and screen(hard.plan, hard.now) returns second {
    every before in first.runs, after in second.runs {
      if (before.phase, before.direction) == (easy.phase, easy.direction)
          and (after.phase, after.direction) == (hard.phase, hard.direction)
          and before.required_m is some(shorter)
          and after.required_m is some(longer) {
        shorter <= longer
      }
    }
  }

  if easy.needed_m(easy.planned_kg()) is some(less)
      and hard.needed_m(hard.planned_kg()) is some(more) {
    need_grows(easy, hard)
    rounding_keeps_order(less, more)
  }
}

// The rest are lemmas.

spec fn are_in_order(less: Ratio, more: Ratio) -> Bool {
  less.top >= 0
    and less.bottom > 0
    and more.bottom > 0
    and less.top * more.bottom <= more.top * less.bottom
}

proof fn need_grows(easy: Attempt, hard: Attempt) {
  require is_otherwise_equal(easy, hard)
  require has_air_no_better(easy, hard), has_slope_no_better(easy, hard)

  claim if easy.needed_m(easy.planned_kg()) is some(less)
      and hard.needed_m(hard.planned_kg()) is some(more) {
    are_in_order(less, more)
  }

  if easy.terms().performance is some(tables)
      and easy.terms().leg.weather is some(before)
      and hard.terms().leg.weather is some(after)
      and easy.factor() is some(smaller)
      and hard.factor() is some(larger) {
    grid = tables.distances
    kg = easy.weight_kg(easy.planned_kg())
    low_ft = figures.pressure_altitude(easy.plan.strip, before)
    high_ft = figures.pressure_altitude(hard.plan.strip, after)
    if interpolation.distance(grid, kg, low_ft, before.temperature_c) is some(less)
        and interpolation.distance(grid, kg, high_ft, after.temperature_c) is some(more) {
      distance_is_between(grid, kg, low_ft, before.temperature_c, 0, 10_000)
      if low_ft == high_ft {
        hotter_is_longer(grid, kg, low_ft, before.temperature_c, after.temperature_c)
      } else {
        higher_is_longer(grid, kg, low_ft, high_ft, before.temperature_c)
      }

      factor_grows(easy, hard)
      product_keeps_order(less, more, smaller, larger)
    }
  }
}

proof fn factor_grows(easy: Attempt, hard: Attempt) {
  require is_otherwise_equal(easy, hard), has_slope_no_better(easy, hard)

  claim if easy.factor() is some(less) and hard.factor() is some(more) { are_in_order(less, more) }

  Terms { leg, margins, .. } = easy.terms()
  if easy.terms().performance is some(tables)
      and leg.weather is some(weather)
      and easy.report() is some(report)
      and easy.factor() is not none
      and hard.factor() is not none {
    before = figures.slope(easy.plan.strip, easy.direction)
    after = figures.slope(hard.plan.strip, hard.direction)
    headwind = figures.headwind(weather, figures.heading(easy.plan.strip, easy.direction))
    if interpolation.factor(tables.slope_factors, before) is some(less)
        and interpolation.factor(tables.slope_factors, after) is some(more)
        and interpolation.factor(tables.wind_factors, headwind) is some(wind)
        and figures.surface_factor(margins.surface_factors, report.surface) is some(surface) {
      factor_is_between(tables.slope_factors, before, 0, 1000)
      if easy.phase == :landing {
        factor_falls(tables.slope_factors, after, before)
      } else {
        factor_rises(tables.slope_factors, before, after)
      }

      rest = Ratio {
        top: wind.top * surface.units * margins.distance_factor.units,
        bottom: wind.bottom * 10_000,
      }

      product_keeps_order(less, more, rest, rest)
    }
  }
}

proof fn product_keeps_order(a: Ratio, more_a: Ratio, b: Ratio, more_b: Ratio) {
  require are_in_order(a, more_a), are_in_order(b, more_b)

  claim are_in_order(a.times(b), more_a.times(more_b))
}

proof fn rounding_keeps_order(less: Ratio, more: Ratio) {
  require are_in_order(less, more)

  claim every shorter: Int, longer: Int {
    if less.rounds_up_to(shorter) and more.rounds_up_to(longer) { shorter <= longer }
  }
}
