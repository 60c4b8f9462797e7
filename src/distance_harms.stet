// Worse conditions never make a strip look easier. This compares the answers to two plans.
import ./figures
import ./interpolation { Neighbors, Ratio, across_sheet, along_row, cell, neighbors }
import ./lemmas/table_bounds { distance_is_between, factor_is_between }
import ./plan { Terms }
import ./rules { Attempt }
import ./screening { screen }
import ./table_harms { factor_falls, factor_rises, later_line_is_higher }
import ./tables { DistanceTable }

// The same aircraft flies the same leg, with the same margins, load, surface and headwind.
spec fn is_otherwise_equal(easy: Attempt, hard: Attempt) -> Bool {
  hard.phase == easy.phase
    and hard.plan.aircraft == easy.plan.aircraft
    and hard.plan.operator == easy.plan.operator
    and hard.weight_kg(hard.planned_kg()) == easy.weight_kg(easy.planned_kg())
    and hard.report()?.surface == easy.report()?.surface
    and easy.terms().leg.weather is some(before)
    and hard.terms().leg.weather is some(after)
    and figures.headwind(after, figures.heading(hard.plan.strip, hard.direction))
      == figures.headwind(before, figures.heading(easy.plan.strip, easy.direction))
}

// It's the same, or hotter, or higher. Cells that differ in both ways aren't compared, and there
// may be only blanks between them.
spec fn has_air_no_better(easy: Attempt, hard: Attempt) -> Bool {
  before = easy.terms().leg.weather else return false
  after = hard.terms().leg.weather else return false
  hotter_c = after.temperature_c - before.temperature_c
  higher_ft = figures.pressure_altitude(hard.plan.strip, after)
    - figures.pressure_altitude(easy.plan.strip, before)
  (hotter_c >= 0 and higher_ft == 0) or (hotter_c == 0 and higher_ft >= 0)
}

// It's the same, or more downhill to land, or more uphill to depart.
spec fn has_slope_no_better(easy: Attempt, hard: Attempt) -> Bool {
  before = figures.slope(easy.plan.strip, easy.direction)
  after = figures.slope(hard.plan.strip, hard.direction)
  if easy.phase == :landing { after <= before } else { after >= before }
}

// Hotter air, a higher pressure altitude or a worse slope never gives a shorter distance.
pub proof fn never_shorter_in_worse_conditions(easy: Attempt, hard: Attempt) {
  require is_otherwise_equal(easy, hard)
  require has_air_no_better(easy, hard), has_slope_no_better(easy, hard)

  claim if screen(easy.plan, easy.now) returns first
      and screen(hard.plan, hard.now) returns second {
    every before in first.runs, after in second.runs {
      if (before.phase, before.direction) == (easy.phase, easy.direction)
          and (after.phase, after.direction) == (hard.phase, hard.direction)
          and before.required_m is some(shorter)
          and after.required_m is some(longer) {
        shorter <= longer
      }
    }
  }

  if easy.needed_m(easy.planned_kg()) is some(less)
      and hard.needed_m(hard.planned_kg()) is some(more) {
    need_grows(easy, hard)
    rounding_keeps_order(less, more)
  }
}

// The rest are lemmas.

spec fn are_in_order(less: Ratio, more: Ratio) -> Bool {
  less.top >= 0
    and less.bottom > 0
    and more.bottom > 0
    and less.top * more.bottom <= more.top * less.bottom
}

proof fn need_grows(easy: Attempt, hard: Attempt) {
  require is_otherwise_equal(easy, hard)
  require has_air_no_better(easy, hard), has_slope_no_better(easy, hard)

  claim if easy.needed_m(easy.planned_kg()) is some(less)
      and hard.needed_m(hard.planned_kg()) is some(more) {
    are_in_order(less, more)
  }

  if easy.terms().performance is some(tables)
      and easy.terms().leg.weather is some(before)
      and hard.terms().leg.weather is some(after)
      and easy.factor() is some(smaller)
      and hard.factor() is some(larger) {
    grid = tables.distances
    kg = easy.weight_kg(easy.planned_kg())
    low_ft = figures.pressure_altitude(easy.plan.strip, before)
    high_ft = figures.pressure_altitude(hard.plan.strip, after)
    if interpolation.distance(grid, kg, low_ft, before.temperature_c) is some(less)
        and interpolation.distance(grid, kg, high_ft, after.temperature_c) is some(more) {
      distance_is_between(grid, kg, low_ft, before.temperature_c, 0, 10_000)
      if low_ft == high_ft {
        hotter_is_longer(grid, kg, low_ft, before.temperature_c, after.temperature_c)
      } else {
        higher_is_longer(grid, kg, low_ft, high_ft, before.temperature_c)
      }

      factor_grows(easy, hard)
      product_keeps_order(less, more, smaller, larger)
    }
  }
}

proof fn factor_grows(easy: Attempt, hard: Attempt) {
  require is_otherwise_equal(easy, hard), has_slope_no_better(easy, hard)

  claim if easy.factor() is some(less) and hard.factor() is some(more) { are_in_order(less, more) }

  Terms { leg, margins, .. } = easy.terms()
  if easy.terms().performance is some(tables)
      and leg.weather is some(weather)
      and easy.report() is some(report)
      and easy.factor() is not none
      and hard.factor() is not none {
    before = figures.slope(easy.plan.strip, easy.direction)
    after = figures.slope(hard.plan.strip, hard.direction)
    headwind = figures.headwind(weather, figures.heading(easy.plan.strip, easy.direction))
    if interpolation.factor(tables.slope_factors, before) is some(less)
        and interpolation.factor(tables.slope_factors, after) is some(more)
        and interpolation.factor(tables.wind_factors, headwind) is some(wind)
        and figures.surface_factor(margins.surface_factors, report.surface) is some(surface) {
      factor_is_between(tables.slope_factors, before, 0, 1000)
      if easy.phase == :landing {
        factor_falls(tables.slope_factors, after, before)
      } else {
        factor_rises(tables.slope_factors, before, after)
      }

      rest = Ratio {
        top: wind.top * surface.units * margins.distance_factor.units,
        bottom: wind.bottom * 10_000,
      }

      product_keeps_order(less, more, rest, rest)
    }
  }
}

proof fn hotter_is_longer(grid: DistanceTable, kg: Int, feet: Int, cool_c: Int, hot_c: Int) {
  require cool_c <= hot_c

  claim if interpolation.distance(grid, kg, feet, cool_c) is some(less)
      and interpolation.distance(grid, kg, feet, hot_c) is some(more) {
    less.top * more.bottom <= more.top * less.bottom
  }

  if neighbors(grid.weights_kg, kg) is some(sheets)
      and neighbors(grid.pressure_altitudes_ft, feet) is some(rows)
      and neighbors(grid.temperatures_c, cool_c) is some(cool)
      and neighbors(grid.temperatures_c, hot_c) is some(hot)
      and across_sheet(grid, sheets.below, rows, cool) is some(a)
      and across_sheet(grid, sheets.above, rows, cool) is some(b)
      and across_sheet(grid, sheets.below, rows, hot) is some(c)
      and across_sheet(grid, sheets.above, rows, hot) is some(d) {
    // It holds on both sheets, and so between them.
    hotter_on_sheet(grid, sheets.below, rows, cool, hot)
    hotter_on_sheet(grid, sheets.above, rows, cool, hot)
    line_keeps_order(sheets, a, b, cool.width, c, d, hot.width)
    mul_monotonic(
      sheets.line(a, b) * hot.width,
      sheets.line(c, d) * cool.width,
      sheets.width * rows.width,
    )
  }
}

proof fn hotter_on_sheet(
  grid: DistanceTable,
  sheet: Int,
  rows: Neighbors,
  cool: Neighbors,
  hot: Neighbors,
) {
  require 0 <= rows.offset < rows.width, is_no_later(cool, hot)

  claim if across_sheet(grid, sheet, rows, cool) is some(less)
      and across_sheet(grid, sheet, rows, hot) is some(more) {
    less * hot.width <= more * cool.width
  }

  if along_row(grid, sheet, rows.below, cool) is some(a)
      and along_row(grid, sheet, rows.above, cool) is some(b)
      and along_row(grid, sheet, rows.below, hot) is some(c)
      and along_row(grid, sheet, rows.above, hot) is some(d) {
    // It holds on both rows, and so between them.
    hotter_on_row(grid, sheet, rows.below, cool, hot)
    hotter_on_row(grid, sheet, rows.above, cool, hot)
    line_keeps_order(rows, a, b, cool.width, c, d, hot.width)
  }
}

proof fn hotter_on_row(grid: DistanceTable, sheet: Int, row: Int, cool: Neighbors, hot: Neighbors) {
  require is_no_later(cool, hot)

  claim if along_row(grid, sheet, row, cool) is some(less)
      and along_row(grid, sheet, row, hot) is some(more) {
    less * hot.width <= more * cool.width
  }

  if cell(grid, sheet, row, cool.below) is some(a)
      and cell(grid, sheet, row, cool.above) is some(b)
      and cell(grid, sheet, row, hot.below) is some(c)
      and cell(grid, sheet, row, hot.above) is some(d) {
    // The four cells are in order, whatever blanks lie between the two pairs.
    hotter_cell(grid, sheet, row, cool.below, cool.above)
    hotter_cell(grid, sheet, row, hot.below, hot.above)
    if cool.above <= hot.below {
      hotter_cell(grid, sheet, row, cool.above, hot.below)
      later_line_is_higher(cool, a, b, hot, c, d)
    }
  }
}

proof fn hotter_cell(grid: DistanceTable, sheet: Int, row: Int, cooler: Int, hotter: Int) {
  require cooler <= hotter

  claim if cell(grid, sheet, row, cooler) is some(less)
      and cell(grid, sheet, row, hotter) is some(more) {
    less <= more
  }
}

proof fn higher_is_longer(grid: DistanceTable, kg: Int, low_ft: Int, high_ft: Int, celsius: Int) {
  require low_ft <= high_ft

  claim if interpolation.distance(grid, kg, low_ft, celsius) is some(less)
      and interpolation.distance(grid, kg, high_ft, celsius) is some(more) {
    less.top * more.bottom <= more.top * less.bottom
  }

  if neighbors(grid.weights_kg, kg) is some(sheets)
      and neighbors(grid.pressure_altitudes_ft, low_ft) is some(low)
      and neighbors(grid.pressure_altitudes_ft, high_ft) is some(high)
      and neighbors(grid.temperatures_c, celsius) is some(columns)
      and across_sheet(grid, sheets.below, low, columns) is some(a)
      and across_sheet(grid, sheets.above, low, columns) is some(b)
      and across_sheet(grid, sheets.below, high, columns) is some(c)
      and across_sheet(grid, sheets.above, high, columns) is some(d) {
    // It holds on both sheets, and so between them.
    higher_on_sheet(grid, sheets.below, low, high, columns)
    higher_on_sheet(grid, sheets.above, low, high, columns)
    line_keeps_order(sheets, a, b, low.width, c, d, high.width)
    mul_monotonic(
      sheets.line(a, b) * high.width,
      sheets.line(c, d) * low.width,
      sheets.width * columns.width,
    )
  }
}

proof fn higher_on_sheet(
  grid: DistanceTable,
  sheet: Int,
  low: Neighbors,
  high: Neighbors,
  columns: Neighbors,
) {
  require is_no_later(low, high), 0 <= columns.offset < columns.width

  claim if across_sheet(grid, sheet, low, columns) is some(less)
      and across_sheet(grid, sheet, high, columns) is some(more) {
    less * high.width <= more * low.width
  }

  if along_row(grid, sheet, low.below, columns) is some(a)
      and along_row(grid, sheet, low.above, columns) is some(b)
      and along_row(grid, sheet, high.below, columns) is some(c)
      and along_row(grid, sheet, high.above, columns) is some(d) {
    higher_row(grid, sheet, low.below, low.above, columns)
    higher_row(grid, sheet, high.below, high.above, columns)
    if low.above <= high.below {
      higher_row(grid, sheet, low.above, high.below, columns)
      later_line_is_higher(low, a, b, high, c, d)
    }
  }
}

proof fn higher_row(grid: DistanceTable, sheet: Int, lower: Int, higher: Int, columns: Neighbors) {
  require lower <= higher, 0 <= columns.offset < columns.width

  claim if along_row(grid, sheet, lower, columns) is some(less)
      and along_row(grid, sheet, higher, columns) is some(more) {
    less <= more
  }

  higher_cell(grid, sheet, lower, higher, columns.below)
  higher_cell(grid, sheet, lower, higher, columns.above)
}

proof fn higher_cell(grid: DistanceTable, sheet: Int, lower: Int, higher: Int, column: Int) {
  require lower <= higher

  claim if cell(grid, sheet, lower, column) is some(less)
      and cell(grid, sheet, higher, column) is some(more) {
    less <= more
  }
}

// Two places on one axis, of which the first isn't past the second.
spec fn is_no_later(first: Neighbors, later: Neighbors) -> Bool {
  first.below <= first.above
    and later.below <= later.above
    and 0 <= first.offset < first.width
    and 0 <= later.offset < later.width
    and (first.above <= later.below
      or (first == Neighbors { ..later, offset: first.offset } and first.offset <= later.offset))
}

// If a / m <= c / n and b / m <= d / n, the same goes for any place between them.
proof fn line_keeps_order(near: Neighbors, a: Int, b: Int, m: Int, c: Int, d: Int, n: Int) {
  require 0 <= near.offset < near.width, a * n <= c * m, b * n <= d * m

  claim near.line(a, b) * n <= near.line(c, d) * m
}

proof fn product_keeps_order(a: Ratio, more_a: Ratio, b: Ratio, more_b: Ratio) {
  require are_in_order(a, more_a), are_in_order(b, more_b)

  claim are_in_order(a.times(b), more_a.times(more_b))
}

proof fn rounding_keeps_order(less: Ratio, more: Ratio) {
  require are_in_order(less, more)

  claim every shorter: Int, longer: Int {
    if less.rounds_up_to(shorter) and more.rounds_up_to(longer) { shorter <= longer }
  }
}
