// What must never be read from a table, said of its cells alone, without any formula.
import ./interpolation { Neighbors, cell, neighbors, rises }
import ./lemmas/table_bounds {
  cells_around_are_between, distance_is_between, factor_is_between, factors_around_are_between,
  is_beside, only_neighbors_are_beside,
}
import ./plan { Performance }
import ./tables { Correction, DistanceTable, Tenths, factor_at, never_falls, never_rises }

// A manual leaves a cell blank where the aircraft can't be flown, so it's never skipped over.
pub proof fn never_beside_a_blank(grid: DistanceTable, kg: Int, feet: Int, celsius: Int) {
  claim if grid.distance(kg, feet, celsius) returns _ {
    every sheet: Int, row: Int, column: Int {
      if is_beside(grid.weights_kg, sheet, kg)
          and is_beside(grid.pressure_altitudes_ft, row, feet)
          and is_beside(grid.temperatures_c, column, celsius) {
        cell(grid, sheet, row, column) is not none
      }
    }
  }

  only_neighbors_are_beside(grid.weights_kg, kg)
  only_neighbors_are_beside(grid.pressure_altitudes_ft, feet)
  only_neighbors_are_beside(grid.temperatures_c, celsius)
}

// A distance is never below all the cells around it, or above them all. So at one of the table's
// own points, it's the figure that the manual prints.
pub proof fn never_beyond_its_cells(
  grid: DistanceTable,
  kg: Int,
  feet: Int,
  celsius: Int,
  least: Int,
  most: Int,
) {
  require cells_around_are_between(grid, kg, feet, celsius, least, most)

  claim if grid.distance(kg, feet, celsius) returns found {
    least * found.denominator <= found.numerator <= most * found.denominator
  }

  distance_is_between(grid, kg, feet, celsius, least, most)
}

// The same goes for a slope's or a wind's factor.
pub proof fn never_beyond_its_factors(correction: Correction, at: Tenths, least: Int, most: Int) {
  require factors_around_are_between(correction, at.units, least, most)

  claim if factor_at(correction, at) returns some(found) {
    least * found.denominator <= 100 * found.numerator <= most * found.denominator
  }

  factor_is_between(correction, at.units, least, most)
}

// A gust and rounding each take the least headwind. That's only safe if less headwind, or more
// tailwind, never earns a smaller factor.
pub proof fn never_helped_by_a_worse_wind(performance: Performance, worse: Tenths, better: Tenths) {
  require worse <= better

  claim if factor_at(performance.wind_factors, worse) returns some(longer)
      and factor_at(performance.wind_factors, better) returns some(shorter) {
    shorter.numerator * longer.denominator <= longer.numerator * shorter.denominator
  }

  factor_falls(performance.wind_factors, worse.units, better.units)
}

// The rest are lemmas.

pub proof fn factor_falls(correction: Correction, smaller: Int, larger: Int) {
  require never_rises(correction), smaller <= larger

  claim if interpolation.factor(correction, smaller) is some(first)
      and interpolation.factor(correction, larger) is some(later) {
    later.top * first.bottom <= first.top * later.bottom
  }

  points = correction.map(point => point.at.units)
  if neighbors(points, smaller) is some(first) and neighbors(points, larger) is some(later) {
    neighbors_are_in_order(points, smaller, larger)
    (a, b) = (correction[first.below].factor.units, correction[first.above].factor.units)
    (c, d) = (correction[later.below].factor.units, correction[later.above].factor.units)

    // Turned upside down, the factors rise.
    if first.above <= later.below { later_line_is_higher(first, -a, -b, later, -c, -d) }
    prove later.line(c, d) * first.width <= first.line(a, b) * later.width
  }
}

pub proof fn factor_rises(correction: Correction, smaller: Int, larger: Int) {
  require never_falls(correction), smaller <= larger

  claim if interpolation.factor(correction, smaller) is some(first)
      and interpolation.factor(correction, larger) is some(later) {
    first.top * later.bottom <= later.top * first.bottom
  }

  points = correction.map(point => point.at.units)
  if neighbors(points, smaller) is some(first) and neighbors(points, larger) is some(later) {
    neighbors_are_in_order(points, smaller, larger)
    (a, b) = (correction[first.below].factor.units, correction[first.above].factor.units)
    (c, d) = (correction[later.below].factor.units, correction[later.above].factor.units)
    if first.above <= later.below { later_line_is_higher(first, a, b, later, c, d) }
    prove first.line(a, b) * later.width <= later.line(c, d) * first.width
  }
}

pub proof fn neighbors_are_in_order(points: [Int], smaller: Int, larger: Int) {
  require rises(points), smaller <= larger

  claim if neighbors(points, smaller) is some(less) and neighbors(points, larger) is some(more) {
    less.above <= more.below
      or (less == Neighbors { ..more, offset: less.offset } and less.offset <= more.offset)
  }
}

pub proof fn later_line_is_higher(
  first: Neighbors,
  a: Int,
  b: Int,
  later: Neighbors,
  c: Int,
  d: Int,
) {
  require a <= b <= c <= d, 0 <= first.offset < first.width, 0 <= later.offset < later.width

  claim first.line(a, b) * later.width <= later.line(c, d) * first.width
}
