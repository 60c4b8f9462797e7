// No figure is read from a table that its cells don't support. This is said without any formula.
import ../interpolation { cell }
import ../lemmas/table_bounds {
  cells_around_are_between, distance_is_between, factor_is_between, factors_around_are_between,
  is_beside, only_neighbors_are_beside,
}
import ../tables { Correction, DistanceTable, Tenths, factor_at }

// A manual leaves a cell blank where the aircraft can't be flown, so it's never skipped over.
pub proof fn never_beside_a_blank(grid: DistanceTable, kg: Int, feet: Int, celsius: Int) {
  claim if grid.distance(kg, feet, celsius) returns _ {
    every sheet: Int, row: Int, column: Int {
      if is_beside(grid.weights_kg, sheet, kg)
          and is_beside(grid.pressure_altitudes_ft, row, feet)
          and is_beside(grid.temperatures_c, column, celsius) {
        cell(grid, sheet, row, column) is not none
      }
    }
  }

  only_neighbors_are_beside(grid.weights_kg, kg)
  only_neighbors_are_beside(grid.pressure_altitudes_ft, feet)
  only_neighbors_are_beside(grid.temperatures_c, celsius)
}

// A distance is never below all the cells around it, or above them all. So at one of the table's
// own points, it's the figure that the manual prints.
pub proof fn never_beyond_its_cells(
  grid: DistanceTable,
  kg: Int,
  feet: Int,
  celsius: Int,
  least: Int,
  most: Int,
) {
  require cells_around_are_between(grid, kg, feet, celsius, least, most)

  claim if grid.distance(kg, feet, celsius) returns found {
    least * found.denominator <= found.numerator <= most * found.denominator
  }

  distance_is_between(grid, kg, feet, celsius, least, most)
}

// The same goes for a slope's or a wind's factor.
pub proof fn never_beyond_its_factors(correction: Correction, at: Tenths, least: Int, most: Int) {
  require factors_around_are_between(correction, at.units, least, most)

  claim if factor_at(correction, at) returns some(found) {
    least * found.denominator <= 100 * found.numerator <= most * found.denominator
  }

  factor_is_between(correction, at.units, least, most)
}
