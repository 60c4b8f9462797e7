// An interpolated figure lies between the table's own figures around it.
import ../interpolation { Neighbors, across_sheet, along_row, cell, neighbors, rises }
import ../tables { Correction, DistanceTable, Point }

// No other point lies on the way from the one at `index` to the value.
pub spec fn is_beside(points: [Int], index: Int, value: Int) -> Bool {
  opaque

  0 <= index < points.size and every other in points {
    not (points[index] < other <= value or value <= other < points[index])
  }
}

pub spec fn cells_around_are_between(
  grid: DistanceTable,
  kg: Int,
  feet: Int,
  celsius: Int,
  least: Int,
  most: Int,
) -> Bool {
  every sheet: Int, row: Int, column: Int {
    if is_beside(grid.weights_kg, sheet, kg)
        and is_beside(grid.pressure_altitudes_ft, row, feet)
        and is_beside(grid.temperatures_c, column, celsius)
        and cell(grid, sheet, row, column) is some(meters) {
      least <= meters <= most
    }
  }
}

// The bounds are in hundredths.
pub spec fn factors_around_are_between(
  correction: [Point],
  tenths: Int,
  least: Int,
  most: Int,
) -> Bool {
  every index, point in correction {
    if is_beside(correction.map(each => each.at.units), index, tenths) {
      least <= point.factor.units <= most
    }
  }
}

pub proof fn distance_is_between(
  grid: DistanceTable,
  kg: Int,
  feet: Int,
  celsius: Int,
  least: Int,
  most: Int,
) {
  require cells_around_are_between(grid, kg, feet, celsius, least, most)

  claim if interpolation.distance(grid, kg, feet, celsius) is some(exact) {
    exact.bottom > 0 and least * exact.bottom <= exact.top <= most * exact.bottom
  }

  only_neighbors_are_beside(grid.weights_kg, kg)
  only_neighbors_are_beside(grid.pressure_altitudes_ft, feet)
  only_neighbors_are_beside(grid.temperatures_c, celsius)
  if neighbors(grid.weights_kg, kg) is some(sheets)
      and neighbors(grid.pressure_altitudes_ft, feet) is some(rows)
      and neighbors(grid.temperatures_c, celsius) is some(columns)
      and across_sheet(grid, sheets.below, rows, columns) is some(lighter)
      and across_sheet(grid, sheets.above, rows, columns) is some(heavier) {
    sheet_is_between(grid, sheets.below, rows, columns, least, most)
    sheet_is_between(grid, sheets.above, rows, columns, least, most)
    area = rows.width * columns.width
    line_is_between(sheets, lighter, heavier, least * area, most * area)
  }
}

pub proof fn factor_is_between(correction: Correction, tenths: Int, least: Int, most: Int) {
  require factors_around_are_between(correction, tenths, least, most)

  claim if interpolation.factor(correction, tenths) is some(exact) {
    exact.bottom > 0 and least * exact.bottom <= 100 * exact.top <= most * exact.bottom
  }
}

pub proof fn only_neighbors_are_beside(points: [Int], value: Int) {
  require rises(points)

  claim if neighbors(points, value) is some(near) {
    is_beside(points, near.below, value) and is_beside(points, near.above, value)
  }

  claim if neighbors(points, value) is some(near) {
    every index: Int {
      if is_beside(points, index, value) { index == near.below or index == near.above }
    }
  }
}

proof fn sheet_is_between(
  grid: DistanceTable,
  sheet: Int,
  rows: Neighbors,
  columns: Neighbors,
  least: Int,
  most: Int,
) {
  require 0 <= rows.offset < rows.width, 0 <= columns.offset < columns.width
  require row_is_within(grid, sheet, rows.below, columns, least, most)
  require row_is_within(grid, sheet, rows.above, columns, least, most)

  claim if across_sheet(grid, sheet, rows, columns) is some(top) {
    least * (rows.width * columns.width) <= top <= most * (rows.width * columns.width)
  }

  row_is_between(grid, sheet, rows.below, columns, least, most)
  row_is_between(grid, sheet, rows.above, columns, least, most)
}

spec fn row_is_within(
  grid: DistanceTable,
  sheet: Int,
  row: Int,
  columns: Neighbors,
  least: Int,
  most: Int,
) -> Bool {
  (if cell(grid, sheet, row, columns.below) is some(meters) {
    least <= meters <= most
  } else {
    true
  })
    and (if cell(grid, sheet, row, columns.above) is some(meters) {
      least <= meters <= most
    } else {
      true
    })
}

proof fn row_is_between(
  grid: DistanceTable,
  sheet: Int,
  row: Int,
  columns: Neighbors,
  least: Int,
  most: Int,
) {
  require 0 <= columns.offset < columns.width, row_is_within(grid, sheet, row, columns, least, most)

  claim if along_row(grid, sheet, row, columns) is some(top) {
    least * columns.width <= top <= most * columns.width
  }
}

proof fn line_is_between(near: Neighbors, from: Int, to: Int, least: Int, most: Int) {
  require 0 <= near.offset < near.width, least <= from <= most, least <= to <= most

  claim least * near.width <= near.line(from, to) <= most * near.width
}
