// What a table says at any value, stated for the proofs. None of this is run, and it calls none of
// the code that it judges.
import ./tables { DistanceTable, Meters, Point }

// A fraction, which is never rounded.
pub spec data Ratio { top: Int, bottom: Int }

pub spec fn Ratio.times(self, other: Ratio) -> Ratio {
  Ratio { top: @top * other.top, bottom: @bottom * other.bottom }
}

pub spec fn Ratio.is_at_most(self, whole: Int) -> Bool { @top <= whole * @bottom }

pub spec fn Ratio.rounds_up_to(self, whole: Int) -> Bool {
  @is_at_most(whole) and not @is_at_most(whole - 1)
}

pub spec fn rises(points: [Int]) -> Bool {
  every j in 0..points.size {
    every i in 0..j { points[i] < points[j] }
  }
}

pub spec fn is_on_axis(points: [Int], value: Int) -> Bool {
  points.size > 0 and points[0] <= value <= points[points.size - 1]
}

// The indexes of the nearest points on each side of a value, which is `offset / width` of the way
// from one to the other. A value that's exactly on a point has that point on both sides.
pub spec data Neighbors { below: Int, above: Int, offset: Int, width: Int }

pub spec fn neighbors(points: [Int], value: Int) -> Neighbors? {
  opaque

  claim (result is not none) == is_on_axis(points, value)
  claim if result is some(near) {
    0 <= near.below <= near.above < points.size and 0 <= near.offset < near.width
  }

  if not is_on_axis(points, value) { return none }
  above = try points.find_where(point => point >= value)
  if points[above] == value {
    return Neighbors { below: above, above, offset: 0, width: 1 }
  }

  below = above - 1
  Neighbors { below, above, offset: value - points[below], width: points[above] - points[below] }
}

// The straight line from one neighbor's figure to the other's, times the width.
pub spec fn Neighbors.line(self, from: Int, to: Int) -> Int {
  from * @width + (to - from) * @offset
}

pub spec fn factor(correction: [Point], tenths: Int) -> Ratio? {
  opaque

  near = try neighbors(correction.map(point => point.at.units), tenths)
  top = near.line(correction[near.below].factor.units, correction[near.above].factor.units)
  Ratio { top, bottom: 100 * near.width }
}

pub spec fn cell_on(sheet: [List<Meters?>], row: Int, column: Int) -> Meters? {
  try (try sheet.get(row)).get(column)
}

pub spec fn cell(grid: DistanceTable, sheet: Int, row: Int, column: Int) -> Meters? {
  cell_on(try grid.distances_m.get(sheet), row, column)
}

pub spec fn along_row(grid: DistanceTable, sheet: Int, row: Int, columns: Neighbors) -> Int? {
  columns.line(try cell(grid, sheet, row, columns.below), try cell(grid, sheet, row, columns.above))
}

pub spec fn across_sheet(
  grid: DistanceTable,
  sheet: Int,
  rows: Neighbors,
  columns: Neighbors,
) -> Int? {
  rows.line(
    try along_row(grid, sheet, rows.below, columns),
    try along_row(grid, sheet, rows.above, columns),
  )
}

// It's none beyond any edge, and wherever a neighboring cell is blank.
pub spec fn distance(
  grid: DistanceTable,
  weight_kg: Int,
  altitude_ft: Int,
  celsius: Int,
) -> Ratio? {
  opaque

  sheets = try neighbors(grid.weights_kg, weight_kg)
  rows = try neighbors(grid.pressure_altitudes_ft, altitude_ft)
  columns = try neighbors(grid.temperatures_c, celsius)
  lighter = try across_sheet(grid, sheets.below, rows, columns)
  heavier = try across_sheet(grid, sheets.above, rows, columns)
  Ratio { top: sheets.line(lighter, heavier), bottom: sheets.width * rows.width * columns.width }
}
