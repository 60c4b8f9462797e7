// Figures that are in order along a table's axis stay in order when they're interpolated. A table
// that runs backward is refused, so its own figures always are.
import ../interpolation { Neighbors, across_sheet, along_row, cell, neighbors, rises }
import ../tables { Correction, DistanceTable, never_falls, never_rises }

pub proof fn factor_falls(correction: Correction, smaller: Int, larger: Int) {
  require never_rises(correction), smaller <= larger

  claim if interpolation.factor(correction, smaller) is some(first)
      and interpolation.factor(correction, larger) is some(later) {
    later.top * first.bottom <= first.top * later.bottom
  }

  points = correction.map(point => point.at.units)
  if neighbors(points, smaller) is some(first) and neighbors(points, larger) is some(later) {
    neighbors_are_in_order(points, smaller, larger)
    (a, b) = (correction[first.below].factor.units, correction[first.above].factor.units)
    (c, d) = (correction[later.below].factor.units, correction[later.above].factor.units)

    // Turned upside down, the factors rise.
    if first.above <= later.below { later_line_is_higher(first, -a, -b, later, -c, -d) }
    prove later.line(c, d) * first.width <= first.line(a, b) * later.width
  }
}

pub proof fn factor_rises(correction: Correction, smaller: Int, larger: Int) {
  require never_falls(correction), smaller <= larger

  claim if interpolation.factor(correction, smaller) is some(first)
      and interpolation.factor(correction, larger) is some(later) {
    first.top * later.bottom <= later.top * first.bottom
  }

  points = correction.map(point => point.at.units)
  if neighbors(points, smaller) is some(first) and neighbors(points, larger) is some(later) {
    neighbors_are_in_order(points, smaller, larger)
    (a, b) = (correction[first.below].factor.units, correction[first.above].factor.units)
    (c, d) = (correction[later.below].factor.units, correction[later.above].factor.units)
    if first.above <= later.below { later_line_is_higher(first, a, b, later, c, d) }
    prove first.line(a, b) * later.width <= later.line(c, d) * first.width
  }
}

// A distance grows with the weight.

pub proof fn heavier_is_longer(
  grid: DistanceTable,
  less_kg: Int,
  more_kg: Int,
  feet: Int,
  celsius: Int,
) {
  require less_kg <= more_kg

  claim if interpolation.distance(grid, less_kg, feet, celsius) is some(less)
      and interpolation.distance(grid, more_kg, feet, celsius) is some(more) {
    less.bottom > 0 and more.bottom > 0 and less.top * more.bottom <= more.top * less.bottom
  }

  if neighbors(grid.weights_kg, less_kg) is some(less)
      and neighbors(grid.weights_kg, more_kg) is some(more)
      and neighbors(grid.pressure_altitudes_ft, feet) is some(rows)
      and neighbors(grid.temperatures_c, celsius) is some(columns)
      and across_sheet(grid, less.below, rows, columns) is some(a)
      and across_sheet(grid, less.above, rows, columns) is some(b)
      and across_sheet(grid, more.below, rows, columns) is some(c)
      and across_sheet(grid, more.above, rows, columns) is some(d) {
    neighbors_are_in_order(grid.weights_kg, less_kg, more_kg)
    heavier_on_sheet(grid, less.below, less.above, rows, columns)
    heavier_on_sheet(grid, more.below, more.above, rows, columns)
    if less.above <= more.below {
      heavier_on_sheet(grid, less.above, more.below, rows, columns)
      later_line_is_higher(less, a, b, more, c, d)
    }

    mul_monotonic(
      less.line(a, b) * more.width,
      more.line(c, d) * less.width,
      rows.width * columns.width,
    )
  }
}

proof fn heavier_on_sheet(
  grid: DistanceTable,
  lighter: Int,
  heavier: Int,
  rows: Neighbors,
  columns: Neighbors,
) {
  require lighter <= heavier, 0 <= rows.offset < rows.width, 0 <= columns.offset < columns.width

  claim if across_sheet(grid, lighter, rows, columns) is some(less)
      and across_sheet(grid, heavier, rows, columns) is some(more) {
    less <= more
  }

  heavier_row(grid, lighter, heavier, rows.below, columns)
  heavier_row(grid, lighter, heavier, rows.above, columns)
}

proof fn heavier_row(
  grid: DistanceTable,
  lighter: Int,
  heavier: Int,
  row: Int,
  columns: Neighbors,
) {
  require lighter <= heavier, 0 <= columns.offset < columns.width

  claim if along_row(grid, lighter, row, columns) is some(less)
      and along_row(grid, heavier, row, columns) is some(more) {
    less <= more
  }

  heavier_cell(grid, lighter, heavier, row, columns.below)
  heavier_cell(grid, lighter, heavier, row, columns.above)
}

proof fn heavier_cell(grid: DistanceTable, lighter: Int, heavier: Int, row: Int, column: Int) {
  require lighter <= heavier

  claim if cell(grid, lighter, row, column) is some(less)
      and cell(grid, heavier, row, column) is some(more) {
    less <= more
  }
}

// It grows with the pressure altitude.

pub proof fn higher_is_longer(
  grid: DistanceTable,
  kg: Int,
  low_ft: Int,
  high_ft: Int,
  celsius: Int,
) {
  require low_ft <= high_ft

  claim if interpolation.distance(grid, kg, low_ft, celsius) is some(less)
      and interpolation.distance(grid, kg, high_ft, celsius) is some(more) {
    less.top * more.bottom <= more.top * less.bottom
  }

  if neighbors(grid.weights_kg, kg) is some(sheets)
      and neighbors(grid.pressure_altitudes_ft, low_ft) is some(low)
      and neighbors(grid.pressure_altitudes_ft, high_ft) is some(high)
      and neighbors(grid.temperatures_c, celsius) is some(columns)
      and across_sheet(grid, sheets.below, low, columns) is some(a)
      and across_sheet(grid, sheets.above, low, columns) is some(b)
      and across_sheet(grid, sheets.below, high, columns) is some(c)
      and across_sheet(grid, sheets.above, high, columns) is some(d) {
    // It holds on both sheets, and so between them.
    higher_on_sheet(grid, sheets.below, low, high, columns)
    higher_on_sheet(grid, sheets.above, low, high, columns)
    line_keeps_order(sheets, a, b, low.width, c, d, high.width)
    mul_monotonic(
      sheets.line(a, b) * high.width,
      sheets.line(c, d) * low.width,
      sheets.width * columns.width,
    )
  }
}

proof fn higher_on_sheet(
  grid: DistanceTable,
  sheet: Int,
  low: Neighbors,
  high: Neighbors,
  columns: Neighbors,
) {
  require is_no_later(low, high), 0 <= columns.offset < columns.width

  claim if across_sheet(grid, sheet, low, columns) is some(less)
      and across_sheet(grid, sheet, high, columns) is some(more) {
    less * high.width <= more * low.width
  }

  if along_row(grid, sheet, low.below, columns) is some(a)
      and along_row(grid, sheet, low.above, columns) is some(b)
      and along_row(grid, sheet, high.below, columns) is some(c)
      and along_row(grid, sheet, high.above, columns) is some(d) {
    higher_row(grid, sheet, low.below, low.above, columns)
    higher_row(grid, sheet, high.below, high.above, columns)
    if low.above <= high.below {
      higher_row(grid, sheet, low.above, high.below, columns)
      later_line_is_higher(low, a, b, high, c, d)
    }
  }
}

proof fn higher_row(grid: DistanceTable, sheet: Int, lower: Int, higher: Int, columns: Neighbors) {
  require lower <= higher, 0 <= columns.offset < columns.width

  claim if along_row(grid, sheet, lower, columns) is some(less)
      and along_row(grid, sheet, higher, columns) is some(more) {
    less <= more
  }

  higher_cell(grid, sheet, lower, higher, columns.below)
  higher_cell(grid, sheet, lower, higher, columns.above)
}

proof fn higher_cell(grid: DistanceTable, sheet: Int, lower: Int, higher: Int, column: Int) {
  require lower <= higher

  claim if cell(grid, sheet, lower, column) is some(less)
      and cell(grid, sheet, higher, column) is some(more) {
    less <= more
  }
}

// It grows with the temperature.

pub proof fn hotter_is_longer(grid: DistanceTable, kg: Int, feet: Int, cool_c: Int, hot_c: Int) {
  require cool_c <= hot_c

  claim if interpolation.distance(grid, kg, feet, cool_c) is some(less)
      and interpolation.distance(grid, kg, feet, hot_c) is some(more) {
    less.top * more.bottom <= more.top * less.bottom
  }

  if neighbors(grid.weights_kg, kg) is some(sheets)
      and neighbors(grid.pressure_altitudes_ft, feet) is some(rows)
      and neighbors(grid.temperatures_c, cool_c) is some(cool)
      and neighbors(grid.temperatures_c, hot_c) is some(hot)
      and across_sheet(grid, sheets.below, rows, cool) is some(a)
      and across_sheet(grid, sheets.above, rows, cool) is some(b)
      and across_sheet(grid, sheets.below, rows, hot) is some(c)
      and across_sheet(grid, sheets.above, rows, hot) is some(d) {
    // It holds on both sheets, and so between them.
    hotter_on_sheet(grid, sheets.below, rows, cool, hot)
    hotter_on_sheet(grid, sheets.above, rows, cool, hot)
    line_keeps_order(sheets, a, b, cool.width, c, d, hot.width)
    mul_monotonic(
      sheets.line(a, b) * hot.width,
      sheets.line(c, d) * cool.width,
      sheets.width * rows.width,
    )
  }
}

proof fn hotter_on_sheet(
  grid: DistanceTable,
  sheet: Int,
  rows: Neighbors,
  cool: Neighbors,
  hot: Neighbors,
) {
  require 0 <= rows.offset < rows.width, is_no_later(cool, hot)

  claim if across_sheet(grid, sheet, rows, cool) is some(less)
      and across_sheet(grid, sheet, rows, hot) is some(more) {
    less * hot.width <= more * cool.width
  }

  if along_row(grid, sheet, rows.below, cool) is some(a)
      and along_row(grid, sheet, rows.above, cool) is some(b)
      and along_row(grid, sheet, rows.below, hot) is some(c)
      and along_row(grid, sheet, rows.above, hot) is some(d) {
    // It holds on both rows, and so between them.
    hotter_on_row(grid, sheet, rows.below, cool, hot)
    hotter_on_row(grid, sheet, rows.above, cool, hot)
    line_keeps_order(rows, a, b, cool.width, c, d, hot.width)
  }
}

proof fn hotter_on_row(grid: DistanceTable, sheet: Int, row: Int, cool: Neighbors, hot: Neighbors) {
  require is_no_later(cool, hot)

  claim if along_row(grid, sheet, row, cool) is some(less)
      and along_row(grid, sheet, row, hot) is some(more) {
    less * hot.width <= more * cool.width
  }

  if cell(grid, sheet, row, cool.below) is some(a)
      and cell(grid, sheet, row, cool.above) is some(b)
      and cell(grid, sheet, row, hot.below) is some(c)
      and cell(grid, sheet, row, hot.above) is some(d) {
    hotter_cell(grid, sheet, row, cool.below, cool.above)  // The cooler pair is in order.
    hotter_cell(grid, sheet, row, hot.below, hot.above)    // So is the hotter pair.
    if cool.above <= hot.below {
      // So are all four cells, whatever blanks lie between the two pairs.
      hotter_cell(grid, sheet, row, cool.above, hot.below)
      later_line_is_higher(cool, a, b, hot, c, d)
    }
  }
}

proof fn hotter_cell(grid: DistanceTable, sheet: Int, row: Int, cooler: Int, hotter: Int) {
  require cooler <= hotter

  claim if cell(grid, sheet, row, cooler) is some(less)
      and cell(grid, sheet, row, hotter) is some(more) {
    less <= more
  }
}

// The rest hold of any axis.

// Two places on one axis, of which the first isn't past the second.
spec fn is_no_later(first: Neighbors, later: Neighbors) -> Bool {
  first.below <= first.above
    and later.below <= later.above
    and 0 <= first.offset < first.width
    and 0 <= later.offset < later.width
    and (first.above <= later.below
      or (first == Neighbors { ..later, offset: first.offset } and first.offset <= later.offset))
}

// If a / m <= c / n and b / m <= d / n, the same goes for any place between them.
proof fn line_keeps_order(near: Neighbors, a: Int, b: Int, m: Int, c: Int, d: Int, n: Int) {
  require 0 <= near.offset < near.width, a * n <= c * m, b * n <= d * m

  claim near.line(a, b) * n <= near.line(c, d) * m
}

proof fn neighbors_are_in_order(points: [Int], smaller: Int, larger: Int) {
  require rises(points), smaller <= larger

  claim if neighbors(points, smaller) is some(less) and neighbors(points, larger) is some(more) {
    less.above <= more.below
      or (less == Neighbors { ..more, offset: less.offset } and less.offset <= more.offset)
  }
}

proof fn later_line_is_higher(first: Neighbors, a: Int, b: Int, later: Neighbors, c: Int, d: Int) {
  require a <= b <= c <= d, 0 <= first.offset < first.width, 0 <= later.offset < later.width

  claim first.line(a, b) * later.width <= later.line(c, d) * first.width
}
