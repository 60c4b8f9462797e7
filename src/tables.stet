// Performance tables, and linear interpolation inside them.
//
// Every result is an exact fraction, so that a distance is rounded only once, at the very end. The
// ranges below are far wider than any airstrip needs, and keep that arithmetic from overflowing.

import json { Json }
import ./interpolation { Neighbors, Ratio, is_on_axis, neighbors, rises }
import ./reasons

pub type Kilograms = Int where 0 <= it <= 100_000
pub type Meters = Int where 1 <= it <= 10_000
pub type Altitude = Int where -2_000 <= it <= 20_000  // in feet
pub type Celsius = Int where -60 <= it <= 60
pub type Tenths = Decimal(1)
pub type Hundredths = Decimal(2)
pub type Factor = Hundredths where 0.01 <= it <= 10

pub data Fraction { numerator: Int, denominator: Int } where numerator >= 0, denominator >= 1

pub spec fn Fraction.ratio(self) -> Ratio { Ratio { top: @numerator, bottom: @denominator } }

pub spec fn Fraction.is_at_most(self, whole: Int) -> Bool { @ratio().is_at_most(whole) }

// Returns the product, rounded up to a whole number.
pub fn Fraction.times_rounded_up(self, other: Fraction) -> Int {
  proved require @is_at_most(10_000), other.is_at_most(10_000)
  claim (result - 1) * (@denominator * other.denominator) < @numerator * other.numerator
  claim @numerator * other.numerator <= result * (@denominator * other.denominator)

  numerator = i128(@numerator) * other.numerator
  denominator = i128(@denominator) * other.denominator
  Int((numerator + denominator - 1) / denominator)
}

// Where a value lies on an axis: between the points at two indexes, each of which has a share in
// the result. A value that's exactly on a point has that point at both ends.
data Bracket { low: Size, high: Size, low_share: Size, high_share: Size } where low_share >= 1

spec fn Bracket.neighbors(self) -> Neighbors {
  Neighbors { below: @low, above: @high, offset: @high_share, width: @low_share + @high_share }
}

fn Bracket.span(self) -> Int { @low_share + @high_share }

// Returns the value between `low` and `high`, times the span.
fn Bracket.blend(self, low: Int, high: Int) -> Int {
  claim result == @neighbors().line(low, high)

  low * @low_share + high * @high_share
}

fn is_rising(points: [Int]) -> Bool {
  claim result == (points.size > 0 and rises(points))

  not points.is_empty() and every i in 1..points.size { points[i - 1] < points[i] }
}

// Returns none if the value is beyond either end of the axis.
fn locate(points: [Int], value: Int) -> Bracket? {
  proved require rises(points), every point in points { -100_000 <= point <= 100_000 }
  claim (result is not none) == is_on_axis(points, value)
  claim if result is some(bracket) { neighbors(points, value) == bracket.neighbors() }

  // The two points are neighbors, and their shares blend them into the value itself.
  claim if result is some(bracket) {
    bracket.low <= bracket.high <= bracket.low + 1
      and bracket.high < points.size
      and points[bracket.low] * bracket.low_share + points[bracket.high] * bracket.high_share
        == value * (bracket.low_share + bracket.high_share)
      and bracket.low_share + bracket.high_share
        == max(points[bracket.high] - points[bracket.low], 1)
  }

  first = try points.first()
  var low = 0, high = points.size - 1
  if value < first or value > points[high] { return none }

  while high - low > 1 {
    // The value stays between the two points as they close in.
    invariant 0 <= low <= high < points.size and points[low] <= value <= points[high]

    middle = (low + high) / 2
    if points[middle] <= value { low = middle } else { high = middle }
  }

  if value == points[low] {
    return Bracket { low, high: low, low_share: 1, high_share: 0 }
  }

  if value == points[high] {
    return Bracket { low: high, high, low_share: 1, high_share: 0 }
  }

  Bracket { low, high, low_share: points[high] - value, high_share: value - points[low] }
}

// One row of a correction: at this slope or wind, the distance is multiplied by the factor.
pub data Point { at: Tenths, factor: Factor } where -100 <= at <= 100, "must be at -100 to 100"

pub type Correction = List<Point>
  where is_rising(it.map(point => point.at.units)), "needs one or more points, in rising order"

pub fn never_rises(correction: [Point]) -> Bool {
  claim result == every j in 0..correction.size {
    every i in 0..j { correction[i].factor >= correction[j].factor }
  }

  every i in 1..correction.size { correction[i - 1].factor >= correction[i].factor }
}

pub fn never_falls(correction: [Point]) -> Bool {
  claim result == every j in 0..correction.size {
    every i in 0..j { correction[i].factor <= correction[j].factor }
  }

  every i in 1..correction.size { correction[i - 1].factor <= correction[i].factor }
}

pub spec fn is_in_correction(correction: [Point], tenths: Int) -> Bool {
  correction.size > 0
    and correction[0].at.units <= tenths <= correction[correction.size - 1].at.units
}

pub spec fn is_above_correction(correction: [Point], tenths: Int) -> Bool {
  correction.last() is some(last) and tenths > last.at.units
}

// Returns none if `at` is beyond the correction's points.
pub fn factor_at(correction: Correction, at: Tenths) -> Fraction? {
  claim (result is not none) == is_in_correction(correction, at.units)
  claim result?.ratio() == interpolation.factor(correction, at.units)
  claim if result is some(factor) { factor.is_at_most(10) and factor.denominator <= 200_000 }

  bracket = try locate(correction.map(point => point.at.units), at.units)
  low = correction[bracket.low].factor
  high = correction[bracket.high].factor
  Fraction { numerator: bracket.blend(low.units, high.units), denominator: 100 * bracket.span() }
}

// The distance that's needed on a level, dry strip in still air.
pub data DistanceTable is Json {
  weights_kg: List<Kilograms>,
  pressure_altitudes_ft: List<Altitude>,
  temperatures_c: List<Celsius>,
  // By weight, then altitude, then temperature. A cell that the manual leaves blank is none.
  distances_m: List<List<List<Meters?>>>,
}
  where is_rising(weights_kg), "weights_kg needs one or more values, in rising order",
    is_rising(pressure_altitudes_ft),
    "pressure_altitudes_ft needs one or more values, in rising order",
    is_rising(temperatures_c), "temperatures_c needs one or more values, in rising order",
    has_shape(distances_m, weights_kg.size, pressure_altitudes_ft.size, temperatures_c.size),
    "distances_m needs a cell for each weight, pressure altitude and temperature",
    // Each of these would be a slip in copying the table, and could make a heavy load look safe.
    grows_with_weight(distances_m, pressure_altitudes_ft.size, temperatures_c.size),
    "distances_m can't get shorter as the weight rises",
    grows_with_altitude(distances_m, temperatures_c.size),
    "distances_m can't get shorter as the pressure altitude rises",
    grows_with_temperature(distances_m), "distances_m can't get shorter as the temperature rises"

fn has_shape(cells: [List<List<Meters?>>], sheets: Int, rows: Int, columns: Int) -> Bool {
  cells.size == sheets
    and cells.all(sheet => sheet.size == rows and sheet.all(row => row.size == columns))
}

fn grows_with_weight(cells: [List<List<Meters?>>], rows: Int, columns: Int) -> Bool {
  every row in 0..rows {
    every column in 0..columns {
      never_shortens(cells.map(sheet => try (try sheet.get(row)).get(column)))
    }
  }
}

fn grows_with_altitude(cells: [List<List<Meters?>>], columns: Int) -> Bool {
  every sheet in 0..cells.size {
    every column in 0..columns { never_shortens(cells[sheet].map(row => try row.get(column))) }
  }
}

fn grows_with_temperature(cells: [List<List<Meters?>>]) -> Bool {
  cells.all(sheet => sheet.all(row => never_shortens(row)))
}

// Takes the cells along one axis, and compares them across any blanks.
fn never_shortens(line: [Meters?]) -> Bool {
  claim result == every j in 0..line.size {
    every i in 0..j {
      if line[i] is some(earlier) and line[j] is some(later) { earlier <= later }
    }
  }

  var longest = 0
  for done, cell in line {
    invariant every earlier in line[..done] { (earlier else 0) <= longest }

    distance = cell else continue
    if distance < longest { return false }
    longest = distance
  }

  true
}

// Why a distance table has no figure.
pub type Miss = weight | pressure_altitude | temperature | blank_cell

// Returns the distance in meters, or fails with a Miss.
internal fn DistanceTable.distance(
  self,
  weight_kg: Int,
  altitude_ft: Int,
  celsius: Int,
) -> Fraction {
  spec exact = interpolation.distance(self, weight_kg, altitude_ft, celsius)

  claim if succeeds { exact == result.ratio() } else { exact is none }
  claim if fails miss {
    miss == reasons.table_miss(self, weight_kg, altitude_ft, celsius)
  }

  claim if succeeds {
    is_on_axis(@weights_kg, weight_kg)
      and is_on_axis(@pressure_altitudes_ft, altitude_ft)
      and is_on_axis(@temperatures_c, celsius)
  }

  altitude = locate(@pressure_altitudes_ft, altitude_ft) else fail Miss.pressure_altitude
  temperature = locate(@temperatures_c, celsius) else fail Miss.temperature
  weight = locate(@weights_kg, weight_kg) else fail Miss.weight
  prove if exact is some(ratio) {
    ratio.bottom
      == weight.neighbors().width * altitude.neighbors().width * temperature.neighbors().width
  }

  lighter = blend_sheet(@distances_m[weight.low], altitude, temperature) else fail Miss.blank_cell
  heavier = blend_sheet(@distances_m[weight.high], altitude, temperature) else fail Miss.blank_cell
  Fraction {
    numerator: weight.blend(lighter, heavier),
    denominator: weight.span() * altitude.span() * temperature.span(),
  }
}

fn blend_sheet(sheet: [List<Meters?>], altitude: Bracket, temperature: Bracket) -> Int? {
  lower = try blend_row(sheet[altitude.low], temperature)
  higher = try blend_row(sheet[altitude.high], temperature)
  altitude.blend(lower, higher)
}

fn blend_row(row: [Meters?], temperature: Bracket) -> Int? {
  temperature.blend(try row[temperature.low], try row[temperature.high])
}
