import json

fn Fraction.equals(self, numerator: Int, denominator: Int = 1) -> Bool {
  @numerator * denominator == numerator * @denominator
}

fn sample() -> DistanceTable {
  DistanceTable {
    weights_kg: [2000, 3000, 3500],
    pressure_altitudes_ft: [4000, 8000],
    temperatures_c: [10, 30],
    distances_m: [[[200, 220], [260, 300]], [[300, 340], [400, 480]], [[400, 450], [520, none]]],
  }
}

test "a table's own points are read as they stand" {
  expect sample().distance(2000, 4000, 10).equals(200)
  expect sample().distance(3000, 8000, 30).equals(480)
  expect sample().distance(3500, 8000, 10).equals(520)
}

test "values between points are interpolated exactly, along each axis" {
  expect sample().distance(2001, 4000, 10).equals(2001, 10)
  expect sample().distance(2000, 5000, 10).equals(215)
  expect sample().distance(2000, 4000, 13).equals(203)
  expect sample().distance(2500, 6000, 20).equals(2500, 8)
}

test "one step beyond any edge has no figure" {
  expect sample().distance(each(1999, 3501), 4000, 10) fails :weight
  expect sample().distance(2000, each(3999, 8001), 10) fails :pressure_altitude
  expect sample().distance(2000, 4000, each(9, 31)) fails :temperature
}

test "a blank cell spoils just the figures that it has a share in" {
  expect sample().distance(3001, 4001, 11) fails :blank_cell
  expect sample().distance(3500, 4000, 30).equals(450)
}

test "a correction is interpolated, and isn't extended" {
  slope: Correction = [Point { at: -2, factor: 1.3 }, Point { at: 10, factor: 0.7 }]
  expect factor_at(slope, 0.5) is some(factor) and factor.equals(1175, 1000)
  expect factor_at(slope, each(-2.1, 10.1)) is none
}

test "a correction with one point covers just that point" {
  calm: Correction = [Point { at: 0, factor: 1 }]
  expect factor_at(calm, 0) is some(factor) and factor.equals(1)
  expect factor_at(calm, each(-0.1, 0.1)) is none
}

test "a table with a slip in it is refused" {
  (good, bad, reason) = each(
    ("[2000,3000,3500]", "[2000,3000,3000]", "weights_kg needs"),
    ("[4000,8000]", "[8000,4000]", "pressure_altitudes_ft needs"),
    ("[10,30]", "[]", "temperatures_c needs"),
    ("[260,300]", "[260]", "a cell for each"),
    (",[260,300]", "", "a cell for each"),
    ("[2000,3000,3500]", "[2000,3000]", "a cell for each"),
    ("[400,480]", "[400,48]", "can't get shorter"),
    ("[[300,340],[400,480]],[[400,450]", "[[null,340],[400,480]],[[199,450]", "can't get shorter"),
  )
  text = json.encode(sample())
  expect json.decode<DistanceTable>(text) == sample()
  _ = json.decode<DistanceTable>(text.replace(good, bad)) catch e {
    expect "{e}".contains(reason)
    return
  }

  expect false
}
