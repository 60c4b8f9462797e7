import json
import ./drafts { raw }
import ./samples { example_draft }

fn Fraction.equals(self, numerator: Int, denominator: Int = 1) -> Bool {
  @numerator * denominator == numerator * @denominator
}

fn sample() -> DistanceTable {
  DistanceTable {
    weights_kg: [2000, 3000, 3500],
    pressure_altitudes_ft: [4000, 8000],
    temperatures_c: [10, 30],
    distances_m: [[[200, 220], [260, 300]], [[300, 340], [400, 480]], [[400, 450], [520, none]]],
  }
}

test "a table's own points are read as they stand" {
  expect sample().distance(2000, 4000, 10).equals(200)
  expect sample().distance(3000, 8000, 30).equals(480)
  expect sample().distance(3500, 8000, 10).equals(520)
}

test "values between points are interpolated exactly, along each axis" {
  expect sample().distance(2001, 4000, 10).equals(2001, 10)
  expect sample().distance(2000, 5000, 10).equals(215)
  expect sample().distance(2000, 4000, 13).equals(203)
  expect sample().distance(2500, 6000, 20).equals(2500, 8)
}

test "one step beyond any edge has no figure" {
  expect sample().distance(each(1999, 3501), 4000, 10) fails :weight
  expect sample().distance(2000, each(3999, 8001), 10) fails :pressure_altitude
  expect sample().distance(2000, 4000, each(9, 31)) fails :temperature
}

test "a blank cell spoils just the figures that it has a share in" {
  expect sample().distance(3001, 4001, 11) fails :blank_cell
  expect sample().distance(3500, 4000, 30).equals(450)
}

test "a correction is interpolated, and isn't extended" {
  slope: Correction = [Point { at: -2, factor: 1.3 }, Point { at: 10, factor: 0.7 }]
  expect factor_at(slope, 0.5) is some(factor) and factor.equals(1175, 1000)
  expect factor_at(slope, each(-2.1, 10.1)) is none
}

test "a correction with one point covers just that point" {
  calm: Correction = [Point { at: 0, factor: 1 }]
  expect factor_at(calm, 0) is some(factor) and factor.equals(1)
  expect factor_at(calm, each(-0.1, 0.1)) is none
}

test "a table with a slip in it is refused" {
  path = "aircraft.landing.distances"
  draft = example_draft().set(path, sample())
  expect draft.read().aircraft.landing?.distances == sample()

  (slip, reason) = each(
    (draft.set("{path}.weights_kg", raw("[2000, 3000, 3000]")), "weights_kg needs"),
    (draft.set("{path}.pressure_altitudes_ft", raw("[8000, 4000]")), "pressure_altitudes_ft needs"),
    (draft.set("{path}.temperatures_c", raw("[]")), "temperatures_c needs"),
    (draft.remove("{path}.distances_m.0.1.1"), "a cell for each"),
    (draft.remove("{path}.distances_m.0.1"), "a cell for each"),
    (draft.remove("{path}.weights_kg.2"), "a cell for each"),
    (draft.set("{path}.distances_m.1.1.1", 48), "can't get shorter"),
    (
      draft.set("{path}.distances_m.1.0.0", raw("null")).set("{path}.distances_m.2.0.0", 199),
      "can't get shorter",
    ),
  )
  expect slip.refusal().contains(reason)
}

// Some cell is shorter than another that comes before it on one axis.
fn runs_backward(cells: [List<List<Int?>>]) -> Bool {
  var figures = List<([Int; 3], Int)>()
  for i, sheet in cells {
    for j, row in sheet {
      for k, cell in row {
        if cell is some(meters) { figures.push(([i, j, k], meters)) }
      }
    }
  }

  figures.any(((from, earlier)) => figures.any(((to, later)) => {
    axes = [0, 1, 2]
    later < earlier
      and axes.count(axis => from[axis] == to[axis]) == 2
      and axes.any(axis => from[axis] < to[axis])
  }))
}

data CellChange { sheet: u8, row: u8, column: u8, offset: u8? }
type CellChanges = List<CellChange> where it.size <= 6

test "a distance table is refused exactly when it runs backward" (changes: CellChanges) {
  // Neighbors start a meter apart, so a change can leave them in order, level or reversed.
  var cells = List.filled_by(3, i => List.filled_by(4, j => {
    List.filled_by(5, k => some(100 + i + j + k))
  }))

  for change in changes {
    (i, j, k) = (Int(change.sheet % 3), Int(change.row % 4), Int(change.column % 5))
    cells[i][j][k] = change.offset.map(n => 98 + i + j + k + Int(n % 5))
  }

  source = `{"weights_kg": [1, 2, 3], "pressure_altitudes_ft": [1, 2, 3, 4], `
    + `"temperatures_c": [1, 2, 3, 4, 5], "distances_m": `
    + json.encode(cells)
    + `}`
  expect (json.try_decode<DistanceTable>(source) is none) == runs_backward(cells)
}
