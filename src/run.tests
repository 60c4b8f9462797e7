import ./plan { Performance }
import ./samples { change_weather, example, morning }
import ./tables { Correction, Point }

fn landing(plan: Plan) -> Run { Run.new(plan, morning(), :landing, :uphill) }

fn departure(plan: Plan) -> Run { Run.new(plan, morning(), :departure, :downhill) }

test "the example's landing distance, as worked by hand" {
  // At 2,850 kg, 5,200 ft and 18 C the table gives 320.48 + (380.48 - 320.48) * 250 / 600 m, which
  // is 345.48 m. Times 0.8 for the slope, 1.08 for the tailwind, 1.3 and 1.43, that's 554.9 m.
  expect landing(example()).weight_kg(600) == 2850
  expect landing(example()).required_m(600) == 555
  expect landing(example()).findings(600) == []
}

test "the example's departure distance, as worked by hand" {
  // At 2,840 kg, 5,230 ft and 21 C the table gives 405.039 + (648.655 - 405.039) * 240 / 700 m,
  // which is 488.564 m. Times 0.8 for the slope, 0.98 for the headwind, 1.1 and 1.25, that's 526.7.
  expect departure(example()).required_m(600) == 527
}

test "a distance that just fits passes, and a meter less of strip doesn't" {
  var plan = example()
  plan.strip.reports[0].usable_length_m = 555
  expect landing(plan).passes(600)
  plan.strip.reports[0].usable_length_m = 554
  expect landing(plan).findings(600) == [:distance(Compared { actual: 555, limit: 554 })]
}

test "one phase's margin doesn't touch the other" {
  var plan = example()
  plan.operator.departure.distance_factor = 2.5
  expect landing(plan).required_m(600) == 555 and departure(plan).required_m(600) == 1054
}

test "the aircraft's limits hold on a long strip" {
  var plan = example()
  plan.strip.length_m = 2000
  expect landing(plan).passes(950)
  expect landing(plan).findings(951) == [
    :max_weight(Compared { actual: 3201, limit: 3200 }),
    :weight_off_table(Reading { actual: 3201 }),
  ]

  plan.aircraft.max_payload_kg = 700
  expect landing(plan).passes(700)
  expect landing(plan).findings(701) == [:max_payload(Compared { actual: 701, limit: 700 })]
}

test "a load that's too light for the table has no distance" {
  var plan = example()
  plan.aircraft.empty_weight_kg = 1600
  expect landing(plan).is_off_table(49) and not landing(plan).is_off_table(50)
  expect landing(plan).passes(50)
  expect landing(plan).findings(49) == [:weight_off_table(Reading { actual: 1999 })]
  expect landing(plan).required_m(49) is none
}

test "air that the table doesn't cover has no distance" {
  var plan = example()
  plan.strip.elevation_ft = 8000
  expect departure(plan).findings(0) == [:altitude_off_table(Reading { actual: 8030 })]
  plan.strip.elevation_ft = 7000
  expect departure(plan).findings(600) == [:blank_table_cell]
  change_weather(edit plan.flight.departure, weather => weather.temperature_c = 9)
  expect departure(plan).findings(0) == [:temperature_off_table(Reading { actual: 9 })]
}

test "the widest tables and the largest factors don't overflow" {
  var plan = example()
  sheet: List<List<Meters?>> = [[10_000, 10_000], [10_000, 10_000]]
  widest: Correction = [Point { at: -100, factor: 10 }, Point { at: 100, factor: 10 }]
  plan.aircraft.landing = Performance {
    max_weight_kg: 100_000,
    distances: DistanceTable {
      weights_kg: [0, 100_000],
      pressure_altitudes_ft: [-2000, 20_000],
      temperatures_c: [-60, 60],
      distances_m: [sheet, sheet],
    },
    slope_factors: widest,
    wind_factors: widest,
  }

  plan.operator.landing.distance_factor = 10
  plan.operator.landing.surface_factors.wet = 10
  expect landing(plan).required_m(600) == 100_000_000
}
