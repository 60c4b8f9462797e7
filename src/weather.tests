fn blowing(wind_from_deg: Degrees, wind_kt: Knots, gust_kt: Knots? = none) -> Weather {
  Weather {
    valid_from: Moment.epoch(),
    expires_at: Moment.epoch() + 1h,
    temperature_c: 20,
    qnh_hpa: 1013,
    wind_from_deg,
    wind_kt,
    gust_kt,
    visibility_m: 9999,
    cloud_base_ft: 3000,
  }
}

test "a wind is split along and across the heading" {
  expect blowing(140, 10).wind(140) == Wind { headwind_kt: 10, crosswind_kt: 0 }
  expect blowing(320, 10).wind(140) == Wind { headwind_kt: -10, crosswind_kt: 0 }
  expect blowing(each(50, 230), 10).wind(140) == Wind { headwind_kt: 0, crosswind_kt: 10 }
  expect blowing(each(0, 360), 10).wind(each(30, 330)) == Wind { headwind_kt: 8.6, crosswind_kt: 5 }
}

test "a gust counts against the flight, and never for it" {
  expect blowing(30, 10, 20).wind(0) == Wind { headwind_kt: 8.6, crosswind_kt: 10 }
  expect blowing(30, 10, 20).wind(180) == Wind { headwind_kt: -17.4, crosswind_kt: 10 }
}

test "every wind is rounded to the worse tenth of a knot" {
  // This allows only for the floats' own error.
  slack = 1e-11
  for degrees in 0..=360 {
    for knots in 0..=200 {
      wind = blowing(degrees, knots).wind(0)
      angle = F64(degrees).to_radians()
      headwind_lost = F64(knots) * angle.cos() - F64(wind.headwind_kt)
      crosswind_added = F64(wind.crosswind_kt) - F64(knots) * angle.sin().abs()
      expect -slack <= headwind_lost < 0.1 - slack
      expect -slack <= crosswind_added < 0.1 - slack
      expect blowing(degrees, 0, knots).gust_headwind(0) == wind.headwind_kt
    }
  }
}

test "a wind that's a hair from a tenth isn't rounded in the flight's favor" {
  // These come to 9.49998 kt and 5.20003 kt.
  expect blowing(85, 109).wind(0).headwind_kt == 9.4
  expect blowing(92, 149).wind(0).headwind_kt == -5.3
  expect blowing(2, 149).wind(0).crosswind_kt == 5.3
}

test "low pressure raises the pressure altitude" {
  expect blowing(0, 0).pressure_altitude(5000) == 5000
  expect Weather { ..blowing(0, 0), qnh_hpa: 1003 }.pressure_altitude(5000) == 5300
  expect Weather { ..blowing(0, 0), qnh_hpa: 1018 }.pressure_altitude(5000) == 4850
}

test "weather is valid from its start, up to but not at its expiry" {
  start = Moment.epoch()
  expect blowing(0, 0).covers(start + each(0s, 1h - 1us))
  expect not blowing(0, 0).covers(each(start - 1us, start + 1h))
}
