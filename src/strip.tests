fn hour(n: Int) -> Moment { Moment.epoch() + 1h * n }

fn report(observed: Int, expires: Int, surface: Surface = :dry) -> Report {
  Report { observed_at: hour(observed), expires_at: hour(expires), surface }
}

fn strip_with(take reports: List<Report>) -> Strip {
  Strip {
    name: "Example Ridge",
    length_m: 500,
    elevation_ft: 5000,
    slope_percent: 8.5,
    uphill_heading_deg: 200,
    landing_direction: :uphill,
    departure_direction: :downhill,
    reports,
  }
}

test "going downhill reverses the heading and the slope" {
  strip = strip_with([])
  expect (strip.heading(:uphill), strip.heading(:downhill)) == (200, 20)
  expect strip.slope(:uphill) == 8.5 and strip.slope(:downhill) == -8.5
}

test "a report can't lengthen the strip" {
  shortened = strip_with([Report { ..report(0, 9), usable_length_m: 420 }])
  expect json.decode<Strip>(json.encode(shortened).replace("420", "600")) fails json.Error { .. }
}
