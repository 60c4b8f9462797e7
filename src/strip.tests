fn hour(n: Int) -> Moment { Moment.epoch() + 1h * n }

fn report(observed: Int, expires: Int, surface: Surface = :dry) -> Report {
  Report { observed_at: hour(observed), expires_at: hour(expires), surface }
}

fn strip_with(take reports: List<Report>) -> Strip {
  Strip {
    name: "Example Ridge",
    length_m: 500,
    elevation_ft: 5000,
    slope_percent: 8.5,
    uphill_heading_deg: 200,
    landing_direction: :uphill,
    departure_direction: :downhill,
    reports,
  }
}

test "going downhill reverses the heading and the slope" {
  strip = strip_with([])
  expect (strip.heading(:uphill), strip.heading(:downhill)) == (200, 20)
  expect strip.slope(:uphill) == 8.5 and strip.slope(:downhill) == -8.5
}

test "a report can shorten the strip, but can't lengthen it" {
  expect strip_with([report(0, 9)]).available_length(hour(1), hour(2)) == 500

  shortened = strip_with([Report { ..report(0, 9), usable_length_m: 420 }])
  expect shortened.available_length(hour(1), hour(2)) == 420
  expect json.decode<Strip>(json.encode(shortened).replace("420", "600")) fails json.Error { .. }
}

test "an older length holds again once a newer one has expired, at the check or at the leg" {
  strip = strip_with([
    Report { ..report(0, 9), usable_length_m: 420 },
    Report { ..report(1, 3), usable_length_m: 480 },
  ])
  expect strip.available_length(hour(2), hour(3) - 1us) == 480
  expect strip.available_length(hour(2), hour(3)) == 420
  expect strip.available_length(hour(3), hour(2)) == 420
}

test "a report is good up to, but not at, its expiry" {
  strip = strip_with([report(0, 6)])
  expect strip.report_in_force(hour(0), hour(6) - 1us) == report(0, 6)
  expect strip.report_in_force(hour(0), hour(6)) fails :expired
}

test "the newest report counts, wherever it is in the list" {
  older = report(0, 9)
  newer = report(1, 9, :closed)
  strip = strip_with(each([older, newer], [newer, older]))
  expect strip.report_in_force(hour(2), hour(3)) == newer
}

test "an older report doesn't stand in for a newer one that has expired" {
  strip = strip_with([report(0, 9), report(1, 2, :soft)])
  expect strip.report_in_force(hour(2), hour(3)) fails :expired
}

test "a report with a mistyped year doesn't hide a closure" {
  strip = strip_with([report(1, 9, :closed), report(90_000, 90_009)])
  expect strip.report_in_force(hour(2), hour(3)) fails :dated_in_future
}

test "two reports of the same moment have to agree" {
  expect strip_with([report(0, 9), report(0, 9)]).report_in_force(hour(1), hour(2)) == report(0, 9)
  rival = each(report(0, 9, :wet), report(0, 1))
  expect strip_with([report(0, 9), rival]).report_in_force(hour(1), hour(2)) fails :conflicting
}

expect strip_with([]).report_in_force(hour(0), hour(1)) fails :missing
