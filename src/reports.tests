fn hour(n: Int) -> Moment { Moment.epoch() + 1h * n }

fn report(observed: Int, expires: Int, surface: Surface = :dry) -> Report {
  Report { observed_at: hour(observed), expires_at: hour(expires), surface }
}

test "a report can shorten the strip" {
  expect available_length([report(0, 9)], 500, hour(1), hour(2)) == 500
  shortening = Report { ..report(0, 9), usable_length_m: 420 }
  expect available_length([shortening], 500, hour(1), hour(2)) == 420
}

test "an older length holds again once a newer one has expired, at the check or at the leg" {
  reports = [
    Report { ..report(0, 9), usable_length_m: 420 },
    Report { ..report(1, 3), usable_length_m: 480 },
  ]
  expect available_length(reports, 500, hour(2), hour(3) - 1us) == 480
  expect available_length(reports, 500, hour(2), hour(3)) == 420
  expect available_length(reports, 500, hour(3), hour(2)) == 420
}

test "a report is good up to, but not at, its expiry" {
  reports = [report(0, 6)]
  expect report_in_force(reports, hour(0), hour(6) - 1us) == report(0, 6)
  expect report_in_force(reports, hour(0), hour(6)) fails :expired
}

test "the newest report counts, wherever it is in the list" {
  older = report(0, 9)
  newer = report(1, 9, :closed)
  reports = each([older, newer], [newer, older])
  expect report_in_force(reports, hour(2), hour(3)) == newer
}

test "an older report doesn't stand in for a newer one that has expired" {
  reports = [report(0, 9), report(1, 2, :soft)]
  expect report_in_force(reports, hour(2), hour(3)) fails :expired
}

test "a report with a mistyped year doesn't hide a closure" {
  reports = [report(1, 9, :closed), report(90_000, 90_009)]
  expect report_in_force(reports, hour(2), hour(3)) fails :dated_in_future
}

test "two reports of the same moment have to agree" {
  expect report_in_force([report(0, 9), report(0, 9)], hour(1), hour(2)) == report(0, 9)
  rival = each(report(0, 9, :wet), report(0, 1))
  expect report_in_force([report(0, 9), rival], hour(1), hour(2)) fails :conflicting
}

expect report_in_force([], hour(0), hour(1)) fails :missing
