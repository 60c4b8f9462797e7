import ./assessment { Assessment, ManifestAssessment }
import ./briefing { briefing }
import ./manifest { Item }
import ./samples {
  example, example_with, landed_example, limit_of, local, manifest_of, morning, report,
}
import ./screening { screen }

// The example's own report.
fn usual() -> Report { report(:wet, "06:00", "12:00") }

fn in_force(reports: [Report], now: Str, time: Str) -> Report {
  report_in_force(reports, local(now), local(time))
}

fn screen_with(take reports: List<Report>) -> Assessment {
  var plan = example()
  plan.strip.reports = reports
  screen(plan, morning())
}

fn screen_landed(take reports: List<Report>, clock: Str = "08:50") -> Assessment {
  var plan = landed_example()
  plan.strip.reports = reports
  screen(plan, local(clock))
}

// At 08:50, after landing with a load that needs a dry strip.
fn screen_heavy_landing(take reports: List<Report>) -> Assessment {
  var plan = example_with([
    Item { name: "Rice", kg: 800, travels: :inbound },
    Item { name: "Coffee", kg: 600, travels: :outbound },
    Item { name: "Peanuts", kg: 150, travels: :outbound },
  ])
  plan.flight.landed = true
  plan.strip.reports = reports
  screen(plan, local("08:50"))
}

// The report that gives the surface.

test "with no reports, none is in force" { expect in_force([], "07:00", "08:30") fails :missing }

test "a report is good up to, but not at, its expiry" {
  expect report_in_force([usual()], local("06:00"), local("12:00") - 1us) == usual()
  expect in_force([usual()], "06:00", "12:00") fails :expired
}

test "the newest report counts, wherever it is in the list" {
  newer = report(:closed, "06:30", "12:00")
  expect in_force(each([usual(), newer], [newer, usual()]), "07:00", "08:30") == newer
}

test "an older report doesn't stand in for a newer one that has expired" {
  expect in_force([usual(), report(:soft, "06:30", "07:00")], "07:00", "08:30") fails :expired
}

test "a report with a mistyped year doesn't hide a closure" {
  years_on = local("06:00") + 90_000h
  mistyped = Report { ..usual(), observed_at: years_on, expires_at: years_on + 6h }
  expect in_force(
    [report(:closed, "06:30", "12:00"), mistyped],
    "07:00",
    "08:30",
  ) fails :dated_in_future
}

test "two reports of the same moment have to agree" {
  expect in_force([usual(), usual()], "07:00", "08:30") == usual()
  rival = each(report(:dry, "06:00", "12:00"), report(:wet, "06:00", "07:00"))
  expect in_force([usual(), rival], "07:00", "08:30") fails :conflicting
}

test "a report that has expired by the check isn't used for a leg that's past" {
  var plan = example()
  plan.strip.reports[0].surface = each(:wet, :closed)
  assessment = screen(plan, local("12:00"))
  expect assessment.verdict == :insufficient_information
  for run in assessment.runs {
    expect run.required_m is none and run.findings == [:time_has_passed, :report_expired]
  }
}

// The length.

test "a report can shorten the strip" {
  expect available_length([usual()], 500, morning(), local("08:30")) == 500
  shortening = Report { ..usual(), usable_length_m: 420 }
  expect available_length([shortening], 500, morning(), local("08:30")) == 420
}

test "an older length holds again once a newer one has expired, at the check or at the leg" {
  reports = [report(:dry, "05:00", "18:00", 420), report(:dry, "06:00", "08:00", 480)]
  expect available_length(reports, 500, morning(), local("08:00") - 1us) == 480
  expect available_length(reports, 500, morning(), local("08:00")) == 420
  expect available_length(reports, 500, local("08:00"), morning()) == 420
}

test "a shortened length outlasts a newer report that gives only the surface" {
  shortening = report(:dry, "05:00", "18:00", 540)
  longer = report(:dry, "05:00", "18:00", 550)
  assessment = screen_with(
    each(
      [shortening, usual()],
      [longer, shortening, usual()],
      [shortening, longer, usual()],
      [report(:dry, "05:30", "06:30", 560), shortening, usual()],
    )
  )
  expect assessment.verdict == :outside_limits and limit_of(assessment).payload_kg == 507
  expect assessment.runs.map(run => run.required_m) == [555, 527]
  expect assessment.runs.map(run => run.available_m) == [540, 540]
  expect assessment.runs.map(run => run.payload_limit_kg) == [507, 635]
}

test "an older report's length can leave no payload that passes" {
  assessment = screen_with([report(:dry, "05:00", "18:00", 400), usual()])
  expect assessment.verdict == :outside_limits and limit_of(assessment).payload_kg is none
  expect assessment.runs.map(run => run.payload_limit_kg) == [none, 219]
}

test "a shortening ends when it expires, or when a newer report gives a length" {
  lifted = each(
    [report(:dry, "05:00", "18:00", 540), Report { ..usual(), usable_length_m: 560 }],
    [report(:dry, "05:00", "08:30", 540), usual()],
  )
  expect screen_with(lifted) == screen(example(), morning())
}

test "a shortening that expires on the ground holds for just the landing" {
  assessment = screen_with([report(:dry, "05:00", "09:15", 540), usual()])
  expect limit_of(assessment).payload_kg == 507
  expect assessment.runs.map(run => run.available_m) == [540, 560]
  expect assessment.runs.map(run => run.payload_limit_kg) == [507, 688]
}

test "a newer length lifts a shortening only until it expires" {
  assessment =
    screen_with([report(:dry, "05:30", "09:00", 560), report(:dry, "05:00", "18:00", 540), usual()])
  expect assessment.verdict == :within_limits and limit_of(assessment).payload_kg == 631
  expect assessment.runs.map(run => run.required_m) == [555, 527]
  expect assessment.runs.map(run => run.available_m) == [560, 540]
  expect assessment.runs[1].payload_limit_kg == 635
}

// A landing that's over.

test "a closure that's reported after the landing stops just the departure" {
  assessment = screen_landed([usual(), report(:closed, "08:40", "12:00")])
  expect assessment.verdict == :outside_limits and limit_of(assessment).payload_kg is none
  expect assessment.runs.map(run => run.findings) == [[], [:strip_closed]]
  expect assessment.runs[0].verdict == :within_limits and assessment.runs[0].payload_limit_kg == 631
}

test "a shortening that's reported after the landing holds for just the departure" {
  assessment = screen_landed([report(:wet, "08:40", "12:00", 540), usual()])
  expect assessment.verdict == :within_limits and limit_of(assessment).payload_kg == 631
  expect assessment.runs.map(run => run.available_m) == [560, 540]
  expect assessment.runs.map(run => run.payload_limit_kg) == [631, 635]
}

test "a length that's restored after the landing holds for just the departure" {
  shortened = Report { ..usual(), usable_length_m: 540 }
  assessment = screen_landed([report(:wet, "08:40", "12:00", 560), shortened])
  expect assessment.verdict == :outside_limits and limit_of(assessment).payload_kg == 507
  expect assessment.runs.map(run => run.required_m) == [555, 527]
  expect assessment.runs.map(run => run.available_m) == [540, 560]
  expect assessment.runs[1].payload_limit_kg == 688
}

test "a finished landing keeps its own report's closure until that expires" {
  reports = [report(:closed, "06:00", "09:00"), report(:wet, "08:40", "12:00")]
  closed = screen_landed(reports)
  expect closed.verdict == :outside_limits and limit_of(closed).payload_kg is none
  expect closed.runs.map(run => run.findings) == [[:strip_closed], []]
  expect closed.runs[1].payload_limit_kg == 688

  reopened = screen_landed(reports, "09:00")
  expect reopened.verdict == :within_limits and limit_of(reopened).payload_kg == 631
}

test "rain after the landing doesn't take away the suggested load" {
  assessment =
    screen_heavy_landing([report(:dry, "06:00", "12:00"), report(:wet, "08:40", "12:00")])
  expect assessment.verdict == :outside_limits
  expect assessment.runs.map(run => run.verdict) == [:within_limits, :outside_limits]
  expect assessment.runs.map(run => run.required_m) == [452, 583]

  ManifestAssessment { landing, departure, .. } = manifest_of(assessment)
  expect landing.limit.payload_kg == 950 and departure.limit.payload_kg == 688
  expect briefing(assessment)
    .contains("800 kg in and 600 kg out. Leave behind:\n  - Peanuts: departure 62 kg over\n\n")
}

test "a finished landing is judged wet if its own report says so, or if it has no good one" {
  assessment = screen_heavy_landing(
    each(
      [report(:dry, "06:00", "12:00"), report(:wet, "08:30", "12:00")],
      [report(:wet, "06:00", "12:00"), report(:dry, "08:40", "12:00")],
      [report(:dry, "06:00", "08:50"), report(:wet, "08:40", "12:00")],
      [report(:wet, "08:40", "12:00")],
      [
        report(:dry, "05:00", "12:00"),
        report(:dry, "06:00", "08:50"),
        report(:wet, "08:40", "12:00"),
      ],
      [
        report(:dry, "06:00", "12:00"),
        report(:soft, "06:00", "12:00"),
        report(:wet, "08:40", "12:00"),
      ],
    )
  )
  expect assessment.runs[0].verdict == :outside_limits and assessment.runs[0].required_m == 588
  expect manifest_of(assessment).advice == :no_suggestion(:must_fly)
}
