// Which of a strip's reports judge a leg, and what they say. The rest of the code goes by the
// answer from `reported_for`, and never looks at a report itself.
import ./plan { Terms }
import ./reasons
import ./rules { is_in_force }
import ./strip { Report, Strip, Surface }
import ./tables { Meters }

pub type Reported = known(StripState) | unknown(ReportProblem)

pub data StripState { surface: Surface, available_m: Meters }

// Why no report can be relied on.
pub type ReportProblem = missing | conflicting | dated_in_future | expired

// It's what these reports say for a leg at `time`, of a strip that's `length_m` long in full.
pub spec fn Reported.is_from(
  self,
  reports: [Report],
  length_m: Int,
  now: Moment,
  time: Moment,
) -> Bool {
  in_force = rules.current_report(reports, now, time)
  match self {
    :known(state) => in_force?.surface == state.surface
      and state.available_m == rules.current_length(reports, length_m, now, time)
    :unknown(problem) => in_force is none and problem == reasons.report_problem(reports, now)
  }
}

pub spec fn Reported.is_for(self, strip: Strip, terms: Terms, now: Moment) -> Bool {
  @is_from(rules.leg_reports(strip, terms, now), strip.length_m, now, terms.leg.at)
}

// A leg is judged by all the reports, except that a landing that's over leaves out those made
// since, for as long as it has a good one of its own.
pub fn reported_for(strip: Strip, terms: Terms, now: Moment) -> Reported {
  claim result.is_for(strip, terms, now)

  time = terms.leg.at
  if terms.is_flown and time <= now {
    earlier = strip.reports.filter(report => report.observed_at <= time)
    at_landing = reported_by(earlier, strip.length_m, now, time)
    if at_landing is :known(_) { return at_landing }
  }

  reported_by(strip.reports, strip.length_m, now, time)
}

fn reported_by(reports: [Report], length_m: Meters, now: Moment, time: Moment) -> Reported {
  claim result.is_from(reports, length_m, now, time)

  newest = report_in_force(reports, now, time) catch problem { return :unknown(problem) }
  available_m = available_length(reports, length_m, now, time)
  :known(StripState { surface: newest.surface, available_m })
}

// Returns the report that gives the surface for a leg at `time`, or fails with a ReportProblem.
//
// Only the newest report counts. If that one can't be used, an older one doesn't stand in for it,
// since the newer one may have been made because the strip got worse.
fn report_in_force(reports: [Report], now: Moment, time: Moment) -> Report {
  claim if succeeds {
    reports.has(result) and is_in_force(result, reports, now, time)
  }

  claim if fails {
    every report in reports { not is_in_force(report, reports, now, time) }
  }

  claim if fails problem { problem == reasons.report_problem(reports, now) }

  newest = reports.max_by(report => report.observed_at) else fail ReportProblem.missing
  if reports.any(other => other.observed_at == newest.observed_at and other != newest) {
    fail ReportProblem.conflicting
  }

  if newest.observed_at > now { fail ReportProblem.dated_in_future }
  if newest.expires_at <= max(now, time) { fail ReportProblem.expired }
  newest
}

// The length for a leg at `time`. A shortening outlasts newer reports that give only the surface.
fn available_length(reports: [Report], length_m: Meters, now: Moment, time: Moment) -> Meters {
  // A report from the future would count as the newest here. There's none if one is in force.
  proved require every report in reports { report.observed_at <= now }
  claim result == rules.current_length(reports, length_m, now, time)

  lengths = reports.filter_map(report => {
    if report.expires_at <= max(now, time) { return none }
    some((report.observed_at, try report.usable_length_m))
  })

  (_, usable_m) =
    lengths.max_by(((observed_at, meters)) => (observed_at, -meters)) else return length_m
  usable_m
}
