// What must never be made of a strip's reports, said of plans and their answers alone.
import ./plan { Plan }
import ./rules { Attempt }
import ./screening { RunAssessment, screen }
import ./strip { Report }

// A report that's meant for today never loses to another by being dated weeks or a year too early.
pub proof fn never_ranks_a_report_by_a_distant_date(plan: Plan, now: Moment) {
  claim if screen(plan, now) returns _ {
    every report in plan.strip.reports {
      if now < report.expires_at { now - report.observed_at < 336h }
    }
  }
}

// The latest word on the length is never dropped for some other figure, whatever it says.
pub proof fn never_ignores_the_latest_length(plan: Plan, now: Moment, newest: Report) {
  require plan.strip.reports.has(newest)
  require every other in plan.strip.reports { other.observed_at <= newest.observed_at }

  claim if screen(plan, now) returns assessment and newest.usable_length_m is some(usable) {
    every run in assessment.runs {
      if newest.observed_at <= plan.terms(run.phase).leg.at and run.available_m is some(meters) {
        meters == usable
      }
    }
  }

  prove every run: RunAssessment, attempt: Attempt {
    if attempt.plan == plan
        and run.describes(attempt)
        and newest.observed_at <= attempt.terms().leg.at
        and run.available_m is some(meters) {
      meters == (newest.usable_length_m else meters)
    }
  }
}

// It was made by `time` and hasn't expired, and no newer report that hasn't expired gives a length.
pub spec fn still_holds(report: Report, reports: [Report], now: Moment, time: Moment) -> Bool {
  report.observed_at <= time < report.expires_at
    and now < report.expires_at
    and every newer in reports {
      if newer.observed_at > report.observed_at and newer.usable_length_m is not none {
        newer.expires_at <= now or newer.expires_at <= time
      }
    }
}

// No leg is shown more strip, or passes on more, than a report that still holds allows.
pub proof fn never_lifts_a_shortened_length(plan: Plan, now: Moment, report: Report) {
  require plan.strip.reports.has(report)

  claim if screen(plan, now) returns assessment and report.usable_length_m is some(usable) {
    every run in assessment.runs {
      if still_holds(report, plan.strip.reports, now, plan.terms(run.phase).leg.at) {
        keeps_within(run, usable)
      }
    }
  }

  prove every run: RunAssessment, attempt: Attempt {
    if attempt.plan == plan
        and run.describes(attempt)
        and report.usable_length_m is some(usable)
        and still_holds(report, plan.strip.reports, attempt.now, attempt.terms().leg.at) {
      keeps_within(run, usable)
    }
  } by {
    run_keeps_within(run, attempt, report)
  }
}

spec fn keeps_within(run: RunAssessment, length_m: Int) -> Bool {
  (if run.available_m is some(meters) { meters <= length_m })
    and (if run.verdict == :within_limits { run.required_m is some(meters) and meters <= length_m })
}

// The rest are lemmas.

proof fn run_keeps_within(run: RunAssessment, attempt: Attempt, report: Report) {
  spec reports = attempt.plan.strip.reports

  claim if run.describes(attempt)
      and reports.has(report)
      and report.usable_length_m is some(usable)
      and still_holds(report, reports, attempt.now, attempt.terms().leg.at) {
    keeps_within(run, usable)
  }

  available_length_keeps_within(attempt)
}

pub proof fn available_length_keeps_within(attempt: Attempt) {
  spec reports = attempt.plan.strip.reports

  claim every report in reports {
    if attempt.available_m() is some(available)
        and report.usable_length_m is some(usable)
        and still_holds(report, reports, attempt.now, attempt.terms().leg.at) {
      available <= usable
    }
  }
}
