// What must never be made of a strip's reports, said of plans and their answers alone.
import ./lemmas/best_case { BestCase, offered_load_fits }
import ./lemmas/last_word { available_length_keeps_within, is_last_word, still_holds }
import ./lemmas/offers { offers_on }
import ./plan { Phase, Plan }
import ./rules { Attempt }
import ./screening { RunAssessment, screen }
import ./strip { Report }

// A report that's meant for today never loses to another by being dated weeks or a year too early.
pub proof fn never_ranks_a_report_by_a_distant_date(plan: Plan, now: Moment) {
  claim if screen(plan, now) returns _ {
    every report in plan.strip.reports {
      if now < report.expires_at { now - report.observed_at < 336h }
    }
  }
}

// The latest word on the length is never dropped for some other figure, whatever it says.
pub proof fn never_ignores_the_latest_length(plan: Plan, now: Moment, newest: Report) {
  require plan.strip.reports.has(newest)
  require every other in plan.strip.reports { other.observed_at <= newest.observed_at }

  claim if screen(plan, now) returns assessment and newest.usable_length_m is some(usable) {
    every run in assessment.runs {
      if newest.observed_at <= plan.terms(run.phase).leg.at and run.available_m is some(meters) {
        meters == usable
      }
    }
  }

  prove every run: RunAssessment, attempt: Attempt {
    if attempt.plan == plan
        and run.describes(attempt)
        and newest.observed_at <= attempt.terms().leg.at
        and run.available_m is some(meters) {
      meters == (newest.usable_length_m else meters)
    }
  }
}

// No leg is shown more strip, or passes on more, than a report that still holds allows.
pub proof fn never_lifts_a_shortened_length(plan: Plan, now: Moment, report: Report) {
  require plan.strip.reports.has(report)

  claim if screen(plan, now) returns assessment and report.usable_length_m is some(usable) {
    every run in assessment.runs {
      if still_holds(report, plan.strip.reports, now, plan.terms(run.phase).leg.at) {
        keeps_within(run, usable)
      }
    }
  }

  prove every run: RunAssessment, attempt: Attempt {
    if attempt.plan == plan
        and run.describes(attempt)
        and report.usable_length_m is some(usable)
        and still_holds(report, plan.strip.reports, attempt.now, attempt.terms().leg.at) {
      keeps_within(run, usable)
    }
  } by {
    run_keeps_within(run, attempt, report)
  }
}

spec fn keeps_within(run: RunAssessment, length_m: Int) -> Bool {
  (if run.available_m is some(meters) { meters <= length_m })
    and (if run.verdict == :within_limits { run.required_m is some(meters) and meters <= length_m })
}

// The rest are lemmas.

proof fn run_keeps_within(run: RunAssessment, attempt: Attempt, report: Report) {
  spec reports = attempt.plan.strip.reports

  claim if run.describes(attempt)
      and reports.has(report)
      and report.usable_length_m is some(usable)
      and still_holds(report, reports, attempt.now, attempt.terms().leg.at) {
    keeps_within(run, usable)
  }

  available_length_keeps_within(attempt)
}

// If even the best case, with the operator's margin, is longer than what's left usable by the leg's
// newest report or by any that still holds, that load isn't offered.
pub proof fn never_overruns_a_shortened_strip(
  plan: Plan,
  now: Moment,
  phase: Phase,
  payload_kg: Int,
  newest: Report,
  best: BestCase,
) {
  spec terms = plan.terms(phase)

  require plan.strip.reports.has(newest), is_last_word(newest, plan, now, phase)
  require best.is_for(plan, terms, newest, payload_kg)

  claim if screen(plan, now) returns assessment and offers_on(assessment, phase, payload_kg) {
    (if newest.usable_length_m is some(usable) { best.fits(terms, usable) })
      and every report in plan.strip.reports {
        if report.usable_length_m is some(usable)
            and still_holds(report, plan.strip.reports, now, terms.leg.at) {
          best.fits(terms, usable)
        }
      }
  }

  offered_load_fits(plan, now, phase, payload_kg, newest, best)
  available_length_keeps_within(Attempt { plan, now, phase, direction: :uphill })
}
