// What a strip's reports say of its surface and its length is heeded, for as long as they're good
// and no longer.
import ../assessment { RunAssessment }
import ../lemmas/best_case { BestCase, offered_load_fits }
import ../lemmas/last_word {
  available_length_keeps_within, is_good_for_the_landing, is_last_word, last_word_is_used,
  still_holds,
}
import ../lemmas/offers { offered_leg_passes, offers, offers_on }
import ../lemmas/same_leg { are_shown_alike, run_is_shown_alike }
import ../plan { Phase, Plan }
import ../rules { Attempt }
import ../screening { screen }
import ../strip { Report, Strip }

// Nobody is sent to a strip whose latest word is that it's closed, or whose latest word is stale,
// whether now or at either end of the visit.
pub proof fn never_on_a_stale_or_closed_strip(plan: Plan, now: Moment, in_kg: Int, out_kg: Int) {
  claim if screen(plan, now) returns assessment and offers(assessment, in_kg, out_kg) {
    plan.strip.reports.size > 0 and every report in plan.strip.reports {
      if every other in plan.strip.reports { other.observed_at <= report.observed_at } {
        report.surface != :closed
          and report.observed_at <= now < report.expires_at
          and plan.flight.landing.at < report.expires_at
          and plan.flight.departure.at < report.expires_at
      }
    }
  }

  // Each leg passes, and so has a report of its own in force.
  offered_leg_passes(plan, now, :landing, in_kg)
  offered_leg_passes(plan, now, :departure, out_kg)

  // The departure is judged by all the reports.
  prove identical(rules.leg_reports(plan.strip, plan.terms(:departure), now), plan.strip.reports)
}

// No load that's offered for one leg rests on a report that's stale or says closed.
pub proof fn never_on_a_stale_or_closed_report(
  plan: Plan,
  now: Moment,
  phase: Phase,
  payload_kg: Int,
) {
  spec terms = plan.terms(phase)

  claim if screen(plan, now) returns assessment and offers_on(assessment, phase, payload_kg) {
    plan.strip.reports.size > 0 and every report in plan.strip.reports {
      if is_last_word(report, plan, now, phase) {
        report.surface != :closed and now < report.expires_at and terms.leg.at < report.expires_at
      }
    }
  }

  // A leg that's offered passes, and so has its last word in force.
  offered_leg_passes(plan, now, phase, payload_kg)
  last_word_is_used(plan, now, phase)
}

// Once every report has expired, the answer shows no distance or length, and no closure.
pub proof fn never_quotes_an_expired_report(plan: Plan, now: Moment) {
  require every report in plan.strip.reports { report.expires_at <= now }

  claim if screen(plan, now) returns assessment {
    every run in assessment.runs {
      run.required_m is none and run.available_m is none and not run.findings.has(:strip_closed)
    }
  }

  prove every run: RunAssessment, attempt: Attempt {
    if attempt.plan == plan and attempt.now == now and run.describes(attempt) {
      run.required_m is none and run.available_m is none and not run.findings.has(:strip_closed)
    }
  } by {
    run_quotes_no_expired_report(run, attempt)
  }
}

// A report that's meant for today never loses to another by being dated weeks or a year too early.
pub proof fn never_ranks_a_report_by_a_distant_date(plan: Plan, now: Moment) {
  claim if screen(plan, now) returns _ {
    every report in plan.strip.reports {
      if now < report.expires_at { now - report.observed_at < 336h }
    }
  }
}

// The latest word on the length is never dropped for some other figure, whatever it says.
pub proof fn never_ignores_the_latest_length(plan: Plan, now: Moment, newest: Report) {
  require plan.strip.reports.has(newest)
  require every other in plan.strip.reports { other.observed_at <= newest.observed_at }

  claim if screen(plan, now) returns assessment and newest.usable_length_m is some(usable) {
    every run in assessment.runs {
      if newest.observed_at <= plan.terms(run.phase).leg.at and run.available_m is some(meters) {
        meters == usable
      }
    }
  }

  prove every run: RunAssessment, attempt: Attempt {
    if attempt.plan == plan
        and run.describes(attempt)
        and newest.observed_at <= attempt.terms().leg.at
        and run.available_m is some(meters) {
      meters == (newest.usable_length_m else meters)
    }
  }
}

spec fn keeps_within(run: RunAssessment, length_m: Int) -> Bool {
  (if run.available_m is some(meters) { meters <= length_m })
    and (if run.verdict == :within_limits { run.required_m is some(meters) and meters <= length_m })
}

// No leg is shown more strip, or passes on more, than a report that still holds allows.
pub proof fn never_lifts_a_shortened_length(plan: Plan, now: Moment, report: Report) {
  require plan.strip.reports.has(report)

  claim if screen(plan, now) returns assessment and report.usable_length_m is some(usable) {
    every run in assessment.runs {
      if still_holds(report, plan.strip.reports, now, plan.terms(run.phase).leg.at) {
        keeps_within(run, usable)
      }
    }
  }

  prove every run: RunAssessment, attempt: Attempt {
    if attempt.plan == plan
        and run.describes(attempt)
        and report.usable_length_m is some(usable)
        and still_holds(report, plan.strip.reports, attempt.now, attempt.terms().leg.at) {
      keeps_within(run, usable)
    }
  } by {
    run_keeps_within(run, attempt, report)
  }
}

// If even the best case, with the operator's margin, is longer than what's left usable by the leg's
// newest report or by any that still holds, that load isn't offered.
pub proof fn never_overruns_a_shortened_strip(
  plan: Plan,
  now: Moment,
  phase: Phase,
  payload_kg: Int,
  newest: Report,
  best: BestCase,
) {
  spec terms = plan.terms(phase)

  require plan.strip.reports.has(newest), is_last_word(newest, plan, now, phase)
  require best.is_for(plan, terms, newest, payload_kg)

  claim if screen(plan, now) returns assessment and offers_on(assessment, phase, payload_kg) {
    (if newest.usable_length_m is some(usable) { best.fits(terms, usable) })
      and every report in plan.strip.reports {
        if report.usable_length_m is some(usable)
            and still_holds(report, plan.strip.reports, now, terms.leg.at) {
          best.fits(terms, usable)
        }
      }
  }

  offered_load_fits(plan, now, phase, payload_kg, newest, best)
  available_length_keeps_within(Attempt { plan, now, phase, direction: :uphill })
}

// The two plans are the same, apart from what was reported after the landing.
spec fn agree_up_to_the_landing(plan: Plan, other: Plan) -> Bool {
  landed_at = plan.flight.landing.at
  other == Plan { ..plan, strip: other.strip }
    and Strip { ..other.strip, reports: [] } == Strip { ..plan.strip, reports: [] }
    and other.strip.reports.filter(report => report.observed_at <= landed_at)
      == plan.strip.reports.filter(report => report.observed_at <= landed_at)
}

// While a finished landing's own report is good, nothing reported later changes that landing's
// verdict, conditions or "could carry" figure.
pub proof fn never_rejudges_a_finished_landing(plan: Plan, other: Plan, now: Moment, own: Report) {
  require agree_up_to_the_landing(plan, other)
  require plan.strip.reports.has(own), is_good_for_the_landing(own, plan, now)

  claim if screen(plan, now) returns first and screen(other, now) returns second {
    every before in first.runs, after in second.runs {
      if before.phase == :landing
          and after.phase == :landing
          and before.direction == after.direction {
        are_shown_alike(before, after)
      }
    }
  }

  prove every before: RunAssessment, after: RunAssessment {
    attempt = Attempt { plan, now, phase: :landing, direction: before.direction }
    if before.describes(attempt) and after.describes(Attempt { ..attempt, plan: other }) {
      are_shown_alike(before, after)
    }
  } by {
    later_reports_are_left_out(plan, other, now, own)
    run_is_shown_alike(before, after, other, Attempt {
      plan,
      now,
      phase: :landing,
      direction: before.direction,
    })
  }
}

// The rest are lemmas.

proof fn run_quotes_no_expired_report(run: RunAssessment, attempt: Attempt) {
  claim if run.describes(attempt)
      and every report in attempt.plan.strip.reports { report.expires_at <= attempt.now } {
    run.required_m is none and run.available_m is none and not run.findings.has(:strip_closed)
  }
}

proof fn run_keeps_within(run: RunAssessment, attempt: Attempt, report: Report) {
  spec reports = attempt.plan.strip.reports

  claim if run.describes(attempt)
      and reports.has(report)
      and report.usable_length_m is some(usable)
      and still_holds(report, reports, attempt.now, attempt.terms().leg.at) {
    keeps_within(run, usable)
  }

  available_length_keeps_within(attempt)
}

proof fn later_reports_are_left_out(plan: Plan, other: Plan, now: Moment, own: Report) {
  spec terms = plan.terms(:landing)

  require agree_up_to_the_landing(plan, other)
  require plan.strip.reports.has(own), is_good_for_the_landing(own, plan, now)

  claim rules.leg_reports(other.strip, terms, now) == rules.leg_reports(plan.strip, terms, now)
}
