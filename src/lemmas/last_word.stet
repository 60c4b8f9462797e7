// Which reports have the last word on a leg's surface and on its length, and that those are used.
import ../plan { Phase, Plan }
import ../rules { Attempt, is_in_force }
import ../strip { Report }

// The landing is over, this was the one newest report at its time, and it hasn't expired.
pub spec fn is_good_for_the_landing(report: Report, plan: Plan, now: Moment) -> Bool {
  landed_at = plan.flight.landing.at
  plan.flight.landed
    and report.observed_at <= landed_at <= now < report.expires_at
    and every other in plan.strip.reports {
      other == report or other.observed_at < report.observed_at or other.observed_at > landed_at
    }
}

// This is the newest report, unless the leg is a finished landing with a good one of its own.
pub spec fn is_last_word(report: Report, plan: Plan, now: Moment, phase: Phase) -> Bool {
  reports = plan.strip.reports
  if phase == :landing and any own in reports { is_good_for_the_landing(own, plan, now) } {
    return is_good_for_the_landing(report, plan, now)
  }

  every other in reports { other.observed_at <= report.observed_at }
}

// It was made by `time` and hasn't expired, and no newer report that hasn't expired gives a length.
pub spec fn still_holds(report: Report, reports: [Report], now: Moment, time: Moment) -> Bool {
  report.observed_at <= time < report.expires_at
    and now < report.expires_at
    and every newer in reports {
      if newer.observed_at > report.observed_at and newer.usable_length_m is not none {
        newer.expires_at <= now or newer.expires_at <= time
      }
    }
}

pub proof fn last_word_is_used(plan: Plan, now: Moment, phase: Phase) {
  spec terms = plan.terms(phase)
  spec judging = rules.leg_reports(plan.strip, terms, now)

  claim if rules.current_report(judging, now, terms.leg.at) is some(used) {
    plan.strip.reports.has(used) and every report in plan.strip.reports {
      if is_last_word(report, plan, now, phase) { report == used }
    }
  }

  earlier = plan.strip.reports.filter(report => report.observed_at <= terms.leg.at)
  if terms.is_flown and terms.leg.at <= now {
    prove every report in plan.strip.reports {
      is_good_for_the_landing(report, plan, now)
        == (earlier.has(report) and is_in_force(report, earlier, now, terms.leg.at))
    }
  }
}

// A leg's length is never more than the strip's own, or than a report that still holds allows.
pub proof fn available_length_keeps_within(attempt: Attempt) {
  spec reports = attempt.plan.strip.reports

  claim if attempt.available_m() is some(available) { available <= attempt.plan.strip.length_m }
  claim every report in reports {
    if attempt.available_m() is some(available)
        and report.usable_length_m is some(usable)
        and still_holds(report, reports, attempt.now, attempt.terms().leg.at) {
      available <= usable
    }
  }
}
