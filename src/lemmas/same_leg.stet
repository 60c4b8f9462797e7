// A leg fares the same in two plans that differ only in what it doesn't depend on.
import ../assessment { RunAssessment }
import ../findings { Finding }
import ../plan { Plan }
import ../reasons
import ../rules { Attempt }
import ../strip { Strip }

// The plans may differ in their loads, in the other leg, and in reports that don't judge this leg.
pub spec fn looks_the_same(attempt: Attempt, other: Plan) -> Bool {
  plan = attempt.plan
  again = Attempt { ..attempt, plan: other }
  other.aircraft == plan.aircraft
    and other.pilot_approvals == plan.pilot_approvals
    and other.flight.crew_kg == plan.flight.crew_kg
    and Strip { ..other.strip, reports: [] } == Strip { ..plan.strip, reports: [] }
    and again.terms() == attempt.terms()
    and again.reports() == attempt.reports()
}

pub proof fn run_fares_alike(attempt: Attempt, other: Plan, payload_kg: Int) {
  spec again = Attempt { ..attempt, plan: other }

  require looks_the_same(attempt, other)

  claim again.passes(payload_kg) == attempt.passes(payload_kg)
  claim again.breaks_a_limit(payload_kg) == attempt.breaks_a_limit(payload_kg)
  claim every finding: Finding {
    reasons.holds(finding, again, payload_kg) == reasons.holds(finding, attempt, payload_kg)
  }
}

pub spec fn are_shown_alike(before: RunAssessment, after: RunAssessment) -> Bool {
  after.verdict == before.verdict
    and after.payload_limit_kg == before.payload_limit_kg
    and every finding: Finding { after.findings.has(finding) == before.findings.has(finding) }
}

pub proof fn run_is_shown_alike(
  before: RunAssessment,
  after: RunAssessment,
  other: Plan,
  attempt: Attempt,
) {
  spec again = Attempt { ..attempt, plan: other }

  require looks_the_same(attempt, other)
  require other.flight.payload_kg == attempt.plan.flight.payload_kg
  require other.flight.manifest == attempt.plan.flight.manifest

  claim if before.describes(attempt) and after.describes(again) { are_shown_alike(before, after) }

  run_fares_alike(attempt, other, attempt.planned_kg())
  run_fares_alike(attempt, other, before.payload_limit_kg else 0)
  run_fares_alike(attempt, other, after.payload_limit_kg else 0)
}
