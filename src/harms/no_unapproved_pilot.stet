// Nothing is offered to a pilot who isn't approved for it.
import ../lemmas/offers { offered_leg_passes, offers_on }
import ../plan { Phase, Plan }
import ../screening { screen }

// No pilot flies a leg without an approval for this strip and this aircraft at that time.
pub proof fn never_with_an_unapproved_pilot(
  plan: Plan,
  now: Moment,
  phase: Phase,
  payload_kg: Int,
) {
  claim if screen(plan, now) returns assessment and offers_on(assessment, phase, payload_kg) {
    plan.pilot_approvals is some(approvals) and any approval in approvals {
      approval.strip == plan.strip.name
        and approval.aircraft == plan.aircraft.model
        and approval.valid_from <= plan.terms(phase).leg.at < approval.expires_at
    }
  }

  offered_leg_passes(plan, now, phase, payload_kg)
}
