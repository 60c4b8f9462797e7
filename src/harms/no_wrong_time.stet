// No leg passes at the wrong time, and marking a flight as landed excuses only its landing.
import ../assessment { RunAssessment }
import ../lemmas/offers { offered_leg_passes, offers_on }
import ../lemmas/same_leg { are_shown_alike, run_is_shown_alike }
import ../plan { Flight, Phase, Plan }
import ../rules { Attempt }
import ../screening { screen }

// Times that are out of order could hide that a report or an approval ends during the visit.
pub proof fn never_departs_before_it_lands(plan: Plan, now: Moment) {
  claim if screen(plan, now) returns _ { plan.flight.landing.at <= plan.flight.departure.at }
}

// The only leg that can pass after its time is a landing that has happened.
pub proof fn never_on_a_stale_plan(plan: Plan, now: Moment, phase: Phase, payload_kg: Int) {
  require plan.terms(phase).leg.at < now

  claim if screen(plan, now) returns assessment and offers_on(assessment, phase, payload_kg) {
    phase == :landing and plan.flight.landed
  }

  offered_leg_passes(plan, now, phase, payload_kg)
}

// A flight that's marked as landed before its landing's time never passes, and no load is offered
// for that landing.
pub proof fn never_lands_in_the_future(plan: Plan, now: Moment, payload_kg: Int) {
  require plan.flight.landed, now < plan.flight.landing.at

  claim if screen(plan, now) returns assessment {
    assessment.verdict != :within_limits and not offers_on(assessment, :landing, payload_kg)
  }

  offered_leg_passes(plan, now, :landing, payload_kg)
}

spec fn as_landed(plan: Plan) -> Plan {
  Plan { ..plan, flight: Flight { ..plan.flight, landed: true } }
}

// Marking a flight as landed never changes the departure's own verdict, conditions or "could carry"
// figure.
pub proof fn never_changes_the_departure(plan: Plan, now: Moment) {
  claim if screen(plan, now) returns first and screen(as_landed(plan), now) returns second {
    every before in first.runs, after in second.runs {
      if before.phase == :departure
          and after.phase == :departure
          and before.direction == after.direction {
        are_shown_alike(before, after)
      }
    }
  }

  prove every before: RunAssessment, after: RunAssessment {
    attempt = Attempt { plan, now, phase: :departure, direction: before.direction }
    if before.describes(attempt) and after.describes(Attempt { ..attempt, plan: as_landed(plan) }) {
      are_shown_alike(before, after)
    }
  } by {
    run_is_shown_alike(before, after, as_landed(plan), Attempt {
      plan,
      now,
      phase: :departure,
      direction: before.direction,
    })
  }
}
