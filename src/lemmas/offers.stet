// The loads that an answer offers a dispatcher, and that each of them passes.
import ../assessment { Assessment }
import ../loads { planned_kg }
import ../plan { Phase, Plan }
import ../rules { Attempt }
import ../screening { screen }
import ../strip { Direction }

// The payload that the answer shows for a leg, and the limit that it gives for it.
pub spec fn shown_for(assessment: Assessment, phase: Phase) -> (Int, Int?) {
  match assessment.load {
    :payload(payload) => (payload.payload_kg, payload.limit.payload_kg)
    :manifest(manifest) => {
      leg = if phase == :landing { manifest.landing } else { manifest.departure }
      (leg.payload_kg, leg.limit.payload_kg)
    }
  }
}

// The payload that the suggested load puts on a leg, if there is one.
pub spec fn suggested_for(assessment: Assessment, phase: Phase) -> Int? {
  :manifest(manifest) = assessment.load else return none
  :suggestion(suggestion) = manifest.advice else return none
  if phase == :landing { suggestion.landing_kg } else { suggestion.departure_kg }
}

// A dispatcher may load a leg by any of these.
pub spec fn offers_load(assessment: Assessment, phase: Phase, payload_kg: Int) -> Bool {
  (shown_kg, limit_kg) = shown_for(assessment, phase)
  (assessment.verdict == :within_limits and shown_kg == payload_kg)
    or limit_kg == payload_kg
    or suggested_for(assessment, phase) == payload_kg
}

// A load is offered for both ends of the visit.
pub spec fn offers(assessment: Assessment, in_kg: Int, out_kg: Int) -> Bool {
  offers_load(assessment, :landing, in_kg) and offers_load(assessment, :departure, out_kg)
}

// A dispatcher may also load to one leg's own verdict, or to what that leg could carry.
pub spec fn offers_on(assessment: Assessment, phase: Phase, payload_kg: Int) -> Bool {
  offers_load(assessment, phase, payload_kg) or any run in assessment.runs {
    run.phase == phase
      and ((run.verdict == :within_limits and shown_for(assessment, phase).0 == payload_kg)
        or (run.payload_limit_kg is some(limit) and limit == payload_kg))
  }
}

pub proof fn offered_leg_passes(plan: Plan, now: Moment, phase: Phase, payload_kg: Int) {
  claim if screen(plan, now) returns assessment and offers_on(assessment, phase, payload_kg) {
    rules.leg_passes(plan, now, phase, payload_kg)
  }

  limit_is_greatest(plan, now, phase)
  suggested_leg_passes(plan, now, phase)
}

pub proof fn limit_is_greatest(plan: Plan, now: Moment, phase: Phase) {
  claim if screen(plan, now) returns assessment {
    shown_for(assessment, phase).0 == planned_kg(plan.flight, phase)
  }

  claim if screen(plan, now) returns assessment and shown_for(assessment, phase).1 is some(limit) {
    rules.leg_passes(plan, now, phase, limit)
  }

  claim if screen(plan, now) returns assessment and rules.flight_passes(plan, now) {
    planned_kg(plan.flight, phase) <= (shown_for(assessment, phase).1 else -1)
  }
}

proof fn suggested_leg_passes(plan: Plan, now: Moment, phase: Phase) {
  claim if screen(plan, now) returns assessment and suggested_for(assessment, phase) is some(kg) {
    rules.leg_passes(plan, now, phase, kg)
  }
}

// A leg that passes is shown in a direction that could carry that payload.
pub proof fn passing_leg_is_shown(plan: Plan, now: Moment, phase: Phase, payload_kg: Int) {
  claim if screen(plan, now) returns assessment and rules.leg_passes(plan, now, phase, payload_kg) {
    any run in assessment.runs {
      run.phase == phase
        and Attempt { plan, now, phase, direction: run.direction }.passes(payload_kg)
    }
  }

  direction_is_shown(plan, now, phase, :uphill)
  direction_is_shown(plan, now, phase, :downhill)
}

proof fn direction_is_shown(plan: Plan, now: Moment, phase: Phase, direction: Direction) {
  claim if screen(plan, now) returns assessment
      and rules.permitted_directions(plan, phase).has(direction) {
    any run in assessment.runs { run.phase == phase and run.direction == direction }
  }

  if screen(plan, now) returns assessment
      and rules.permitted_directions(plan, phase).has(direction) {
    prove assessment.runs.map(run => (run.phase, run.direction)).has((phase, direction))
  }
}
