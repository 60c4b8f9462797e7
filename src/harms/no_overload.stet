// No leg is given more than the aircraft can carry.
import ../lemmas/offers { limit_is_greatest, offered_leg_passes, offers_on, shown_for }
import ../loads { planned_kg, seats_taken }
import ../plan { Leg, Performance, Phase, Plan }
import ../rules
import ../screening { screen }

spec fn is_charted(plan: Plan, leg: Leg, performance: Performance?, payload_kg: Int) -> Bool {
  weight_kg = plan.aircraft.empty_weight_kg + plan.flight.crew_kg + leg.fuel_kg + payload_kg
  performance is some(tables)
    and leg.weather is some(weather)
    and weight_kg <= tables.max_weight_kg
    and any lighter in tables.distances.weights_kg { lighter <= weight_kg }
    and any heavier in tables.distances.weights_kg { heavier >= weight_kg }
    and any hotter in tables.distances.temperatures_c { hotter >= weather.temperature_c }
}

// No leg is offered a load that's overweight, or is heavier, lighter or hotter than the aircraft's
// manual has figures for.
pub proof fn never_overweight_or_uncharted(plan: Plan, now: Moment, phase: Phase, payload_kg: Int) {
  spec terms = plan.terms(phase)

  claim if screen(plan, now) returns assessment and offers_on(assessment, phase, payload_kg) {
    payload_kg <= plan.aircraft.max_payload_kg
      and is_charted(plan, terms.leg, terms.performance, payload_kg)
  }

  // A leg that's offered passes, and one that passes is charted.
  offered_leg_passes(plan, now, phase, payload_kg)
  passing_leg_is_charted(plan, now, phase, payload_kg)
}

// Nobody is passed to fly without a seat, even if the aircraft's seats aren't given.
pub proof fn never_short_of_seats(plan: Plan, now: Moment, phase: Phase) {
  claim if screen(plan, now) returns assessment and plan.flight.manifest is some(items) {
    if assessment.verdict == :within_limits
        or any run in assessment.runs { run.phase == phase and run.verdict == :within_limits } {
      seats_taken(items, phase) <= (plan.aircraft.seats else 0)
    }
  }
}

// The answer never passes a payload that's above its own limit.
pub proof fn never_passes_above_the_limit(plan: Plan, now: Moment, phase: Phase) {
  claim if screen(plan, now) returns assessment and assessment.verdict == :within_limits {
    shown_for(assessment, phase).1 is some(limit) and planned_kg(plan.flight, phase) <= limit
  }

  limit_is_greatest(plan, now, phase)
}

// The rest are lemmas.

proof fn passing_leg_is_charted(plan: Plan, now: Moment, phase: Phase, payload_kg: Int) {
  claim if rules.leg_passes(plan, now, phase, payload_kg) {
    is_charted(plan, plan.terms(phase).leg, plan.terms(phase).performance, payload_kg)
  }
}
