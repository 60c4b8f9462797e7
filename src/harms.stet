// What must never happen, said of the plan and the answer alone, without the terms of rules.stet.
import ./plan { Leg, Performance, Phase, Plan }
import ./rules
import ./screening { Assessment, screen }

// A dispatcher may act on either of these.
spec fn offers(assessment: Assessment, payload_kg: Int) -> Bool {
  (assessment.verdict == :within_limits and assessment.payload_kg == payload_kg)
    or (assessment.limit.payload_kg is some(limit) and limit == payload_kg)
}

// Nobody is sent to a strip whose latest word is that it's closed, or whose latest word is stale,
// whether now or at either end of the visit.
pub proof fn never_on_a_stale_or_closed_strip(plan: Plan, now: Moment, payload_kg: Int) {
  claim if screen(plan, now) returns assessment and offers(assessment, payload_kg) {
    plan.strip.reports.size > 0 and every report in plan.strip.reports {
      if every other in plan.strip.reports { other.observed_at <= report.observed_at } {
        report.surface != :closed
          and report.observed_at <= now < report.expires_at
          and plan.flight.landing.at < report.expires_at
          and plan.flight.departure.at < report.expires_at
      }
    }
  }
}

spec fn is_charted(plan: Plan, leg: Leg, performance: Performance?, payload_kg: Int) -> Bool {
  weight_kg = plan.aircraft.empty_weight_kg + plan.flight.crew_kg + leg.fuel_kg + payload_kg
  performance is some(tables)
    and leg.weather is some(weather)
    and weight_kg <= tables.max_weight_kg
    and any lighter in tables.distances.weights_kg { lighter <= weight_kg }
    and any heavier in tables.distances.weights_kg { heavier >= weight_kg }
    and any hotter in tables.distances.temperatures_c { hotter >= weather.temperature_c }
}

// No aircraft goes overweight, or heavier, lighter or hotter than its manual has figures for.
pub proof fn never_overweight_or_uncharted(plan: Plan, now: Moment, payload_kg: Int) {
  claim if screen(plan, now) returns assessment and offers(assessment, payload_kg) {
    is_charted(plan, plan.flight.landing, plan.aircraft.landing, payload_kg)
      and is_charted(plan, plan.flight.departure, plan.aircraft.departure, payload_kg)
  }

  passing_leg_is_charted(plan, now, :landing, payload_kg)
  passing_leg_is_charted(plan, now, :departure, payload_kg)
}

proof fn passing_leg_is_charted(plan: Plan, now: Moment, phase: Phase, payload_kg: Int) {
  claim if rules.leg_passes(plan, now, phase, payload_kg) {
    is_charted(plan, plan.terms(phase).leg, plan.terms(phase).performance, payload_kg)
  }
}

// The answer never passes a payload that's above its own limit.
pub proof fn never_passes_above_the_limit(plan: Plan, now: Moment) {
  claim if screen(plan, now) returns assessment and assessment.verdict == :within_limits {
    assessment.limit.payload_kg is some(limit) and plan.flight.payload_kg <= limit
  }
}
