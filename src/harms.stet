// What must never happen, said of the plan and the answer alone, without the terms of rules.stet.
import ./figures
import ./lemmas/offers { offered_leg_passes, offers_load, offers_on, passing_leg_is_shown }
import ./loads { planned_kg }
import ./plan { Phase, Plan }
import ./rules { Attempt }
import ./screening { RunAssessment, screen }
import ./strip { Direction }
import ./weather { Weather, cosines }

// Times that are out of order could hide that a report or an approval ends during the visit.
pub proof fn never_departs_before_it_lands(plan: Plan, now: Moment) {
  claim if screen(plan, now) returns _ { plan.flight.landing.at <= plan.flight.departure.at }
}

// A strip that's wet or soft is never taken to be better than a dry one.
pub proof fn never_credits_a_wet_or_soft_strip(plan: Plan, now: Moment, phase: Phase) {
  spec factors = plan.terms(phase).margins.surface_factors

  claim if screen(plan, now) returns _ and factors.dry is some(dry) {
    (if factors.wet is some(wet) { wet >= dry }) and (if factors.soft is some(soft) { soft >= dry })
  }
}

// No pilot flies a leg without an approval for this strip and this aircraft at that time.
pub proof fn never_with_an_unapproved_pilot(
  plan: Plan,
  now: Moment,
  phase: Phase,
  payload_kg: Int,
) {
  claim if screen(plan, now) returns assessment and offers_on(assessment, phase, payload_kg) {
    plan.pilot_approvals is some(approvals) and any approval in approvals {
      approval.strip == plan.strip.name
        and approval.aircraft == plan.aircraft.model
        and approval.valid_from <= plan.terms(phase).leg.at < approval.expires_at
    }
  }

  offered_leg_passes(plan, now, phase, payload_kg)
}

// The pilot is never shown a forbidden direction, and a pass always shows a way in and a way out.
pub proof fn never_in_a_forbidden_direction(plan: Plan, now: Moment, phase: Phase) {
  spec permitted = plan.terms(phase).permitted

  claim if screen(plan, now) returns assessment {
    every run in assessment.runs {
      if run.phase == phase {
        not (permitted == :uphill and run.direction == :downhill)
          and not (permitted == :downhill and run.direction == :uphill)
      }
    }
  }

  claim if screen(plan, now) returns assessment and assessment.verdict == :within_limits {
    any run in assessment.runs { run.phase == phase and run.verdict == :within_limits }
  }

  passing_leg_is_shown(plan, now, phase, planned_kg(plan.flight, phase))
}

// A one-way strip is never judged as if it could be flown the other way: a wind that's straight
// behind the aircraft, and gusts over the operator's limit, grounds it.
pub proof fn never_downwind_on_a_one_way_strip(
  plan: Plan,
  now: Moment,
  phase: Phase,
  payload_kg: Int,
) {
  spec terms = plan.terms(phase)

  claim if screen(plan, now) returns assessment
      and offers_on(assessment, phase, payload_kg)
      and terms.leg.weather is some(weather) {
    off_uphill = (weather.wind_from_deg - plan.strip.uphill_heading_deg).floor_mod(360)
    if (terms.permitted == :uphill and off_uphill == 180)
        or (terms.permitted == :downhill and off_uphill == 0) {
      (weather.gust_kt else weather.wind_kt) <= terms.margins.max_tailwind_kt
    }
  }

  offered_leg_passes(plan, now, phase, payload_kg)
  if terms.leg.weather is some(weather) {
    wind_from_behind(weather, figures.heading(plan.strip, :uphill))
    wind_from_behind(weather, figures.heading(plan.strip, :downhill))
  }
}

proof fn wind_from_behind(weather: Weather, heading: Int) {
  claim if (weather.wind_from_deg - heading).floor_mod(360) == 180 {
    figures.headwind(weather, heading) == -10 * (weather.gust_kt else weather.wind_kt)
  }
}

// The wind table goes as far as the strongest wind from ahead, in whole tenths of a knot.
spec fn is_gust_charted(plan: Plan, phase: Phase, direction: Direction) -> Bool {
  tables = plan.terms(phase).performance else return false
  weather = plan.terms(phase).leg.weather else return false
  angle = (weather.wind_from_deg - figures.heading(plan.strip, direction)).floor_mod(360)
  ahead = (weather.gust_kt else weather.wind_kt) * cosines[angle]  // in billionths of a knot
  any point in tables.wind_factors { ahead < (point.at.units + 1) * 100_000_000 }
}

// Nothing that's offered rests on a direction whose gusts the manual has no figure for.
pub proof fn never_in_an_uncharted_gust(plan: Plan, now: Moment, phase: Phase, payload_kg: Int) {
  claim if screen(plan, now) returns assessment {
    every run in assessment.runs {
      if run.verdict == :within_limits or run.payload_limit_kg is not none {
        is_gust_charted(plan, run.phase, run.direction)
      }
    }
  }

  // The flight's own pass or limit has such a direction for each leg, which could carry that load.
  claim if screen(plan, now) returns assessment and offers_load(assessment, phase, payload_kg) {
    any run in assessment.runs {
      run.phase == phase
        and is_gust_charted(plan, phase, run.direction)
        and run.payload_limit_kg is some(limit)
        and payload_kg <= limit
    }
  }

  prove every run: RunAssessment, attempt: Attempt {
    if run.describes(attempt)
        and (run.verdict == :within_limits or run.payload_limit_kg is not none) {
      is_gust_charted(attempt.plan, attempt.phase, attempt.direction)
    }
  } by {
    // The run passes with what's planned, or else with what it could carry.
    passing_gust_is_charted(attempt, attempt.planned_kg())
    passing_gust_is_charted(attempt, run.payload_limit_kg else 0)
  }

  offered_leg_passes(plan, now, phase, payload_kg)
  passing_leg_is_shown(plan, now, phase, payload_kg)
}

proof fn passing_gust_is_charted(attempt: Attempt, payload_kg: Int) {
  claim if attempt.passes(payload_kg) {
    is_gust_charted(attempt.plan, attempt.phase, attempt.direction)
  }
}
