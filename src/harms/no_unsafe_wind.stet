// Nothing is offered in a wind that's beyond the operator's limit or the aircraft's manual.
import ../assessment { RunAssessment }
import ../figures
import ../lemmas/offers { offered_leg_passes, offers_load, offers_on, passing_leg_is_shown }
import ../plan { Phase, Plan }
import ../rules { Attempt }
import ../screening { screen }
import ../strip { Direction }
import ../weather { Weather, cosines }

// A one-way strip is never judged as if it could be flown the other way: a wind that's straight
// behind the aircraft, and gusts over the operator's limit, grounds it.
pub proof fn never_downwind_on_a_one_way_strip(
  plan: Plan,
  now: Moment,
  phase: Phase,
  payload_kg: Int,
) {
  spec terms = plan.terms(phase)

  claim if screen(plan, now) returns assessment
      and offers_on(assessment, phase, payload_kg)
      and terms.leg.weather is some(weather) {
    off_uphill = (weather.wind_from_deg - plan.strip.uphill_heading_deg).floor_mod(360)
    if (terms.permitted == :uphill and off_uphill == 180)
        or (terms.permitted == :downhill and off_uphill == 0) {
      (weather.gust_kt else weather.wind_kt) <= terms.margins.max_tailwind_kt
    }
  }

  offered_leg_passes(plan, now, phase, payload_kg)
  if terms.leg.weather is some(weather) {
    wind_from_behind(weather, figures.heading(plan.strip, :uphill))
    wind_from_behind(weather, figures.heading(plan.strip, :downhill))
  }
}

// The wind table goes as far as the strongest wind from ahead, in whole tenths of a knot.
spec fn is_gust_charted(plan: Plan, phase: Phase, direction: Direction) -> Bool {
  tables = plan.terms(phase).performance else return false
  weather = plan.terms(phase).leg.weather else return false
  angle = (weather.wind_from_deg - figures.heading(plan.strip, direction)).floor_mod(360)
  ahead = (weather.gust_kt else weather.wind_kt) * cosines[angle]  // in billionths of a knot
  any point in tables.wind_factors { ahead < (point.at.units + 1) * 100_000_000 }
}

// Nothing that's offered rests on a direction whose gusts the manual has no figure for.
pub proof fn never_in_an_uncharted_gust(plan: Plan, now: Moment, phase: Phase, payload_kg: Int) {
  claim if screen(plan, now) returns assessment {
    every run in assessment.runs {
      if run.verdict == :within_limits or run.payload_limit_kg is not none {
        is_gust_charted(plan, run.phase, run.direction)
      }
    }
  }

  // The flight's own pass or limit has such a direction for each leg, which could carry that load.
  claim if screen(plan, now) returns assessment and offers_load(assessment, phase, payload_kg) {
    any run in assessment.runs {
      run.phase == phase
        and is_gust_charted(plan, phase, run.direction)
        and run.payload_limit_kg is some(limit)
        and payload_kg <= limit
    }
  }

  prove every run: RunAssessment, attempt: Attempt {
    if run.describes(attempt)
        and (run.verdict == :within_limits or run.payload_limit_kg is not none) {
      is_gust_charted(attempt.plan, attempt.phase, attempt.direction)
    }
  } by {
    // The run passes with what's planned, or else with what it could carry.
    passing_gust_is_charted(attempt, attempt.planned_kg())
    passing_gust_is_charted(attempt, run.payload_limit_kg else 0)
  }

  offered_leg_passes(plan, now, phase, payload_kg)
  passing_leg_is_shown(plan, now, phase, payload_kg)
}

// The rest are lemmas.

proof fn wind_from_behind(weather: Weather, heading: Int) {
  claim if (weather.wind_from_deg - heading).floor_mod(360) == 180 {
    figures.headwind(weather, heading) == -10 * (weather.gust_kt else weather.wind_kt)
  }
}

proof fn passing_gust_is_charted(attempt: Attempt, payload_kg: Int) {
  claim if attempt.passes(payload_kg) {
    is_gust_charted(attempt.plan, attempt.phase, attempt.direction)
  }
}
