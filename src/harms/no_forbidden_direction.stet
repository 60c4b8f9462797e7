// Each leg is flown only the way that the strip permits.
import ../lemmas/offers { passing_leg_is_shown }
import ../loads { planned_kg }
import ../plan { Phase, Plan }
import ../screening { screen }

// The pilot is never shown a forbidden direction, and a pass always shows a way in and a way out.
pub proof fn never_in_a_forbidden_direction(plan: Plan, now: Moment, phase: Phase) {
  spec permitted = plan.terms(phase).permitted

  claim if screen(plan, now) returns assessment {
    every run in assessment.runs {
      if run.phase == phase {
        not (permitted == :uphill and run.direction == :downhill)
          and not (permitted == :downhill and run.direction == :uphill)
      }
    }
  }

  claim if screen(plan, now) returns assessment and assessment.verdict == :within_limits {
    any run in assessment.runs { run.phase == phase and run.verdict == :within_limits }
  }

  passing_leg_is_shown(plan, now, phase, planned_kg(plan.flight, phase))
}
