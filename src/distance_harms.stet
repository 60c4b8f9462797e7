// Worse conditions never make a strip look easier. This compares the answers to two plans.
import ./figures
import ./rules { Attempt }
import ./screening { screen }

// The same aircraft flies the same leg, with the same margins, load, surface and headwind.
spec fn is_otherwise_equal(easy: Attempt, hard: Attempt) -> Bool {
  hard.phase == easy.phase
    and hard.plan.aircraft == easy.plan.aircraft
    and hard.plan.operator == easy.plan.operator
    and hard.weight_kg(hard.plan.flight.payload_kg) == easy.weight_kg(easy.plan.flight.payload_kg)
    and hard.report()?.surface == easy.report()?.surface
    and easy.terms().leg.weather is some(before)
    and hard.terms().leg.weather is some(after)
    and figures.headwind(after, figures.heading(hard.plan.strip, hard.direction))
      == figures.headwind(before, figures.heading(easy.plan.strip, easy.direction))
}

// It's the same, or hotter, or higher. Cells that differ in both ways aren't compared, and there
// may be only blanks between them.
spec fn has_air_no_better(easy: Attempt, hard: Attempt) -> Bool {
  before = easy.terms().leg.weather else return false
  after = hard.terms().leg.weather else return false
  hotter_c = after.temperature_c - before.temperature_c
  higher_ft = figures.pressure_altitude(hard.plan.strip, after)
    - figures.pressure_altitude(easy.plan.strip, before)
  (hotter_c >= 0 and higher_ft == 0) or (hotter_c == 0 and higher_ft >= 0)
}

// It's the same, or more downhill to land, or more uphill to depart.
spec fn has_slope_no_better(easy: Attempt, hard: Attempt) -> Bool {
  before = figures.slope(easy.plan.strip, easy.direction)
  after = figures.slope(hard.plan.strip, hard.direction)
  if easy.phase == :landing { after <= before } else { after >= before }
}

// Hotter air, a higher pressure altitude or a worse slope never gives a shorter distance.
pub proof fn never_shorter_in_worse_conditions(easy: Attempt, hard: Attempt) {
  require is_otherwise_equal(easy, hard)
  require has_air_no_better(easy, hard), has_slope_no_better(easy, hard)

  claim if screen(easy.plan, easy.now) returns first
      and screen(hard.plan, hard.now) returns second {
    every before in first.runs, after in second.runs {
      if (before.phase, before.direction) == (easy.phase, easy.direction)
          and (after.phase, after.direction) == (hard.phase, hard.direction)
          and before.required_m is some(shorter)
          and after.required_m is some(longer) {
        shorter <= longer
      }
    }
  }
}
