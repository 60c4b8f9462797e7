// The search for a payload limit, and for the conditions that set it. Seats play no part.
import ./assessment { Limit, Restriction }
import ./leg_runs { LegRuns }
import ./plan { Phase }
import ./reasons
import ./rules
import ./run { Payload, Run }
import ./tables { Kilograms }

// One or more legs of the same plan, which allows this much payload.
pub spec fn are_one_flight(legs: [LegRuns], max_payload_kg: Int) -> Bool {
  legs.size > 0
    and max_payload_kg == legs[0].plan.aircraft.max_payload_kg
    and every leg in legs { leg.plan == legs[0].plan and leg.now == legs[0].now }
}

pub spec fn phases_of(legs: [LegRuns]) -> [Phase] { legs.map(leg => leg.phase) }

// Finds the limit for one payload that has to serve all of these legs.
pub fn find_limit(legs: [LegRuns], max_payload_kg: Kilograms) -> Limit {
  proved require are_one_flight(legs, max_payload_kg)
  claim result.describes(legs[0].plan, legs[0].now, phases_of(legs))

  limit_kg = greatest_payload(max_payload_kg, kg => all_pass(legs, kg))
  stopped_at_kg = if limit_kg is some(limit) {
    limit + 1
  } else {
    lightest_covered(legs, max_payload_kg)
  }

  Limit {
    payload_kg: limit_kg,
    stopped_at_kg,
    set_by: all_restrictions(legs, stopped_at_kg, limit_kg),
  }
}

// What one run could carry, whatever the other leg does.
pub fn run_limit(run: Run, max_payload_kg: Kilograms) -> Kilograms? {
  claim if result is some(limit) { run.attempt.passes(limit) }
  claim every kg: Int {
    if (result else -1) < kg <= max_payload_kg { not run.attempt.passes(kg) }
  }

  greatest_payload(max_payload_kg, kg => run.passes(kg))
}

// This tries each whole kilogram from the top. Bisecting could miss the answer, since a table's
// lower edge and its blank cells can leave a light payload failing where a heavier one passes.
fn greatest_payload(max_payload_kg: Kilograms, passes: pure fn(Kilograms) -> Bool) -> Kilograms? {
  for payload_kg in reverse 0..max_payload_kg + 1 {
    if passes(payload_kg) { return payload_kg }
  }

  none
}

fn all_pass(legs: [LegRuns], payload_kg: Payload) -> Bool {
  claim result == every leg in legs { leg.allows(payload_kg) }

  legs.all(leg => leg.passes(payload_kg))
}

// If no payload is on every leg's table, this settles for one leg's, and then for 0.
fn lightest_covered(legs: [LegRuns], max_payload_kg: Kilograms) -> Kilograms {
  proved require are_one_flight(legs, max_payload_kg)
  claim rules.is_lightest_covered(legs[0].plan, legs[0].now, phases_of(legs), result)

  spec (plan, now, phases) = (legs[0].plan, legs[0].now, phases_of(legs))
  var lightest: Kilograms = 0, fewest_gaps = legs_off_table(legs, 0)
  for payload_kg in 1..max_payload_kg + 1 {
    invariant lightest < payload_kg
    invariant fewest_gaps == rules.legs_off_table(plan, now, phases, lightest)
    invariant every kg in 0..payload_kg {
      rules.legs_off_table(plan, now, phases, kg) >= fewest_gaps + Int(kg < lightest)
    }

    gaps = legs_off_table(legs, payload_kg)
    if gaps < fewest_gaps {
      lightest = payload_kg
      fewest_gaps = gaps
    }
  }

  lightest
}

fn legs_off_table(legs: [LegRuns], payload_kg: Payload) -> Int {
  legs.count(leg => leg.is_off_table(payload_kg))
}

fn all_restrictions(
  legs: [LegRuns],
  payload_kg: Payload,
  limit_kg: Kilograms?,
) -> List<Restriction> {
  claim if any leg in legs {
    not leg.allows(payload_kg) and (if limit_kg is some(limit) { leg.allows(limit) })
  } {
    result.size > 0
  }

  claim every restriction: Restriction {
    result.has(restriction) == any leg in legs { stops_leg(restriction, leg, payload_kg, limit_kg) }
  }

  var found = List<Restriction>()
  for leg in legs { found += leg_restrictions(leg, payload_kg, limit_kg) }

  found
}

spec fn stops_leg(
  restriction: Restriction,
  leg: LegRuns,
  payload_kg: Int,
  limit_kg: Kilograms?,
) -> Bool {
  restriction.phase == leg.phase and restriction.applies(leg.plan, leg.now, payload_kg, limit_kg)
}

// Why this leg can't take `payload_kg`, if it can't. A run that can't even take the flight's limit
// isn't what sets it, so it's left out.
fn leg_restrictions(leg: LegRuns, payload_kg: Payload, limit_kg: Kilograms?) -> List<Restriction> {
  claim if not leg.allows(payload_kg) and (if limit_kg is some(limit) { leg.allows(limit) }) {
    result.size > 0
  }

  claim every restriction: Restriction {
    result.has(restriction) == stops_leg(restriction, leg, payload_kg, limit_kg)
  }

  if leg.passes(payload_kg) { return [] }
  var found = List<Restriction>()
  for done, run in leg.runs {
    invariant every restriction: Restriction {
      found.has(restriction)
        == (stops_leg(restriction, leg, payload_kg, limit_kg)
          and any earlier in leg.runs[..done] { earlier.direction == restriction.direction })
    }

    // Each run that could take the limit names something. Saying so keeps the proof quick.
    invariant found.size > 0 or every earlier in leg.runs[..done] {
      limit_kg is some(limit) and not earlier.attempt.passes(limit)
    }

    if limit_kg is some(limit) and not run.passes(limit) { continue }
    found += run_restrictions(run, payload_kg)
  }

  found
}

fn run_restrictions(run: Run, payload_kg: Payload) -> List<Restriction> {
  claim result.is_empty() == run.attempt.passes(payload_kg)
  claim every restriction: Restriction {
    result.has(restriction)
      == (restriction.phase == run.phase
        and restriction.direction == run.direction
        and reasons.holds(restriction.finding, run.attempt, payload_kg))
  }

  findings = run.findings(payload_kg)
  findings.map(finding => Restriction { phase: run.phase, direction: run.direction, finding })
}
