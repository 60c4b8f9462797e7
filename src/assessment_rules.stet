// What it takes for each part of an answer to be true, stated for the proofs. None of this is run.
part of assessment

// All that's shown for a run is true of that attempt. A dispatcher may load to its own limit, so
// that has to pass, and be the greatest payload that does.
internal spec fn RunAssessment.describes(self, attempt: Attempt) -> Bool {
  opaque

  payload_kg = attempt.planned_kg()
  has_seats = rules.has_seats(attempt.plan, attempt.phase)
  (@verdict == :within_limits) == (attempt.passes(payload_kg) and has_seats)
    and (@verdict == :outside_limits) == (attempt.breaks_a_limit(payload_kg) or not has_seats)
    and every finding: Finding {
      @findings.has(finding)
        == (reasons.holds(finding, attempt, payload_kg)
          or reasons.holds_of_seats(finding, attempt.plan, attempt.phase))
    }
    and @weight_kg == attempt.weight_kg(payload_kg)
    and attempt.shows_distance(payload_kg, @required_m)
    and (if @available_m is some(meters) {
      attempt.available_m() == meters
    } else {
      @required_m is none
    })
    and (if @payload_limit_kg is some(limit) { attempt.passes(limit) } else { true })
    and every kg: Int {
      if kg > (@payload_limit_kg else -1) { not attempt.passes(kg) }
    }
}

// The condition stops a permitted run at `stopped_at_kg`, and that leg has no other way to go. If
// there's a limit, the same run passes with it, so it's the extra kilogram that stops the run.
internal spec fn Restriction.applies(
  self,
  plan: Plan,
  now: Moment,
  stopped_at_kg: Int,
  limit_kg: Kilograms?,
) -> Bool {
  opaque

  attempt = Attempt { plan, now, phase: @phase, direction: @direction }
  rules.permitted_directions(plan, @phase).has(@direction)
    and reasons.holds(@finding, attempt, stopped_at_kg)
    and not rules.leg_passes(plan, now, @phase, stopped_at_kg)
    and (if limit_kg is some(limit) { attempt.passes(limit) } else { true })
}

// This is the limit for one payload that has to serve all of these legs, whatever any other does.
internal spec fn Limit.describes(self, plan: Plan, now: Moment, phases: [Phase]) -> Bool {
  opaque

  // The limit passes, and nothing above it does. If there's no limit, nothing passes.
  is_greatest = (if @payload_kg is some(limit) { rules.legs_pass(plan, now, phases, limit) })
    and every kg: Int {
      if kg > (@payload_kg else -1) { not rules.legs_pass(plan, now, phases, kg) }
    }

  // It's explained a kilogram over. With no limit, it's explained at the lightest payload that the
  // tables cover, so neither a load that could be taken off nor a gap that more load would cross
  // takes the blame.
  is_stopped_there = if @payload_kg is some(limit) {
    @stopped_at_kg == limit + 1
  } else {
    rules.is_lightest_covered(plan, now, phases, @stopped_at_kg)
  }

  // The conditions that are named are just those that stop one of the legs there.
  is_explained = @set_by.size > 0 and every restriction: Restriction {
    @set_by.has(restriction)
      == (phases.has(restriction.phase)
        and restriction.applies(plan, now, @stopped_at_kg, @payload_kg))
  }

  is_greatest and is_stopped_there and is_explained
}

internal spec fn LegAssessment.describes(self, plan: Plan, now: Moment, phase: Phase) -> Bool {
  @payload_kg == loads.planned_kg(plan.flight, phase)
    and @seats == loads.planned_seats(plan.flight, phase)
    and @limit.describes(plan, now, [phase])
}

internal spec fn ManifestAssessment.describes(self, plan: Plan, now: Moment) -> Bool {
  opaque

  plan.flight.manifest is some(items)
    and @landing.describes(plan, now, :landing)
    and @departure.describes(plan, now, :departure)
    and @advice.describes(plan, now, items, @limits(plan))
}

// What a load has to fit in, if both legs have a payload limit.
internal spec fn ManifestAssessment.limits(self, plan: Plan) -> Load? {
  Load {
    landing: LegLoad { kg: try @landing.limit.payload_kg, seats: plan.aircraft.seats else 0 },
    departure: LegLoad { kg: try @departure.limit.payload_kg, seats: plan.aircraft.seats else 0 },
  }
}

// The load that the rules choose is suggested if it passes. Otherwise the first reason is given.
internal spec fn Advice.describes(
  self,
  plan: Plan,
  now: Moment,
  items: [Item],
  limits: Load?,
) -> Bool {
  opaque

  most = limits else return self == :no_suggestion(:no_limit)
  landed = plan.flight.landed
  if not loads.fits(loads.all_that_must_fly(items, landed), most) {
    return self == :no_suggestion(:must_fly)
  }

  match self {
    :suggestion(chosen) => chosen.describes(items, most, landed) and is_flyable(chosen, plan, now)
    :no_suggestion(reason) => reason == :off_table and any chosen: Suggestion {
      chosen.describes(items, most, landed) and not is_flyable(chosen, plan, now)
    }
  }
}

spec fn is_flyable(suggestion: Suggestion, plan: Plan, now: Moment) -> Bool {
  rules.leg_passes(plan, now, :landing, suggestion.landing_kg)
    and rules.leg_passes(plan, now, :departure, suggestion.departure_kg)
}
