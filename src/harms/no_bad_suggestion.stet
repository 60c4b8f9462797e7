// A suggested load can be flown, and leaves behind only what it may and has to.
import ../assessment { Assessment }
import ../lemmas/same_leg { run_fares_alike }
import ../loads { are_one_party, kg_aboard }
import ../manifest { Item, Load }
import ../plan { Phase, Plan }
import ../rules { Attempt }
import ../screening { screen }
import ../suggestion { Suggestion }

spec fn suggestion_in(assessment: Assessment) -> Suggestion? {
  :manifest(manifest) = assessment.load else return none
  :suggestion(suggestion) = manifest.advice else return none
  suggestion
}

// The two plans are the same, apart from what's in their manifests.
spec fn is_reloaded(plan: Plan, other: Plan) -> Bool {
  other.aircraft == plan.aircraft
    and other.operator == plan.operator
    and other.strip == plan.strip
    and other.pilot_approvals == plan.pilot_approvals
    and other.flight.crew_kg == plan.flight.crew_kg
    and other.flight.landed == plan.flight.landed
    and other.flight.landing == plan.flight.landing
    and other.flight.departure == plan.flight.departure
}

// A suggested load, entered as the whole manifest and checked at the same moment, is within limits.
pub proof fn never_suggests_a_load_that_fails(plan: Plan, trimmed: Plan, now: Moment) {
  require is_reloaded(plan, trimmed)

  claim if screen(plan, now) returns first
      and suggestion_in(first) is some(suggestion)
      and plan.flight.manifest is some(items)
      and trimmed.flight.manifest is some(kept)
      and kept == items.filter(item => suggestion.carry.has(item.name))
      and screen(trimmed, now) returns second {
    second.verdict == :within_limits
  }

  if screen(plan, now) returns first
      and suggestion_in(first) is some(suggestion)
      and plan.flight.manifest is some(items) {
    suggestion_passes(plan, now)
    legs_fare_alike(plan, trimmed, now, :landing, suggestion.landing_kg)
    legs_fare_alike(plan, trimmed, now, :departure, suggestion.departure_kg)
  }
}

// Nothing that must fly is left, and no party is split.
pub proof fn never_leaves_what_must_fly_or_splits_a_party(plan: Plan, now: Moment) {
  claim if screen(plan, now) returns assessment
      and suggestion_in(assessment) is some(suggestion)
      and plan.flight.manifest is some(items) {
    every item in items {
      if item.must_fly { suggestion.carry.has(item.name) }
    }
      and every a in items, b in items {
        if a.party is not none and a.party == b.party {
          suggestion.carry.has(a.name) == suggestion.carry.has(b.name)
        }
      }
  }

  if screen(plan, now) returns assessment
      and assessment.load is :manifest(manifest)
      and manifest.advice is :suggestion(suggestion)
      and plan.flight.manifest is some(items) {
    load = suggestion.load(items)
    prove manifest.limits(plan) is some(limits)
      and loads.is_chosen(load, items, limits, plan.flight.landed)
    prove every item in items { load.has(item) == suggestion.carry.has(item.name) }
  }
}

// Once it has landed, nothing that came in is left out of the load, or listed to be left behind.
pub proof fn never_leaves_what_has_flown(plan: Plan, now: Moment, item: Item) {
  require plan.flight.landed, item.travels != :outbound

  claim if screen(plan, now) returns assessment
      and suggestion_in(assessment) is some(suggestion)
      and plan.flight.manifest is some(items)
      and items.has(item) {
    suggestion.carry.has(item.name) and every entry in suggestion.leave { entry.name != item.name }
  }

  if screen(plan, now) returns assessment
      and assessment.load is :manifest(manifest)
      and manifest.advice is :suggestion(suggestion)
      and plan.flight.manifest is some(items)
      and items.has(item) {
    prove manifest.limits(plan) is some(limits) and suggestion.describes(items, limits, true)
    prove suggestion.load(items).has(item)
  }
}

// No party that's left behind could be added to the suggested load and still be within limits.
pub proof fn never_leaves_a_party_that_could_fly(
  plan: Plan,
  fuller: Plan,
  now: Moment,
  left: Item,
) {
  require is_reloaded(plan, fuller)

  claim if screen(plan, now) returns first
      and suggestion_in(first) is some(suggestion)
      and plan.flight.manifest is some(items)
      and items.has(left)
      and not suggestion.carry.has(left.name)
      and fuller.flight.manifest is some(more)
      and more == items.filter(item => suggestion.carry.has(item.name) or are_one_party(item, left))
      and screen(fuller, now) returns second {
    second.verdict != :within_limits
  }

  if screen(plan, now) returns first
      and first.load is :manifest(manifest)
      and manifest.advice is :suggestion(suggestion)
      and manifest.limits(plan) is some(limits)
      and plan.flight.manifest is some(items)
      and fuller.flight.manifest is some(more) {
    left_party_does_not_fit(suggestion, items, limits, plan.flight.landed, left)
    what_passes_fits(plan, fuller, now)
  }
}

// A manifest that's within limits is never told to leave anything, nor refused a suggestion.
pub proof fn never_trims_a_manifest_that_passes(plan: Plan, now: Moment) {
  claim if screen(plan, now) returns assessment
      and assessment.verdict == :within_limits
      and plan.flight.manifest is not none {
    suggestion_in(assessment) is some(suggestion) and suggestion.leave.is_empty()
  }

  if screen(plan, now) returns assessment
      and assessment.verdict == :within_limits
      and assessment.load is :manifest(manifest)
      and plan.flight.manifest is some(items) {
    landed = plan.flight.landed
    what_passes_fits(plan, plan, now)
    if manifest.limits(plan) is some(limits) {
      loads.fewer_weigh_less(items, item => loads.must_fly(item, items, landed), _ => true)
      prove loads.fits(loads.all_that_must_fly(items, landed), limits)
      prove every chosen: Suggestion {
        if chosen.describes(items, limits, landed) {
          chosen.leave.is_empty()
            and chosen.landing_kg == kg_aboard(items, :landing)
            and chosen.departure_kg == kg_aboard(items, :departure)
        }
      } by {
        all_is_carried(chosen, items, limits, landed)
      }
    }
  }
}

// The rest are lemmas.

proof fn legs_fare_alike(plan: Plan, other: Plan, now: Moment, phase: Phase, payload_kg: Int) {
  require is_reloaded(plan, other)

  claim rules.leg_passes(other, now, phase, payload_kg)
    == rules.leg_passes(plan, now, phase, payload_kg)

  run_fares_alike(Attempt { plan, now, phase, direction: :uphill }, other, payload_kg)
  run_fares_alike(Attempt { plan, now, phase, direction: :downhill }, other, payload_kg)
}

proof fn suggestion_passes(plan: Plan, now: Moment) {
  claim if screen(plan, now) returns assessment
      and suggestion_in(assessment) is some(suggestion)
      and plan.flight.manifest is some(items) {
    load = suggestion.load(items)
    suggestion.landing_kg == kg_aboard(load, :landing)
      and suggestion.departure_kg == kg_aboard(load, :departure)
      and rules.leg_passes(plan, now, :landing, suggestion.landing_kg)
      and rules.leg_passes(plan, now, :departure, suggestion.departure_kg)
      and loads.seats_taken(load, :landing) <= (plan.aircraft.seats else 0)
      and loads.seats_taken(load, :departure) <= (plan.aircraft.seats else 0)
  }
}

// Any manifest that would pass fits in the limits that were found for another.
proof fn what_passes_fits(plan: Plan, other: Plan, now: Moment) {
  require is_reloaded(plan, other)

  claim if screen(plan, now) returns assessment
      and assessment.load is :manifest(manifest)
      and other.flight.manifest is some(items)
      and rules.flight_passes(other, now) {
    manifest.limits(plan) is some(limits) and loads.fits(items, limits)
  }

  legs_fare_alike(plan, other, now, :landing, loads.planned_kg(other.flight, :landing))
  legs_fare_alike(plan, other, now, :departure, loads.planned_kg(other.flight, :departure))
}

proof fn left_party_does_not_fit(
  suggestion: Suggestion,
  items: [Item],
  limits: Load,
  landed: Bool,
  left: Item,
) {
  require suggestion.describes(items, limits, landed)

  claim if items.has(left) and not suggestion.carry.has(left.name) {
    not loads.fits(
      items.filter(item => suggestion.carry.has(item.name) or are_one_party(item, left)),
      limits,
    )
  }

  load = suggestion.load(items)
  if items.find(left) is some(index) and not suggestion.carry.has(left.name) {
    prove loads.is_crowded_out(index, load, items, limits, landed)
    loads.fewer_weigh_less(
      items,
      item => are_one_party(item, left)
        or (load.has(item) and loads.outranks(item, index, items, landed)),
      item => suggestion.carry.has(item.name) or are_one_party(item, left),
    )
  }
}

proof fn all_is_carried(suggestion: Suggestion, items: [Item], limits: Load, landed: Bool) {
  require suggestion.describes(items, limits, landed), loads.fits(items, limits)

  claim suggestion.leave.is_empty()
  claim suggestion.landing_kg == kg_aboard(items, :landing)
  claim suggestion.departure_kg == kg_aboard(items, :departure)

  prove every left in items { suggestion.carry.has(left.name) } by {
    left_party_does_not_fit(suggestion, items, limits, landed, left)
    loads.fewer_weigh_less(
      items,
      item => suggestion.carry.has(item.name) or are_one_party(item, left),
      _ => true,
    )
  }
}
