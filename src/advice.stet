// A manifest's part of the answer: each leg's own limit, and what to carry within them.
import ./assessment { Advice, LegAssessment, Limit, ManifestAssessment }
import ./leg_runs { LegRuns }
import ./limit { find_limit }
import ./manifest { LegLoad, Load, Manifest }
import ./plan { Aircraft }
import ./suggestion { choose_load }
import ./tables { Kilograms }

pub spec fn are_one_visit(landing: LegRuns, departure: LegRuns) -> Bool {
  landing.phase == :landing
    and departure.phase == :departure
    and departure.plan == landing.plan
    and departure.now == landing.now
}

pub fn assess_manifest(
  items: Manifest,
  landing: LegRuns,
  departure: LegRuns,
  aircraft: Aircraft,
  landed: Bool,
) -> ManifestAssessment {
  spec plan = landing.plan
  spec now = landing.now

  proved require are_one_visit(landing, departure)
  proved require plan.flight.manifest == items and plan.aircraft == aircraft
  proved require plan.flight.landed == landed
  claim result.describes(plan, now)

  planned = Load.of(items)
  inward = assess_leg(landing, planned.landing, aircraft.max_payload_kg)
  outward = assess_leg(departure, planned.departure, aircraft.max_payload_kg)
  limits = load_limits(inward.limit, outward.limit, aircraft)
  ManifestAssessment {
    landing: inward,
    departure: outward,
    advice: advise(items, limits, landing, departure, landed),
  }
}

fn assess_leg(leg: LegRuns, aboard: LegLoad, max_payload_kg: Kilograms) -> LegAssessment {
  proved require max_payload_kg == leg.plan.aircraft.max_payload_kg
  proved require aboard.is_planned(leg.plan.flight, leg.phase)
  claim result.describes(leg.plan, leg.now, leg.phase)

  LegAssessment {
    payload_kg: aboard.kg,
    seats: aboard.seats,
    limit: find_limit([leg], max_payload_kg),
  }
}

// The most that each leg may take, or none if either has no payload limit.
fn load_limits(landing: Limit, departure: Limit, aircraft: Aircraft) -> Load? {
  seats = aircraft.seats else 0  // If they aren't given, no item takes one.
  Load {
    landing: LegLoad { kg: try landing.payload_kg, seats },
    departure: LegLoad { kg: try departure.payload_kg, seats },
  }
}

fn advise(
  items: Manifest,
  limits: Load?,
  landing: LegRuns,
  departure: LegRuns,
  landed: Bool,
) -> Advice {
  proved require are_one_visit(landing, departure), landing.plan.flight.landed == landed
  claim result.describes(landing.plan, landing.now, items, limits)

  most = limits else return :no_suggestion(:no_limit)
  chosen = choose_load(items, most, landed) else return :no_suggestion(:must_fly)
  if not (landing.passes(chosen.landing_kg) and departure.passes(chosen.departure_kg)) {
    return :no_suggestion(:off_table)
  }

  :suggestion(chosen)
}
