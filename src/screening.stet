// `screen` judges a plan, and finds its payload limit.
import ./assessment {
  Advice, Assessment, LegAssessment, Limit, LoadAssessment, ManifestAssessment, PayloadAssessment,
  Restriction, RunAssessment,
}
import ./findings { Compared, Finding, Verdict, better, verdict_on, worse }
import ./manifest { LegLoad, Load, Manifest }
import ./plan { Aircraft, Phase, Plan }
import ./reasons
import ./rules { Attempt }
import ./run { Payload, Run }
import ./suggestion { choose_load }
import ./tables { Kilograms }

// `now` is when the check is made.
pub fn screen(plan: Plan, now: Moment) -> Assessment {
  // Every plan gets an answer.
  claim never panics
  claim terminates

  claim (result.verdict == :within_limits) == rules.flight_passes(plan, now)

  // A flight that neither passes nor is known to break a limit has insufficient information.
  claim (result.verdict == :outside_limits) == rules.flight_breaks_a_limit(plan, now)

  // One payload has one limit for both legs. With a manifest, each leg has its own.
  claim match result.load {
    :payload(payload) => plan.flight.payload_kg == payload.payload_kg
      and payload.limit.describes(plan, now, [:landing, :departure])
    :manifest(manifest) => manifest.describes(plan, now)
  }

  // Each leg is shown in each of its permitted directions, with its own figures.
  claim result.runs.map(run => (run.phase, run.direction))
    == rules.permitted_directions(plan, :landing).map(direction => (Phase.landing, direction))
      + rules.permitted_directions(plan, :departure).map(direction => (Phase.departure, direction))
  claim every run in result.runs {
    run.describes(Attempt { plan, now, phase: run.phase, direction: run.direction })
  }

  legs = [Choices.new(plan, now, :landing), Choices.new(plan, now, :departure)]
  (landing, departure) = (legs[0], legs[1])
  planned = plan.flight.load()
  load: LoadAssessment = if plan.flight.manifest is some(items) {
    :manifest(assess_manifest(items, landing, departure, plan.aircraft, plan.flight.landed))
  } else {
    limit = find_limit(legs, plan.aircraft.max_payload_kg)
    :payload(PayloadAssessment { payload_kg: planned.landing.kg, limit })
  }

  landing_runs = assess_runs(landing, planned.landing, plan.aircraft)
  departure_runs = assess_runs(departure, planned.departure, plan.aircraft)
  Assessment {
    verdict: worse(best_verdict(landing_runs), best_verdict(departure_runs)),
    load,
    runs: landing_runs + departure_runs,
  }
}

// A leg's verdict is that of its best run, since the pilot chooses the direction.
fn best_verdict(runs: [RunAssessment]) -> Verdict {
  claim (result == :within_limits) == any run in runs { run.verdict == :within_limits }
  claim (result == :outside_limits) == every run in runs { run.verdict == :outside_limits }

  var best = Verdict.outside_limits
  for run in runs { best = better(best, run.verdict) }
  best
}

fn assess_runs(leg: Choices, aboard: LegLoad, aircraft: Aircraft) -> List<RunAssessment> {
  spec plan = leg.plan
  spec now = leg.now
  spec phase = leg.phase
  spec has_seats = rules.has_seats(plan, phase)

  proved require aircraft == plan.aircraft, aboard.is_planned(plan.flight, phase)
  claim (any run in result { run.verdict == :within_limits })
    == (leg.allows(aboard.kg) and has_seats)
  claim (every run in result { run.verdict == :outside_limits })
    == (rules.leg_breaks_a_limit(plan, now, phase, aboard.kg) or not has_seats)
  claim result.map(run => (run.phase, run.direction))
    == rules.permitted_directions(plan, phase).map(direction => (phase, direction))
  claim every run in result {
    run.describes(Attempt { plan, now, phase, direction: run.direction })
  }

  leg.runs.map(run => assess_run(run, aboard, aircraft))
}

spec fn are_one_visit(landing: Choices, departure: Choices) -> Bool {
  landing.phase == :landing
    and departure.phase == :departure
    and departure.plan == landing.plan
    and departure.now == landing.now
}

fn assess_manifest(
  items: Manifest,
  landing: Choices,
  departure: Choices,
  aircraft: Aircraft,
  landed: Bool,
) -> ManifestAssessment {
  spec plan = landing.plan
  spec now = landing.now

  proved require are_one_visit(landing, departure)
  proved require plan.flight.manifest == items and plan.aircraft == aircraft
  proved require plan.flight.landed == landed
  claim result.describes(plan, now)

  planned = Load.of(items)
  inward = assess_leg(landing, planned.landing, aircraft.max_payload_kg)
  outward = assess_leg(departure, planned.departure, aircraft.max_payload_kg)
  limits = load_limits(inward.limit, outward.limit, aircraft)
  ManifestAssessment {
    landing: inward,
    departure: outward,
    advice: advise(items, limits, landing, departure, landed),
  }
}

// The most that each leg may take, or none if either has no payload limit.
fn load_limits(landing: Limit, departure: Limit, aircraft: Aircraft) -> Load? {
  seats = aircraft.seats else 0  // If they aren't given, no item takes one.
  Load {
    landing: LegLoad { kg: try landing.payload_kg, seats },
    departure: LegLoad { kg: try departure.payload_kg, seats },
  }
}

fn advise(
  items: Manifest,
  limits: Load?,
  landing: Choices,
  departure: Choices,
  landed: Bool,
) -> Advice {
  proved require are_one_visit(landing, departure), landing.plan.flight.landed == landed
  claim result.describes(landing.plan, landing.now, items, limits)

  most = limits else return :no_suggestion(:no_limit)
  chosen = choose_load(items, most, landed) else return :no_suggestion(:must_fly)
  if not (landing.passes(chosen.landing_kg) and departure.passes(chosen.departure_kg)) {
    return :no_suggestion(:off_table)
  }

  :suggestion(chosen)
}

fn assess_leg(leg: Choices, aboard: LegLoad, max_payload_kg: Kilograms) -> LegAssessment {
  proved require max_payload_kg == leg.plan.aircraft.max_payload_kg
  proved require aboard.is_planned(leg.plan.flight, leg.phase)
  claim result.describes(leg.plan, leg.now, leg.phase)

  LegAssessment {
    payload_kg: aboard.kg,
    seats: aboard.seats,
    limit: find_limit([leg], max_payload_kg),
  }
}

// One leg's runs, of which the pilot needs just one to pass.
type Choices {
  runs: List<Run>,
  plan: ProofOnly<Plan>,
  now: ProofOnly<Moment>,
  phase: ProofOnly<Phase>,
}
  claim @runs.size == rules.permitted_directions(@plan, @phase).size
  claim every index, run in @runs {
    rules.permitted_directions(@plan, @phase).get(index) == run.direction
      and run.attempt == Attempt { plan: @plan, now: @now, phase: @phase, direction: run.direction }
  }

fn Choices.new(plan: Plan, now: Moment, phase: Phase) -> Choices {
  claim result.plan == plan and result.now == now and result.phase == phase

  directions = plan.terms(phase).permitted.directions()
  Choices {
    runs: directions.map(direction => Run.new(plan, now, phase, direction)),
    plan: proof_only(plan),
    now: proof_only(now),
    phase: proof_only(phase),
  }
}

spec fn Choices.allows(self, payload_kg: Int) -> Bool {
  rules.leg_passes(@plan, @now, @phase, payload_kg)
}

fn Choices.passes(self, payload_kg: Payload) -> Bool {
  claim result == @allows(payload_kg)

  @runs.any(run => run.passes(payload_kg))
}

fn Choices.is_off_table(self, payload_kg: Payload) -> Bool {
  claim result == rules.leg_is_off_table(@plan, @now, @phase, payload_kg)

  @runs.any(run => run.is_off_table(payload_kg))
}

// These aren't among a Run's findings, since a payload limit ignores seats.
fn seat_findings(aboard: LegLoad, aircraft: Aircraft) -> List<Finding> {
  if aircraft.seats is some(limit) and aboard.seats > limit {
    return [:seats(Compared { actual: aboard.seats, limit })]
  }

  []
}

spec fn Choices.is_stopped_by(
  self,
  restriction: Restriction,
  payload_kg: Int,
  limit_kg: Kilograms?,
) -> Bool {
  restriction.phase == @phase and restriction.applies(@plan, @now, payload_kg, limit_kg)
}

// Why this leg can't take `payload_kg`, if it can't. A run that can't even take the flight's limit
// isn't what sets it, so it's left out.
fn Choices.restrictions(self, payload_kg: Payload, limit_kg: Kilograms?) -> List<Restriction> {
  claim if not @allows(payload_kg) and (if limit_kg is some(limit) { @allows(limit) }) {
    result.size > 0
  }

  claim every restriction: Restriction {
    result.has(restriction) == @is_stopped_by(restriction, payload_kg, limit_kg)
  }

  if @passes(payload_kg) { return [] }
  var found = List<Restriction>()
  for done, run in @runs {
    invariant every restriction: Restriction {
      found.has(restriction)
        == (@is_stopped_by(restriction, payload_kg, limit_kg)
          and any earlier in @runs[..done] { earlier.direction == restriction.direction })
    }

    // Each run that could take the limit names something. Saying so keeps the proof quick.
    invariant found.size > 0 or every earlier in @runs[..done] {
      limit_kg is some(limit) and not earlier.attempt.passes(limit)
    }

    if limit_kg is some(limit) and not run.passes(limit) { continue }
    found += restrictions_on(run, payload_kg)
  }

  found
}

fn restrictions_on(run: Run, payload_kg: Payload) -> List<Restriction> {
  claim result.is_empty() == run.attempt.passes(payload_kg)
  claim every restriction: Restriction {
    result.has(restriction)
      == (restriction.phase == run.phase
        and restriction.direction == run.direction
        and reasons.holds(restriction.finding, run.attempt, payload_kg))
  }

  findings = run.findings(payload_kg)
  findings.map(finding => Restriction { phase: run.phase, direction: run.direction, finding })
}

// One or more legs of the same plan, which allows this much payload.
spec fn are_one_flight(legs: [Choices], max_payload_kg: Int) -> Bool {
  legs.size > 0
    and max_payload_kg == legs[0].plan.aircraft.max_payload_kg
    and every leg in legs { leg.plan == legs[0].plan and leg.now == legs[0].now }
}

spec fn phases_of(legs: [Choices]) -> [Phase] { legs.map(leg => leg.phase) }

// Finds the limit for one payload that has to serve all of these legs.
fn find_limit(legs: [Choices], max_payload_kg: Kilograms) -> Limit {
  proved require are_one_flight(legs, max_payload_kg)
  claim result.describes(legs[0].plan, legs[0].now, phases_of(legs))

  limit_kg = greatest_payload(max_payload_kg, kg => all_pass(legs, kg))
  stopped_at_kg = if limit_kg is some(limit) {
    limit + 1
  } else {
    lightest_covered(legs, max_payload_kg)
  }

  Limit {
    payload_kg: limit_kg,
    stopped_at_kg,
    set_by: all_restrictions(legs, stopped_at_kg, limit_kg),
  }
}

fn all_pass(legs: [Choices], payload_kg: Payload) -> Bool {
  claim result == every leg in legs { leg.allows(payload_kg) }

  legs.all(leg => leg.passes(payload_kg))
}

fn all_restrictions(
  legs: [Choices],
  payload_kg: Payload,
  limit_kg: Kilograms?,
) -> List<Restriction> {
  claim if any leg in legs {
    not leg.allows(payload_kg) and (if limit_kg is some(limit) { leg.allows(limit) })
  } {
    result.size > 0
  }

  claim every restriction: Restriction {
    result.has(restriction)
      == any leg in legs { leg.is_stopped_by(restriction, payload_kg, limit_kg) }
  }

  var found = List<Restriction>()
  for leg in legs { found += leg.restrictions(payload_kg, limit_kg) }

  found
}

// If no payload is on every leg's table, this settles for one leg's, and then for 0.
fn lightest_covered(legs: [Choices], max_payload_kg: Kilograms) -> Kilograms {
  proved require are_one_flight(legs, max_payload_kg)
  claim rules.is_lightest_covered(legs[0].plan, legs[0].now, phases_of(legs), result)

  spec (plan, now, phases) = (legs[0].plan, legs[0].now, phases_of(legs))
  var lightest: Kilograms = 0, fewest_gaps = legs_off_table(legs, 0)
  for payload_kg in 1..max_payload_kg + 1 {
    invariant lightest < payload_kg
    invariant fewest_gaps == rules.legs_off_table(plan, now, phases, lightest)
    invariant every kg in 0..payload_kg {
      rules.legs_off_table(plan, now, phases, kg) >= fewest_gaps + Int(kg < lightest)
    }

    gaps = legs_off_table(legs, payload_kg)
    if gaps < fewest_gaps {
      lightest = payload_kg
      fewest_gaps = gaps
    }
  }

  lightest
}

fn legs_off_table(legs: [Choices], payload_kg: Payload) -> Int {
  legs.count(leg => leg.is_off_table(payload_kg))
}

// This tries each whole kilogram from the top. Bisecting could miss the answer, since a table's
// lower edge and its blank cells can leave a light payload failing where a heavier one passes.
fn greatest_payload(max_payload_kg: Kilograms, passes: pure fn(Kilograms) -> Bool) -> Kilograms? {
  for payload_kg in reverse 0..max_payload_kg + 1 {
    if passes(payload_kg) { return payload_kg }
  }

  none
}

fn run_limit(run: Run, max_payload_kg: Kilograms) -> Kilograms? {
  claim if result is some(limit) { run.attempt.passes(limit) }
  claim every kg: Int {
    if (result else -1) < kg <= max_payload_kg { not run.attempt.passes(kg) }
  }

  greatest_payload(max_payload_kg, kg => run.passes(kg))
}

fn assess_run(run: Run, aboard: LegLoad, aircraft: Aircraft) -> RunAssessment {
  proved require aircraft == run.attempt.plan.aircraft
  proved require aboard.is_planned(run.attempt.plan.flight, run.phase)
  claim result.phase == run.phase and result.direction == run.direction
  claim result.describes(run.attempt)

  findings = run.findings(aboard.kg) + seat_findings(aboard, aircraft)
  RunAssessment {
    phase: run.phase,
    direction: run.direction,
    verdict: verdict_on(findings),
    weight_kg: run.weight_kg(aboard.kg),
    required_m: run.required_m(aboard.kg),
    available_m: run.available_m(),
    payload_limit_kg: run_limit(run, aircraft.max_payload_kg),
    findings,
  }
}
