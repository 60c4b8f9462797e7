// `screen` judges a plan, and finds its payload limit.
part assessment_json

import json { Json }
import ./findings { Compared, Finding, Verdict, better, verdict_on, worse }
import ./loads
import ./manifest { Item, LegLoad, Load, Manifest }
import ./plan { Aircraft, Phase, Plan }
import ./reasons
import ./rules { Attempt }
import ./run { Payload, Run }
import ./strip { Direction }
import ./suggestion { Suggestion, choose_load }
import ./tables { Kilograms, Meters }

pub data Assessment {
  verdict: Verdict,
  load: LoadAssessment,
  runs: List<RunAssessment>,  // the landing and then the departure, in each permitted direction
}

// This goes by whether the flight has a `payload_kg` or a `manifest`.
pub type LoadAssessment = payload(PayloadAssessment) | manifest(ManifestAssessment)

// The payload as planned, and the limit for both legs together.
pub data PayloadAssessment { payload_kg: Kilograms, limit: Limit }

pub data ManifestAssessment { landing: LegAssessment, departure: LegAssessment, advice: Advice }

pub type Advice = suggestion(Suggestion) | no_suggestion(NoSuggestion)

// If several apply, the first is given.
pub type NoSuggestion =
  | no_limit   // A leg has no payload limit.
  | must_fly   // What must fly doesn't fit.
  | off_table  // The load that fits doesn't pass, as when it's too light for a table.

// What the whole manifest puts aboard one leg, and the limit for that leg alone.
pub data LegAssessment { payload_kg: Kilograms, seats: Size, limit: Limit }

pub data Limit {
  // The greatest payload that passes. It's none if no payload is known to pass.
  payload_kg: Kilograms?,
  // The payload that `set_by` is about: one kilogram over the limit, or if there's no limit, the
  // lightest that the tables cover, up to the aircraft's maximum. It's 0 if they cover none.
  stopped_at_kg: Int,
  set_by: List<Restriction>,  // There's more than one if conditions tie.
}

pub Limit is Json { writes_null = true }

pub data Restriction { phase: Phase, direction: Direction, finding: Finding }

// How one run fares with what's planned for its leg.
pub data RunAssessment {
  phase: Phase,
  direction: Direction,
  verdict: Verdict,
  weight_kg: Int,
  required_m: Int?,
  available_m: Meters?,
  payload_limit_kg: Kilograms?,  // for this run alone
  findings: List<Finding>,
}

pub RunAssessment is Json { writes_null = true }

// All that's shown for a run is true of that attempt. A dispatcher may load to its own limit, so
// that has to pass, and be the greatest payload that does.
internal spec fn RunAssessment.describes(self, attempt: Attempt) -> Bool {
  opaque

  payload_kg = attempt.planned_kg()
  has_seats = rules.has_seats(attempt.plan, attempt.phase)
  (@verdict == :within_limits) == (attempt.passes(payload_kg) and has_seats)
    and (@verdict == :outside_limits) == (attempt.breaks_a_limit(payload_kg) or not has_seats)
    and every finding: Finding {
      @findings.has(finding)
        == (reasons.holds(finding, attempt, payload_kg)
          or reasons.holds_of_seats(finding, attempt.plan, attempt.phase))
    }
    and @weight_kg == attempt.weight_kg(payload_kg)
    and attempt.shows_distance(payload_kg, @required_m)
    and (if @available_m is some(meters) {
      attempt.available_m() == meters
    } else {
      @required_m is none
    })
    and (if @payload_limit_kg is some(limit) { attempt.passes(limit) } else { true })
    and every kg: Int {
      if kg > (@payload_limit_kg else -1) { not attempt.passes(kg) }
    }
}

// The condition stops a permitted run at `stopped_at_kg`, and that leg has no other way to go. If
// there's a limit, the same run passes with it, so it's the extra kilogram that stops the run.
internal spec fn Restriction.applies(
  self,
  plan: Plan,
  now: Moment,
  stopped_at_kg: Int,
  limit_kg: Kilograms?,
) -> Bool {
  opaque

  attempt = Attempt { plan, now, phase: @phase, direction: @direction }
  rules.permitted_directions(plan, @phase).has(@direction)
    and reasons.holds(@finding, attempt, stopped_at_kg)
    and not rules.leg_passes(plan, now, @phase, stopped_at_kg)
    and (if limit_kg is some(limit) { attempt.passes(limit) } else { true })
}

// This is the limit for one payload that has to serve all of these legs, whatever any other does.
internal spec fn Limit.describes(self, plan: Plan, now: Moment, phases: [Phase]) -> Bool {
  opaque

  // The limit passes, and nothing above it does. If there's no limit, nothing passes.
  is_greatest = (if @payload_kg is some(limit) { rules.legs_pass(plan, now, phases, limit) })
    and every kg: Int {
      if kg > (@payload_kg else -1) { not rules.legs_pass(plan, now, phases, kg) }
    }

  // It's explained a kilogram over. With no limit, it's explained at the lightest payload that the
  // tables cover, so neither a load that could be taken off nor a gap that more load would cross
  // takes the blame.
  is_stopped_there = if @payload_kg is some(limit) {
    @stopped_at_kg == limit + 1
  } else {
    rules.is_lightest_covered(plan, now, phases, @stopped_at_kg)
  }

  // The conditions that are named are just those that stop one of the legs there.
  is_explained = @set_by.size > 0 and every restriction: Restriction {
    @set_by.has(restriction)
      == (phases.has(restriction.phase)
        and restriction.applies(plan, now, @stopped_at_kg, @payload_kg))
  }

  is_greatest and is_stopped_there and is_explained
}

internal spec fn LegAssessment.describes(self, plan: Plan, now: Moment, phase: Phase) -> Bool {
  @payload_kg == loads.planned_kg(plan.flight, phase)
    and @seats == loads.planned_seats(plan.flight, phase)
    and @limit.describes(plan, now, [phase])
}

internal spec fn ManifestAssessment.describes(self, plan: Plan, now: Moment) -> Bool {
  opaque

  plan.flight.manifest is some(items)
    and @landing.describes(plan, now, :landing)
    and @departure.describes(plan, now, :departure)
    and @advice.describes(plan, now, items, @limits(plan))
}

// What a load has to fit in, if both legs have a payload limit.
internal spec fn ManifestAssessment.limits(self, plan: Plan) -> Load? {
  Load {
    landing: LegLoad { kg: try @landing.limit.payload_kg, seats: plan.aircraft.seats else 0 },
    departure: LegLoad { kg: try @departure.limit.payload_kg, seats: plan.aircraft.seats else 0 },
  }
}

// The load that the rules choose is suggested if it passes. Otherwise the first reason is given.
internal spec fn Advice.describes(
  self,
  plan: Plan,
  now: Moment,
  items: [Item],
  limits: Load?,
) -> Bool {
  opaque

  most = limits else return self == :no_suggestion(:no_limit)
  landed = plan.flight.landed
  if not loads.fits(loads.all_that_must_fly(items, landed), most) {
    return self == :no_suggestion(:must_fly)
  }

  match self {
    :suggestion(chosen) => chosen.describes(items, most, landed) and is_flyable(chosen, plan, now)
    :no_suggestion(reason) => reason == :off_table and any chosen: Suggestion {
      chosen.describes(items, most, landed) and not is_flyable(chosen, plan, now)
    }
  }
}

spec fn is_flyable(suggestion: Suggestion, plan: Plan, now: Moment) -> Bool {
  rules.leg_passes(plan, now, :landing, suggestion.landing_kg)
    and rules.leg_passes(plan, now, :departure, suggestion.departure_kg)
}

// `now` is when the check is made.
pub fn screen(plan: Plan, now: Moment) -> Assessment {
  // Every plan gets an answer.
  claim never panics
  claim terminates

  claim (result.verdict == :within_limits) == rules.flight_passes(plan, now)

  // A flight that neither passes nor is known to break a limit has insufficient information.
  claim (result.verdict == :outside_limits) == rules.flight_breaks_a_limit(plan, now)

  // One payload has one limit for both legs. With a manifest, each leg has its own.
  claim match result.load {
    :payload(payload) => plan.flight.payload_kg == payload.payload_kg
      and payload.limit.describes(plan, now, [:landing, :departure])
    :manifest(manifest) => manifest.describes(plan, now)
  }

  // Each leg is shown in each of its permitted directions, with its own figures.
  claim result.runs.map(run => (run.phase, run.direction))
    == rules.permitted_directions(plan, :landing).map(direction => (Phase.landing, direction))
      + rules.permitted_directions(plan, :departure).map(direction => (Phase.departure, direction))
  claim every run in result.runs {
    run.describes(Attempt { plan, now, phase: run.phase, direction: run.direction })
  }

  legs = [Choices.new(plan, now, :landing), Choices.new(plan, now, :departure)]
  (landing, departure) = (legs[0], legs[1])
  planned = plan.flight.load()
  load: LoadAssessment = if plan.flight.manifest is some(items) {
    :manifest(assess_manifest(items, landing, departure, plan.aircraft, plan.flight.landed))
  } else {
    limit = find_limit(legs, plan.aircraft.max_payload_kg)
    :payload(PayloadAssessment { payload_kg: planned.landing.kg, limit })
  }

  Assessment {
    verdict: worse(
      landing.verdict(planned.landing, plan.aircraft),
      departure.verdict(planned.departure, plan.aircraft),
    ),
    load,
    runs: landing.runs.map(run => assess(run, planned.landing, plan.aircraft))
      + departure.runs.map(run => assess(run, planned.departure, plan.aircraft)),
  }
}

spec fn are_one_visit(landing: Choices, departure: Choices) -> Bool {
  landing.phase == :landing
    and departure.phase == :departure
    and departure.plan == landing.plan
    and departure.now == landing.now
}

fn assess_manifest(
  items: Manifest,
  landing: Choices,
  departure: Choices,
  aircraft: Aircraft,
  landed: Bool,
) -> ManifestAssessment {
  spec plan = landing.plan
  spec now = landing.now

  proved require are_one_visit(landing, departure)
  proved require plan.flight.manifest == items and plan.aircraft == aircraft
  proved require plan.flight.landed == landed
  claim result.describes(plan, now)

  planned = Load.of(items)
  inward = assess_leg(landing, planned.landing, aircraft.max_payload_kg)
  outward = assess_leg(departure, planned.departure, aircraft.max_payload_kg)
  limits = load_limits(inward.limit, outward.limit, aircraft)
  ManifestAssessment {
    landing: inward,
    departure: outward,
    advice: advise(items, limits, landing, departure, landed),
  }
}

// The most that each leg may take, or none if either has no payload limit.
fn load_limits(landing: Limit, departure: Limit, aircraft: Aircraft) -> Load? {
  seats = aircraft.seats else 0  // If they aren't given, no item takes one.
  Load {
    landing: LegLoad { kg: try landing.payload_kg, seats },
    departure: LegLoad { kg: try departure.payload_kg, seats },
  }
}

fn advise(
  items: Manifest,
  limits: Load?,
  landing: Choices,
  departure: Choices,
  landed: Bool,
) -> Advice {
  proved require are_one_visit(landing, departure), landing.plan.flight.landed == landed
  claim result.describes(landing.plan, landing.now, items, limits)

  most = limits else return :no_suggestion(:no_limit)
  chosen = choose_load(items, most, landed) else return :no_suggestion(:must_fly)
  if not (landing.passes(chosen.landing_kg) and departure.passes(chosen.departure_kg)) {
    return :no_suggestion(:off_table)
  }

  :suggestion(chosen)
}

fn assess_leg(leg: Choices, aboard: LegLoad, max_payload_kg: Kilograms) -> LegAssessment {
  proved require max_payload_kg == leg.plan.aircraft.max_payload_kg
  proved require aboard.is_planned(leg.plan.flight, leg.phase)
  claim result.describes(leg.plan, leg.now, leg.phase)

  LegAssessment {
    payload_kg: aboard.kg,
    seats: aboard.seats,
    limit: find_limit([leg], max_payload_kg),
  }
}

// One leg's runs, of which the pilot needs just one to pass.
type Choices {
  runs: List<Run>,
  plan: ProofOnly<Plan>,
  now: ProofOnly<Moment>,
  phase: ProofOnly<Phase>,
}
  claim @runs.size == rules.permitted_directions(@plan, @phase).size
  claim every index, run in @runs {
    rules.permitted_directions(@plan, @phase).get(index) == run.direction
      and run.attempt == Attempt { plan: @plan, now: @now, phase: @phase, direction: run.direction }
  }

fn Choices.new(plan: Plan, now: Moment, phase: Phase) -> Choices {
  claim result.plan == plan and result.now == now and result.phase == phase

  directions = plan.terms(phase).permitted.directions()
  Choices {
    runs: directions.map(direction => Run.new(plan, now, phase, direction)),
    plan: proof_only(plan),
    now: proof_only(now),
    phase: proof_only(phase),
  }
}

spec fn Choices.allows(self, payload_kg: Int) -> Bool {
  rules.leg_passes(@plan, @now, @phase, payload_kg)
}

fn Choices.passes(self, payload_kg: Payload) -> Bool {
  claim result == @allows(payload_kg)

  @runs.any(run => run.passes(payload_kg))
}

fn Choices.is_off_table(self, payload_kg: Payload) -> Bool {
  claim result == rules.leg_is_off_table(@plan, @now, @phase, payload_kg)

  @runs.any(run => run.is_off_table(payload_kg))
}

fn Choices.verdict(self, aboard: LegLoad, aircraft: Aircraft) -> Verdict {
  spec has_seats = seat_findings(aboard, aircraft).is_empty()

  proved require aboard.kg <= 100_000
  claim (result == :within_limits) == (@allows(aboard.kg) and has_seats)
  claim (result == :outside_limits)
    == (rules.leg_breaks_a_limit(@plan, @now, @phase, aboard.kg) or not has_seats)

  var best = Verdict.outside_limits
  for run in @runs { best = better(best, verdict_on(run.findings(aboard.kg))) }
  worse(best, verdict_on(seat_findings(aboard, aircraft)))
}

// These aren't among a Run's findings, since a payload limit ignores seats.
fn seat_findings(aboard: LegLoad, aircraft: Aircraft) -> List<Finding> {
  if aircraft.seats is some(limit) and aboard.seats > limit {
    return [:seats(Compared { actual: aboard.seats, limit })]
  }

  []
}

spec fn Choices.is_stopped_by(
  self,
  restriction: Restriction,
  payload_kg: Int,
  limit_kg: Kilograms?,
) -> Bool {
  restriction.phase == @phase and restriction.applies(@plan, @now, payload_kg, limit_kg)
}

// Why this leg can't take `payload_kg`, if it can't. A run that can't even take the flight's limit
// isn't what sets it, so it's left out.
fn Choices.restrictions(self, payload_kg: Payload, limit_kg: Kilograms?) -> List<Restriction> {
  claim if not @allows(payload_kg) and (if limit_kg is some(limit) { @allows(limit) }) {
    result.size > 0
  }

  claim every restriction: Restriction {
    result.has(restriction) == @is_stopped_by(restriction, payload_kg, limit_kg)
  }

  if @passes(payload_kg) { return [] }
  var found = List<Restriction>()
  for done, run in @runs {
    invariant every restriction: Restriction {
      found.has(restriction)
        == (@is_stopped_by(restriction, payload_kg, limit_kg)
          and any earlier in @runs[..done] { earlier.direction == restriction.direction })
    }

    // Each run that could take the limit names something. Saying so keeps the proof quick.
    invariant found.size > 0 or every earlier in @runs[..done] {
      limit_kg is some(limit) and not earlier.attempt.passes(limit)
    }

    if limit_kg is some(limit) and not run.passes(limit) { continue }
    found += restrictions_on(run, payload_kg)
  }

  found
}

fn restrictions_on(run: Run, payload_kg: Payload) -> List<Restriction> {
  claim result.is_empty() == run.attempt.passes(payload_kg)
  claim every restriction: Restriction {
    result.has(restriction)
      == (restriction.phase == run.phase
        and restriction.direction == run.direction
        and reasons.holds(restriction.finding, run.attempt, payload_kg))
  }

  findings = run.findings(payload_kg)
  findings.map(finding => Restriction { phase: run.phase, direction: run.direction, finding })
}

// One or more legs of the same plan, which allows this much payload.
spec fn are_one_flight(legs: [Choices], max_payload_kg: Int) -> Bool {
  legs.size > 0
    and max_payload_kg == legs[0].plan.aircraft.max_payload_kg
    and every leg in legs { leg.plan == legs[0].plan and leg.now == legs[0].now }
}

spec fn phases_of(legs: [Choices]) -> [Phase] { legs.map(leg => leg.phase) }

// Finds the limit for one payload that has to serve all of these legs.
fn find_limit(legs: [Choices], max_payload_kg: Kilograms) -> Limit {
  proved require are_one_flight(legs, max_payload_kg)
  claim result.describes(legs[0].plan, legs[0].now, phases_of(legs))

  limit_kg = greatest_payload(max_payload_kg, kg => all_pass(legs, kg))
  stopped_at_kg = if limit_kg is some(limit) {
    limit + 1
  } else {
    lightest_covered(legs, max_payload_kg)
  }

  Limit {
    payload_kg: limit_kg,
    stopped_at_kg,
    set_by: all_restrictions(legs, stopped_at_kg, limit_kg),
  }
}

fn all_pass(legs: [Choices], payload_kg: Payload) -> Bool {
  claim result == every leg in legs { leg.allows(payload_kg) }

  legs.all(leg => leg.passes(payload_kg))
}

fn all_restrictions(
  legs: [Choices],
  payload_kg: Payload,
  limit_kg: Kilograms?,
) -> List<Restriction> {
  claim if any leg in legs {
    not leg.allows(payload_kg) and (if limit_kg is some(limit) { leg.allows(limit) })
  } {
    result.size > 0
  }

  claim every restriction: Restriction {
    result.has(restriction)
      == any leg in legs { leg.is_stopped_by(restriction, payload_kg, limit_kg) }
  }

  var found = List<Restriction>()
  for leg in legs { found += leg.restrictions(payload_kg, limit_kg) }

  found
}

// If no payload is on every leg's table, this settles for one leg's, and then for 0.
fn lightest_covered(legs: [Choices], max_payload_kg: Kilograms) -> Kilograms {
  proved require are_one_flight(legs, max_payload_kg)
  claim rules.is_lightest_covered(legs[0].plan, legs[0].now, phases_of(legs), result)

  spec (plan, now, phases) = (legs[0].plan, legs[0].now, phases_of(legs))
  var lightest: Kilograms = 0, fewest_gaps = legs_off_table(legs, 0)
  for payload_kg in 1..max_payload_kg + 1 {
    invariant lightest < payload_kg
    invariant fewest_gaps == rules.legs_off_table(plan, now, phases, lightest)
    invariant every kg in 0..payload_kg {
      rules.legs_off_table(plan, now, phases, kg) >= fewest_gaps + Int(kg < lightest)
    }

    gaps = legs_off_table(legs, payload_kg)
    if gaps < fewest_gaps {
      lightest = payload_kg
      fewest_gaps = gaps
    }
  }

  lightest
}

fn legs_off_table(legs: [Choices], payload_kg: Payload) -> Int {
  legs.count(leg => leg.is_off_table(payload_kg))
}

// This tries each whole kilogram from the top. Bisecting could miss the answer, since a table's
// lower edge and its blank cells can leave a light payload failing where a heavier one passes.
fn greatest_payload(max_payload_kg: Kilograms, passes: pure fn(Kilograms) -> Bool) -> Kilograms? {
  for payload_kg in reverse 0..max_payload_kg + 1 {
    if passes(payload_kg) { return payload_kg }
  }

  none
}

fn run_limit(run: Run, max_payload_kg: Kilograms) -> Kilograms? {
  claim if result is some(limit) { run.attempt.passes(limit) }
  claim every kg: Int {
    if (result else -1) < kg <= max_payload_kg { not run.attempt.passes(kg) }
  }

  greatest_payload(max_payload_kg, kg => run.passes(kg))
}

fn assess(run: Run, aboard: LegLoad, aircraft: Aircraft) -> RunAssessment {
  proved require aircraft == run.attempt.plan.aircraft
  proved require aboard.is_planned(run.attempt.plan.flight, run.phase)
  claim result.phase == run.phase and result.direction == run.direction
  claim result.describes(run.attempt)

  findings = run.findings(aboard.kg) + seat_findings(aboard, aircraft)
  RunAssessment {
    phase: run.phase,
    direction: run.direction,
    verdict: verdict_on(findings),
    weight_kg: run.weight_kg(aboard.kg),
    required_m: run.required_m(aboard.kg),
    available_m: run.available_m(),
    payload_limit_kg: run_limit(run, aircraft.max_payload_kg),
    findings,
  }
}
