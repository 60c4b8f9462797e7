// `screen` judges a plan, and finds its payload limit.
import ./advice { assess_manifest }
import ./assessment { Assessment, LoadAssessment, PayloadAssessment, RunAssessment }
import ./findings { Compared, Finding, Verdict, better, verdict_on, worse }
import ./leg_runs { LegRuns }
import ./limit { find_limit, run_limit }
import ./manifest { LegLoad }
import ./plan { Aircraft, Phase, Plan }
import ./rules { Attempt }
import ./run { Run }

// `now` is when the check is made.
pub fn screen(plan: Plan, now: Moment) -> Assessment {
  // Every plan gets an answer.
  claim never panics
  claim terminates

  claim (result.verdict == :within_limits) == rules.flight_passes(plan, now)

  // A flight that neither passes nor is known to break a limit has insufficient information.
  claim (result.verdict == :outside_limits) == rules.flight_breaks_a_limit(plan, now)

  // One payload has one limit for both legs. With a manifest, each leg has its own.
  claim match result.load {
    :payload(payload) => plan.flight.payload_kg == payload.payload_kg
      and payload.limit.describes(plan, now, [:landing, :departure])
    :manifest(manifest) => manifest.describes(plan, now)
  }

  // Each leg is shown in each of its permitted directions, with its own figures.
  claim result.runs.map(run => (run.phase, run.direction))
    == rules.permitted_directions(plan, :landing).map(direction => (Phase.landing, direction))
      + rules.permitted_directions(plan, :departure).map(direction => (Phase.departure, direction))
  claim every run in result.runs {
    run.describes(Attempt { plan, now, phase: run.phase, direction: run.direction })
  }

  legs = [LegRuns.new(plan, now, :landing), LegRuns.new(plan, now, :departure)]
  (landing, departure) = (legs[0], legs[1])
  planned = plan.flight.load()
  load: LoadAssessment = if plan.flight.manifest is some(items) {
    :manifest(assess_manifest(items, landing, departure, plan.aircraft, plan.flight.landed))
  } else {
    limit = find_limit(legs, plan.aircraft.max_payload_kg)
    :payload(PayloadAssessment { payload_kg: planned.landing.kg, limit })
  }

  landing_runs = assess_runs(landing, planned.landing, plan.aircraft)
  departure_runs = assess_runs(departure, planned.departure, plan.aircraft)
  Assessment {
    verdict: worse(best_verdict(landing_runs), best_verdict(departure_runs)),
    load,
    runs: landing_runs + departure_runs,
  }
}

// A leg's verdict is that of its best run, since the pilot chooses the direction.
fn best_verdict(runs: [RunAssessment]) -> Verdict {
  claim (result == :within_limits) == any run in runs { run.verdict == :within_limits }
  claim (result == :outside_limits) == every run in runs { run.verdict == :outside_limits }

  var best = Verdict.outside_limits
  for run in runs { best = better(best, run.verdict) }
  best
}

fn assess_runs(leg: LegRuns, aboard: LegLoad, aircraft: Aircraft) -> List<RunAssessment> {
  spec plan = leg.plan
  spec now = leg.now
  spec phase = leg.phase
  spec has_seats = rules.has_seats(plan, phase)

  proved require aircraft == plan.aircraft, aboard.is_planned(plan.flight, phase)
  claim (any run in result { run.verdict == :within_limits })
    == (leg.allows(aboard.kg) and has_seats)
  claim (every run in result { run.verdict == :outside_limits })
    == (rules.leg_breaks_a_limit(plan, now, phase, aboard.kg) or not has_seats)
  claim result.map(run => (run.phase, run.direction))
    == rules.permitted_directions(plan, phase).map(direction => (phase, direction))
  claim every run in result {
    run.describes(Attempt { plan, now, phase, direction: run.direction })
  }

  leg.runs.map(run => assess_run(run, aboard, aircraft))
}

fn assess_run(run: Run, aboard: LegLoad, aircraft: Aircraft) -> RunAssessment {
  proved require aircraft == run.attempt.plan.aircraft
  proved require aboard.is_planned(run.attempt.plan.flight, run.phase)
  claim result.phase == run.phase and result.direction == run.direction
  claim result.describes(run.attempt)

  findings = run.findings(aboard.kg) + seat_findings(aboard, aircraft)
  RunAssessment {
    phase: run.phase,
    direction: run.direction,
    verdict: verdict_on(findings),
    weight_kg: run.weight_kg(aboard.kg),
    required_m: run.required_m(aboard.kg),
    available_m: run.available_m(),
    payload_limit_kg: run_limit(run, aircraft.max_payload_kg),
    findings,
  }
}

// These aren't among a Run's findings, since a payload limit ignores seats.
fn seat_findings(aboard: LegLoad, aircraft: Aircraft) -> List<Finding> {
  if aircraft.seats is some(limit) and aboard.seats > limit {
    return [:seats(Compared { actual: aboard.seats, limit })]
  }

  []
}
