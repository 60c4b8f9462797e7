// The landing or the departure, in each direction that the strip permits for it.
import ./plan { Phase, Plan }
import ./rules { Attempt }
import ./run { Payload, Run }

// The pilot chooses among the runs, so just one has to pass.
pub type LegRuns {
  pub readonly runs: List<Run>,
  pub readonly plan: ProofOnly<Plan>,
  pub readonly now: ProofOnly<Moment>,
  pub readonly phase: ProofOnly<Phase>,
}
  claim @runs.size == rules.permitted_directions(@plan, @phase).size
  claim every index, run in @runs {
    rules.permitted_directions(@plan, @phase).get(index) == run.direction
      and run.attempt == Attempt { plan: @plan, now: @now, phase: @phase, direction: run.direction }
  }

pub fn LegRuns.new(plan: Plan, now: Moment, phase: Phase) -> LegRuns {
  claim result.plan == plan and result.now == now and result.phase == phase

  directions = plan.terms(phase).permitted.directions()
  LegRuns {
    runs: directions.map(direction => Run.new(plan, now, phase, direction)),
    plan: proof_only(plan),
    now: proof_only(now),
    phase: proof_only(phase),
  }
}

pub spec fn LegRuns.allows(self, payload_kg: Int) -> Bool {
  rules.leg_passes(@plan, @now, @phase, payload_kg)
}

pub fn LegRuns.passes(self, payload_kg: Payload) -> Bool {
  claim result == @allows(payload_kg)

  @runs.any(run => run.passes(payload_kg))
}

pub fn LegRuns.is_off_table(self, payload_kg: Payload) -> Bool {
  claim result == rules.leg_is_off_table(@plan, @now, @phase, payload_kg)

  @runs.any(run => run.is_off_table(payload_kg))
}
