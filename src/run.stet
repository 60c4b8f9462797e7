// A run is the landing or the departure, in one direction.
import ./conditions { standing_findings }
import ./figures
import ./findings { Compared, Finding, Reading, has_broken_limit }
import ./interpolation { Ratio }
import ./lemmas/table_bounds { distance_is_between }
import ./plan { Margin, Phase, Plan }
import ./reasons
import ./reports { Reported, reported_for }
import ./rules { Attempt }
import ./strip { Direction }
import ./tables { DistanceTable, Fraction, Kilograms, Meters, factor_at }

// A payload to try, which may be a kilogram over the largest that a plan can give.
pub type Payload = Int where 0 <= it <= 100_001

// All that doesn't depend on the payload is worked out once, so that many payloads can be tried.
pub type Run {
  pub readonly phase: Phase,
  pub readonly direction: Direction,
  standing_findings: List<Finding>,
  unloaded_kg: Int,
  max_payload_kg: Kilograms,
  max_weight_kg: Kilograms?,
  basis: Basis?,                             // If this is none, a standing finding says why.
  pub readonly attempt: ProofOnly<Attempt>,  // what all of the above was worked out from
}
  claim @phase == @attempt.phase and @direction == @attempt.direction
  claim @standing_findings.is_empty()
    == rules.conditions_allow(@attempt.plan, @attempt.now, @attempt.terms(), @direction)
  claim every finding: Finding {
    @standing_findings.has(finding) == reasons.holds_at_any_load(finding, @attempt)
  }
  claim has_broken_limit(@standing_findings) == @attempt.breaks_a_limit_at_any_load()
  claim @unloaded_kg == @attempt.weight_kg(0)
  claim @max_payload_kg == @attempt.plan.aircraft.max_payload_kg
  claim @max_weight_kg == @attempt.terms().performance?.max_weight_kg
  claim if @basis is some(basis) { basis.is_for(@attempt) } else { @attempt.factor() is none }
  claim if @basis is some(basis) { basis.factor.is_at_most(10_000) }
  claim if @basis is none { @standing_findings.size > 0 }

pub fn Run.new(plan: Plan, now: Moment, phase: Phase, direction: Direction) -> Run {
  claim result.attempt == Attempt { plan, now, phase, direction }

  terms = plan.terms(phase)
  reported = reported_for(plan.strip, terms, now)
  Run {
    phase,
    direction,
    standing_findings: standing_findings(plan, now, phase, direction, reported),
    unloaded_kg: plan.aircraft.empty_weight_kg + plan.flight.crew_kg + terms.leg.fuel_kg,
    max_payload_kg: plan.aircraft.max_payload_kg,
    max_weight_kg: terms.performance?.max_weight_kg,
    basis: find_basis(plan, proof_only(now), phase, direction, reported),
    attempt: proof_only(Attempt { plan, now, phase, direction }),
  }
}

pub fn Run.weight_kg(self, payload_kg: Payload) -> Int {
  claim result == @attempt.weight_kg(payload_kg)

  @unloaded_kg + payload_kg
}

pub fn Run.available_m(self) -> Meters? {
  claim if result is some(meters) {
    @attempt.available_m() == meters
  } else {
    @attempt.factor() is none
  }

  @basis?.available_m
}

// Returns none if the tables or the reports don't give the distance.
pub fn Run.required_m(self, payload_kg: Payload) -> Int? {
  claim @attempt.shows_distance(payload_kg, result)

  basis = try @basis
  basis.required_m(@weight_kg(payload_kg)) catch _ { return none }
}

// Whether all else is known, but the distance table has no figure for this payload.
pub fn Run.is_off_table(self, payload_kg: Payload) -> Bool {
  claim result == @attempt.is_off_table(payload_kg)

  @basis is not none and @required_m(payload_kg) is none
}

pub fn Run.passes(self, payload_kg: Payload) -> Bool { @findings(payload_kg).is_empty() }

// Everything that stands in the way of this run with this payload.
pub fn Run.findings(self, payload_kg: Payload) -> List<Finding> {
  claim result.is_empty() == @attempt.passes(payload_kg)
  claim has_broken_limit(result) == @attempt.breaks_a_limit(payload_kg)
  claim every finding: Finding {
    result.has(finding) == reasons.holds(finding, @attempt, payload_kg)
  }

  var found = copy @standing_findings
  if payload_kg > @max_payload_kg {
    found.push(:max_payload(Compared { actual: payload_kg, limit: @max_payload_kg }))
  }

  weight_kg = @weight_kg(payload_kg)
  if @max_weight_kg is some(limit) and weight_kg > limit {
    found.push(:max_weight(Compared { actual: weight_kg, limit }))
  }

  if @basis is some(basis) and basis.finding(weight_kg) is some(finding) { found.push(finding) }
  found
}

// What a distance is worked out from, apart from the weight.
data Basis {
  distances: DistanceTable,
  altitude_ft: Int,
  celsius: Int,
  factor: Fraction,  // for the slope, the wind, the surface and the operator's margin together
  available_m: Meters,
}

spec fn Basis.is_for(self, attempt: Attempt) -> Bool {
  attempt.terms().performance is some(performance)
    and attempt.terms().leg.weather is some(weather)
    and @distances == performance.distances
    and @altitude_ft == figures.pressure_altitude(attempt.plan.strip, weather)
    and @celsius == weather.temperature_c
    and attempt.factor() == @factor.ratio()
    and attempt.available_m() == @available_m
}

spec fn Basis.needed_m(self, weight_kg: Int) -> Ratio? {
  (try interpolation.distance(@distances, weight_kg, @altitude_ft, @celsius)).times(@factor.ratio())
}

fn find_basis(
  plan: Plan,
  now: ProofOnly<Moment>,
  phase: Phase,
  direction: Direction,
  reported: Reported,
) -> Basis? {
  spec attempt = Attempt { plan, now, phase, direction }

  proved require reported.is_for(plan.strip, plan.terms(phase), now)
  claim if result is some(basis) { basis.is_for(attempt) } else { attempt.factor() is none }
  claim if result is some(basis) { basis.factor.is_at_most(10_000) }
  claim if result is none {
    not rules.conditions_allow(plan, now, attempt.terms(), direction)
  }

  strip = plan.strip
  terms = plan.terms(phase)
  performance = try terms.performance
  weather = try terms.leg.weather
  if not weather.covers(terms.leg.at) { return none }
  :known(state) = reported else return none

  slope = try factor_at(performance.slope_factors, strip.slope(direction))
  wind = try factor_at(performance.wind_factors, weather.wind(strip.heading(direction)).headwind_kt)
  surface = try terms.margins.surface_factors.on(state.surface)
  margin = terms.margins.distance_factor
  Basis {
    distances: performance.distances,
    altitude_ft: weather.pressure_altitude(strip.elevation_ft),
    celsius: weather.temperature_c,
    factor: combined_factor(slope, wind, surface, margin),
    available_m: state.available_m,
  }
}

fn combined_factor(slope: Fraction, wind: Fraction, surface: Margin, margin: Margin) -> Fraction {
  proved require slope.is_at_most(10), slope.denominator <= 200_000
  proved require wind.is_at_most(10), wind.denominator <= 200_000
  claim result.is_at_most(10_000)

  numerator = slope.numerator * wind.numerator
  denominator = slope.denominator * wind.denominator
  Fraction {
    numerator: numerator * surface.units * margin.units,
    denominator: denominator * 100 * 100,
  }
}

// Fails with a tables.Miss. Lengths are whole meters, so rounding up here never changes whether a
// distance fits.
fn Basis.required_m(self, weight_kg: Int) -> Int {
  proved require @factor.is_at_most(10_000)
  claim if @needed_m(weight_kg) is some(needed) {
    succeeds and needed.rounds_up_to(result)
  } else {
    fails
  }

  proof distance_is_between(@distances, weight_kg, @altitude_ft, @celsius, 1, 10_000)
  @distances.distance(weight_kg, @altitude_ft, @celsius).times_rounded_up(@factor)
}

fn Basis.finding(self, weight_kg: Int) -> Finding? {
  proved require @factor.is_at_most(10_000)
  claim (result is none)
    == (@needed_m(weight_kg) is some(needed) and needed.is_at_most(@available_m))
  claim every finding: Finding {
    (result == finding) == reasons.holds_of_table(
      finding,
      @distances,
      weight_kg,
      @altitude_ft,
      @celsius,
      @factor.ratio(),
      @available_m,
    )
  }

  required_m = @required_m(weight_kg) catch miss {
    return match miss {
      :weight => :weight_off_table(Reading { actual: weight_kg })
      :pressure_altitude => :altitude_off_table(Reading { actual: @altitude_ft })
      :temperature => :temperature_off_table(Reading { actual: @celsius })
      :blank_cell => :blank_table_cell
    }
  }

  if required_m <= @available_m { return none }
  :distance(Compared { actual: required_m, limit: @available_m })
}
