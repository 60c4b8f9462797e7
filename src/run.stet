// A run is the landing or the departure, in one direction.
import ./conditions { standing_findings }
import ./findings { Compared, Finding, Reading }
import ./plan { Phase, Plan, Terms }
import ./rules
import ./strip { Direction, Strip, is_in_force }
import ./tables { DistanceTable, Fraction, Kilograms, Meters, factor_at }

// All that doesn't depend on the payload is worked out once, so that many payloads can be tried.
pub type Run {
  pub readonly phase: Phase,
  pub readonly direction: Direction,
  standing_findings: List<Finding>,
  unloaded_kg: Int,
  max_payload_kg: Kilograms,
  max_weight_kg: Kilograms?,
  basis: Basis?,  // If this is none, a standing finding says why.
}

pub fn Run.new(plan: Plan, now: Moment, phase: Phase, direction: Direction) -> Run {
  claim result.phase == phase and result.direction == direction
  claim every kg: Int {
    result.allows(kg) == rules.run_passes(plan, now, plan.terms(phase), direction, kg)
  }

  terms = plan.terms(phase)
  Run {
    phase,
    direction,
    standing_findings: standing_findings(plan, now, phase, direction),
    unloaded_kg: plan.aircraft.empty_weight_kg + plan.flight.crew_kg + terms.leg.fuel_kg,
    max_payload_kg: plan.aircraft.max_payload_kg,
    max_weight_kg: terms.performance?.max_weight_kg,
    basis: find_basis(plan.strip, terms, now, direction),
  }
}

pub spec fn Run.allows(self, payload_kg: Int) -> Bool {
  opaque

  weight_kg = @unloaded_kg + payload_kg
  @standing_findings.size == 0
    and payload_kg <= @max_payload_kg
    and (if @max_weight_kg is some(limit) { weight_kg <= limit } else { true })
    and (if @basis is some(basis) { basis.fits(weight_kg) } else { true })
}

pub fn Run.weight_kg(self, payload_kg: Int) -> Int { @unloaded_kg + payload_kg }

pub fn Run.available_m(self) -> Meters? { @basis?.available_m }

// Returns none if the tables or the reports don't give the distance.
pub fn Run.required_m(self, payload_kg: Int) -> Int? {
  basis = try @basis
  basis.required_m(@weight_kg(payload_kg)) catch _ { return none }
}

// The least payload that isn't too light for the distance table.
pub fn Run.lightest_payload_kg(self) -> Int {
  basis = @basis else return 0
  max(basis.distances.weights_kg[0] - @unloaded_kg, 0)
}

pub fn Run.passes(self, payload_kg: Int) -> Bool { @findings(payload_kg).is_empty() }

// Everything that stands in the way of this run with this payload.
pub fn Run.findings(self, payload_kg: Int) -> List<Finding> {
  claim result.is_empty() == @allows(payload_kg)

  var found = copy @standing_findings
  if payload_kg > @max_payload_kg {
    found.push(:max_payload(Compared { actual: payload_kg, limit: @max_payload_kg }))
  }

  weight_kg = @weight_kg(payload_kg)
  if @max_weight_kg is some(limit) and weight_kg > limit {
    found.push(:max_weight(Compared { actual: weight_kg, limit }))
  }

  if @basis is some(basis) and basis.finding(weight_kg) is some(finding) { found.push(finding) }
  found
}

// What a distance is worked out from, apart from the weight.
data Basis {
  distances: DistanceTable,
  altitude_ft: Int,
  celsius: Int,
  factor: Fraction,  // for the slope, the wind, the surface and the operator's margin together
  available_m: Meters,
}

spec fn Basis.fits(self, weight_kg: Int) -> Bool {
  rules.fits_in(
    @distances, weight_kg, @altitude_ft, @celsius, @factor.numerator, @factor.denominator,
    @available_m,
  )
}

fn find_basis(strip: Strip, terms: Terms, now: Moment, direction: Direction) -> Basis? {
  claim if result is some(basis) {
    every report in strip.reports {
      if is_in_force(report, strip.reports, now, terms.leg.at) {
        every kg: Int {
          basis.fits(kg) == rules.distance_fits(strip, report, terms, direction, kg)
        }
      }
    }
  }

  claim if result is none {
    not (rules.has_usable_report(strip, terms, now)
      and rules.has_flyable_weather(strip, terms, direction)
      and rules.is_in_corrections(strip, terms, direction))
  }

  performance = try terms.performance
  weather = try terms.leg.weather
  if not weather.covers(terms.leg.at) { return none }
  report = strip.report_in_force(now, terms.leg.at) catch _ { return none }

  slope = try factor_at(performance.slope_factors, strip.slope(direction))
  wind = try factor_at(performance.wind_factors, weather.wind(strip.heading(direction)).headwind_kt)
  surface = try terms.margins.surface_factors.on(report.surface)
  margin = terms.margins.distance_factor
  Basis {
    distances: performance.distances,
    altitude_ft: weather.pressure_altitude(strip.elevation_ft),
    celsius: weather.temperature_c,
    factor: Fraction {
      numerator: slope.numerator * wind.numerator * surface.units * margin.units,
      denominator: slope.denominator * wind.denominator * 100 * 100,
    },
    available_m: strip.available_length(report),
  }
}

// Fails with a tables.Miss. Lengths are whole meters, so rounding up here never changes whether a
// distance fits.
fn Basis.required_m(self, weight_kg: Int) -> Int {
  @distances.distance(weight_kg, @altitude_ft, @celsius).times_rounded_up(@factor)
}

fn Basis.finding(self, weight_kg: Int) -> Finding? {
  claim (result is none) == @fits(weight_kg)

  required_m = @required_m(weight_kg) catch miss {
    return match miss {
      :weight => :weight_off_table(Reading { actual: weight_kg })
      :pressure_altitude => :altitude_off_table(Reading { actual: @altitude_ft })
      :temperature => :temperature_off_table(Reading { actual: @celsius })
      :blank_cell => :blank_table_cell
    }
  }

  if required_m <= @available_m { return none }
  :distance(Compared { actual: required_m, limit: @available_m })
}
