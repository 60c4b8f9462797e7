// What it takes for a flight to get each verdict, stated for the proofs. None of this is run.
import ./figures
import ./interpolation { Ratio }
import ./loads
import ./plan { Leg, Phase, Plan, Terms }
import ./strip { Direction, Report, Strip }
import ./tables { is_above_correction, is_in_correction }
import ./weather { Weather }

pub spec fn is_approved(plan: Plan, time: Moment) -> Bool {
  plan.pilot_approvals is some(approvals) and any approval in approvals {
    approval.strip == plan.strip.name
      and approval.aircraft == plan.aircraft.model
      and approval.valid_from <= time < approval.expires_at
  }
}

// Whether a report had been made by `now`, is good both then and at `time`, and has no rival.
pub spec fn is_in_force(report: Report, reports: [Report], now: Moment, time: Moment) -> Bool {
  report.observed_at <= now < report.expires_at
    and time < report.expires_at
    and every other in reports { other == report or other.observed_at < report.observed_at }
}

// The reports that judge a leg. A finished landing with one of its own in force has just those that
// were made by its time.
pub spec fn leg_reports(strip: Strip, terms: Terms, now: Moment) -> [Report] {
  opaque

  earlier = strip.reports.filter(report => report.observed_at <= terms.leg.at)
  has_its_own = terms.is_flown
    and terms.leg.at <= now
    and any own in earlier { is_in_force(own, earlier, now, terms.leg.at) }
  if has_its_own { earlier } else { strip.reports }
}

pub spec fn has_usable_report(reports: [Report], terms: Terms, now: Moment) -> Bool {
  any report in reports {
    is_in_force(report, reports, now, terms.leg.at)
      and report.surface != :closed
      and figures.surface_factor(terms.margins.surface_factors, report.surface) is not none
  }
}

pub spec fn has_flyable_weather(strip: Strip, terms: Terms, direction: Direction) -> Bool {
  weather = terms.leg.weather else return false
  heading = figures.heading(strip, direction)
  weather.valid_from <= terms.leg.at < weather.expires_at
    and -figures.headwind(weather, heading) <= 10 * terms.margins.max_tailwind_kt
    and figures.crosswind(weather, heading) <= 10 * terms.margins.max_crosswind_kt
    and weather.visibility_m >= terms.margins.min_visibility_m
    and weather.cloud_base_ft >= terms.margins.min_cloud_base_ft
}

pub spec fn is_in_corrections(strip: Strip, terms: Terms, direction: Direction) -> Bool {
  terms.performance is some(performance)
    and terms.leg.weather is some(weather)
    and is_in_correction(performance.slope_factors, figures.slope(strip, direction))
    and is_in_correction(
      performance.wind_factors,
      figures.headwind(weather, figures.heading(strip, direction)),
    )
    and not is_above_correction(
      performance.wind_factors,
      figures.gust_headwind(weather, figures.heading(strip, direction)),
    )
}

pub spec fn conditions_allow(plan: Plan, now: Moment, terms: Terms, direction: Direction) -> Bool {
  (if terms.is_flown { terms.leg.at <= now } else { now <= terms.leg.at })
    and is_approved(plan, terms.leg.at)
    and has_usable_report(leg_reports(plan.strip, terms, now), terms, now)
    and has_flyable_weather(plan.strip, terms, direction)
    and is_in_corrections(plan.strip, terms, direction)
}

// The one report that a leg at `time` can rely on.
pub spec fn current_report(reports: [Report], now: Moment, time: Moment) -> Report? {
  opaque

  claim if result is some(report) { reports.has(report) }
  claim every report in reports {
    is_in_force(report, reports, now, time) == (result == report)
  }

  reports.first_where(report => is_in_force(report, reports, now, time))
}

// Whether a report gives a length, and is good both `now` and at `time`.
spec fn gives_a_length(report: Report, now: Moment, time: Moment) -> Bool {
  report.usable_length_m is not none and now < report.expires_at and time < report.expires_at
}

// The length for a leg at `time`, on a strip that's `length_m` long in full.
pub spec fn current_length(reports: [Report], length_m: Int, now: Moment, time: Moment) -> Int {
  opaque

  // It's from the newest report that gives one, and is the shortest if several tie.
  claim if any report in reports { gives_a_length(report, now, time) } {
    any source in reports {
      gives_a_length(source, now, time)
        and source.usable_length_m == result
        and every other in reports {
          if gives_a_length(other, now, time) and other.usable_length_m is some(meters) {
            other.observed_at < source.observed_at
              or (other.observed_at == source.observed_at and result <= meters)
          }
        }
    }
  } else {
    result == length_m
  }

  measured = reports.filter(report => gives_a_length(report, now, time))
  newest = measured.max_by(report => report.observed_at) else return length_m
  tied = measured.filter(report => report.observed_at == newest.observed_at)
  tied.filter_map(report => report.usable_length_m).min() else length_m
}

pub spec fn valid_weather(leg: Leg) -> Weather? {
  weather = try leg.weather
  if weather.valid_from <= leg.at < weather.expires_at { weather } else { none }
}

// A plan's landing or departure in one direction, as checked at `now`.
pub spec data Attempt { plan: Plan, now: Moment, phase: Phase, direction: Direction }

pub spec fn Attempt.terms(self) -> Terms { @plan.terms(@phase) }

pub spec fn Attempt.reports(self) -> [Report] { leg_reports(@plan.strip, @terms(), @now) }

pub spec fn Attempt.report(self) -> Report? { current_report(@reports(), @now, @terms().leg.at) }

pub spec fn Attempt.planned_kg(self) -> Int { loads.planned_kg(@plan.flight, @phase) }

pub spec fn Attempt.weight_kg(self, payload_kg: Int) -> Int {
  @plan.aircraft.empty_weight_kg + @plan.flight.crew_kg + @terms().leg.fuel_kg + payload_kg
}

pub spec fn Attempt.available_m(self) -> Int? {
  if @report() is none { return none }
  current_length(@reports(), @plan.strip.length_m, @now, @terms().leg.at)
}

// This leg's own corrections and margins, multiplied together.
pub spec fn Attempt.factor(self) -> Ratio? {
  opaque

  Terms { leg, margins, .. } = @terms()
  performance = try @terms().performance
  headwind = figures.headwind(try valid_weather(leg), figures.heading(@plan.strip, @direction))
  slope =
    try interpolation.factor(performance.slope_factors, figures.slope(@plan.strip, @direction))
  wind = try interpolation.factor(performance.wind_factors, headwind)
  surface = try figures.surface_factor(margins.surface_factors, (try @report()).surface)
  Ratio {
    top: slope.top * wind.top * surface.units * margins.distance_factor.units,
    bottom: slope.bottom * wind.bottom * 10_000,
  }
}

// The distance with its corrections and margins, before any rounding.
pub spec fn Attempt.needed_m(self, payload_kg: Int) -> Ratio? {
  opaque

  weather = try @terms().leg.weather
  base = try interpolation.distance(
    (try @terms().performance).distances,
    @weight_kg(payload_kg),
    figures.pressure_altitude(@plan.strip, weather),
    weather.temperature_c,
  )
  base.times(try @factor())
}

// A distance is shown whenever it's known, and is rounded up to a whole meter.
pub spec fn Attempt.shows_distance(self, payload_kg: Int, shown_m: Int?) -> Bool {
  needed = @needed_m(payload_kg) else return shown_m is none
  shown_m is some(meters) and needed.rounds_up_to(meters)
}

pub spec fn Attempt.passes(self, payload_kg: Int) -> Bool {
  opaque

  claim if result { payload_kg <= @plan.aircraft.max_payload_kg }

  conditions_allow(@plan, @now, @terms(), @direction)
    and payload_kg <= @plan.aircraft.max_payload_kg
    and @terms().performance is some(performance)
    and @weight_kg(payload_kg) <= performance.max_weight_kg
    and @needed_m(payload_kg) is some(needed)
    and @available_m() is some(available)
    and needed.is_at_most(available)
}

pub spec fn permitted_directions(plan: Plan, phase: Phase) -> [Direction] {
  permitted = plan.terms(phase).permitted
  if permitted == :either { return [:uphill, :downhill] }
  if permitted == :uphill { [:uphill] } else { [:downhill] }
}

pub spec fn leg_passes(plan: Plan, now: Moment, phase: Phase, payload_kg: Int) -> Bool {
  any direction in permitted_directions(plan, phase) {
    Attempt { plan, now, phase, direction }.passes(payload_kg)
  }
}

pub spec fn legs_pass(plan: Plan, now: Moment, phases: [Phase], payload_kg: Int) -> Bool {
  every phase in phases { leg_passes(plan, now, phase, payload_kg) }
}

// An aircraft whose seats aren't given has none to take.
pub spec fn has_seats(plan: Plan, phase: Phase) -> Bool {
  loads.planned_seats(plan.flight, phase) <= (plan.aircraft.seats else 0)
}

// Each leg passes with what's planned for it.
pub spec fn flight_passes(plan: Plan, now: Moment) -> Bool {
  leg_passes(plan, now, :landing, loads.planned_kg(plan.flight, :landing))
    and leg_passes(plan, now, :departure, loads.planned_kg(plan.flight, :departure))
    and has_seats(plan, :landing)
    and has_seats(plan, :departure)
}

pub spec fn weather_breaks_a_limit(strip: Strip, terms: Terms, direction: Direction) -> Bool {
  valid_weather(terms.leg) is not none and not has_flyable_weather(strip, terms, direction)
}

pub spec fn Attempt.breaks_a_limit_at_any_load(self) -> Bool {
  opaque

  (@plan.pilot_approvals is not none and not is_approved(@plan, @terms().leg.at))
    or (@report() is some(report) and report.surface == :closed)
    or weather_breaks_a_limit(@plan.strip, @terms(), @direction)
}

// A limit only counts as broken on information that was supplied and is still good.
pub spec fn Attempt.breaks_a_limit(self, payload_kg: Int) -> Bool {
  opaque

  @breaks_a_limit_at_any_load()
    or payload_kg > @plan.aircraft.max_payload_kg
    or (@terms().performance is some(tables) and @weight_kg(payload_kg) > tables.max_weight_kg)
    or (@needed_m(payload_kg) is some(needed)
      and @available_m() is some(available)
      and not needed.is_at_most(available))
}

pub spec fn leg_breaks_a_limit(plan: Plan, now: Moment, phase: Phase, payload_kg: Int) -> Bool {
  every direction in permitted_directions(plan, phase) {
    Attempt { plan, now, phase, direction }.breaks_a_limit(payload_kg)
  }
}

pub spec fn flight_breaks_a_limit(plan: Plan, now: Moment) -> Bool {
  leg_breaks_a_limit(plan, now, :landing, loads.planned_kg(plan.flight, :landing))
    or leg_breaks_a_limit(plan, now, :departure, loads.planned_kg(plan.flight, :departure))
    or not has_seats(plan, :landing)
    or not has_seats(plan, :departure)
}

// All else is known, but the distance table has no figure for this payload.
pub spec fn Attempt.is_off_table(self, payload_kg: Int) -> Bool {
  opaque

  @factor() is not none and @needed_m(payload_kg) is none
}

pub spec fn leg_is_off_table(plan: Plan, now: Moment, phase: Phase, payload_kg: Int) -> Bool {
  any direction in permitted_directions(plan, phase) {
    Attempt { plan, now, phase, direction }.is_off_table(payload_kg)
  }
}

pub spec fn legs_off_table(plan: Plan, now: Moment, phases: [Phase], payload_kg: Int) -> Int {
  opaque

  phases.count(phase => leg_is_off_table(plan, now, phase, payload_kg))
}

// Of the payloads that the aircraft may carry, the tables cover none for more of these legs than
// this one, and no lighter one for as many.
pub spec fn is_lightest_covered(plan: Plan, now: Moment, phases: [Phase], payload_kg: Int) -> Bool {
  opaque

  gaps = legs_off_table(plan, now, phases, payload_kg)
  0 <= payload_kg <= plan.aircraft.max_payload_kg
    and every kg in 0..=plan.aircraft.max_payload_kg {
      legs_off_table(plan, now, phases, kg) >= gaps
    }
    and every kg in 0..payload_kg { legs_off_table(plan, now, phases, kg) > gaps }
}
