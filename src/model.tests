// A slow, plain model of the spec, compared with `screen` on variations of the example. It shares
// the input types with the library, and none of its functions.
import ./assessment { Advice }
import ./findings { Verdict }
import ./manifest { Item, Travels }
import ./plan { Flight, Leg, Margins, Performance, Phase, Plan }
import ./samples { example, limit_of, local, manifest_of, morning }
import ./screening { screen }
import ./strip { Permitted, Report, Strip, Surface }
import ./suggestion { Excess, LeftBehind, Suggestion, Unit }
import ./tables { Point, Tenths }

data Exact { top: i128, bottom: i128 }

fn Exact.times(self, other: Exact) -> Exact {
  Exact { top: @top * other.top, bottom: @bottom * other.bottom }
}

// How much each point of an axis counts toward a value. They're all 0 beyond the axis.
fn shares(points: [Int], value: Int) -> List<Int> {
  List.filled_by(points.size, i => {
    if points[i] == value { return 1 }
    if i > 0 and points[i - 1] < value < points[i] { return value - points[i - 1] }
    if i + 1 < points.size and points[i] < value < points[i + 1] { return points[i + 1] - value }
    0
  })
}

fn correction(points: [Point], tenths: Int) -> Exact? {
  var sum = Exact { top: 0, bottom: 0 }
  for i, share in shares(points.map(point => point.at.units), tenths) {
    sum.top += share * points[i].factor.units
    sum.bottom += share * 100
  }

  if sum.bottom == 0 { none } else { sum }
}

fn table_distance(performance: Performance, weight: Int, altitude: Int, celsius: Int) -> Exact? {
  grid = performance.distances
  var sum = Exact { top: 0, bottom: 0 }
  for i, a in shares(grid.weights_kg, weight) {
    for j, b in shares(grid.pressure_altitudes_ft, altitude) {
      for k, c in shares(grid.temperatures_c, celsius) {
        if a * b * c == 0 { continue }
        sum.top += a * b * c * (try grid.distances_m[i][j][k])
        sum.bottom += a * b * c
      }
    }
  }

  if sum.bottom == 0 { none } else { sum }
}

fn tenths_down(knots: F64) -> Int {
  (knots * 10 + 1e-9).floor().to_int() else panic("it's small")
}

data Side {
  leg: Leg,
  performance: Performance?,
  margins: Margins,
  permitted: Permitted,
  has_happened: Bool,
}

fn reports_for(side: Side, all: [Report], now: Moment) -> List<Report> {
  if not (side.has_happened and side.leg.at <= now) { return all }
  own = all.filter(it => it.observed_at <= side.leg.at).max_by(it => it.observed_at) else return all
  is_disputed = all.any(it => it.observed_at == own.observed_at and it != own)
  if own.expires_at <= now or is_disputed { return all }
  all.filter(it => it.observed_at <= own.observed_at)
}

// Each check is true if it passes, false if a limit is broken, and none if that isn't known.
fn checks(plan: Plan, now: Moment, side: Side, is_uphill: Bool, payload: Int) -> List<Bool?> {
  Side { leg, margins, .. } = side
  strip = plan.strip
  weight = plan.aircraft.empty_weight_kg + plan.flight.crew_kg + leg.fuel_kg + payload
  reports = reports_for(side, strip.reports, now)
  report = reports.first_where(it => {
    it.observed_at <= now < it.expires_at
      and leg.at < it.expires_at
      and reports.all(other => other == it or other.observed_at < it.observed_at)
  })

  var all: List<Bool?> = [
    if leg.at == now or (leg.at < now) == side.has_happened { true } else { none },
    payload <= plan.aircraft.max_payload_kg,
    side.performance.map(it => weight <= it.max_weight_kg),
    report.map(it => it.surface != :closed),
    plan.pilot_approvals.map(approvals => approvals.any(it => {
      (it.strip, it.aircraft) == (strip.name, plan.aircraft.model)
        and it.valid_from <= leg.at < it.expires_at
    })),
  ]

  weather = leg.weather else return all + [none]
  if not (weather.valid_from <= leg.at < weather.expires_at) { return all + [none] }
  angle = F64(weather.wind_from_deg - strip.uphill_heading_deg).to_radians()
  along = if is_uphill { angle.cos() } else { -angle.cos() }
  gust = F64(weather.gust_kt else weather.wind_kt)
  headwind = tenths_down(min(along * gust, along * F64(weather.wind_kt)))
  all.push(-headwind <= margins.max_tailwind_kt * 10)
  all.push(gust * angle.sin().abs() <= F64(margins.max_crosswind_kt) + 1e-9)
  all.push(weather.visibility_m >= margins.min_visibility_m)
  all.push(weather.cloud_base_ft >= margins.min_cloud_base_ft)

  performance = side.performance else return all + [none]
  strongest = performance.wind_factors[performance.wind_factors.size - 1].at.units
  if tenths_down(along * gust) > strongest { all.push(none) }
  latest = report else return all + [none]
  factors = margins.surface_factors
  surface =
    [factors.dry, factors.wet, factors.soft, none][Int(latest.surface)] else return all + [none]
  rise = strip.slope_percent.units * if is_uphill { 1 } else { -1 }
  altitude = strip.elevation_ft + 30 * (1013 - weather.qnh_hpa)
  base =
    table_distance(performance, weight, altitude, weather.temperature_c) else return all + [none]
  slope = correction(performance.slope_factors, rise) else return all + [none]
  wind = correction(performance.wind_factors, headwind) else return all + [none]
  margin = Exact { top: surface.units * margins.distance_factor.units, bottom: 10_000 }
  needed = base.times(slope).times(wind).times(margin)
  all.push(needed.top <= needed.bottom * strip.length_m)
  measured = reports.filter(it => {
    it.usable_length_m is not none and now < it.expires_at and leg.at < it.expires_at
  })

  for it in measured {
    if measured.any(other => other.observed_at > it.observed_at) { continue }
    all.push(it.usable_length_m.map(usable => needed.top <= needed.bottom * usable))
  }

  all
}

// The landing, and then the departure.
fn sides(plan: Plan) -> List<Side> {
  Plan { flight, aircraft, operator, strip, .. } = plan
  [
    Side {
      leg: flight.landing,
      performance: aircraft.landing,
      margins: operator.landing,
      permitted: strip.landing_direction,
      has_happened: flight.landed,
    },
    Side {
      leg: flight.departure,
      performance: aircraft.departure,
      margins: operator.departure,
      permitted: strip.departure_direction,
      has_happened: false,
    },
  ]
}

fn leg_verdict(plan: Plan, now: Moment, side: Side, payload: Int) -> Verdict {
  var ways = List<List<Bool?>>()
  if side.permitted != :downhill { ways.push(checks(plan, now, side, true, payload)) }
  if side.permitted != :uphill { ways.push(checks(plan, now, side, false, payload)) }
  if ways.all(way => way.has(false)) { return :outside_limits }
  if ways.any(way => way.all(it => it == true)) {
    :within_limits
  } else {
    :insufficient_information
  }
}

fn verdict_of_legs(verdicts: [Verdict]) -> Verdict {
  if verdicts.has(:outside_limits) { return :outside_limits }
  if verdicts.all(it => it == :within_limits) { :within_limits } else { :insufficient_information }
}

fn model_verdict(plan: Plan, now: Moment, payload: Int) -> Verdict {
  verdict_of_legs(sides(plan).map(side => leg_verdict(plan, now, side, payload)))
}

// Each permitted run's own verdict, and what it could carry.
fn model_runs(plan: Plan, now: Moment, planned: Int) -> List<(Verdict, Int?)> {
  var runs = List<(Verdict, Int?)>()
  for side in sides(plan) {
    for is_uphill in [true, false] {
      if side.permitted == if is_uphill { Permitted.downhill } else { Permitted.uphill } {
        continue
      }

      var greatest: Int? = none
      for payload in reverse 0..=plan.aircraft.max_payload_kg {
        if checks(plan, now, side, is_uphill, payload).all(it => it == true) {
          greatest = payload
          break
        }
      }

      way = checks(plan, now, side, is_uphill, planned)
      var verdict = Verdict.insufficient_information
      if way.all(it => it == true) { verdict = :within_limits }
      if way.has(false) { verdict = :outside_limits }
      runs.push((verdict, greatest))
    }
  }

  runs
}

// A variation is scaled from a byte into a range where the answer can go either way.
type Change =
  | length(u8)
  | slope(u8)
  | elevation(u8)
  | directions(Permitted, Permitted)
  | empty_weight(u8)
  | max_payload(u8)
  | report(observed: u8, lasts: u8, surface: Surface, usable: u8?)
  | approval_ends(u8)
  | leave_out(Gap)
  | leg(is_landing: Bool, LegChange)

type Gap = approvals | reports | landing_tables | departure_wet_factor | landing_cell

type LegChange = fuel(u8) | time(u8) | air(u8, u8) | wind(u8, u8, u8?) | view(u8, u8) | no_weather

fn apply(edit plan: Plan, change: Change) {
  match change {
    // A plan is refused if a report is longer than the strip, so the reports shrink with it.
    :length(n) => {
      length = 400 + 2 * Int(n)
      reports = plan.strip.reports.map(report => Report {
        ..report,
        usable_length_m: report.usable_length_m.map(usable => min(usable, length)),
      })

      plan.strip = Strip { ..plan.strip, length_m: length, reports }
    }
    :slope(n) => plan.strip.slope_percent = Tenths.units(n / 2)
    :elevation(n) => plan.strip.elevation_ft = 3900 + 17 * Int(n)
    :directions(landing, departure) => {
      plan.strip.landing_direction = landing
      plan.strip.departure_direction = departure
    }
    :empty_weight(n) => plan.aircraft.empty_weight_kg = 1300 + 4 * Int(n)
    :max_payload(n) => plan.aircraft.max_payload_kg = 5 * Int(n)
    :report(observed, lasts, surface, usable) => {
      observed_at = local("05:30") + 30m * (observed % 5)
      plan.strip.reports.push(Report {
        observed_at,
        expires_at: observed_at + 6h - 15m * (lasts % 20),
        surface,
        usable_length_m: usable.map(n => min(700 - Int(n), plan.strip.length_m)),
      })
    }
    :approval_ends(n) => if edit plan.pilot_approvals is some(approvals) {
      approvals[0].expires_at = local("12:00") - 15m * (n % 16)
    }
    :leave_out(:approvals) => plan.pilot_approvals = none
    :leave_out(:reports) => plan.strip.reports = []
    :leave_out(:landing_tables) => plan.aircraft.landing = none
    :leave_out(:departure_wet_factor) => plan.operator.departure.surface_factors.wet = none
    :leave_out(:landing_cell) => if edit plan.aircraft.landing is some(performance) {
      performance.distances.distances_m[2][1][1] = none
    }
    // A plan whose times are out of order is refused, so one leg's time pushes the other's along.
    :leg(is_landing, leg_change) => {
      var landing = copy plan.flight.landing, departure = copy plan.flight.departure
      if is_landing {
        apply_to_leg(edit landing, leg_change)
        departure.at = max(departure.at, landing.at)
      } else {
        apply_to_leg(edit departure, leg_change)
        landing.at = min(landing.at, departure.at)
      }

      plan.flight = Flight { ..plan.flight, landing, departure }
    }
  }
}

fn apply_to_leg(edit leg: Leg, change: LegChange) {
  if change is :fuel(n) { leg.fuel_kg = 2 * Int(n) }
  if change is :time(n) { leg.at = local("06:45") + 15m * (n % 18) }
  if change is :no_weather { leg.weather = none }
  edit weather = leg.weather else return
  if change is :air(warmth, pressure) {
    weather.temperature_c = 9 + warmth % 23
    weather.qnh_hpa = 1000 + Int(pressure % 25)
  }

  if change is :view(visibility, cloud) {
    weather.visibility_m = 4999 + Int(visibility)
    weather.cloud_base_ft = 499 + 10 * Int(cloud)
  }

  if change is :wind(from, knots, gust) {
    weather.gust_kt = none
    weather.wind_from_deg = 10 * Int(from % 37)
    weather.wind_kt = knots % 23
    weather.gust_kt = gust.map(extra => Int(knots % 23 + extra % 8))
  }
}

fn has_no_repeats<T: Equal>(items: [T]) -> Bool {
  items.all(item => items.count(other => other == item) == 1)
}

fn expect_agreement(take plan: Plan, now: Moment) {
  assessment = screen(plan, now)
  (limit, runs) = (limit_of(assessment), assessment.runs)
  expect has_no_repeats(limit.set_by) and runs.all(run => has_no_repeats(run.findings))

  expected_runs = model_runs(plan, now, plan.flight.payload_kg else panic("there's no manifest"))
  expect runs.size == expected_runs.size
  for index, (verdict, could_carry) in expected_runs {
    expect runs[index].verdict == verdict and runs[index].payload_limit_kg == could_carry
  }

  var greatest: Int? = none
  for payload in 0..=plan.aircraft.max_payload_kg {
    if model_verdict(plan, now, payload) == :within_limits { greatest = payload }
  }

  expect limit.payload_kg == greatest and not limit.set_by.is_empty()
  for payload in [0, 600, greatest else 0, limit.stopped_at_kg] {
    plan.flight.payload_kg = payload
    verdict = screen(plan, now).verdict
    expect verdict == model_verdict(plan, now, payload)

    // Taking load off never breaks a limit, though it can leave the tables.
    if greatest is some(most) and payload <= most { expect verdict != :outside_limits }
  }
}

// Most long lists of changes ground the flight, so these take only a few.
test "screening agrees with the model" (first: Change, second: Change?, third: Change?) {
  var plan = example()
  apply(edit plan, first)
  if second is some(change) { apply(edit plan, change) }
  if third is some(change) { apply(edit plan, change) }
  expect_agreement(plan, morning())
}

test "screening agrees with the model on a two-way strip, with the wind all around" {
  var plan = example()
  plan.strip.slope_percent = 1.5
  plan.strip.length_m = 700
  apply(edit plan, :directions(:either, :either))
  from = u8(each(0..12) * 3 + 1)
  apply(edit plan, :leg(true, :wind(from, 7, 2)))
  apply(edit plan, :leg(false, :wind(36 - from, 9, none)))
  expect_agreement(plan, morning())
}

test "screening agrees with the model on a two-way strip, in gusts around the table's end" {
  var plan = example()
  plan.strip.slope_percent = 1.5
  plan.strip.length_m = each(600, 800)
  plan.operator.landing.max_tailwind_kt = 25
  apply(edit plan, :directions(:either, :either))
  (from, gust) = each((u8(14), u8(4)), (14, 5), (16, 5), (16, 6), (32, 5))
  apply(edit plan, :leg(each(true, false), :wind(from, 16, gust)))
  expect_agreement(plan, morning())
}

test "screening agrees with the model when a gap meets a broken limit" {
  var plan = example()
  apply(
    edit plan,
    each(
      Change.length(80),
      :length(0),
      :max_payload(100),
      :approval_ends(15),
      :leg(false, :view(0, 0)),
    ),
  )
  apply(edit plan, :leave_out(each(Gap.all)))
  expect_agreement(plan, morning())
}

test "screening agrees with the model around a landing, which never changes the departure" (
  quarters: u8,
  first: Change?,
  second: Change?,
) {
  var plan = example()
  if first is some(change) { apply(edit plan, change) }
  if second is some(change) { apply(edit plan, change) }
  now = local("08:15") + 15m * (quarters % 6)
  departure = screen(plan, now).runs.filter(run => run.phase == :departure)

  plan.flight.landed = true
  expect screen(plan, now).runs.filter(run => run.phase == :departure) == departure
  expect_agreement(plan, now)
}

// There are few times and lengths, so that reports often tie with each other, a leg or the check.
data ReportChoice { observed: u8, lasts: u8, surface: u8, usable: u8? }
type ReportChoices = List<ReportChoice> where it.size <= 5

fn report_from(choice: ReportChoice, latest: Moment) -> Report {
  observed_at = latest - 15m * (choice.observed % 6)
  Report {
    observed_at,
    expires_at: max(observed_at + 15m, local("10:15") - 15m * (choice.lasts % 10)),
    surface: [Surface.wet, :dry, :wet, :dry, :soft, :closed][choice.surface % 6],
    usable_length_m: choice.usable.map(n => 530 + 10 * Int(n % 4)),
  }
}

test "screening agrees with the model on reports that overlap" (choices: ReportChoices) {
  var plan = example()
  now = local("08:15")
  plan.strip.reports += choices.map(choice => report_from(choice, now))
  expect_agreement(plan, now)
}

test "screening agrees with the model on reports from either side of a landing" (
  choices: ReportChoices,
  quarters: u8,
) {
  var plan = example()
  plan.strip.reports += choices.map(choice => report_from(choice, local("09:00")))
  plan.flight.landed = each(true, false)
  expect_agreement(plan, local("09:15") - 15m * (quarters % 5))
}

fn total(items: [Item], phase: Phase, unit: Unit) -> Int {
  absent = if phase == :landing { Travels.outbound } else { Travels.inbound }
  aboard = items.filter(item => item.travels != absent)
  if unit == :kg { aboard.sum(item => item.kg) } else { aboard.sum(item => item.seats) }
}

fn manifest_verdict(plan: Plan, now: Moment, items: [Item]) -> Verdict {
  verdict_of_legs(Phase.all.map(phase => {
    if plan.aircraft.seats is some(seats) and total(items, phase, :seats) > seats {
      return Verdict.outside_limits
    }

    leg_verdict(plan, now, sides(plan)[Int(phase)], total(items, phase, :kg))
  }))
}

fn leg_limit(plan: Plan, now: Moment, side: Side) -> Int? {
  for payload in reverse 0..=plan.aircraft.max_payload_kg {
    if leg_verdict(plan, now, side, payload) == :within_limits { return payload }
  }

  none
}

fn party_of(item: Item, items: [Item]) -> List<Item> {
  items.filter(other => other == item or (item.party is not none and other.party == item.party))
}

fn over(load: [Item], limits_kg: [Int], seats: Int?) -> List<Excess> {
  var found = List<Excess>()
  for phase in [Phase.landing, :departure] {
    for (unit, limit) in [(Unit.kg, some(limits_kg[Int(phase)])), (Unit.seats, seats)] {
      by = total(load, phase, unit) - (limit else continue)
      if by > 0 { found.push(Excess { phase, unit, by }) }
    }
  }

  found
}

fn model_advice(plan: Plan, now: Moment, items: [Item], limits: [Int?]) -> Advice {
  if limits.has(none) { return :no_suggestion(:no_limit) }
  (limits_kg, seats) = (limits.filter_map(limit => limit), plan.aircraft.seats)
  flown = items.filter(item => plan.flight.landed and item.travels is :inbound | :through)
  var load = items.filter(item => party_of(item, items).any(it => it.must_fly or flown.has(it)))
  if over(load, limits_kg, seats).size > 0 { return :no_suggestion(:must_fly) }

  for item in items {
    party = party_of(item, items)
    if party[0] != item or load.has(item) { continue }
    if over(load + party, limits_kg, seats).is_empty() { load += party }
  }

  if manifest_verdict(plan, now, load) != :within_limits { return :no_suggestion(:off_table) }
  :suggestion(Suggestion {
    landing_kg: total(load, :landing, :kg),
    departure_kg: total(load, :departure, :kg),
    carry: items.filter(item => load.has(item)).map(item => item.name),
    leave: items.filter(item => not load.has(item)).map(item => LeftBehind {
      name: item.name,
      over: over(load + party_of(item, items), limits_kg, seats),
    }),
  })
}

fn with_manifest(plan: Plan, items: [Item]) -> Plan {
  Plan { ..plan, flight: Flight { ..plan.flight, payload_kg: none, manifest: copy items } }
}

fn expect_manifest_agreement(plan: Plan, now: Moment, items: [Item]) {
  assessment = screen(with_manifest(plan, items), now)
  manifest = manifest_of(assessment)
  limits = sides(plan).map(side => leg_limit(plan, now, side))
  expect assessment.verdict == manifest_verdict(plan, now, items)
  expect manifest.advice == model_advice(plan, now, items, limits)
  for (phase, leg) in [(Phase.landing, manifest.landing), (Phase.departure, manifest.departure)] {
    expect leg.payload_kg == total(items, phase, :kg) and leg.seats == total(items, phase, :seats)
    expect leg.limit.payload_kg == limits[Int(phase)] and has_no_repeats(leg.limit.set_by)
  }

  // The suggested load passes as a manifest of its own, and doesn't with any party that was left.
  :suggestion(suggestion) = manifest.advice else return
  carried = items.filter(item => suggestion.carry.has(item.name))
  expect screen(with_manifest(plan, carried), now).verdict == :within_limits
  for item in items.filter(item => not carried.has(item)) {
    more = with_manifest(plan, carried + party_of(item, items))
    expect screen(more, now).verdict != :within_limits
  }
}

// Each label is also an item's name. Few items must fly, or most loads would have no suggestion.
data ItemChoice { kg: u8, travels: Travels, seats: u8, party: u8?, urgency: u8 }
type ItemChoices = List<ItemChoice> where it.size <= 12

fn items_from(choices: [ItemChoice]) -> List<Item> {
  List.filled_by(choices.size, i => Item {
    name: "{i}",
    kg: 1 + Int(choices[i].kg) * 37 % 400,
    travels: choices[i].travels,
    seats: choices[i].seats % 3,
    party: choices[i].party.map(n => "{n % 3}"),
    must_fly: choices[i].urgency % 8 == 7,
  })
}

test "a manifest's answer agrees with the model" (
  choices: ItemChoices,
  seats: u8,
  change: Change?,
) {
  var plan = example()
  plan.aircraft.seats = Int(seats % 8)
  if change is some(it) { apply(edit plan, it) }
  expect_manifest_agreement(plan, morning(), items_from(choices))
}

test "a manifest's answer agrees with the model when light loads are off the table" (
  choices: ItemChoices,
) {
  var plan = example()
  plan.aircraft.seats = 4
  plan.aircraft.empty_weight_kg = 1400
  plan.aircraft.max_payload_kg = 500
  expect_manifest_agreement(plan, morning(), items_from(choices))
}

test "a manifest's answer agrees with the model once it has landed" (
  choices: ItemChoices,
  seats: u8,
  change: Change?,
) {
  var plan = example()
  plan.flight.landed = true
  plan.aircraft.seats = Int(seats % 12)
  if change is some(it) { apply(edit plan, it) }
  expect_manifest_agreement(plan, local("08:50"), items_from(choices))
}
