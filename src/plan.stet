// All that a dispatcher supplies for one flight. What's optional here may be unknown, and the
// flight can't pass without it.
import json { Json }
import ./figures
import ./manifest { Item, LegLoad, Load, Manifest, Seats, describe_lookalikes, is_about_labels }
import ./strip { Name, Permitted, Strip, Surface }
import ./tables { Correction, DistanceTable, Factor, Kilograms, never_falls, never_rises }
import ./weather { Knots, Weather }

pub data Plan is Json {
  aircraft: Aircraft,
  operator: Operator,
  strip: Strip,
  pilot_approvals: List<Approval>? = none,  // An empty list means that the pilot holds none.
  flight: Flight,
}
  where aircraft.seats is not none or not flight.takes_seats(),
    "aircraft.seats is needed, since an item takes seats"

// Fails with a json.Error that says where and why. An unknown name is refused, since skipping a
// misspelled "gust_kt" or "usable_length_m" could turn into a pass.
pub fn Plan.from_json(source: [u8]) -> Plan fails json.Error {
  json.decode_strict<Plan>(source) catch error {
    if is_about_labels(error) and describe_labels_in(source) is some(reason) {
      fail json.Error { ..error, reason }
    }

    fail error
  }
}

// A plan that's refused leaves no items to look at, so this reads them again. It's none if the rest
// of the text isn't JSON.
fn describe_labels_in(source: [u8]) -> LogLine? {
  items = json.parse(source).at("flight").at("manifest").decode<List<Item>>() catch _ {
    return none
  }

  describe_lookalikes(items)
}

pub data Aircraft {
  model: Name,
  empty_weight_kg: Kilograms,
  max_payload_kg: Kilograms,
  seats: Seats? = none,  // for passengers
  landing: Performance? = none,
  departure: Performance? = none,
}
  // A slope table with its signs reversed would give credit for the worse direction.
  where if landing is some(tables) { never_rises(tables.slope_factors) } else { true },
    "landing.slope_factors can't grow as the slope rises (downhill is negative)",
    if departure is some(tables) { never_falls(tables.slope_factors) } else { true },
    "departure.slope_factors can't fall as the slope rises (downhill is negative)"

pub data Performance {
  max_weight_kg: Kilograms,
  distances: DistanceTable,
  slope_factors: Correction,  // at a slope in percent, which is negative going downhill
  wind_factors: Correction,   // at a headwind in knots, which is negative for a tailwind
}
  // Gusts and rounding take the least headwind as the worst, so it has to be.
  where never_rises(wind_factors),
    "wind_factors can't grow as the headwind rises (a tailwind is negative)"

pub data Operator { landing: Margins, departure: Margins }

pub type Margin = Factor where it >= 1, "must be 1 or more"

pub data Margins {
  distance_factor: Margin,
  surface_factors: SurfaceFactors,
  max_tailwind_kt: Knots,
  max_crosswind_kt: Knots,
  min_visibility_m: Size,
  min_cloud_base_ft: Size,
}

pub data SurfaceFactors { dry: Margin? = none, wet: Margin? = none, soft: Margin? = none }
  // Swapping the factors could pass an overloaded flight on a wet strip.
  where is_no_better(wet, dry), "wet can't be below dry",
    is_no_better(soft, dry), "soft can't be below dry"

fn is_no_better(surface: Margin?, dry: Margin?) -> Bool {
  if surface is some(factor) and dry is some(least) { factor >= least } else { true }
}

internal fn SurfaceFactors.on(self, surface: Surface) -> Margin? {
  claim result == figures.surface_factor(self, surface)

  match surface {
    :dry => @dry
    :wet => @wet
    :soft => @soft
    :closed => none
  }
}

// A pilot's approval to fly one model of aircraft at one strip.
pub data Approval { strip: Name, aircraft: Name, valid_from: Moment, expires_at: Moment }
  where valid_from < expires_at, "expires_at has to be after valid_from"

internal fn Approval.covers(self, strip: Str, aircraft: Str, time: Moment) -> Bool {
  @strip == strip and @aircraft == aircraft and @valid_from <= time < @expires_at
}

// One visit to the strip, landing first.
pub data Flight {
  crew_kg: Kilograms,
  payload_kg: Kilograms? = none,  // for both legs
  manifest: Manifest? = none,
  landed: Bool = false,  // If so, the landing's `at` is when it landed.
  landing: Leg,
  departure: Leg,
}
  where landing.at <= departure.at, "departure.at can't be before landing.at",
    (payload_kg is none) != (manifest is none), "needs payload_kg or manifest, and not both"

fn Flight.takes_seats(self) -> Bool {
  @manifest is some(items) and items.any(item => item.seats > 0)
}

internal fn Flight.load(self) -> Load {
  claim every phase: Phase { result.on(phase).is_planned(self, phase) }

  if @manifest is some(items) { return Load.of(items) }
  aboard = LegLoad { kg: @payload_kg else panic("a flight with no manifest has a payload") }
  Load { landing: aboard, departure: aboard }
}

// The landing or the departure. Its fuel is what's on board at that time.
pub data Leg { at: Moment, fuel_kg: Kilograms, weather: Weather? = none }

pub type Phase is Json = landing | departure

// The parts of a plan that differ between the landing and the departure.
pub data Terms {
  leg: Leg,
  performance: Performance?,
  margins: Margins,
  permitted: Permitted,
  is_flown: Bool,  // The plan says that this leg has already happened.
}

internal fn Plan.terms(self, phase: Phase) -> Terms {
  // The landing never borrows the departure's margins, tables or direction, nor the reverse.
  claim (result.leg, result.performance, result.margins, result.permitted)
    == if phase is :landing {
      (@flight.landing, @aircraft.landing, @operator.landing, @strip.landing_direction)
    } else {
      (@flight.departure, @aircraft.departure, @operator.departure, @strip.departure_direction)
    }

  claim result.is_flown == (phase == :landing and @flight.landed)

  match phase {
    :landing => Terms {
      leg: @flight.landing,
      performance: @aircraft.landing,
      margins: @operator.landing,
      permitted: @strip.landing_direction,
      is_flown: @flight.landed,
    }
    :departure => Terms {
      leg: @flight.departure,
      performance: @aircraft.departure,
      margins: @operator.departure,
      permitted: @strip.departure_direction,
      is_flown: false,
    }
  }
}
