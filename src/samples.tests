// The example plan, and what the tests share for varying it and for reading its answer.
import time
import ./assessment { Assessment, Limit, ManifestAssessment, Restriction }
import ./drafts { Draft }
import ./findings { Compared, Finding }
import ./manifest { Item, ItemKilograms }
import ./plan { Leg, Plan }
import ./screening { screen }
import ./strip { Name, Report, Surface }
import ./tables { Meters }
import ./weather { Degrees, Knots, Weather }

const example_bytes: [u8] = embed "../examples/plan.json"
const manifest_bytes: [u8] = embed "../examples/manifest.json"

// Times.

// A time of day, such as "08:30", in Papua New Guinea on the day of the example.
pub fn timestamp(clock: Str) -> Text { "2027-01-07T{clock}:00+10:00" }

pub fn local(clock: Str) -> Moment {
  time.parse(timestamp(clock)) else panic("that's a time of day")
}

// When the example is checked: after its strip report, and before its landing.
pub fn morning() -> Moment { local("07:00") }

// Plans.

pub fn example_json() -> Text { example_bytes.utf8_lossy() }

pub fn example() -> Plan { Plan.from_json(example_bytes) }

pub fn landed_example() -> Plan { example_draft().add("flight.landed", true).read() }

// The example with 5 seats, and these items in place of its payload.
pub fn example_with(items: List<Item>) -> Plan { draft_with(items).read() }

pub fn rice_and_coffee(rice_kg: ItemKilograms, coffee_kg: ItemKilograms) -> Plan {
  example_with([
    Item { name: "Rice", kg: rice_kg, travels: :inbound },
    Item { name: "Coffee", kg: coffee_kg, travels: :outbound },
  ])
}

// Plans as JSON, for the command and for what has to be refused.

pub fn example_draft() -> Draft { Draft(example_bytes) }

// The same flight with 5 seats, and nine items in place of its payload.
pub fn manifest_draft() -> Draft { Draft(manifest_bytes) }

// The same plan as `example_with`, though the items may break a manifest's rules.
pub fn draft_with(items: List<Item>) -> Draft {
  example_draft().add("aircraft.seats", 5).remove("flight.payload_kg").add("flight.manifest", items)
}

// A manifest with room for the mother or the child, but not for both.
pub fn mother_and_child(mothers_party: Name, childs_party: Name) -> Draft {
  draft_with([
    Item { name: "Coffee", kg: 610, travels: :outbound },
    Item { name: "Mother", kg: 70, travels: :outbound, party: mothers_party },
    Item { name: "Child", kg: 15, travels: :outbound, party: childs_party },
  ])
}

// Changes to a plan.

// The times are as for `local`.
pub fn report(surface: Surface, observed: Str, expires: Str, usable_m: Meters? = none) -> Report {
  Report {
    observed_at: local(observed),
    expires_at: local(expires),
    surface,
    usable_length_m: usable_m,
  }
}

pub fn change_weather(edit leg: Leg, change: fn(edit Weather)) {
  edit weather = leg.weather else panic("the example has weather")
  change(edit weather)
}

pub fn blow(edit leg: Leg, from: Degrees, knots: Knots, gust: Knots? = none) {
  change_weather(edit leg, weather => {
    weather = Weather { ..weather, wind_from_deg: from, wind_kt: knots, gust_kt: gust }
  })
}

// At 29 C and with a steady tailwind of 4 kt, the departure can carry only 330 kg.
pub fn make_departure_hot(edit plan: Plan) {
  change_weather(edit plan.flight.departure, weather => weather.temperature_c = 29)
  blow(edit plan.flight.departure, 140, 4)
}

// Answers.

pub fn screen_after(change: fn(edit Plan)) -> Assessment {
  var plan = example()
  change(edit plan)
  screen(plan, morning())
}

// The limit for a flight with one payload.
pub fn limit_of(assessment: Assessment) -> Limit {
  :payload(payload) = assessment.load else panic("the flight has a manifest")
  payload.limit
}

pub fn manifest_of(assessment: Assessment) -> ManifestAssessment {
  :manifest(manifest) = assessment.load else panic("the flight has one payload")
  manifest
}

pub fn on_landing(finding: Finding) -> Restriction {
  Restriction { phase: :landing, direction: :uphill, finding }
}

pub fn on_departure(finding: Finding) -> Restriction {
  Restriction { phase: :departure, direction: :downhill, finding }
}

pub const a_meter_short: Finding = :distance(Compared { actual: 561, limit: 560 })
