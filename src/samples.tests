// The example plan, for other tests to vary.
import json
import time
import ./assessment { Assessment, Limit, ManifestAssessment }
import ./drafts { Draft }
import ./manifest { Item }
import ./plan { Leg, Plan }
import ./strip { Name, Report, Surface }
import ./tables { Meters }
import ./weather { Weather }

const example_bytes: [u8] = embed "../examples/plan.json"
const manifest_bytes: [u8] = embed "../examples/manifest.json"

pub fn example_json() -> Text { example_bytes.utf8_lossy() }

pub fn example() -> Plan { Plan.from_json(example_bytes) }

// The same flight with 5 seats, and nine items in place of its payload.
pub fn manifest_draft() -> Draft { Draft(manifest_bytes) }

pub fn example_draft() -> Draft { Draft(example_bytes) }

// The example with 5 seats, and these items in place of its payload.
pub fn draft_with(items: List<Item>) -> Draft {
  example_draft().add("aircraft.seats", 5).remove("flight.payload_kg").add("flight.manifest", items)
}

// A time of day, such as "08:30", in Papua New Guinea on the day of the example.
pub fn timestamp(clock: Str) -> Text { "2027-01-07T{clock}:00+10:00" }

pub fn local(clock: Str) -> Moment {
  time.parse(timestamp(clock)) else panic("that's a time of day")
}

// When the example is checked: after its strip report, and before its landing.
pub fn morning() -> Moment { local("07:00") }

// The times are as for `local`.
pub fn report(surface: Surface, observed: Str, expires: Str, usable_m: Meters? = none) -> Report {
  Report {
    observed_at: local(observed),
    expires_at: local(expires),
    surface,
    usable_length_m: usable_m,
  }
}

pub fn change_weather(edit leg: Leg, change: fn(edit Weather)) {
  edit weather = leg.weather else panic("the example has weather")
  change(edit weather)
}

// The limit for a flight with one payload.
pub fn limit_of(assessment: Assessment) -> Limit {
  :payload(payload) = assessment.load else panic("the flight has a manifest")
  payload.limit
}

pub fn manifest_of(assessment: Assessment) -> ManifestAssessment {
  :manifest(manifest) = assessment.load else panic("the flight has one payload")
  manifest
}

// The example with 5 seats, and these items in place of its payload.
pub fn example_json_with(items: [Str]) -> Text {
  example_json()
    .replace(`"max_payload_kg": 1200,`, `"max_payload_kg": 1200, "seats": 5,`)
    .replace(`"payload_kg": 600`, `"manifest": [` + items.join(", ") + "]")
}

// The same plan, with this JSON as its flight's `landed`.
pub fn with_landed(plan_json: Str, value: Str = "true") -> Text {
  plan_json.replace(`"crew_kg"`, `"landed": ` + value + `, "crew_kg"`)
}

// The same plan, with another strip report at the start of its list. The times are as for `local`.
pub fn with_report(
  plan_json: Str,
  observed: Str,
  expires: Str,
  surface: Str,
  usable_m: Int? = none,
) -> Text {
  report = json.object()
    .put("observed_at", local(observed))
    .put("expires_at", local(expires))
    .put("surface", surface)
    .put("usable_length_m", usable_m)
    .finish()
  plan_json.replace(`"reports": [`, `"reports": [` + report + ",")
}

// The same plan, with this length in the example's own report.
pub fn with_usable_length(plan_json: Str, usable_m: Int) -> Text {
  plan_json.replace(`"surface": "wet"`, `"surface": "wet", "usable_length_m": ` + "{usable_m}")
}

// A manifest with room for the mother or the child, but not for both.
pub fn mother_and_child(mothers_party: Name, childs_party: Name) -> Draft {
  draft_with([
    Item { name: "Coffee", kg: 610, travels: :outbound },
    Item { name: "Mother", kg: 70, travels: :outbound, party: mothers_party },
    Item { name: "Child", kg: 15, travels: :outbound, party: childs_party },
  ])
}
