// The example plan, for other tests to vary.
import time
import ./plan { Leg, Plan }
import ./weather { Weather }

const example_bytes: [u8] = embed "../examples/plan.json"

pub fn example_json() -> Text { example_bytes.utf8_lossy() }

pub fn example() -> Plan { Plan.from_json(example_bytes) }

// A time of day, such as "08:30", in Papua New Guinea on the day of the example.
pub fn local(clock: Str) -> Moment {
  time.parse("2027-01-07T{clock}:00+10:00") else panic("that's a time of day")
}

// When the example is checked: after its strip report, and before its landing.
pub fn morning() -> Moment { local("07:00") }

pub fn change_weather(edit leg: Leg, change: fn(edit Weather)) {
  edit weather = leg.weather else panic("the example has weather")
  change(edit weather)
}
