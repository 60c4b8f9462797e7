// The example plan, for other tests to vary.
import time
import ./plan { Plan }

const example_bytes: [u8] = embed "../examples/plan.json"

pub fn example_json() -> Text { example_bytes.utf8_lossy() }

pub fn example() -> Plan { Plan.from_json(example_bytes) }

// A time of day, such as "08:30", in Papua New Guinea on the day of the example.
pub fn local(clock: Str) -> Moment {
  time.parse("2027-01-07T{clock}:00+10:00") else panic("that's a time of day")
}
