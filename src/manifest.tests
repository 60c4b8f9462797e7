fn item_json(name: Str, kg: Int, travels: Str) -> Text {
  "\{\"name\": \"{name}\", \"kg\": {kg}, \"travels\": \"{travels}\"}"
}

fn read_items(items: [Text]) -> Manifest {
  json.decode_strict<Manifest>("[" + items.join(",") + "]")
}

fn refusal_of(items: [Text]) -> Text {
  _ = read_items(items) catch e { return "{e}" }
  "accepted"
}

test "each leg carries its own items, and those that go through" {
  items = read_items([
    item_json("Rice", 300, "in"),
    item_json("Mail", 20, "through"),
    item_json("Coffee", 400, "out"),
  ])
  expect Load.of(items) == Load { landing: LegLoad { kg: 320 }, departure: LegLoad { kg: 420 } }
  expect Load.of(read_items([])) == Load {}
}

test "a slip in an item is refused, with its place" {
  (item, place) = each(
    (item_json("Mail", 0, "in"), "[1].kg"),
    (item_json("Mail", 100_001, "in"), "[1].kg"),
    (item_json("Mail", 20, "inbound"), "[1].travels"),
    (item_json(" ", 20, "in"), "[1].name"),
    (item_json("Rice", 20, "out"), "can't repeat an item's name"),
    (`{"name": "Mail", "kg": 20.5, "travels": "in"}`, "[1].kg"),
    (`{"name": "Team", "kg": 20, "travels": "in", "seats": -1}`, "[1].seats"),
    (`{"name": "Team", "kg": 20, "travels": "in", "seats": 1001}`, "[1].seats"),
    (`{"name": "Mail", "kg": 20, "travels": "in", "party": ""}`, "[1].party"),
    (`{"name": "Mail", "kg": 20}`, "[1].travels"),
    (`{"name": "Mail", "kg": 20, "travels": "in", "mustfly": true}`, "isn't allowed here"),
  )
  expect refusal_of([item_json("Rice", 300, "in"), item]).contains(place)
}

test "each leg may carry 100,000 kg, and no more" {
  full = [item_json("Rice", 100_000, "in"), item_json("Coffee", 100_000, "out")]
  expect refusal_of(full) == "accepted"

  (other, last) = each(("in", "in"), ("in", "through"), ("out", "out"), ("out", "through"))
  expect refusal_of([item_json("Cargo", 100_000, other), item_json("Mail", 1, last)])
    .contains("a leg's payload can't be over 100000 kg")
}
