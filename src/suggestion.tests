import ./manifest { LegLoad }

// The example's payload limits, with this many seats.
fn limits_with(seats: Size) -> Load {
  Load { landing: LegLoad { kg: 631, seats }, departure: LegLoad { kg: 688, seats } }
}

fn left_on_landing(name: Name, by: Int) -> LeftBehind {
  LeftBehind { name, over: [Excess { phase: :landing, unit: :kg, by }] }
}

fn clinic_run(nurse_must_fly: Bool) -> Manifest {
  [
    Item { name: "Rice", kg: 600, travels: :inbound },
    Item { name: "Vaccines", kg: 30, travels: :inbound, party: "clinic" },
    Item { name: "Mail", kg: 31, travels: :inbound },
    Item {
      name: "Nurse",
      kg: 70,
      travels: :inbound,
      seats: 1,
      party: "clinic",
      must_fly: nurse_must_fly,
    },
  ]
}

test "a party stays together, and a later item may fill the load exactly" {
  expect choose_load(clinic_run(false), limits_with(5), landed: false) == Suggestion {
    landing_kg: 631,
    departure_kg: 0,
    carry: ["Rice", "Mail"],
    leave: [left_on_landing("Vaccines", 100), left_on_landing("Nurse", 100)],
  }
}

test "an item that must fly brings its party, ahead of more important ones" {
  expect choose_load(clinic_run(true), limits_with(5), landed: false) == Suggestion {
    landing_kg: 131,
    departure_kg: 0,
    carry: ["Vaccines", "Mail", "Nurse"],
    leave: [left_on_landing("Rice", 100)],
  }
}

test "there's no load if what must fly doesn't fit, counting the rest of its party" {
  expect choose_load(clinic_run(true), limits_with(0), landed: false) is none

  roofer = Item { name: "Roofer", kg: 80, travels: :inbound, party: "roof", must_fly: true }
  (kg, is_too_heavy) = each((551, false), (552, true))
  items: Manifest = [roofer, Item { name: "Roofing", kg, travels: :inbound, party: "roof" }]
  expect (choose_load(items, limits_with(5), landed: false) is none) == is_too_heavy
}

test "a party is as important as its first item" {
  items: Manifest = [
    Item { name: "Nurse", kg: 70, travels: :inbound, party: "clinic" },
    Item { name: "Rice", kg: 500, travels: :inbound },
    Item { name: "Fridge", kg: 100, travels: :inbound, party: "clinic" },
  ]
  expect choose_load(items, limits_with(5), landed: false)?.leave == [left_on_landing("Rice", 39)]
}

test "a label that's also an item's name doesn't put that item in the party" {
  items: Manifest = [
    Item { name: "Rice", kg: 600, travels: :inbound },
    Item { name: "Pot", kg: 40, travels: :inbound, party: "Rice" },
  ]
  expect choose_load(items, limits_with(5), landed: false)?.leave == [left_on_landing("Pot", 9)]
}

test "each limit that's exceeded is named, landing before departure and weight before seats" {
  team = Item { name: "Team", kg: 700, travels: :through, seats: 6 }
  nurse = Item { name: "Nurse", kg: 70, travels: :inbound, seats: 1 }
  over = [
    Excess { phase: :landing, unit: :kg, by: 139 },
    Excess { phase: :landing, unit: :seats, by: 2 },
    Excess { phase: :departure, unit: :kg, by: 12 },
    Excess { phase: :departure, unit: :seats, by: 1 },
  ]
  expect choose_load([team, nurse], limits_with(5), landed: false)?.leave
    == [LeftBehind { name: "Team", over }]
}

test "once landed, an item that's going out flies if any of its party came in" {
  items: Manifest = [
    Item { name: "Coffee", kg: 650, travels: :outbound },
    Item { name: "Vaccines", kg: 30, travels: :inbound, party: "clinic" },
    Item { name: "Samples", kg: 40, travels: :outbound, party: "clinic" },
  ]
  expect choose_load(items, limits_with(5), landed: false)?.carry == ["Coffee"]
  expect choose_load(items, limits_with(5), landed: true)?.carry == ["Vaccines", "Samples"]
}

test "once landed, a party that came in isn't split to make a load fit" {
  nurse = Item { name: "Nurse", kg: 70, travels: each(:inbound, :through), party: "clinic" }
  items: Manifest = [
    nurse,
    Item { name: "Generator", kg: 689, travels: :outbound, party: "clinic" },
  ]
  expect choose_load(items, limits_with(5), landed: true) is none
}

test "once landed, a through passenger isn't put off even for one who must fly" {
  items: Manifest = [
    Item { name: "Teacher", kg: 80, travels: :through, seats: 1 },
    Item { name: "Patient", kg: 65, travels: :outbound, seats: 3, must_fly: true },
  ]
  expect choose_load(items, limits_with(3), landed: false)?.carry == ["Patient"]
  expect choose_load(items, limits_with(3), landed: true) is none
  expect choose_load(items, limits_with(4), landed: true)?.carry == ["Teacher", "Patient"]
}
