// What some items put aboard each leg, stated for the proofs. None of this is run.
import ./manifest { Item, Load }
import ./plan { Flight, Phase }

pub spec fn is_aboard(item: Item, phase: Phase) -> Bool {
  item.travels == :through
    or (item.travels == :inbound and phase == :landing)
    or (item.travels == :outbound and phase == :departure)
}

pub spec fn kg_aboard(items: [Item], phase: Phase) -> Int {
  items.sum(item => if is_aboard(item, phase) { Int(item.kg) } else { 0 })
}

pub spec fn seats_taken(items: [Item], phase: Phase) -> Int {
  items.sum(item => if is_aboard(item, phase) { Int(item.seats) } else { 0 })
}

// Each leg's figures are the totals of these items.
pub spec fn is_load_of(load: Load, items: [Item]) -> Bool {
  load.landing.kg == kg_aboard(items, :landing)
    and load.landing.seats == seats_taken(items, :landing)
    and load.departure.kg == kg_aboard(items, :departure)
    and load.departure.seats == seats_taken(items, :departure)
}

pub spec fn planned_kg(flight: Flight, phase: Phase) -> Int {
  claim 0 <= result <= 100_000

  flight.payload_kg else kg_aboard(flight.manifest else [], phase)
}

pub spec fn planned_seats(flight: Flight, phase: Phase) -> Int {
  seats_taken(flight.manifest else [], phase)
}

// Neither leg takes more weight or more seats than its limits.
pub spec fn fits(items: [Item], limits: Load) -> Bool {
  kg_aboard(items, :landing) <= limits.landing.kg
    and seats_taken(items, :landing) <= limits.landing.seats
    and kg_aboard(items, :departure) <= limits.departure.kg
    and seats_taken(items, :departure) <= limits.departure.seats
}

pub spec fn are_one_party(a: Item, b: Item) -> Bool {
  a.party == b.party and (a.party is not none or a.name == b.name)
}

// It's marked to fly, or has already flown.
pub spec fn is_committed(item: Item, landed: Bool) -> Bool {
  item.must_fly or (landed and is_aboard(item, :landing))
}

pub spec fn must_fly(item: Item, manifest: [Item], landed: Bool) -> Bool {
  any other in manifest { is_committed(other, landed) and are_one_party(other, item) }
}

pub spec fn all_that_must_fly(manifest: [Item], landed: Bool) -> [Item] {
  manifest.filter(item => must_fly(item, manifest, landed))
}

// The items of `load` and those of this item's party, in the manifest's order.
pub spec fn with_party(load: [Item], item: Item, manifest: [Item]) -> [Item] {
  manifest.filter(other => load.has(other) or are_one_party(other, item))
}

// Its party must fly, or is listed before this place in the manifest.
pub spec fn outranks(item: Item, index: Int, manifest: [Item], landed: Bool) -> Bool {
  must_fly(item, manifest, landed)
    or any i, other in manifest { i < index and are_one_party(other, item) }
}

// The load fits, holds all that must fly, and splits no party. An item is only left if its party
// wouldn't fit even beside just the part of the load that outranks it.
pub spec fn is_chosen(load: [Item], manifest: [Item], limits: Load, landed: Bool) -> Bool {
  opaque

  fits(load, limits)
    and every item in manifest {
      if is_committed(item, landed) { load.has(item) }
    }
    and every a in manifest, b in manifest {
      if are_one_party(a, b) { load.has(a) == load.has(b) }
    }
    and every index, item in manifest {
      load.has(item) or is_crowded_out(index, load, manifest, limits, landed)
    }
}

pub spec fn is_crowded_out(
  index: Int,
  load: [Item],
  manifest: [Item],
  limits: Load,
  landed: Bool,
) -> Bool {
  opaque

  item = manifest.get(index) else return false
  ahead = manifest.filter(
    other => are_one_party(other, item)
      or (load.has(other) and outranks(other, index, manifest, landed))
  )
  not fits(ahead, limits)
}

// The rest are lemmas.

pub spec fn add_up(one: [Item], other: [Item], both: [Item]) -> Bool {
  add_up_on(:landing, one, other, both) and add_up_on(:departure, one, other, both)
}

pub spec fn add_up_on(phase: Phase, one: [Item], other: [Item], both: [Item]) -> Bool {
  kg_aboard(both, phase) == kg_aboard(one, phase) + kg_aboard(other, phase)
    and seats_taken(both, phase) == seats_taken(one, phase) + seats_taken(other, phase)
}

pub proof fn parts_add_up(
  items: [Item],
  one: fn(Item) -> Bool,
  other: fn(Item) -> Bool,
  both: fn(Item) -> Bool,
) {
  require every item in items { Int(both(item)) == Int(one(item)) + Int(other(item)) }

  claim add_up(items.filter(one), items.filter(other), items.filter(both))
}

pub proof fn fewer_weigh_less(items: [Item], fewer: fn(Item) -> Bool, more: fn(Item) -> Bool) {
  require every item in items {
    if fewer(item) { more(item) }
  }

  claim every phase: Phase {
    kg_aboard(items.filter(fewer), phase) <= kg_aboard(items.filter(more), phase)
      and seats_taken(items.filter(fewer), phase) <= seats_taken(items.filter(more), phase)
  }
}
