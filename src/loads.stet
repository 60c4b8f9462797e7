// What some items put aboard each leg, stated for the proofs. None of this is run.
import ./manifest { Item, Load }
import ./plan { Flight, Phase }

pub spec fn is_aboard(item: Item, phase: Phase) -> Bool {
  item.travels == :through
    or (item.travels == :inbound and phase == :landing)
    or (item.travels == :outbound and phase == :departure)
}

pub spec fn kg_aboard(items: [Item], phase: Phase) -> Int {
  items.sum(item => if is_aboard(item, phase) { Int(item.kg) } else { 0 })
}

pub spec fn seats_taken(items: [Item], phase: Phase) -> Int {
  items.sum(item => if is_aboard(item, phase) { Int(item.seats) } else { 0 })
}

// Each leg's figures are the totals of these items.
pub spec fn is_load_of(load: Load, items: [Item]) -> Bool {
  load.landing.kg == kg_aboard(items, :landing)
    and load.landing.seats == seats_taken(items, :landing)
    and load.departure.kg == kg_aboard(items, :departure)
    and load.departure.seats == seats_taken(items, :departure)
}

pub spec fn planned_kg(flight: Flight, phase: Phase) -> Int {
  claim 0 <= result <= 100_000

  flight.payload_kg else kg_aboard(flight.manifest else [], phase)
}

pub spec fn planned_seats(flight: Flight, phase: Phase) -> Int {
  seats_taken(flight.manifest else [], phase)
}
