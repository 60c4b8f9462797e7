// Which of a manifest's items to carry, and which to leave behind.
import ./loads { is_load_of }
import ./manifest { Item, Load, Manifest, Party }
import ./plan { Phase }
import ./strip { Name }
import ./tables { Kilograms }

// Both lists are in the manifest's order.
pub data Suggestion {
  landing_kg: Kilograms,
  departure_kg: Kilograms,
  carry: List<Name>,
  leave: List<LeftBehind>,
}

// `over` is for the suggested load with this item's whole party added.
pub data LeftBehind { name: Name, over: List<Excess> }

pub data Excess { phase: Phase, unit: Unit, by: Int }

pub type Unit = kg | seats

// Takes what must fly, and then each other party that still fits, in the manifest's order. Returns
// none if what must fly doesn't fit.
pub fn choose_load(items: Manifest, limits: Load) -> Suggestion? {
  var flying = Set.of(items.filter(item => item.must_fly).map(item => item.belongs_to()))
  var load = Load.of(items.filter(item => flying.has(item.belongs_to())))
  if not fits(load, limits) { return none }

  // The load only grows, so a party that's left at its first item is left at its others too.
  party_loads = loads_by_party(items)
  for item in items {
    party = item.belongs_to()
    with_party = load.plus(party_loads[party])
    if not flying.has(party) and fits(with_party, limits) {
      flying.add(party)
      load = with_party
    }
  }

  left = items.filter(item => not flying.has(item.belongs_to()))
  Suggestion {
    landing_kg: load.landing.kg,
    departure_kg: load.departure.kg,
    carry: items.filter(item => flying.has(item.belongs_to())).map(item => item.name),
    leave: left.map(item => LeftBehind {
      name: item.name,
      over: excesses(load.plus(party_loads[item.belongs_to()]), limits),
    }),
  }
}

spec fn members(items: [Item], party: Party) -> [Item] {
  items.filter(item => item.belongs_to() == party)
}

fn loads_by_party(items: Manifest) -> Map<Party, Load> {
  claim every item in items { result.has(item.belongs_to()) }
  claim every party: Party {
    is_load_of(result.get(party) else Load {}, members(items, party))
  }

  var totals = Map<Party, Load>()
  for done, item in items {
    invariant every earlier in items[..done] { totals.has(earlier.belongs_to()) }
    invariant every party: Party {
      is_load_of(totals.get(party) else Load {}, members(items[..done], party))
    }

    party = item.belongs_to()
    totals[party] = (totals.get(party) else Load {}).plus(item.load())
  }

  totals
}

fn fits(load: Load, limits: Load) -> Bool { excesses(load, limits).is_empty() }

fn excesses(load: Load, limits: Load) -> List<Excess> {
  excesses_on(:landing, load, limits) + excesses_on(:departure, load, limits)
}

fn excesses_on(phase: Phase, load: Load, limits: Load) -> List<Excess> {
  (aboard, most) = (load.on(phase), limits.on(phase))
  var found = List<Excess>()
  if aboard.kg > most.kg {
    found.push(Excess { phase, unit: :kg, by: aboard.kg - most.kg })
  }

  if aboard.seats > most.seats {
    found.push(Excess { phase, unit: :seats, by: aboard.seats - most.seats })
  }

  found
}
