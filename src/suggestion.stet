// Which of a manifest's items to carry, and which to leave behind.
part suggestion_proofs

import ./loads { is_load_of }
import ./manifest { Item, Load, Manifest, Party }
import ./plan { Phase }
import ./strip { Name }
import ./tables { Kilograms }

// Both lists are in the manifest's order.
pub data Suggestion {
  landing_kg: Kilograms,
  departure_kg: Kilograms,
  carry: List<Name>,
  leave: List<LeftBehind>,
}

// `over` is for the suggested load with this item's whole party added.
pub data LeftBehind { name: Name, over: List<Excess> }

pub data Excess { phase: Phase, unit: Unit, by: Int }

pub type Unit = kg | seats

// The items that it carries.
internal spec fn Suggestion.load(self, items: [Item]) -> [Item] {
  items.filter(item => @carry.has(item.name))
}

// The items that it doesn't.
internal spec fn Suggestion.left(self, items: [Item]) -> [Item] {
  items.filter(item => not @carry.has(item.name))
}

// It's the load that the rules choose, and all that's shown of it is true.
internal spec fn Suggestion.describes(self, items: [Item], limits: Load, landed: Bool) -> Bool {
  opaque

  load = @load(items)
  left = @left(items)
  loads.is_chosen(load, items, limits, landed)
    and @landing_kg == loads.kg_aboard(load, :landing)
    and @departure_kg == loads.kg_aboard(load, :departure)
    and @carry == load.map(item => item.name)
    and @leave.size == left.size
    and every index, entry in @leave { entry.describes(left[index], load, items, limits) }
}

internal spec fn LeftBehind.describes(
  self,
  item: Item,
  load: [Item],
  items: [Item],
  limits: Load,
) -> Bool {
  opaque

  @name == item.name and every excess: Excess {
    @over.has(excess) == excess.is_of(loads.with_party(load, item, items), limits)
  }
}

internal spec fn Excess.is_of(self, load: [Item], limits: Load) -> Bool {
  most = if @phase == :landing { limits.landing } else { limits.departure }
  @by > 0
    and @by
      == if @unit == :kg {
        loads.kg_aboard(load, @phase) - most.kg
      } else {
        loads.seats_taken(load, @phase) - most.seats
      }
}

// Returns none if what must fly doesn't fit. Once the aircraft has landed, that includes each party
// with an item that came in.
pub fn choose_load(items: Manifest, limits: Load, landed: Bool) -> Suggestion? {
  claim never panics
  claim (result is none) == not loads.fits(loads.all_that_must_fly(items, landed), limits)
  claim if result is some(suggestion) { suggestion.describes(items, limits, landed) }

  party_loads = loads_by_party(items)
  flying = try choose_parties(items, party_loads, limits, landed)
  carried = items.filter(item => flying.has(item.belongs_to()))
  left = items.filter(item => not flying.has(item.belongs_to()))
  load = Load.of(carried)
  carry = carried.map(item => item.name)
  prove identical(carried, members_of(flying, items))
  proof names_tell_the_load(flying, items, carry)
  proof part_is_in_range(flying, items)

  var leave = List<LeftBehind>()
  for done, item in left {
    invariant leave.size == done
    invariant every index, entry in leave { entry.describes(left[index], carried, items, limits) }

    prove items.has(item) and not flying.has(item.belongs_to())
    proof party_adds_on(flying, item, items)
    prove is_load_of(party_loads[item.belongs_to()], members(items, item.belongs_to()))
    with_party = load.plus(party_loads[item.belongs_to()])
    prove is_load_of(with_party, loads.with_party(carried, item, items))
    leave.push(LeftBehind { name: item.name, over: excesses(with_party, limits) })
  }

  suggestion = Suggestion {
    landing_kg: load.landing.kg,
    departure_kg: load.departure.kg,
    carry,
    leave,
  }

  prove identical(suggestion.load(items), carried)
  prove identical(suggestion.left(items), left)
  suggestion
}

// Takes the parties that must fly, and then each other one that still fits.
fn choose_parties(
  items: Manifest,
  party_loads: Map<Party, Load>,
  limits: Load,
  landed: Bool,
) -> Set<Party>? {
  proved require are_party_loads(party_loads, items)
  claim never panics
  claim (result is none) == not loads.fits(loads.all_that_must_fly(items, landed), limits)
  claim if result is some(flying) {
    loads.is_chosen(members_of(flying, items), items, limits, landed)
  }

  committed = items.filter(item => not item.can_be_left(landed))
  var flying = Set.of(committed.map(item => item.belongs_to()))
  prove every item in items {
    flying.has(item.belongs_to()) == loads.must_fly(item, items, landed)
  }

  proof starts_with_what_must_fly(flying, items, landed)
  var load = Load.of(items.filter(item => flying.has(item.belongs_to())))
  prove is_load_of(load, members_of(flying, items))
  if not fits(load, limits) { return none }

  // The load only grows, so a party that's left at its first item is left at its others too.
  for done, item in items {
    invariant is_load_of(load, members_of(flying, items))
    invariant loads.fits(members_of(flying, items), limits)
    invariant is_decided_before(done, flying, items, limits, landed)

    party = item.belongs_to()
    with_party = load.plus(party_loads[party])
    spec before = flying
    if not flying.has(party) and fits(with_party, limits) {
      flying.add(party)
      load = with_party
      proof party_is_taken(done, before, flying, items, limits, landed)
    } else {
      proof party_is_passed_over(done, flying, items, limits, landed)
    }
  }

  flying
}

fn loads_by_party(items: Manifest) -> Map<Party, Load> {
  claim are_party_loads(result, items)

  var totals = Map<Party, Load>()
  for done, item in items {
    invariant every earlier in items[..done] { totals.has(earlier.belongs_to()) }
    invariant every party: Party {
      is_load_of(totals.get(party) else Load {}, members(items[..done], party))
    }

    party = item.belongs_to()
    totals[party] = (totals.get(party) else Load {}).plus(item.load())
  }

  totals
}

fn fits(load: Load, limits: Load) -> Bool {
  claim result
    == (load.landing.kg <= limits.landing.kg
      and load.landing.seats <= limits.landing.seats
      and load.departure.kg <= limits.departure.kg
      and load.departure.seats <= limits.departure.seats)

  excesses(load, limits).is_empty()
}

fn excesses(load: Load, limits: Load) -> List<Excess> {
  excesses_on(:landing, load, limits) + excesses_on(:departure, load, limits)
}

fn excesses_on(phase: Phase, load: Load, limits: Load) -> List<Excess> {
  (aboard, most) = (load.on(phase), limits.on(phase))
  var found = List<Excess>()
  if aboard.kg > most.kg {
    found.push(Excess { phase, unit: :kg, by: aboard.kg - most.kg })
  }

  if aboard.seats > most.seats {
    found.push(Excess { phase, unit: :seats, by: aboard.seats - most.seats })
  }

  found
}
