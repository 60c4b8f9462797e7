// The terms and lemmas for the proofs in suggestion.stet. None of this is run.
part of suggestion

spec fn members(items: [Item], party: Party) -> [Item] {
  items.filter(item => item.belongs_to() == party)
}

spec fn members_of(parties: Set<Party>, items: [Item]) -> [Item] {
  items.filter(item => parties.has(item.belongs_to()))
}

spec fn are_party_loads(totals: Map<Party, Load>, items: [Item]) -> Bool {
  every item in items { totals.has(item.belongs_to()) } and every party: Party {
    is_load_of(totals.get(party) else Load {}, members(items, party))
  }
}

// All that must fly is taken. Of the rest, the parties of the first `done` items are each taken or
// crowded out, and no other is taken yet.
spec fn is_decided_before(
  done: Int,
  flying: Set<Party>,
  items: [Item],
  limits: Load,
  landed: Bool,
) -> Bool {
  every item in items {
    if loads.is_committed(item, landed) { flying.has(item.belongs_to()) }
  }
    and every item in items {
      if flying.has(item.belongs_to()) { loads.outranks(item, done, items, landed) }
    }
    and every index, item in items {
      index >= done
        or flying.has(item.belongs_to())
        or loads.is_crowded_out(index, members_of(flying, items), items, limits, landed)
    }
}

proof fn starts_with_what_must_fly(flying: Set<Party>, items: [Item], landed: Bool) {
  require every item in items {
    flying.has(item.belongs_to()) == loads.must_fly(item, items, landed)
  }

  claim identical(members_of(flying, items), loads.all_that_must_fly(items, landed))
}

proof fn party_is_taken(
  done: Int,
  before: Set<Party>,
  after: Set<Party>,
  items: [Item],
  limits: Load,
  landed: Bool,
) {
  require 0 <= done < items.size, is_decided_before(done, before, items, limits, landed)
  require not before.has(items[done].belongs_to())
  require every party: Party {
    after.has(party) == (before.has(party) or party == items[done].belongs_to())
  }

  claim is_decided_before(done + 1, after, items, limits, landed)
  claim loads.add_up(
    members_of(before, items),
    members(items, items[done].belongs_to()),
    members_of(after, items),
  )

  party = items[done].belongs_to()
  loads.parts_add_up(
    items,
    item => before.has(item.belongs_to()),
    item => item.belongs_to() == party,
    item => after.has(item.belongs_to()),
  )
  prove every index in 0..done {
    if loads.is_crowded_out(index, members_of(before, items), items, limits, landed) {
      loads.is_crowded_out(index, members_of(after, items), items, limits, landed)
    }
  } by {
    stays_crowded_out(
      index,
      members_of(before, items),
      members_of(after, items),
      items,
      limits,
      landed,
    )
  }
}

proof fn party_is_passed_over(
  done: Int,
  flying: Set<Party>,
  items: [Item],
  limits: Load,
  landed: Bool,
) {
  spec load = members_of(flying, items)

  require 0 <= done < items.size, is_decided_before(done, flying, items, limits, landed)
  require flying.has(items[done].belongs_to())
    or not loads.fits(load + members(items, items[done].belongs_to()), limits)

  claim is_decided_before(done + 1, flying, items, limits, landed)

  left = items[done]
  party = left.belongs_to()
  if not flying.has(party) {
    loads.parts_add_up(
      items,
      item => flying.has(item.belongs_to()),
      item => item.belongs_to() == party,
      item => loads.are_one_party(item, left)
        or (load.has(item) and loads.outranks(item, done, items, landed)),
    )
    prove loads.is_crowded_out(done, load, items, limits, landed)
  }
}

proof fn stays_crowded_out(
  index: Int,
  load: [Item],
  more: [Item],
  items: [Item],
  limits: Load,
  landed: Bool,
) {
  require every item in load { more.has(item) }

  claim if loads.is_crowded_out(index, load, items, limits, landed) {
    loads.is_crowded_out(index, more, items, limits, landed)
  }

  if items.get(index) is some(left) {
    loads.fewer_weigh_less(
      items,
      item => loads.are_one_party(item, left)
        or (load.has(item) and loads.outranks(item, index, items, landed)),
      item => loads.are_one_party(item, left)
        or (more.has(item) and loads.outranks(item, index, items, landed)),
    )
  }
}

// No name is repeated, so the names that are carried say just which items are.
proof fn names_tell_the_load(flying: Set<Party>, items: Manifest, carry: [Name]) {
  require carry == members_of(flying, items).map(item => item.name)

  claim identical(items.filter(item => carry.has(item.name)), members_of(flying, items))
  claim identical(
    items.filter(item => not carry.has(item.name)),
    items.filter(item => not flying.has(item.belongs_to())),
  )

  prove every item in items { carry.has(item.name) == flying.has(item.belongs_to()) }
}

proof fn part_is_in_range(flying: Set<Party>, items: Manifest) {
  claim loads.kg_aboard(members_of(flying, items), :landing) <= 100_000
  claim loads.kg_aboard(members_of(flying, items), :departure) <= 100_000
}

proof fn party_adds_on(flying: Set<Party>, left: Item, items: [Item]) {
  spec load = members_of(flying, items)

  require not flying.has(left.belongs_to())

  claim loads.add_up(load, members(items, left.belongs_to()), loads.with_party(load, left, items))

  loads.parts_add_up(
    items,
    item => flying.has(item.belongs_to()),
    item => item.belongs_to() == left.belongs_to(),
    item => load.has(item) or loads.are_one_party(item, left),
  )
}
