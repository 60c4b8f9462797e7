import ./plan { Plan }
import ./samples { draft_with, manifest_of, morning, mother_and_child }
import ./screening { screen }

test "each leg carries its own items, and those that go through" {
  items: Manifest = [
    Item { name: "Rice", kg: 300, travels: :inbound },
    Item { name: "Mail", kg: 20, travels: :through },
    Item { name: "Coffee", kg: 400, travels: :outbound },
  ]
  expect draft_with(items).read().flight.manifest == items
  expect Load.of(items) == Load { landing: LegLoad { kg: 320 }, departure: LegLoad { kg: 420 } }
  expect Load.of([]) == Load {}
}

test "a slip in an item is refused, with its place" {
  draft = draft_with([
    Item { name: "Rice", kg: 300, travels: :inbound },
    Item { name: "Mail", kg: 20, travels: :outbound },
  ])
  mail = "flight.manifest.1"
  (slip, place) = each(
    (draft.set("{mail}.kg", 0), "[1].kg"),
    (draft.set("{mail}.kg", 100_001), "[1].kg"),
    (draft.set("{mail}.kg", 20.5), "[1].kg"),
    (draft.set("{mail}.travels", "inbound"), "[1].travels"),
    (draft.remove("{mail}.travels"), "[1].travels"),
    (draft.set("{mail}.name", " "), "[1].name"),
    (draft.set("{mail}.name", "Rice"), "can't repeat an item's name"),
    (draft.set("{mail}.seats", -1), "[1].seats"),
    (draft.set("{mail}.seats", 1001), "[1].seats"),
    (draft.add("{mail}.party", ""), "[1].party"),
    (draft.add("{mail}.mustfly", true), "isn't allowed here"),
  )
  expect slip.refusal().contains(place)
}

test "each leg may carry 100,000 kg, and no more" {
  full = draft_with([
    Item { name: "Rice", kg: 100_000, travels: :inbound },
    Item { name: "Coffee", kg: 100_000, travels: :outbound },
  ])
  expect full.refusal() == "accepted"

  travels = each(Travels.inbound, Travels.outbound)
  overloaded = draft_with([
    Item { name: "Cargo", kg: 100_000, travels },
    Item { name: "Mail", kg: 1, travels: each(travels, Travels.through) },
  ])
  expect overloaded.refusal().contains("a leg's payload can't be over 100000 kg")
}

// Party labels.

test "the labels that are refused may be far apart, and can't add a line to the message" {
  draft = draft_with([
    Item { name: "Nurse", kg: 70, travels: :inbound, party: "clinic" },
    Item { name: "Mother", kg: 70, travels: :through, party: "Kila\nPáu" },
    Item { name: "Rice", kg: 300, travels: :inbound },
    Item { name: "Vaccines", kg: 30, travels: :inbound, party: "clinic" },
    Item { name: "Child", kg: 15, travels: :outbound, party: " kila\npáu" },
  ])
  expect draft.refusal().contains(`party labels "Kila\x0aPáu" and " kila\x0apáu" differ`)
}

test "items' names may differ only in spaces or case, from each other or from a label" {
  draft = draft_with([
    Item { name: "Kila", kg: 70, travels: :outbound, party: "KILA" },
    Item { name: "kila ", kg: 15, travels: :outbound },
  ])
  expect draft.refusal() == "accepted"
}

// Each row has the ways to type one letter. Only spaces and the case of A to Z may vary.
const spellings: List<List<Text>> = [
  ["a", "A", " a", "A  "],
  ["z", "Z", "z "],
  ["é", " é"],
  ["É"],
  ["a\t", "A \t"],
  ["a\u{a0}"],
]

data Letter { row: u8, spelling: u8 }
type Label = List<Letter> where 1 <= it.size <= 3

fn meant(label: Label) -> List<Int> { label.map(letter => Int(letter.row) % spellings.size) }

fn typed(label: Label) -> Text {
  var text = ""
  for i, row in meant(label) {
    text += spellings[row][label[i].spelling % spellings[row].size]
  }

  text
}

test "however a label is typed, its party stays together or the plan is refused" (
  mothers: Label,
  other: Label?,
  slips: [u8; 3],
) {
  childs = other else List.filled_by(mothers.size, i => Letter { ..mothers[i], spelling: slips[i] })
  is_one_party = meant(mothers) == meant(childs)
  draft = mother_and_child(typed(mothers), typed(childs))
  if is_one_party and typed(mothers) != typed(childs) {
    expect draft.read() fails json.Error { path: "flight.manifest", .. }
    expect json.try_decode<Plan>(draft.text()) is none
    return
  }

  :suggestion(load) =
    manifest_of(screen(draft.read(), morning())).advice else panic("the coffee fits")
  expect load.carry.has("Mother") != is_one_party and not load.carry.has("Child")
}
