// What's to be carried in and out, item by item.
import json { Json }
import ./loads
import ./plan { Flight, Phase }
import ./strip { Name }
import ./tables { Kilograms }

pub type ItemKilograms = Kilograms where it >= 1, "must be 1 or more"
pub type Seats = Int where 0 <= it <= 1_000

pub type Travels = inbound | outbound | through

pub Travels is Json {
  inbound as "in"
  outbound as "out"
}

pub data Item is Json {
  name: Name,
  kg: ItemKilograms,
  travels: Travels,
  seats: Seats = 0,
  party: Name? = none,     // Items that share a label fly or stay together.
  must_fly: Bool = false,  // This binds the item's whole party.
}

// An item with no label is a party by itself, even if its name is another party's label.
pub type Party = labeled(Name) | alone(Name)

internal fn Item.belongs_to(self) -> Party {
  if @party is some(label) { :labeled(label) } else { :alone(@name) }
}

// Once the aircraft has landed, whatever came in has already flown.
internal fn Item.can_be_left(self, landed: Bool) -> Bool {
  not @must_fly and (not landed or @travels == :outbound)
}

// The most important item comes first.
pub type Manifest = List<Item>
  where has_payloads_in_range(it), "a leg's payload can't be over 100000 kg",
    has_unique_names(it), "can't repeat an item's name",
    lookalike_labels(it) is none, "party labels can't differ only in spaces or case"

// Each item puts at least a kilogram on one of the two legs, so any more would overload one.
const max_items = 200_000

fn has_payloads_in_range(items: [Item]) -> Bool {
  if items.size > max_items { return false }
  load = Load.of(items)
  Kilograms.of(load.landing.kg) is not none and Kilograms.of(load.departure.kg) is not none
}

fn has_unique_names(items: [Item]) -> Bool {
  Set.of(items.map(item => item.name)).size == items.size
}

// The first two labels that differ only in spaces or in the case of A to Z. They're surely meant as
// one party, which a suggested load could split.
fn lookalike_labels(items: [Item]) -> (Name, Name)? {
  var spellings = Map<Text, Name>()
  for item in items {
    label = item.party else continue
    first = spellings.get_or_insert(label.replace(" ", "").lower_ascii(), label)
    if first != label { return (first, label) }
  }

  none
}

// Whether it's the rule on labels that refused a manifest. A rule's message can't be shared as a
// constant, so this gets it from the rule, by reading a manifest that breaks no other.
internal fn is_about_labels(error: json.Error) -> Bool {
  sample = json.encode([
    Item { name: "Mother", kg: 70, travels: :outbound, party: "Kila" },
    Item { name: "Child", kg: 15, travels: :outbound, party: "kila" },
  ])
  _ = json.decode<Manifest>(sample) catch refusal { return refusal.reason == error.reason }
  panic("those labels are too alike")
}

// Says which two labels are too alike, as the rule's own fixed message can't.
internal fn describe_lookalikes(items: [Item]) -> LogLine? {
  (one, other) = try lookalike_labels(items)
  "party labels {quoted(one)} and {quoted(other)} differ only in spaces or case"
}

// A LogLine always quotes the text that it begins with, which shows where the label ends. It also
// escapes quotes and control characters, and cuts the label at 1,000 bytes, ending it with "...".
fn quoted(label: Str) -> LogLine { "{label}" }

// What's aboard for one leg.
pub data LegLoad { kg: Size = 0, seats: Size = 0 }

pub spec fn LegLoad.is_planned(self, flight: Flight, phase: Phase) -> Bool {
  @kg == loads.planned_kg(flight, phase) and @seats == loads.planned_seats(flight, phase)
}

// What's aboard for each leg.
pub data Load { landing: LegLoad = LegLoad {}, departure: LegLoad = LegLoad {} }

pub fn Load.of(items: [Item]) -> Load {
  proved require items.size <= max_items
  claim loads.is_load_of(result, items)

  var load = Load {}
  for item in items { load = load.plus(item.load()) }
  load
}

pub fn Load.on(self, phase: Phase) -> LegLoad {
  match phase {
    :landing => @landing
    :departure => @departure
  }
}

pub fn Load.plus(self, other: Load) -> Load {
  Load { landing: @landing.plus(other.landing), departure: @departure.plus(other.departure) }
}

fn LegLoad.plus(self, other: LegLoad) -> LegLoad {
  LegLoad { kg: @kg + other.kg, seats: @seats + other.seats }
}

internal fn Item.load(self) -> Load {
  aboard = LegLoad { kg: @kg, seats: @seats }
  match @travels {
    :inbound => Load { landing: aboard }
    :outbound => Load { departure: aboard }
    :through => Load { landing: aboard, departure: aboard }
  }
}
