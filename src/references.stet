// Follows a chain of references, of any length, to the text that it leads to.
import ./shorthand { Entry, Ordo, Place, Slot, Wording }

// How a chain of references ends at its last place.
pub type End =
  | found(Wording)
  | no_entry  // The file has no such entry.
  | no_text   // The entry has no line for the part, and no base to borrow it from.
  | circular  // The place came earlier in the chain.

// The places that were looked at, in order.
pub data Trail { places: List<Place>, end: End }

// The text that's written at the place itself.
pub spec fn own_text(ordo: Ordo, place: Place) -> Wording? {
  entry = try ordo.entries.get(place.entry)
  if entry.lines.get(place.slot) is some(:own(wording)) { wording } else { none }
}

// Whether the shorthand sends a reader from one place to the other.
pub spec fn refers_to(ordo: Ordo, from: Place, to: Place) -> Bool {
  entry = ordo.entries.get(from.entry) else return false
  entry.lines.get(from.slot) == :borrowed(to)
    or (not entry.lines.has(from.slot) and entry.base == to.entry and to.slot == from.slot)
}

pub spec fn is_chain(ordo: Ordo, start: Place, places: [Place]) -> Bool {
  places.first() == start
    and every i in 1..places.size { refers_to(ordo, places[i - 1], places[i]) }
}

pub spec fn ends_with(ordo: Ordo, places: [Place], end: End) -> Bool {
  last = places.last() else return false
  match end {
    :found(wording) => own_text(ordo, last) == wording
    :no_entry => not ordo.entries.has(last.entry)
    :no_text => ordo.entries.get(last.entry) is some(entry)
      and not entry.lines.has(last.slot)
      and entry.base is none
    :circular => places[..places.size - 1].has(last)
  }
}

// A chain stays among a finite list of places, which is why it has to end or repeat.
spec fn borrowed_slots(entry: Entry) -> [Slot] {
  claim every _, line in entry.lines {
    if line is :borrowed(place) { result.has(place.slot) }
  }

  entry.lines.values().filter_map(line => if line is :borrowed(place) { place.slot } else { none })
}

pub spec fn reachable_slots(ordo: Ordo, start: Place) -> [Slot] {
  [start.slot] + ordo.entries.values().flat_map(entry => borrowed_slots(entry))
}

pub spec fn all_places(names: [Text], slots: [Slot]) -> [Place] {
  claim every place: Place {
    if names.has(place.entry) and slots.has(place.slot) { result.has(place) }
  }

  names.flat_map(name => slots.map(slot => Place { entry: name, slot }))
}

// What one place says: where to look next, or how a chain ends there.
pub type Link = refers(Place) | ends(End)

pub fn link_at(ordo: Ordo, place: Place) -> Link {
  entry = ordo.entries.get(place.entry) else return :ends(:no_entry)
  match entry.lines.get(place.slot) {
    some(:own(wording)) => :ends(:found(wording))
    some(:borrowed(lender)) => :refers(lender)
    none => :refers(Place { entry: entry.base else return :ends(:no_text), slot: place.slot })
  }
}

pub fn follow(ordo: Ordo, start: Place) -> Trail {
  // Every link is one that the monks wrote, and what's reported at the end is really there.
  claim is_chain(ordo, start, result.places)
  claim ends_with(ordo, result.places, result.end)

  // A day's own text is the answer, whatever the day borrows. Nor is a lender's ever passed over.
  claim if own_text(ordo, start) is some(wording) { result.end == :found(wording) }
  claim every place in result.places {
    if own_text(ordo, place) is some(wording) { result.end == :found(wording) }
  }

  // No circle of references can hang the program.
  claim terminates

  var places = List<Place>(), seen = Set<Place>(), place = start
  spec slots = reachable_slots(ordo, start)
  spec reachable = all_places(ordo.entries.keys(), slots)
  loop {
    invariant slots.has(place.slot)
    decreases reachable.count(other => not seen.has(other))

    places.push(place)
    if seen.has(place) { return Trail { places, end: :circular } }
    seen.add(place)

    match link_at(ordo, place) {
      :refers(lender) => place = lender
      :ends(end) => return Trail { places, end }
    }
  }
}

pub fn Trail.wording(self) -> Wording? {
  if @end is :found(wording) { wording } else { none }
}

// The chain in the shorthand's own style, as in "feast < monks < sunday lauds.hymn".
pub fn Trail.chain_text(self) -> Text {
  var text = @places[0].entry
  for i in 1..@places.size {
    text.add(" < {@places[i].entry}")
    if @places[i].slot != @places[i - 1].slot { text.add(" {@places[i].slot}") }
  }

  text
}

pub End is Shown {
  fn text(self) -> Text {
    match self {
      :found(:printed(pages, _)) => "{pages}"
      :found(:omitted) => "omitted"
      :no_entry => "missing entry"
      :no_text => "missing text"
      :circular => "circular reference"
    }
  }
}

// Says what's wrong with a chain that found no text.
pub fn Trail.fault_text(self) -> Text {
  "{@places[0].entry} {@places[0].slot}: {@end}: {@chain_text()}"
}
