// Follows a chain of references, of any length, to the text that it leads to.
import ./shorthand { Entry, Line, Ordo, Place, Slot, Wording }

// A place on a chain, and the entry that a nameless line there would borrow from.
pub data Visit { place: Place, same_day: Text }

// A chain's first visit, or the one after a line that names an entry.
pub fn Visit.at(place: Place) -> Visit { Visit { place, same_day: place.entry } }

// How a chain of references ends at its last place.
pub type End =
  | found(Wording)
  | no_entry  // The file has no such entry.
  | no_text   // The entry has no line for the part, and no base to borrow it from.
  | circular  // The place came earlier in the chain, which would keep coming back to it.

// The places that were looked at, in order.
pub data Trail { visits: List<Visit>, end: End }

// The line that's written at the place itself.
pub spec fn line_at(ordo: Ordo, place: Place) -> Line? {
  entry = try ordo.entries.get(place.entry)
  entry.lines.get(place.slot)
}

// The text that's written at the place itself.
pub spec fn own_text(ordo: Ordo, place: Place) -> Wording? {
  if line_at(ordo, place) is some(:own(wording)) { wording } else { none }
}

// Where the shorthand sends a reader next. Only a line that names an entry changes the same day.
pub spec fn next_visit(ordo: Ordo, from: Visit) -> Visit? {
  entry = try ordo.entries.get(from.place.entry)
  match entry.lines.get(from.place.slot) {
    some(:own(_)) => none
    some(:borrowed(place)) => Visit { place, same_day: place.entry }
    some(:nameless(slot)) => Visit { ..from, place: Place { entry: from.same_day, slot } }
    none => Visit { ..from, place: Place { entry: try entry.base, slot: from.place.slot } }
  }
}

pub spec fn is_chain(ordo: Ordo, start: Place, visits: [Visit]) -> Bool {
  visits.first() == Visit { place: start, same_day: start.entry }
    and every i in 1..visits.size { next_visit(ordo, visits[i - 1]) == visits[i] }
}

// Whether the last visit closes a circle with the one at `at`. Coming back to a place does, unless
// a nameless line has been followed since and the same day is now another entry.
pub spec fn closes_circle(ordo: Ordo, visits: [Visit], at: Int) -> Bool {
  last = visits.size - 1
  if not (0 <= at < last) or visits[at].place != visits[last].place { return false }
  visits[at].same_day == visits[last].same_day
    or every i in at..last { line_at(ordo, visits[i].place) is not some(:nameless(_)) }
}

spec fn is_circular(ordo: Ordo, visits: [Visit]) -> Bool {
  any at in 0..visits.size { closes_circle(ordo, visits, at) }
}

pub spec fn ends_with(ordo: Ordo, visits: [Visit], end: End) -> Bool {
  last = visits.last()?.place else return false
  match end {
    :found(wording) => own_text(ordo, last) == wording
    :no_entry => not ordo.entries.has(last.entry)
    :no_text => ordo.entries.get(last.entry) is some(entry)
      and not entry.lines.has(last.slot)
      and entry.base is none
    :circular => is_circular(ordo, visits)
  }
}

// A chain stays among a finite list of visits, which is why it has to end or repeat.
pub spec fn lent_slot(line: Line) -> Slot? {
  match line {
    :own(_) => none
    :borrowed(place) => place.slot
    :nameless(slot) => slot
  }
}

spec fn borrowed_slots(entry: Entry) -> [Slot] {
  claim every _, line in entry.lines {
    if lent_slot(line) is some(slot) { result.has(slot) }
  }

  entry.lines.values().filter_map(line => lent_slot(line))
}

pub spec fn reachable_slots(ordo: Ordo, start: Place) -> [Slot] {
  claim every place: Place {
    if line_at(ordo, place) is some(line) and lent_slot(line) is some(slot) { result.has(slot) }
  }

  [start.slot] + ordo.entries.values().flat_map(entry => borrowed_slots(entry))
}

pub spec fn all_places(names: [Text], slots: [Slot]) -> [Place] {
  claim every place: Place {
    if names.has(place.entry) and slots.has(place.slot) { result.has(place) }
  }

  names.flat_map(name => slots.map(slot => Place { entry: name, slot }))
}

spec fn all_visits(names: [Text], places: [Place]) -> [Visit] {
  claim every visit: Visit {
    if names.has(visit.same_day) and places.has(visit.place) { result.has(visit) }
  }

  names.flat_map(name => places.map(place => Visit { place, same_day: name }))
}

// What one place says: where to look next, or how a chain ends there.
type Link = refers(next: Visit, is_nameless: Bool) | ends(End)

fn link_at(ordo: Ordo, visit: Visit) -> Link {
  entry = ordo.entries.get(visit.place.entry) else return :ends(:no_entry)
  match entry.lines.get(visit.place.slot) {
    some(:own(wording)) => :ends(:found(wording))
    some(:borrowed(lender)) => :refers(Visit.at(lender), is_nameless: false)
    some(:nameless(slot)) =>
      :refers(Visit.at(Place { entry: visit.same_day, slot }), is_nameless: true)
    none => {
      place = Place { entry: entry.base else return :ends(:no_text), slot: visit.place.slot }
      :refers(Visit { place, same_day: visit.same_day }, is_nameless: false)
    }
  }
}

pub fn follow(ordo: Ordo, start: Place) -> Trail {
  // Every link is one that the monks wrote, and what's reported at the end is really there.
  claim is_chain(ordo, start, result.visits)
  claim ends_with(ordo, result.visits, result.end)

  // A day's own text is the answer, whatever the day borrows. Nor is a lender's ever passed over.
  claim if own_text(ordo, start) is some(wording) { result.end == :found(wording) }
  claim every visit in result.visits {
    if own_text(ordo, visit.place) is some(wording) { result.end == :found(wording) }
  }

  // A chain stops the first time that it closes a circle.
  claim every size in 0..result.visits.size { not is_circular(ordo, result.visits[..size]) }

  // No circle of references can hang the program.
  claim terminates

  // `earlier` has the visits up to the last nameless line, and `recent` has the places since.
  var visits = List<Visit>(), earlier = Set<Visit>(), recent = Set<Place>(), visit = Visit.at(start)
  var recent_from = 0
  spec slots = reachable_slots(ordo, start)
  spec reachable = all_visits(ordo.entries.keys(), all_places(ordo.entries.keys(), slots))
  loop {
    invariant slots.has(visit.place.slot)
    invariant visit.same_day == visit.place.entry or ordo.entries.has(visit.same_day)
    invariant is_chain(ordo, start, visits + [visit])
    invariant 0 <= recent_from <= visits.size
    invariant every other: Visit { earlier.has(other) == visits[..recent_from].has(other) }
    invariant every place: Place {
      recent.has(place) == any i in recent_from..visits.size { visits[i].place == place }
    }

    invariant every i in recent_from..visits.size {
      line_at(ordo, visits[i].place) is not some(:nameless(_))
    }

    invariant recent_from == 0 or line_at(ordo, visits[recent_from - 1].place) is some(:nameless(_))
    invariant every size in 0..=visits.size { not is_circular(ordo, visits[..size]) }
    decreases reachable.count(other => not visits.has(other))

    visits.push(visit)
    if recent.has(visit.place) or earlier.has(visit) { return Trail { visits, end: :circular } }
    recent.add(visit.place)

    match link_at(ordo, visit) {
      :refers(next, is_nameless) => {
        if is_nameless {
          earlier.extend(visits[recent_from..])
          recent = Set()
          recent_from = visits.size
        }

        visit = next
      }
      :ends(end) => return Trail { visits, end }
    }
  }
}

pub fn Trail.start(self) -> read Place { @visits[0].place }

pub fn Trail.wording(self) -> Wording? {
  if @end is :found(wording) { wording } else { none }
}

// The chain in the shorthand's own style, as in "feast < monks < sunday lauds.hymn".
pub fn Trail.chain_text(self) -> Text {
  var text = @start().entry
  for i in 1..@visits.size {
    place = @visits[i].place
    text.add(" < {place.entry}")
    if place.slot != @visits[i - 1].place.slot { text.add(" {place.slot}") }
  }

  text
}

pub End is Shown {
  fn text(self) -> Text {
    match self {
      :found(:printed(pages, _)) => "{pages}"
      :found(:omitted) => "omitted"
      :no_entry => "missing entry"
      :no_text => "missing text"
      :circular => "circular reference"
    }
  }
}

// Says what's wrong with a chain that found no text.
pub fn Trail.fault_text(self) -> Text {
  "{@start().entry} {@start().slot}: {@end}: {@chain_text()}"
}
