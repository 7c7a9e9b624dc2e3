// Finds the line that a place gets from its entry's bases. Many entries share the same bases, so it
// notes in `inherited` where each place led, and follows no base twice for the same part.
import ./references { Visit, line_at }
import ./shorthand { Line, Ordo, Place }
import ./walks { Distance, is_broken, text_after, walk }

// The nearest line for a part, and how many bases away it is.
pub data Inherited { line: Line, links: Int } where links >= 0

// What a place's own entry has for it.
type Source = written(Line) | base(Place) | missing

fn source_at(ordo: Ordo, place: Place) -> Source {
  entry = ordo.entries.get(place.entry) else return :missing
  if entry.lines.get(place.slot) is some(line) { return :written(line) }
  :base(Place { entry: entry.base else return :missing, slot: place.slot })
}

// Whether what's noted for a place follows from its own entry, or from what's noted for its base.
pub spec fn is_settled(ordo: Ordo, inherited: Map<Place, Inherited?>, place: Place) -> Bool {
  found = inherited.get(place) else return false
  match source_at(ordo, place) {
    :written(line) => found is some(own) and own.line == line and own.links == 0
    :missing => found is none
    :base(lender) => inherited.get(lender) is some(lent) and is_one_further(found, lent)
  }
}

// Whether neither has a line, or they have the same one and `far` is one more base away from it.
spec fn is_one_further(far: Inherited?, near: Inherited?) -> Bool {
  a = far else return near is none
  near is some(b) and a.line == b.line and a.links == b.links + 1
}

// Whether a reader who begins at `from` comes to this line, and still has the same day.
pub spec fn comes_to(ordo: Ordo, from: Visit, nearest: Inherited) -> Bool {
  walk(ordo, from, nearest.links) is some(visit)
    and visit.same_day == from.same_day
    and line_at(ordo, visit.place) == nearest.line
}

// Follows the bases as far as they're new, and then notes each place on the way back. Returns none
// if they run out or go in a circle.
pub fn inherit(ordo: Ordo, edit inherited: Map<Place, Inherited?>, start: Place) -> Inherited? {
  proved require every place, _ in inherited { is_settled(ordo, inherited, place) }
  claim every place, _ in inherited { is_settled(ordo, inherited, place) }
  claim inherited.get(start) == some(result)
  claim terminates

  var chain = List<Place>(), seen = Set<Place>(), last = start
  spec reachable = ordo.entries.keys().map(name => Place { entry: name, slot: start.slot })
  while not inherited.has(last) and not seen.has(last) {
    invariant last.slot == start.slot
    invariant every place, _ in inherited { is_settled(ordo, inherited, place) }
    invariant every place: Place { seen.has(place) == chain.has(place) }
    invariant every i, place in chain {
      not inherited.has(place) and source_at(ordo, place) == :base(chain.get(i + 1) else last)
    }

    invariant every i in 0..chain.size {
      every j in 0..i { chain[i] != chain[j] }
    }

    invariant start == (chain.first() else last)
    decreases (reachable.count(place => not seen.has(place)), Int(not inherited.has(last)))

    match source_at(ordo, last) {
      :base(lender) => {
        chain.push(last)
        seen.add(last)
        last = lender
      }
      :written(line) => inherited[last] = Inherited { line, links: 0 }
      :missing => inherited[last] = none
    }
  }

  // If the last place still has no note, the bases have come back to it.
  var found: Inherited? = inherited.get(last) else none
  spec is_circular = not inherited.has(last)
  for at, borrower in reverse chain {
    invariant every i, place in chain { inherited.has(place) == (i >= at) }
    invariant if is_circular {
      found is none and every place in chain[at..] { inherited[place] is none }
    }

    invariant if not is_circular { inherited.get(chain.get(at) else last) == some(found) }
    invariant every place, _ in inherited {
      is_settled(ordo, inherited, place) or (is_circular and place == chain[chain.size - 1])
    }

    if edit found is some(nearest) { nearest.links += 1 }
    inherited[borrower] = found
  }

  found
}

// What's noted for a place is true, whichever day a reader comes there for.
pub proof fn inherited_is_true(ordo: Ordo, inherited: Map<Place, Inherited?>, from: Visit) {
  require every place, _ in inherited { is_settled(ordo, inherited, place) }
  require inherited.has(from.place)
  claim if inherited[from.place] is some(nearest) {
    comes_to(ordo, from, nearest)
  } else {
    is_broken(ordo, from)
  }

  if inherited[from.place] is some(nearest) {
    line_ahead(ordo, inherited, from, nearest)
  } else {
    prove every far: Distance { text_after(ordo, from, far.links) is none } by {
      no_text_ahead(ordo, inherited, from, far.links)
    }
  }
}

proof fn line_ahead(
  ordo: Ordo,
  inherited: Map<Place, Inherited?>,
  from: Visit,
  nearest: Inherited,
) {
  require every place, _ in inherited { is_settled(ordo, inherited, place) }
  require inherited.has(from.place), inherited[from.place] == nearest
  claim comes_to(ordo, from, nearest)
  decreases nearest.links

  if source_at(ordo, from.place) is :base(place) and inherited[place] is some(lent) {
    line_ahead(ordo, inherited, Visit { ..from, place }, lent)
  }
}

proof fn no_text_ahead(ordo: Ordo, inherited: Map<Place, Inherited?>, from: Visit, links: Int) {
  require every place, _ in inherited { is_settled(ordo, inherited, place) }
  require inherited.has(from.place), inherited[from.place] is none
  claim text_after(ordo, from, links) is none

  if links > 0 and source_at(ordo, from.place) is :base(place) {
    no_text_ahead(ordo, inherited, Visit { ..from, place }, links - 1)
  }
}
