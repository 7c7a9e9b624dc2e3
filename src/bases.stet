// Finds the line that a place gets from its entry's bases. Many entries share the same bases, so it
// remembers where each place led, and follows no base twice for the same part.
import ./references { Visit, line_at }
import ./shorthand { Line, Ordo, Place }
import ./walks { Distance, is_broken, text_after, walk }

// The nearest line for a part, and how many bases away it is.
pub data Inherited { line: Line, links: Int } where links >= 0

// What a place's own entry has for it.
type Source = written(Line) | base(Place) | missing

fn source_at(ordo: Ordo, place: Place) -> Source {
  entry = ordo.entries.get(place.entry) else return :missing
  if entry.lines.get(place.slot) is some(line) { return :written(line) }
  :base(Place { entry: entry.base else return :missing, slot: place.slot })
}

// Whether what's known of a place follows from its own entry, or from what's known of its base.
pub spec fn is_settled(ordo: Ordo, known: Map<Place, Inherited?>, place: Place) -> Bool {
  found = known.get(place) else return false
  match source_at(ordo, place) {
    :written(line) => found is some(own) and own.line == line and own.links == 0
    :missing => found is none
    :base(lender) => known.get(lender) is some(lent) and is_one_further(found, lent)
  }
}

// Whether neither has a line, or they have the same one and `far` is one more base away from it.
spec fn is_one_further(far: Inherited?, near: Inherited?) -> Bool {
  a = far else return near is none
  near is some(b) and a.line == b.line and a.links == b.links + 1
}

// Whether a reader who begins at `from` comes to this line, and still has the same day.
pub spec fn comes_to(ordo: Ordo, from: Visit, nearest: Inherited) -> Bool {
  walk(ordo, from, nearest.links) is some(visit)
    and visit.same_day == from.same_day
    and line_at(ordo, visit.place) == nearest.line
}

// Follows the bases as far as they're new, and then notes each place on the way back. Returns none
// if they run out or go in a circle.
pub fn inherit(ordo: Ordo, edit known: Map<Place, Inherited?>, start: Place) -> Inherited? {
  proved require every place, _ in known { is_settled(ordo, known, place) }
  claim every place, _ in known { is_settled(ordo, known, place) }
  claim known.get(start) == some(result)
  claim terminates

  var chain = List<Place>(), seen = Set<Place>(), last = start
  spec reachable = ordo.entries.keys().map(name => Place { entry: name, slot: start.slot })
  while not known.has(last) and not seen.has(last) {
    invariant last.slot == start.slot
    invariant every place, _ in known { is_settled(ordo, known, place) }
    invariant every place: Place { seen.has(place) == chain.has(place) }
    invariant every i, place in chain {
      not known.has(place) and source_at(ordo, place) == :base(chain.get(i + 1) else last)
    }

    invariant every i in 0..chain.size {
      every j in 0..i { chain[i] != chain[j] }
    }

    invariant start == (chain.first() else last)
    decreases (reachable.count(place => not seen.has(place)), Int(not known.has(last)))

    match source_at(ordo, last) {
      :base(lender) => {
        chain.push(last)
        seen.add(last)
        last = lender
      }
      :written(line) => known[last] = Inherited { line, links: 0 }
      :missing => known[last] = none
    }
  }

  // If the last place still isn't known, the bases have come back to it.
  var found: Inherited? = known.get(last) else none
  spec is_circular = not known.has(last)
  for at, borrower in reverse chain {
    invariant every i, place in chain { known.has(place) == (i >= at) }
    invariant if is_circular {
      found is none and every place in chain[at..] { known[place] is none }
    }

    invariant if not is_circular { known.get(chain.get(at) else last) == some(found) }
    invariant every place, _ in known {
      is_settled(ordo, known, place) or (is_circular and place == chain[chain.size - 1])
    }

    if edit found is some(nearest) { nearest.links += 1 }
    known[borrower] = found
  }

  found
}

// What's known of a place is true, whichever day a reader comes there for.
pub proof fn known_is_true(ordo: Ordo, known: Map<Place, Inherited?>, from: Visit) {
  require every place, _ in known { is_settled(ordo, known, place) }
  require known.has(from.place)
  claim if known[from.place] is some(nearest) {
    comes_to(ordo, from, nearest)
  } else {
    is_broken(ordo, from)
  }

  if known[from.place] is some(nearest) {
    line_ahead(ordo, known, from, nearest)
  } else {
    prove every far: Distance { text_after(ordo, from, far.links) is none } by {
      no_text_ahead(ordo, known, from, far.links)
    }
  }
}

proof fn line_ahead(ordo: Ordo, known: Map<Place, Inherited?>, from: Visit, nearest: Inherited) {
  require every place, _ in known { is_settled(ordo, known, place) }
  require known.has(from.place), known[from.place] == nearest
  claim comes_to(ordo, from, nearest)
  decreases nearest.links

  if source_at(ordo, from.place) is :base(place) and known[place] is some(lent) {
    line_ahead(ordo, known, Visit { ..from, place }, lent)
  }
}

proof fn no_text_ahead(ordo: Ordo, known: Map<Place, Inherited?>, from: Visit, links: Int) {
  require every place, _ in known { is_settled(ordo, known, place) }
  require known.has(from.place), known[from.place] is none
  claim text_after(ordo, from, links) is none

  if links > 0 and source_at(ordo, from.place) is :base(place) {
    no_text_ahead(ordo, known, Visit { ..from, place }, links - 1)
  }
}
