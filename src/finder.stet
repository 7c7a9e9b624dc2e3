// Finds the texts of many places in one file. Chains run into each other, so it remembers where
// each place led, and follows no reference twice.
import ./references { Trail, follow, is_chain, link_at }
import ./shorthand { Ordo, Place, Wording }

// A place's text, and how many references away it is.
pub data Found { wording: Wording, links: Int } where links >= 0

// `known` has none for a place whose chain is broken.
pub type Finder { pub readonly ordo: read Ordo, known: Map<Place, Found?> }
  claim every place, _ in @known { is_settled(@ordo, @known, place) }

// Whether what's known of a place follows from its own line, or from what's known of its lender.
spec fn is_settled(ordo: Ordo, known: Map<Place, Found?>, place: Place) -> Bool {
  found = known.get(place) else return false
  match link_at(ordo, place) {
    :ends(:found(wording)) => found is some(own) and own.wording == wording and own.links == 0
    :ends(_) => found is none
    :refers(lender) => known.get(lender) is some(lent) and is_further(found, lent, 1)
  }
}

// Whether both chains are broken, or they have the same text and `far` has this many more links.
spec fn is_further(far: Found?, near: Found?, links: Int) -> Bool {
  a = far else return near is none
  near is some(b) and a.wording == b.wording and a.links == b.links + links
}

spec fn sums_up(found: Found?, trail: Trail) -> Bool {
  text = found else return trail.end is not :found(_)
  trail.end == :found(text.wording) and text.links == trail.places.size - 1
}

pub fn Finder.new(ordo: Ordo) -> Finder { Finder { ordo, known: Map() } }

// Returns none if the chain from `start` is broken.
pub fn Finder.find(edit self, start: Place) -> Found? {
  // The answer is the one that a card would get, whatever was looked up before.
  claim sums_up(result, follow(@ordo, start)) by {
    known_along(@ordo, @known, start, follow(@ordo, start).places)
  }

  claim terminates

  learn(@ordo, edit @known, start)
  @known[start]
}

// Follows the chain as far as it's new, and then notes each place on the way back.
fn learn(ordo: Ordo, edit known: Map<Place, Found?>, start: Place) {
  proved require every place, _ in known { is_settled(ordo, known, place) }
  claim every place, _ in known { is_settled(ordo, known, place) }
  claim known.has(start)
  claim terminates

  var chain = List<Place>(), seen = Set<Place>(), last = start
  spec slots = references.reachable_slots(ordo, start)
  spec reachable = references.all_places(ordo.entries.keys(), slots)
  while not known.has(last) and not seen.has(last) {
    invariant slots.has(last.slot)
    invariant every place, _ in known { is_settled(ordo, known, place) }
    invariant every place: Place { seen.has(place) == chain.has(place) }
    invariant every i, place in chain {
      not known.has(place) and link_at(ordo, place) == :refers(chain.get(i + 1) else last)
    }

    invariant every i in 0..chain.size {
      every j in 0..i { chain[i] != chain[j] }
    }

    invariant start == (chain.first() else last)
    decreases (reachable.count(place => not seen.has(place)), Int(not known.has(last)))

    match link_at(ordo, last) {
      :refers(lender) => {
        chain.push(last)
        seen.add(last)
        last = lender
      }
      :ends(:found(wording)) => known[last] = Found { wording, links: 0 }
      :ends(_) => known[last] = none
    }
  }

  // If the last place still isn't known, the chain has come back to it.
  var found: Found? = known.get(last) else none
  spec is_circular = not known.has(last)
  for at, borrower in reverse chain {
    invariant every i, place in chain { known.has(place) == (i >= at) }
    invariant if is_circular {
      found is none and every place in chain[at..] { known[place] is none }
    }

    invariant if not is_circular { known.get(chain.get(at) else last) == some(found) }
    invariant every place, _ in known {
      is_settled(ordo, known, place) or (is_circular and place == chain[chain.size - 1])
    }

    if edit found is some(text) { text.links += 1 }
    known[borrower] = found
  }
}

proof fn known_along(ordo: Ordo, known: Map<Place, Found?>, start: Place, chain: [Place]) {
  require every place, _ in known { is_settled(ordo, known, place) }
  require known.has(start), is_chain(ordo, start, chain)
  claim every i, place in chain {
    known.has(place) and is_further(known[start], known[place], i)
  }

  if chain.size > 1 { known_along(ordo, known, start, chain[..chain.size - 1]) }
}
