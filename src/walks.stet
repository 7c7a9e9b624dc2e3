// What a chain means: where a reader gets to who follows it link by link, and never watches for a
// circle. Only proofs use this.
import ./references {
  Trail, Visit, closes_circle, ends_with, follow, is_chain, line_at, next_visit, own_text,
}
import ./shorthand { Ordo, Place, Slot, Wording }

// A number of references, with no upper limit.
pub spec data Distance { links: Int }

// Where the reader is after this many references, or none if the chain ends sooner.
pub spec fn walk(ordo: Ordo, from: Visit, links: Int) -> Visit? {
  if links <= 0 { return from }
  walk(ordo, try next_visit(ordo, from), links - 1)
}

pub spec fn text_after(ordo: Ordo, from: Visit, links: Int) -> Wording? {
  visit = try walk(ordo, from, links)
  own_text(ordo, visit.place)
}

// Whether a reader who begins at the place comes to this text.
pub spec fn has_text(ordo: Ordo, start: Place, wording: Wording) -> Bool {
  any far: Distance { text_after(ordo, Visit.at(start), far.links) == wording }
}

// Whether the reader never comes to a text.
pub spec fn is_broken(ordo: Ordo, from: Visit) -> Bool {
  every far: Distance { text_after(ordo, from, far.links) is none }
}

// Whether the reader would go on forever.
pub spec fn is_endless(ordo: Ordo, from: Visit) -> Bool {
  every far: Distance { walk(ordo, from, far.links) is not none }
}

pub proof fn walks_add(ordo: Ordo, from: Visit, first: Int, second: Int) {
  require first >= 0, second >= 0
  claim if walk(ordo, from, first) is some(middle) {
    walk(ordo, from, first + second) == walk(ordo, middle, second)
  } else {
    walk(ordo, from, first + second) is none
  }

  if first > 0 and next_visit(ordo, from) is some(next) { walks_add(ordo, next, first - 1, second) }
}

// Only the last visit of a chain can have a text.
pub proof fn text_is_last(ordo: Ordo, from: Visit, links: Int, more: Int) {
  require 0 <= links < more, text_after(ordo, from, links) is not none
  claim walk(ordo, from, more) is none
}

// A chain that has a text isn't broken, and has no other.
pub proof fn one_text(ordo: Ordo, from: Visit, links: Int, other: Int) {
  require links >= 0, other >= 0, text_after(ordo, from, links) is not none
  claim not is_broken(ordo, from)
  claim other == links or text_after(ordo, from, other) is none

  if other > links { text_is_last(ordo, from, links, other) }
  if other < links and text_after(ordo, from, other) is not none {
    text_is_last(ordo, from, other, links)
  }
}

// A chain is broken just when the rest of it is.
pub proof fn broken_alike(ordo: Ordo, from: Visit, to: Visit, links: Int) {
  require links >= 0, walk(ordo, from, links) == to
  claim is_broken(ordo, from) == is_broken(ordo, to)

  prove every far: Distance {
    if is_broken(ordo, from) { text_after(ordo, to, far.links) is none }
  } by {
    walks_add(ordo, from, links, max(far.links, 0))
  }

  prove every far: Distance {
    if is_broken(ordo, to) { text_after(ordo, from, far.links) is none }
  } by {
    spec at = max(far.links, 0)
    if at >= links {
      walks_add(ordo, from, links, at - links)
    } else if text_after(ordo, from, at) is not none {
      text_is_last(ordo, from, at, links)
    }
  }
}

// A chain that makes the same visit twice never ends.
pub proof fn repeats_forever(ordo: Ordo, from: Visit, first: Int, second: Int) {
  require 0 <= first < second, walk(ordo, from, first) is not none
  require walk(ordo, from, first) == walk(ordo, from, second)
  claim is_endless(ordo, from)
  claim is_broken(ordo, from)

  prove every far: Distance { walk(ordo, from, far.links) is not none } by {
    goes_on(ordo, from, first, second, max(far.links, 0))
  }

  prove every far: Distance { text_after(ordo, from, far.links) is none } by {
    spec at = max(far.links, 0)
    goes_on(ordo, from, first, second, at + 1)
    if text_after(ordo, from, at) is not none { text_is_last(ordo, from, at, at + 1) }
  }
}

proof fn goes_on(ordo: Ordo, from: Visit, first: Int, second: Int, links: Int) {
  require 0 <= first < second, links >= 0, walk(ordo, from, first) is not none
  require walk(ordo, from, first) == walk(ordo, from, second)
  claim walk(ordo, from, links) is not none
  decreases links

  if links <= second {
    walks_add(ordo, from, links, second - links)
  } else {
    goes_on(ordo, from, first, second, links - second + first)
    walks_add(ordo, from, first, links - second)
    walks_add(ordo, from, second, links - second)
  }
}

// A trail says what a reader would find who followed the chain link by link.
pub proof fn trail_is_true(ordo: Ordo, start: Place, trail: Trail) {
  require is_chain(ordo, start, trail.visits), ends_with(ordo, trail.visits, trail.end)

  spec from = Visit { place: start, same_day: start.entry }
  claim if trail.end is :found(wording) {
    text_after(ordo, from, trail.visits.size - 1) == wording
  } else {
    is_broken(ordo, from)
  }

  // One that's called circular really would go on forever.
  claim if trail.end is :circular { is_endless(ordo, from) }

  spec visits = trail.visits
  spec last = visits.size - 1
  chain_is_walk(ordo, start, visits, last)
  if trail.end is :circular {
    prove every i in 0..last {
      if closes_circle(ordo, visits, i) { is_endless(ordo, from) and is_broken(ordo, from) }
    } by {
      chain_is_walk(ordo, start, visits, i)
      if visits[i] == visits[last] {
        repeats_forever(ordo, from, i, last)
      } else {
        same_route(ordo, start, visits, i, last, visits[last].same_day)
        walks_add(ordo, from, last, last - i)
        repeats_forever(ordo, from, last, last + last - i)
      }
    }
  } else if trail.end is not :found(_) {
    broken_alike(ordo, from, visits[last], last)
  }
}

// A part that's taken from the same day has just the text that the day's own card gives for the
// part that it points to, or else neither has one.
pub proof fn nameless_line_repeats(ordo: Ordo, start: Place, at: Int, slot: Slot) {
  spec trail = follow(ordo, start)

  require 0 <= at < trail.visits.size, line_at(ordo, trail.visits[at].place) == :nameless(slot)

  spec lender = Place { entry: trail.visits[at].same_day, slot }
  claim trail.wording() == follow(ordo, lender).wording()

  spec lent = follow(ordo, lender)
  trail_is_true(ordo, start, trail)
  trail_is_true(ordo, lender, lent)
  chain_is_walk(ordo, start, trail.visits, at)
  walks_add(ordo, trail.visits[0], at, 1)
  broken_alike(ordo, trail.visits[0], lent.visits[0], at + 1)
  walks_add(ordo, trail.visits[0], at + 1, lent.visits.size - 1)
  if trail.end is :found(_) {
    one_text(ordo, trail.visits[0], trail.visits.size - 1, at + lent.visits.size)
  }
}

// Marks never change a part's text, or whether it has one.
pub proof fn marks_change_no_text(ordo: Ordo, marked: Set<Slot>, start: Place) {
  spec other = Ordo { ..ordo, marked }
  claim follow(other, start).wording() == follow(ordo, start).wording()
}

proof fn chain_is_walk(ordo: Ordo, start: Place, visits: [Visit], at: Int) {
  require is_chain(ordo, start, visits), 0 <= at < visits.size
  claim walk(ordo, visits[0], at) == visits[at]

  if at > 0 {
    chain_is_walk(ordo, start, visits, at - 1)
    walks_add(ordo, visits[0], at - 1, 1)
  }
}

// With no nameless line, a chain goes through the same places for any day.
proof fn same_route(ordo: Ordo, start: Place, visits: [Visit], from: Int, to: Int, day: Text) {
  require is_chain(ordo, start, visits), 0 <= from <= to < visits.size
  require every k in from..to { line_at(ordo, visits[k].place) is not some(:nameless(_)) }
  claim walk(ordo, Visit { place: visits[from].place, same_day: day }, to - from) is some(reached)
    and reached.place == visits[to].place
    and (reached.same_day == day or reached == visits[to])

  if to > from {
    same_route(ordo, start, visits, from, to - 1, day)
    walks_add(ordo, Visit { place: visits[from].place, same_day: day }, to - 1 - from, 1)
  }
}
