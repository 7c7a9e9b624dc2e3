// Finds texts quickly, in two ways that give the same answers.
//
// Use a `Finder` to look up any places, one at a time, as `check` and `compare` do. Chains run into
// each other, so it goes from line to line, skipping the bases between them, and remembers where
// each borrowed line led. So it grows with each new chain that it follows.
//
// Use `ServiceTexts` to make cards. It has Finders look up one service for some days, and keeps
// just those answers, so it stays small however long the chains are.
//
// Neither keeps a chain's links. To print those, use `references.follow`, which is slower.
import ./bases { Inherited, is_settled }
import ./references { Trail, Visit, follow }
import ./shorthand { Ordo, Place, Slot, Wording }
import ./walks { has_text, is_broken, text_after, walk }

// A place's text, and how many references away it is.
pub data Found { wording: Wording, links: Int } where links >= 0

// `inherited` has the line that each place gets from its bases. `answers` has the text of each
// place that a line points to, with none for one whose chain is broken.
pub type Finder {
  pub readonly ordo: read Ordo,
  inherited: Map<Place, Inherited?>,
  answers: Map<Place, Found?>,
}
  claim every place, _ in @inherited { is_settled(@ordo, @inherited, place) }
  claim every place, found in @answers { is_answer(@ordo, place, found) }

// Whether this is what a reader finds who follows the place's chain link by link.
spec fn is_answer(ordo: Ordo, place: Place, found: Found?) -> Bool {
  text = found else return is_broken(ordo, Visit.at(place))
  text_after(ordo, Visit.at(place), text.links) == text.wording
}

// What both ways promise of an answer, even if its chain is too long for `follow` to list. The
// place's own text always wins, and no text is guessed.
spec fn is_right(ordo: Ordo, place: Place, found: Found?) -> Bool {
  is_answer(ordo, place, found)
    and (references.own_text(ordo, place) is not some(own) or found?.wording == own)
    and (found is not some(text) or has_text(ordo, place, text.wording))
}

spec fn leads_to(ordo: Ordo, from: Place, to: Place, links: Int) -> Bool {
  links >= 0 and walk(ordo, Visit.at(from), links) == Visit.at(to)
}

spec fn sums_up(found: Found?, trail: Trail) -> Bool {
  text = found else return trail.end is not :found(_)
  trail.end == :found(text.wording) and text.links == trail.visits.size - 1
}

pub fn Finder.new(ordo: Ordo) -> Finder { Finder { ordo, inherited: Map(), answers: Map() } }

// Returns none if the chain from `start` is broken.
pub fn Finder.find(edit self, start: Place) -> Found? {
  // The answer agrees with the chain that `follow` lists, whatever was looked up before.
  claim sums_up(result, follow(@ordo, start)) by {
    answer_fits_trail(@ordo, start, result, follow(@ordo, start))
  }

  claim is_right(@ordo, start, result)
  claim terminates

  var passed = Map<Place, Int>()
  found = search(@ordo, edit @inherited, @answers, edit passed, start)
  for place, links in passed {
    rest = shifted(found, -links)
    proof answers_alike(@ordo, start, place, links, found, rest)
    @answers[place] = rest
  }

  found
}

// The texts of one service, for some days.
pub type ServiceTexts { pub readonly ordo: read Ordo, found: Map<Place, Found?> }
  claim every place, found in @found { is_answer(@ordo, place, found) }

pub fn ServiceTexts.new(ordo: Ordo, days: [Text], service: Str) -> ServiceTexts {
  require ordo.services.has(service)

  var found = Map<Place, Found?>()
  for part in ordo.services[service] {
    // The days share a Finder, so that a chain is followed once for them all. Each part has its
    // own, so that memory doesn't grow with the number of parts times the chain's length.
    var finder = Finder(ordo)
    for day in days {
      place = Place { entry: day, slot: Slot { service, part } }
      found[place] = finder.find(place)
    }
  }

  ServiceTexts { ordo, found }
}

// Returns none if the chain from `start` is broken. It has to be one of the days' parts.
pub fn ServiceTexts.get(self, start: Place) -> Found? {
  require @found.has(start)

  // The answer agrees with the chain that `follow` lists, whichever other days are here.
  claim sums_up(result, follow(@ordo, start)) by {
    answer_fits_trail(@ordo, start, result, follow(@ordo, start))
  }

  claim is_right(@ordo, start, result)

  @found[start]
}

// The same text, this many more references away.
fn shifted(found: Found?, links: Int) -> Found? {
  text = try found
  Found { wording: text.wording, links: text.links + links }
}

// Follows the chain as far as it's new. `passed` gets each place that a line points to, and how
// many references it is from the start.
fn search(
  ordo: Ordo,
  edit inherited: Map<Place, Inherited?>,
  answers: Map<Place, Found?>,
  edit passed: Map<Place, Int>,
  start: Place,
) -> Found? {
  proved require every place, _ in inherited { is_settled(ordo, inherited, place) }
  proved require every place, found in answers { is_answer(ordo, place, found) }
  proved require passed.is_empty()
  claim every place, _ in inherited { is_settled(ordo, inherited, place) }
  claim every place, links in passed { leads_to(ordo, start, place, links) }
  claim is_answer(ordo, start, result)
  claim terminates

  // Bases are skipped, so the entry of `place` is always "the same day".
  var place = start, links = 0
  spec slots = references.reachable_slots(ordo, start)
  spec reachable = references.all_places(ordo.entries.keys(), slots)
  loop {
    invariant leads_to(ordo, start, place, links)
    invariant every other, before in passed {
      before <= links and leads_to(ordo, start, other, before)
    }

    decreases (reachable.count(other => not passed.has(other)), Int(ordo.entries.has(place.entry)))

    nearest = bases.inherit(ordo, edit inherited, place)
    proof bases.inherited_is_true(ordo, inherited, Visit.at(place))
    proof walks.broken_alike(ordo, Visit.at(start), Visit.at(place), links)
    Inherited { line, links: skipped } = try nearest
    prove ordo.entries.has(place.entry)
    prove if references.lent_slot(line) is some(slot) { slots.has(slot) }
    proof walks.walks_add(ordo, Visit.at(start), links, skipped)
    proof walks.walks_add(ordo, Visit.at(start), links + skipped, 1)
    place = match line {
      :own(wording) => return Found { wording, links: links + skipped }
      :borrowed(lender) => lender
      :nameless(slot) => Place { entry: place.entry, slot }
    }

    links += skipped + 1
    prove leads_to(ordo, start, place, links)
    if answers.get(place) is some(rest) {
      found = shifted(rest, links)
      proof answers_alike(ordo, start, place, links, found, rest)
      return found
    }

    if passed.has(place) {
      proof walks.repeats_forever(ordo, Visit.at(start), passed[place], links)
      return none
    }

    passed[place] = links
  }
}

// Whether both chains are broken, or they have the same text and `far` has this many more links.
spec fn is_further(far: Found?, near: Found?, links: Int) -> Bool {
  a = far else return near is none
  near is some(b) and a.wording == b.wording and a.links == b.links + links
}

proof fn answers_alike(ordo: Ordo, from: Place, to: Place, links: Int, far: Found?, near: Found?) {
  require leads_to(ordo, from, to, links), is_further(far, near, links)
  claim is_answer(ordo, from, far) == is_answer(ordo, to, near)

  walks.broken_alike(ordo, Visit.at(from), Visit.at(to), links)
  if near is some(text) { walks.walks_add(ordo, Visit.at(from), links, text.links) }
}

proof fn answer_fits_trail(ordo: Ordo, start: Place, found: Found?, trail: Trail) {
  require is_answer(ordo, start, found)
  require references.is_chain(ordo, start, trail.visits),
    references.ends_with(ordo, trail.visits, trail.end)
  claim sums_up(found, trail)

  walks.trail_is_true(ordo, start, trail)
  if found is some(text) {
    walks.one_text(ordo, Visit.at(start), text.links, trail.visits.size - 1)
  }
}
