// Finds the texts of many places in one file. Chains run into each other, so it goes from line to
// line, skipping the bases between them, and remembers where each borrowed line led.
import ./bases { Inherited, is_settled }
import ./references { Trail, follow }
import ./shorthand { Ordo, Place, Wording }

// A place's text, and how many references away it is.
pub data Found { wording: Wording, links: Int } where links >= 0

// `known` has the places that lines point to, with none for one whose chain is broken.
pub type Finder {
  pub readonly ordo: read Ordo,
  inherited: Map<Place, Inherited?>,
  known: Map<Place, Found?>,
}
  claim every place, _ in @inherited { is_settled(@ordo, @inherited, place) }

spec fn sums_up(found: Found?, trail: Trail) -> Bool {
  text = found else return trail.end is not :found(_)
  trail.end == :found(text.wording) and text.links == trail.visits.size - 1
}

pub fn Finder.new(ordo: Ordo) -> Finder { Finder { ordo, inherited: Map(), known: Map() } }

// Returns none if the chain from `start` is broken.
pub fn Finder.find(edit self, start: Place) -> Found? {
  // The answer is the one that a card would get, whatever was looked up before.
  claim sums_up(result, follow(@ordo, start))
  claim terminates

  var passed = Map<Place, Int>()
  found = search(@ordo, edit @inherited, @known, edit passed, start)
  for place, links in passed { @known[place] = shifted(found, -links) }
  found
}

// The same text, this many more references away.
fn shifted(found: Found?, links: Int) -> Found? {
  text = try found
  Found { wording: text.wording, links: text.links + links }
}

// Follows the chain as far as it's new. `passed` gets each place that a line points to, and how
// many references it is from the start.
fn search(
  ordo: Ordo,
  edit inherited: Map<Place, Inherited?>,
  known: Map<Place, Found?>,
  edit passed: Map<Place, Int>,
  start: Place,
) -> Found? {
  // Bases are skipped, so the entry of `place` is always "the same day".
  var place = start, links = 0
  loop {
    nearest = try bases.inherit(ordo, edit inherited, place)
    place = match nearest.line {
      :own(wording) => return Found { wording, links: links + nearest.links }
      :borrowed(lender) => lender
      :nameless(slot) => Place { entry: place.entry, slot }
    }

    links += nearest.links + 1
    if known.get(place) is some(found) { return shifted(found, links) }
    if passed.has(place) { return none }
    passed[place] = links
  }
}
