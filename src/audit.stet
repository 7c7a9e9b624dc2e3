// Finds a file's faults, for `check`: every bad reference, even one that no day's card depends on
// yet, and every missing day in the calendar.
import ./finder { Finder }
import ./references { End, follow }
import ./shorthand { Line, Ordo, Place, Rule, Slot }

// The report for each entry whose base doesn't exist, or leads back to the entry.
fn base_faults(ordo: Ordo) -> Map<Text, Text> {
  var found = Map<Text, Text>(), seen = Set<Text>()
  for name, entry in ordo.entries {
    if entry.base is some(base) and not ordo.entries.has(base) {
      found[name] = "{name}: {End.no_entry}: {name} < {base}"
    }

    // If the bases reach an earlier chain, any circle ahead has already been reported.
    var chain = List<Text>(), next: Text? = name
    while next is some(at) and not seen.has(at) {
      seen.add(at)
      chain.push(at)
      next = ordo.entries.get(at)?.base
    }

    circle = chain[(chain.find_where(link => link == next) else chain.size)..]
    for at, member in circle {
      found[member] = "{member}: {End.circular}: {(circle[at..] + circle[..at + 1]).join(" < ")}"
    }
  }

  found
}

spec fn is_listed(ordo: Ordo, slot: Slot) -> Bool {
  ordo.services.get(slot.service) is some(parts) and parts.has(slot.part)
}

// A day needs a text for every part. A common needs only those that it has a line for, and leaves
// a nameless line to the days, unless no day could have the part that it points to.
spec fn needs_text(ordo: Ordo, place: Place) -> Bool {
  entry = ordo.entries.get(place.entry) else return false
  if entry.is_day { return is_listed(ordo, place.slot) }
  line = entry.lines.get(place.slot) else return false
  not (line is :nameless(slot) and is_listed(ordo, slot))
}

fn is_left_to_days(ordo: Ordo, line: Line) -> Bool {
  :nameless(slot) = line else return false
  parts = ordo.services.get(slot.service) else return false
  parts.has(slot.part)
}

fn places_to_check(ordo: Ordo, name: Str) -> List<Place> {
  claim every place: Place {
    result.has(place) == (place.entry == name and needs_text(ordo, place))
  }

  entry = ordo.entries[name]
  if not entry.is_day {
    slots = entry.lines.keys().filter(slot => not is_left_to_days(ordo, entry.lines[slot]))
    return slots.map(slot => Place { entry: name, slot })
  }

  // A part that's said twice is checked once.
  Set.of(ordo.services.keys().flat_map(service => ordo.places(name, service))).keys()
}

// Whether the place's chain is in the report, if it's broken.
spec fn is_covered(ordo: Ordo, place: Place, report: [Text]) -> Bool {
  if follow(ordo, place) returns trail { trail.end is :found(_) or report.has(trail.fault_text()) }
}

fn chain_faults(edit finder: Finder, places: [Place]) -> List<Text> {
  spec ordo = (old finder).ordo
  claim identical(finder.ordo, ordo)
  claim every place in places { is_covered(ordo, place, result) }
  claim if every place in places { follow(ordo, place).end is :found(_) } { result.is_empty() }

  var found = List<Text>()
  for place in places {
    if finder.find(place) is none { found.push(follow(finder.ordo, place).fault_text()) }
  }

  found
}

fn missing_days(ordo: Ordo) -> List<Text> {
  claim result.is_empty() == every rule in ordo.calendar {
    ordo.has_day(rule.day) and (rule.eve is not some(eve) or ordo.has_day(eve))
  }

  var found = List<Text>()
  for rule in ordo.calendar {
    if not ordo.has_day(rule.day) { found.push(missing_day_text(rule, rule.day)) }
    if rule.eve is some(eve) and not ordo.has_day(eve) { found.push(missing_day_text(rule, eve)) }
  }

  found
}

fn missing_day_text(rule: Rule, day: Str) -> Text { "on {rule.when_text}: missing day {day}" }

pub fn faults(ordo: Ordo) -> List<Text> {
  // No broken chain is missed, in any service of any entry.
  claim every place: Place {
    if needs_text(ordo, place) { is_covered(ordo, place, result) }
  }

  // There are no false alarms: a file passes unless a base or a chain is bad, or a day is missing.
  spec is_sound = base_faults(ordo).is_empty()
    and missing_days(ordo).is_empty()
    and every place: Place {
      if needs_text(ordo, place) { follow(ordo, place).end is :found(_) }
    }

  claim if is_sound { result.is_empty() }

  bad_bases = base_faults(ordo)
  var found = List<Text>(), finder = Finder(ordo)
  for name, _ in ordo.entries {
    invariant every place: Place {
      if not _rest.has(place.entry) and needs_text(ordo, place) { is_covered(ordo, place, found) }
    }

    if bad_bases.get(name) is some(fault) { found.push(fault) }
    found.append(chain_faults(edit finder, places_to_check(ordo, name)))
  }

  found + missing_days(ordo)
}
