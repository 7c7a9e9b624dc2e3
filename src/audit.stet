// Finds every bad reference in a file, even one that no day's card depends on yet.
import ./references { End }
import ./shorthand { Entry, Ordo, Place }

// Reports an entry whose base doesn't exist, or leads back to the entry.
fn base_fault(ordo: Ordo, name: Str) -> Text? {
  var base = try ordo.entries[name].base
  if not ordo.entries.has(base) { return "{name}: {End.no_entry}: {name} < {base}" }

  var chain = Set<Text>()
  while not chain.has(base) {
    chain.add(base)
    if base == name {
      return "{name}: {End.circular}: {name} < {chain.keys().join(" < ")}"
    }

    base = try ordo.entries.get(base)?.base
  }

  none
}

// A day needs a text for every part. A common needs only those that it has a line for.
fn places_to_check(ordo: Ordo, name: Str, entry: Entry) -> List<Place> {
  if not entry.is_day {
    return entry.lines.keys().map(slot => Place { entry: name, slot })
  }

  // A part that's said twice is checked once.
  Set.of(ordo.services.keys().flat_map(service => ordo.places(name, service))).keys()
}

pub fn faults(ordo: Ordo) -> List<Text> {
  var found = List<Text>()
  for name, entry in ordo.entries {
    if base_fault(ordo, name) is some(fault) { found.push(fault) }
    for place in places_to_check(ordo, name, entry) {
      trail = references.follow(ordo, place)
      if trail.wording() is none { found.push(trail.fault_text()) }
    }
  }

  found
}
