// Finds every bad reference in a file, even one that no day's card depends on yet.
import ./references { End, follow }
import ./shorthand { Ordo, Place }

// Reports an entry whose base doesn't exist, or leads back to the entry.
fn base_fault(ordo: Ordo, name: Str) -> Text? {
  var base = try ordo.entries[name].base
  if not ordo.entries.has(base) { return "{name}: {End.no_entry}: {name} < {base}" }

  var chain = Set<Text>()
  while not chain.has(base) {
    chain.add(base)
    if base == name {
      return "{name}: {End.circular}: {name} < {chain.keys().join(" < ")}"
    }

    base = try ordo.entries.get(base)?.base
  }

  none
}

// A day needs a text for every part. A common needs only those that it has a line for.
spec fn needs_text(ordo: Ordo, place: Place) -> Bool {
  entry = ordo.entries.get(place.entry) else return false
  if not entry.is_day { return entry.lines.has(place.slot) }
  ordo.services.get(place.slot.service) is some(parts) and parts.has(place.slot.part)
}

fn places_to_check(ordo: Ordo, name: Str) -> List<Place> {
  claim every place: Place {
    result.has(place) == (place.entry == name and needs_text(ordo, place))
  }

  entry = ordo.entries[name]
  if not entry.is_day {
    return entry.lines.keys().map(slot => Place { entry: name, slot })
  }

  // A part that's said twice is checked once.
  Set.of(ordo.services.keys().flat_map(service => ordo.places(name, service))).keys()
}

fn chain_faults(ordo: Ordo, places: [Place]) -> List<Text> {
  claim every place in places {
    if follow(ordo, place).end is not :found(_) { result.has(follow(ordo, place).fault_text()) }
  }

  claim result.is_empty() == every place in places { follow(ordo, place).end is :found(_) }

  var found = List<Text>()
  for place in places {
    trail = follow(ordo, place)
    if trail.wording() is none { found.push(trail.fault_text()) }
  }

  found
}

pub fn faults(ordo: Ordo) -> List<Text> {
  // No broken chain is missed, in any service of any entry.
  claim every place: Place {
    if needs_text(ordo, place) and follow(ordo, place).end is not :found(_) {
      result.has(follow(ordo, place).fault_text())
    }
  }

  // There are no false alarms: a file passes unless a base or a chain is bad.
  spec is_sound = (every name, _ in ordo.entries { base_fault(ordo, name) is none })
    and every place: Place {
      if needs_text(ordo, place) { follow(ordo, place).end is :found(_) }
    }

  claim if is_sound { result.is_empty() }

  var found = List<Text>()
  for name, _ in ordo.entries {
    invariant every place: Place {
      if not _rest.has(place.entry)
          and needs_text(ordo, place)
          and follow(ordo, place).end is not :found(_) {
        found.has(follow(ordo, place).fault_text())
      }
    }

    if base_fault(ordo, name) is some(fault) { found.push(fault) }
    found.append(chain_faults(ordo, places_to_check(ordo, name)))
  }

  found
}
