// Works out a guest's card for one service of one day.
import ./references { Trail, follow, own_text }
import ./shorthand { Ordo, Page, Place, Slot, Wording }
import ./turns { Turn, spread }

pub data Step { part: Text, wording: Wording, turn: Turn }
pub data Card { steps: List<Step> }

// The chains that found no text.
pub data BadReferences { trails: List<Trail> }

// The page that a guest has reached after these steps.
spec fn page_after(steps: [Step]) -> Page? {
  step = try steps.last()
  if step.wording is :printed(pages, _) { pages.last } else { page_after(steps[..steps.size - 1]) }
}

// Whether a guest who has reached `from`, and makes this turn, can see the page `to`.
spec fn arrives(from: Page?, turn: Turn, to: Page) -> Bool {
  page = from else return turn is :begin
  match turn {
    :begin => false
    :stay => spread(to) == spread(page)
    :forward => spread(to) == spread(page) + 1
    :back => spread(to) == spread(page) - 1
    :search => true
  }
}

// Whether a guest who does just what the steps say begins each part at the right page.
spec fn can_be_followed(steps: [Step]) -> Bool {
  step = steps.last() else return true
  before = steps[..steps.size - 1]
  can_be_followed(before) and match step.wording {
    :printed(pages, _) => arrives(page_after(before), step.turn, pages.first)
    :omitted => step.turn is :stay
  }
}

spec fn place_of(day: Str, service: Str, part: Str) -> Place {
  Place { entry: day, slot: Slot { service, part } }
}

pub fn make(ordo: Ordo, day: Str, service: Str) -> Card {
  require ordo.services.has(service)

  // There's a card unless some part's chain is broken.
  claim fails == any part in ordo.services[service] {
    follow(ordo, place_of(day, service, part)).end is not :found(_)
  }

  // It lists every part, exactly in the abbey's order.
  claim if succeeds {
    result.steps.map(step => step.part) == ordo.services[service]
  }

  // Each part has the text that its chain leads to, which is the day's own if there is one.
  claim if succeeds {
    every step in result.steps {
      follow(ordo, place_of(day, service, step.part)).end == :found(step.wording)
    }
  }

  claim if succeeds {
    every step in result.steps {
      if own_text(ordo, place_of(day, service, step.part)) is some(own) { step.wording == own }
    }
  }

  claim if succeeds { can_be_followed(result.steps) }

  direct(ordo.services[service], resolve(ordo, ordo.places(day, service)))
}

fn resolve(ordo: Ordo, places: [Place]) -> List<Wording> {
  claim if succeeds {
    result.size == places.size
      and every i, place in places { follow(ordo, place).end == :found(result[i]) }
  }

  claim if succeeds {
    every i, place in places {
      if own_text(ordo, place) is some(own) { result[i] == own }
    }
  }

  var wordings = List<Wording>(), broken = List<Trail>()
  for place in places {
    trail = follow(ordo, place)
    if trail.end is :found(wording) { wordings.push(wording) } else { broken.push_unique(trail) }
  }

  if not broken.is_empty() { fail BadReferences { trails: broken } }
  wordings
}

fn direct(parts: [Text], wordings: [Wording]) -> Card {
  require parts.size == wordings.size
  claim result.steps.map(step => step.part) == parts
  claim result.steps.map(step => step.wording) == wordings
  claim can_be_followed(result.steps)

  var steps = List<Step>(), open: Page? = none
  for at, wording in wordings {
    invariant can_be_followed(steps) and open == page_after(steps)

    var turn = Turn.stay
    if wording is :printed(pages, _) {
      turn = turns.between(open, pages.first)
      open = pages.last
    }

    steps.push(Step { part: parts[at], wording, turn })
  }

  Card { steps }
}
