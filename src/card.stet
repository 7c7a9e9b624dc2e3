// Works out a guest's card for one service of one day.
import ./finder { ServiceTexts }
import ./references { Trail, follow, own_text }
import ./ribbons { Move, Plan }
import ./shorthand { Page, Place, Slot, Wording }
import ./turns { Turn, spread }
import ./walks { has_text }

// The guest makes the turn first, and then moves ribbons as they read.
pub data Step { part: Text, wording: Wording, turn: Turn, moves: List<Move> }

// Before the service, the ribbon `colors[i]` is laid at the page `starts[i]`.
pub data Card { colors: List<Text>, starts: List<Page>, steps: List<Step> }

// The chains that found no text.
pub data BadReferences { trails: List<Trail> }

// The page that a guest has reached after these steps.
spec fn page_after(steps: [Step]) -> Page? {
  step = try steps.last()
  if step.wording is :printed(pages, _) { pages.last } else { page_after(steps[..steps.size - 1]) }
}

spec fn after_moves(ribbon_pages: [Page], moves: [Move]) -> [Page] {
  claim result.size == ribbon_pages.size

  move = moves.last() else return ribbon_pages
  before = after_moves(ribbon_pages, moves[..moves.size - 1])
  if move.ribbon < before.size { before.with_item_at(move.ribbon, move.page) } else { before }
}

// Where the ribbons lie after these steps.
spec fn ribbons_after(starts: [Page], steps: [Step]) -> [Page] {
  claim result.size == starts.size

  step = steps.last() else return starts
  after_moves(ribbons_after(starts, steps[..steps.size - 1]), step.moves)
}

// Whether a guest who has reached `from`, and makes this turn, can see the page `to`. It has to be
// the easiest way there too, or a card that only ever said "Find page" would do.
spec fn arrives(from: Page?, ribbon_pages: [Page], turn: Turn, to: Page) -> Bool {
  page = from else return turn is :begin
  is_far = spread(to) > spread(page) + 1 or spread(to) < spread(page) - 1
  match turn {
    :begin => false
    :stay => spread(to) == spread(page)
    :forward => spread(to) == spread(page) + 1
    :back => spread(to) == spread(page) - 1
    :ribbon(ribbon) =>
      is_far and ribbon < ribbon_pages.size and spread(to) == spread(ribbon_pages[ribbon])
    :search => is_far and every laid in ribbon_pages { spread(laid) != spread(to) }
  }
}

// Whether a guest who does just what the steps say begins each part at the right page, and only
// moves a ribbon that was laid, to a page that they have open and haven't yet passed.
spec fn can_be_followed(starts: [Page], steps: [Step]) -> Bool {
  step = steps.last() else return true
  before = steps[..steps.size - 1]
  is_turn_right = match step.wording {
    :printed(pages, _) =>
      arrives(page_after(before), ribbons_after(starts, before), step.turn, pages.first)
    :omitted => step.turn is :stay
  }

  are_moves_right = ribbons.is_in_reading_order(step.moves) and every move in step.moves {
    move.ribbon < starts.size and ribbons.shows(step.wording, move.page)
  }

  can_be_followed(starts, before) and is_turn_right and are_moves_right
}

spec fn place_of(day: Str, service: Str, part: Str) -> Place {
  Place { entry: day, slot: Slot { service, part } }
}

// `texts` has to have been made for this day and service.
pub fn make(texts: ServiceTexts, day: Str, service: Str) -> Card {
  require texts.ordo.services.has(service)
  spec ordo = texts.ordo

  // There's a card unless some part's chain is broken.
  claim if fails {
    any part in ordo.services[service] {
      follow(ordo, place_of(day, service, part)).end is not :found(_)
    }
  }

  claim if succeeds {
    every part in ordo.services[service] {
      if follow(ordo, place_of(day, service, part)) returns trail { trail.end is :found(_) }
    }
  }

  // A refusal has the chain of every such part, and only those.
  claim if fails BadReferences { trails } {
    every part in ordo.services[service] {
      if follow(ordo, place_of(day, service, part)) returns trail {
        trail.end is :found(_) or trails.has(trail)
      }
    }
  }

  claim if fails BadReferences { trails } {
    every trail in trails {
      trail.end is not :found(_) and any part in ordo.services[service] {
        trail == follow(ordo, place_of(day, service, part))
      }
    }
  }

  // It lists every part, exactly in the abbey's order.
  claim if succeeds {
    result.steps.map(step => step.part) == ordo.services[service]
  }

  // Each part has the text that its chain leads to, which is the day's own if there is one.
  claim if succeeds {
    every step in result.steps {
      if follow(ordo, place_of(day, service, step.part)) returns trail {
        trail.end == :found(step.wording)
      }
    }
  }

  // That holds even of a chain that's too long for `follow` to list.
  claim if succeeds {
    every step in result.steps {
      has_text(ordo, place_of(day, service, step.part), step.wording)
    }
  }

  claim if succeeds {
    every step in result.steps {
      if own_text(ordo, place_of(day, service, step.part)) is some(own) { step.wording == own }
    }
  }

  // It lays only the book's own ribbons, and its steps use no others.
  claim if succeeds {
    result.starts.size <= ordo.ribbons.size and result.colors == ordo.ribbons[..result.starts.size]
  }

  claim if succeeds { can_be_followed(result.starts, result.steps) }

  wordings = resolve(texts, texts.ordo.places(day, service))
  plan = ribbons.plan(wordings, texts.ordo.ribbons.size, texts.ordo.marked_steps(service))
  steps = direct(texts.ordo.services[service], wordings, plan)
  Card { colors: texts.ordo.ribbons[..plan.starts.size], starts: plan.starts, steps }
}

fn resolve(texts: ServiceTexts, places: [Place]) -> List<Wording> {
  spec ordo = texts.ordo
  claim if succeeds {
    result.size == places.size and every i, place in places {
      if follow(ordo, place) returns trail { trail.end == :found(result[i]) }
    }
  }

  claim if succeeds {
    every i, place in places {
      if own_text(ordo, place) is some(own) { result[i] == own }
    }
  }

  claim if succeeds {
    every i, place in places { has_text(ordo, place, result[i]) }
  }

  var wordings = List<Wording>(), broken = List<Trail>()
  for at, place in places {
    invariant if broken.is_empty() { wordings.size == at }
    invariant if broken.is_empty() {
      every i in 0..at {
        if follow(ordo, places[i]) returns trail { trail.end == :found(wordings[i]) }
      }
    }

    invariant if broken.is_empty() {
      every i in 0..at { has_text(ordo, places[i], wordings[i]) }
    }

    invariant every i in 0..at {
      if follow(ordo, places[i]) returns trail { trail.end is :found(_) or broken.has(trail) }
    }

    match texts.get(place) {
      some(found) => wordings.push(found.wording)
      none => broken.push_unique(follow(texts.ordo, place))
    }
  }

  if not broken.is_empty() { fail BadReferences { trails: broken } }
  wordings
}

// Walks through the service as a guest would. Each turn comes from where the ribbons really lie, so
// a poor plan could cost a guest a search, but couldn't send them to the wrong page.
fn direct(parts: [Text], wordings: [Wording], plan: Plan) -> List<Step> {
  require parts.size == wordings.size
  proved require ribbons.is_possible(plan, wordings) and ribbons.is_in_reading_order(plan.moves)
  claim result.map(step => step.part) == parts
  claim result.map(step => step.wording) == wordings
  claim can_be_followed(plan.starts, result)

  var steps = List<Step>(), open: Page? = none, ribbon_pages = copy plan.starts
  for at, wording in wordings {
    invariant open == page_after(steps) and ribbon_pages == ribbons_after(plan.starts, steps)

    var turn = Turn.stay
    if wording is :printed(pages, _) {
      turn = turns.between(open, pages.first, ribbon_pages)
      open = pages.last
    }

    moves = plan.moves.filter(move => move.step == at)
    make_moves(edit ribbon_pages, moves)
    steps.push(Step { part: parts[at], wording, turn, moves })
  }

  steps
}

fn make_moves(edit ribbon_pages: List<Page>, moves: [Move]) {
  claim ribbon_pages == after_moves(old ribbon_pages, moves)

  for move in moves { ribbon_pages[move.ribbon] = move.page }
}
