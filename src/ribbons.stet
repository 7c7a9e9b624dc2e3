// Plans where the book's ribbons go during one service.
//
// A guest lays ribbons before the service. After that they can only move one to a spread that's
// open, and only while they read a part. The plan leaves the fewest marked parts to be found by
// number, which is none if the book has ribbons enough. Then it leaves the fewest pages of any
// kind, then has the fewest moves, and then uses the fewest ribbons.
import ./flow { UnitNetwork }
import ./shorthand { Page, Wording }
import ./turns { spread }

// While reading the part at `step`, the guest puts this ribbon at this page.
pub data Move { step: Size, ribbon: Size, page: Page }

// `starts` has the page where each ribbon is laid before the service.
pub data Plan { starts: List<Page> = [], moves: List<Move> = [] }

// A part that begins more than one leaf from where the guest stopped. `last_open` is the latest
// earlier part that showed its page, which is the last chance to move a ribbon there.
data Jump { step: Size, page: Page, last_open: Size?, is_marked: Bool }

// Whether the guest has this page open at some time during the part.
pub fn shows(wording: Wording, page: Page) -> Bool {
  claim result == (wording is :printed(pages, _) and pages.first / 2 <= page / 2 <= pages.last / 2)

  wording is :printed(pages, _) and spread(pages.first) <= spread(page) <= spread(pages.last)
}

// Whether each move is of a ribbon that was laid, to a page that's open at the time.
pub spec fn is_possible(planned: Plan, parts: [Wording]) -> Bool {
  every move in planned.moves {
    move.ribbon < planned.starts.size
      and move.step < parts.size
      and shows(parts[move.step], move.page)
  }
}

// Whether a guest who reads forward, and makes these moves in turn, never has to go back for one.
pub spec fn is_in_reading_order(moves: [Move]) -> Bool {
  every later in 0..moves.size {
    every earlier in 0..later { moves[earlier].page <= moves[later].page }
  }
}

// `marked` has the positions of the marked parts.
pub fn plan(parts: [Wording], ribbon_count: Size, marked: [Size]) -> Plan {
  claim result.starts.size <= ribbon_count
  claim is_possible(result, parts)
  claim is_in_reading_order(result.moves)

  jumps = find_jumps(parts, marked)
  handovers = choose_handovers(jumps, ribbon_count)

  // The ribbons are handed out in the order that the guest first needs them.
  var planned = Plan {}
  for ribbon, first in handovers.firsts.sorted() {
    invariant planned.starts.size == ribbon and is_possible(planned, parts)

    planned.starts.push(jumps[first].page)

    var at = first
    while handovers.next[at] is some(next) {
      jump = jumps[next]
      if spread(jump.page) != spread(jumps[at].page) {
        // Without this step, `is_possible` could hold just because a bad plan stops the program.
        prove jump.last_open is not none
        step = jump.last_open else never
        planned.moves.push(Move { step, ribbon, page: jump.page })
      }

      at = next
    }
  }

  // A guest meets the pages of a part in this order.
  planned.moves.sort_by(move => move.page)
  planned
}

fn find_jumps(parts: [Wording], marked: [Size]) -> List<Jump> {
  claim every jump in result {
    if jump.last_open is some(step) { step < parts.size and shows(parts[step], jump.page) }
  }

  var jumps = List<Jump>(), open: Page? = none
  for step, wording in parts {
    :printed(pages, _) = wording else continue
    if turns.between(open, pages.first) is :search {
      last_open = parts[..step].find_last_where(earlier => shows(earlier, pages.first))
      jumps.push(Jump { step, page: pages.first, last_open, is_marked: marked.has(step) })
    }

    open = pages.last
  }

  jumps
}

// `firsts` has the first jump of each ribbon that's used. `next` has, for each jump, the jump that
// its ribbon serves after it.
data Handovers { firsts: List<Size>, next: List<Size?> }

// Each jump takes its ribbon from one giver, which is an unused ribbon or an earlier jump. Or else
// it's its own giver, which means that it has no ribbon, and so has none to pass on.
data Offer { giver: Size, jump: Size, cost: Int }

// Whether `to` is a later jump than `from`, and is to the same spread or to one that has been open.
spec fn can_hand_over(jumps: [Jump], from: Size, to: Size) -> Bool {
  from < to < jumps.size
    and (spread(jumps[from].page) == spread(jumps[to].page) or jumps[to].last_open is not none)
}

// The givers are numbered with the jumps first, and then the ribbons.
fn list_offers(jumps: [Jump], ribbon_count: Size) -> List<Offer> {
  claim every offer in result {
    offer.giver >= jumps.size
      or offer.giver == offer.jump
      or can_hand_over(jumps, offer.giver, offer.jump)
  }

  // Each of these costs more than a whole plan could spend on those above it. The last grows with
  // the square of the jumps, times the ribbons. It passes 32 bits at 1,625 jumps if there are as
  // many ribbons, and at about 27,000 if there are five. test/large_marks.py has such a service.
  lay_cost = 1
  move_cost = ribbon_count + 1
  search_cost = (jumps.size + 1) * move_cost
  marked_search_cost = (jumps.size + 1) * search_cost

  var offers = List<Offer>()
  for jump, later in jumps {
    cost = if later.is_marked { marked_search_cost } else { search_cost }
    offers.push(Offer { giver: jump, jump, cost })
    for ribbon in 0..ribbon_count {
      offers.push(Offer { giver: jumps.size + ribbon, jump, cost: lay_cost })
    }

    for giver, earlier in jumps[..jump] {
      if spread(earlier.page) == spread(later.page) {
        offers.push(Offer { giver, jump, cost: 0 })
      } else if later.last_open is some(step) and earlier.step <= step {
        offers.push(Offer { giver, jump, cost: move_cost })
      }
    }
  }

  offers
}

fn choose_handovers(jumps: [Jump], ribbon_count: Size) -> Handovers {
  claim result.firsts.size <= ribbon_count
  claim every from, next in result.next {
    if next is some(to) { can_hand_over(jumps, from, to) }
  }

  useful_count = min(ribbon_count, jumps.size)
  taker = cheapest_takers(list_offers(jumps, useful_count), jumps.size + useful_count, jumps.size)
  Handovers {
    firsts: taker[jumps.size..].filter_map(jump => jump),
    next: List.filled_by(jumps.size, jump => if taker[jump] == jump { none } else { taker[jump] }),
  }
}

// Accepts one offer for each jump, and at most one from each giver, at the least total cost.
// Returns the jump that each giver gives to.
fn cheapest_takers(offers: [Offer], giver_count: Size, jump_count: Size) -> List<Size?> {
  claim result.size == giver_count
  claim every giver, taken in result {
    if taken is some(jump) {
      any offer in offers { offer.giver == giver and offer.jump == jump }
    }
  }

  // The nodes are the givers, the jumps, the source and the sink. The offers are the first edges.
  source = giver_count + jump_count
  sink = source + 1
  var edges: List<(Int, Int)> = offers.map(offer => (offer.giver, giver_count + offer.jump))
  for giver in 0..giver_count { edges.push((source, giver)) }
  for jump in 0..jump_count { edges.push((giver_count + jump, sink)) }

  var network = UnitNetwork(sink + 1, edges)
  for edge, offer in offers { network.set_cost(edge, offer.cost) }
  cheapest = network.cheapest_flow(source, sink, jump_count)

  var taker = List<Size?>.filled(giver_count, none)
  for edge, offer in offers {
    if cheapest.edge_flows[edge] > 0 { taker[offer.giver] = offer.jump }
  }

  taker
}
