import ./effort { Effort }
import ./flow { max_edge_cost }
import ./shorthand { Pages }

fn printed(first: Page, last: Page) -> Wording { :printed(Pages { first, last }, "") }
fn single_pages(pages: [Page]) -> List<Wording> { pages.map(page => printed(page, page)) }

test "no ribbon is spent on the first page, or on a page turn" {
  expect plan([], 3, marked: []) == Plan {}
  expect plan(single_pages([10, 11, 12, 15, 13]), 3, marked: []) == Plan {}
}

test "ribbons stay put when there are enough, and facing pages share one" {
  expect plan(single_pages([10, 50, 10, 51, 90]), 9, marked: []) == Plan { starts: [50, 10, 90] }
}

test "a scarce ribbon goes where it's needed most" {
  expect plan(single_pages([10, 30, 50, 70, 50, 90, 50]), 1, marked: []) == Plan { starts: [50] }
  expect plan(single_pages([10, 30, 50]), 0, marked: []) == Plan {}
}

test "a ribbon is moved when that saves a search" {
  parts = [printed(10, 10), printed(50, 57), printed(90, 90), printed(54, 54)]
  expect plan(parts, 2, marked: [])
    == Plan { starts: [50, 90], moves: [Move { step: 1, ribbon: 0, page: 54 }] }
  expect plan(parts, 3, marked: []) == Plan { starts: [50, 90, 54] }
}

test "an offer may cost more than one edge can" {
  cost = each(1, 2, 40) * max_edge_cost + each(-1, 0, 1)
  extra = each(-1, 1)

  // Two jumps want one ribbon, which is the last giver.
  offers = [
    Offer { giver: 0, jump: 0, cost },
    Offer { giver: 1, jump: 1, cost: cost + extra },
    Offer { giver: 2, jump: 0, cost: 1 },
    Offer { giver: 2, jump: 1, cost: 1 },
  ]

  expected: List<Size?> = if extra > 0 { [0, none, 1] } else { [none, 1, 0] }
  expect cheapest_takers(offers, 3, 2) == expected
}

// The rest compares a plan with all that a guest could do, in a book of a few spreads. This search
// lets any ribbon lie at any spread, and so can only manage two. It's here to test what the planner
// and the quicker search in effort.tests both assume, that a ribbon only helps where a part begins.
type SmallPage = Int where 1 <= it <= 13
type Length = Int where 0 <= it <= 5
type Few = Int where 0 <= it <= 2

// Every way that the ribbons could lie, as the left-hand page of each.
fn layouts(ribbon_count: Int) -> List<List<Int>> {
  if ribbon_count == 0 { return [[]] }
  layouts(ribbon_count - 1).flat_map(rest => List.filled_by(10, i => rest + [2 * i]))
}

fn left_page(page: Int) -> Int { page - page % 2 }

fn needs_search(parts: [Pages], step: Int, layout: [Int]) -> Bool {
  first = left_page(parts[step].first)
  step > 0 and (first - left_page(parts[step - 1].last)).abs() > 2 and not layout.has(first)
}

fn least_effort_by_brute_force(parts: [Pages], ribbon_count: Int, marked: [Size]) -> Effort {
  var best = Map<List<Int>, Effort>()
  for used in 0..=ribbon_count {
    for layout in layouts(used) { best[layout] = (0, 0, 0, used) }
  }

  for step, pages in parts {
    for layout in best.keys() {
      if not needs_search(parts, step, layout) { continue }
      best[layout].0 += Int(marked.has(step))
      best[layout].1 += 1
    }

    for ribbon in 0..ribbon_count {
      for layout, (marked_searches, searches, moves, used) in copy best {
        if ribbon >= used { continue }
        effort = (marked_searches, searches, moves + 1, used)
        for page in pages.first..=pages.last {
          var moved = copy layout
          moved[ribbon] = left_page(page)
          if effort < best[moved] { best[moved] = effort }
        }
      }
    }
  }

  best.values().min() else panic("using no ribbons is always possible")
}

fn effort_of(parts: [Pages], planned: Plan, marked: [Size]) -> Effort {
  var layout = planned.starts.map(page => left_page(page)), searched = List<Size>()
  for step in 0..parts.size {
    if needs_search(parts, step, layout) { searched.push(step) }
    for move in planned.moves {
      if move.step == step { layout[move.ribbon] = left_page(move.page) }
    }
  }

  (searched.count(step => marked.has(step)), searched.size, planned.moves.size, planned.starts.size)
}

test "no way of using the ribbons is less effort" (
  drawn: List<(SmallPage, Length, Bool)>,
  count: Few,
) {
  parts = drawn.map(((first, length, _)) => Pages { first, last: first + length })
  marks = List<Size>.filled_by(drawn.size, step => step).filter(step => drawn[step].2)
  for marked in [[], marks] {
    planned = plan(parts.map(pages => Wording.printed(pages, "")), count, marked)
    expect effort_of(parts, planned, marked) == least_effort_by_brute_force(parts, count, marked)
  }
}
