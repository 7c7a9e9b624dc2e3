// Finds the least that any card could ask of a guest, by trying every useful way to lay and move
// the ribbons. Its shortcuts make it quick enough to judge printed cards with up to 12 ribbons. But
// the planner shares one of them, so ribbons.tests has a second search, which takes none.

// Searches for marked parts, all searches, moves and ribbons, in order of how much they matter.
pub type Effort = (Int, Int, Int, Int)

// A part that's said, with its first and last page.
pub data Said { first: Int, last: Int, is_marked: Bool }

// A ribbon only helps where a part begins, and two at one spread are no better than one. So the
// ribbons lie at some of the spreads in `spreads`, and a layout has a bit for each of those.
pub fn least_effort_with_shortcuts(parts: [Said], ribbon_count: Size) -> Effort {
  spreads = Set.of(parts.map(said => said.first / 2)).keys()
  layouts = List
    .filled_by(1 << spreads.size, layout => layout)
    .filter(layout => ribbons_in(layout) <= ribbon_count)

  // The least effort with which the guest could have each layout so far.
  var best = List<Effort>.filled_by(1 << spreads.size, layout => (0, 0, 0, ribbons_in(layout)))
  for step, Said { first, last, is_marked } in parts {
    is_jump = step > 0 and (first / 2 - parts[step - 1].last / 2).abs() > 1
    for at, spread in spreads {
      if not (is_jump and spread == first / 2) { continue }
      for layout in layouts {
        if has_ribbon(layout, at) { continue }
        best[layout].0 += Int(is_marked)
        best[layout].1 += 1
      }
    }

    for at, spread in spreads {
      if first / 2 <= spread <= last / 2 { try_moves_to(at, spreads.size, layouts, edit best) }
    }
  }

  layouts.map(layout => best[layout]).min() else panic("using no ribbons is always possible")
}

fn has_ribbon(layout: Int, at: Int) -> Bool { ((layout >> at) & 1) == 1 }

fn ribbons_in(layout: Int) -> Int {
  if layout == 0 { 0 } else { layout % 2 + ribbons_in(layout / 2) }
}

fn try_moves_to(at: Int, spread_count: Int, layouts: [Int], edit best: List<Effort>) {
  for layout in layouts {
    if has_ribbon(layout, at) { continue }
    (marked_searches, searches, moves, used) = best[layout]
    effort = (marked_searches, searches, moves + 1, used)
    for from in 0..spread_count {
      if not has_ribbon(layout, from) { continue }
      moved = layout - (1 << from) + (1 << at)
      if effort < best[moved] { best[moved] = effort }
    }
  }
}
