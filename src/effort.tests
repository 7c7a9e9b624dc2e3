// Finds the least that any card could ask of a guest, by trying every way of using the ribbons.

// Searches, moves and ribbons, in order of how much they matter.
pub type Effort = (Int, Int, Int)

// `readings` has the first and last page of each part that's said.
//
// A ribbon only helps where a part begins, and two at one spread are no better than one. So the
// ribbons lie at some of the spreads in `marks`, and a layout has a bit for each of those.
pub fn least_effort(readings: [(Int, Int)], ribbon_count: Size) -> Effort {
  marks = Set.of(readings.map(((first, _)) => first / 2)).keys()
  layouts = List
    .filled_by(1 << marks.size, layout => layout)
    .filter(layout => ribbons_in(layout) <= ribbon_count)

  // The least effort with which the guest could have each layout so far.
  var best = List<Effort>.filled_by(1 << marks.size, layout => (0, 0, ribbons_in(layout)))
  for step, (first, last) in readings {
    is_jump = step > 0 and (first / 2 - readings[step - 1].1 / 2).abs() > 1
    for mark, spread in marks {
      if not (is_jump and spread == first / 2) { continue }
      for layout in layouts { best[layout].0 += Int(not has_ribbon(layout, mark)) }
    }

    for mark, spread in marks {
      if first / 2 <= spread <= last / 2 { try_moves_to(mark, marks.size, layouts, edit best) }
    }
  }

  layouts.map(layout => best[layout]).min() else panic("using no ribbons is always possible")
}

fn has_ribbon(layout: Int, mark: Int) -> Bool { ((layout >> mark) & 1) == 1 }

fn ribbons_in(layout: Int) -> Int {
  if layout == 0 { 0 } else { layout % 2 + ribbons_in(layout / 2) }
}

fn try_moves_to(mark: Int, mark_count: Int, layouts: [Int], edit best: List<Effort>) {
  for layout in layouts {
    if has_ribbon(layout, mark) { continue }
    (searches, moves, used) = best[layout]
    for from in 0..mark_count {
      if not has_ribbon(layout, from) { continue }
      moved = layout - (1 << from) + (1 << mark)
      if (searches, moves + 1, used) < best[moved] { best[moved] = (searches, moves + 1, used) }
    }
  }
}
