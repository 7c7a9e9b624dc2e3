// Decides which line of the calendar wins each date of one year. A line is its position in the
// calendar, and a date is its position in the year.
import ./shorthand { Rank, Rule }

pub type Outcome = no_lines | won(line: Size, moved_from: Size?) | clash(lines: List<Size>)

// A line that was outranked on this date, and moves.
data Waiting { line: Size, date: Size }

pub spec fn rank_of(rules: [Rule], line: Size) -> Int {
  if line < rules.size { rules[line].rank } else { -1 }
}

spec fn outranks_all(rules: [Rule], line: Size, others: [Size]) -> Bool {
  every other in others { rank_of(rules, other) < rank_of(rules, line) }
}

spec fn is_highest(rules: [Rule], line: Size, others: [Size]) -> Bool {
  every other in others { rank_of(rules, other) <= rank_of(rules, line) }
}

// Whether the line's day wins, by this line or another.
spec fn keeps_day_of(rules: [Rule], outcome: Outcome, line: Size) -> Bool {
  :won(winner, _) = outcome else return false
  winner < rules.size and line < rules.size and rules[winner].day == rules[line].day
}

// Whether a line moves, and is outranked by another of its date's lines or by the winner.
spec fn has_to_wait(rules: [Rule], lines: [Size], outcome: Outcome, line: Size) -> Bool {
  is_outranked = not is_highest(rules, line, lines)
    or (outcome is :won(winner, _) and rank_of(rules, line) < rank_of(rules, winner))
  lines.has(line) and line < rules.size and rules[line].moves and is_outranked
}

// Whether a line is for a single date, and outranks all that date's other own lines.
spec fn places_by_hand(rules: [Rule], own: [List<Size>], line: Size) -> Bool {
  line < rules.size
    and rules[line].when is :single(_)
    and any lines in own { is_fair_contest(rules, lines, :won(line, moved_from: none)) }
}

spec fn is_placed_by_another(rules: [Rule], own: [List<Size>], line: Size) -> Bool {
  line < rules.size and any other: Size {
    other != line and places_by_hand(rules, own, other) and rules[other].day == rules[line].day
  }
}

// Whether a line is still waiting, after the dates that had these outcomes.
spec fn is_waiting(rules: [Rule], own: [List<Size>], past: [Outcome], waiting: Waiting) -> Bool {
  waiting.date < past.size <= own.size
    and has_to_wait(rules, own[waiting.date], past[waiting.date], waiting.line)
    and not is_placed_by_another(rules, own, waiting.line)
    and every date in waiting.date..past.size { not keeps_day_of(rules, past[date], waiting.line) }
}

// Highest rank, then earliest date, then the file's order.
spec fn goes_first(rules: [Rule], first: Waiting, other: Waiting) -> Bool {
  if rank_of(rules, first.line) != rank_of(rules, other.line) {
    return rank_of(rules, first.line) > rank_of(rules, other.line)
  }

  if first.date != other.date { first.date < other.date } else { first.line <= other.line }
}

// Whether this is the outcome for a date that's left to its own lines.
spec fn is_fair_contest(rules: [Rule], lines: [Size], outcome: Outcome) -> Bool {
  leaders = lines.filter(line => is_highest(rules, line, lines))
  match outcome {
    :no_lines => lines.is_empty()
    :won(line, moved_from) => moved_from is none and leaders == [line]
    :clash(tied) => tied.size > 1 and leaders == tied
  }
}

// Whether this is the outcome that the rules give for the date after those in `past`.
spec fn is_next(rules: [Rule], own: [List<Size>], past: [Outcome], outcome: Outcome) -> Bool {
  lines = own.get(past.size) else return false
  if outcome is :won(line, some(date)) {
    is_waiting(rules, own, past, Waiting { line, date })
      and outranks_all(rules, line, lines)
      and every other: Waiting {
        if is_waiting(rules, own, past, other) { goes_first(rules, Waiting { line, date }, other) }
      }
  } else {
    is_fair_contest(rules, lines, outcome) and every other: Waiting {
      if is_waiting(rules, own, past, other) { not outranks_all(rules, other.line, lines) }
    }
  }
}

// The rank of the winner, or of the clash.
pub fn Outcome.rank(self, rules: [Rule]) -> Rank? {
  match self {
    :no_lines => none
    :won(line, _) => rules[line].rank
    :clash(lines) => rules[lines[0]].rank
  }
}

fn highest_rank(rules: [Rule], lines: [Size]) -> Rank? { lines.map(line => rules[line].rank).max() }

// How a date's own lines fare against each other.
fn contest(rules: [Rule], lines: [Size]) -> Outcome {
  claim is_fair_contest(rules, lines, result)

  highest = highest_rank(rules, lines) else return :no_lines
  leaders = lines.filter(line => rules[line].rank == highest)
  if leaders.size == 1 { :won(leaders[0], moved_from: none) } else { :clash(leaders) }
}

// The first of the waiting lines wins, if it outranks all the date's own.
fn decide_date(rules: [Rule], lines: [Size], queue: [Waiting]) -> Outcome {
  next = queue.min_by(waiting => (-rules[waiting.line].rank, waiting.date, waiting.line))
  if next is some(first) and lines.all(line => rules[line].rank < rules[first.line].rank) {
    return :won(first.line, moved_from: first.date)
  }

  contest(rules, lines)
}

// The lines that place their days by hand.
fn placing_lines(rules: [Rule], own: [List<Size>]) -> List<Size> {
  claim every line: Size { result.has(line) == places_by_hand(rules, own, line) }

  var placing = List<Size>()
  for lines in own {
    if contest(rules, lines) is :won(line, _) and rules[line].when is :single(_) {
      placing.push(line)
    }
  }

  placing
}

// Each date's own lines that wait if they're outranked.
fn lines_that_may_wait(rules: [Rule], own: [List<Size>]) -> List<List<Size>> {
  claim result.size == own.size
  claim every date, lines in own {
    every line: Size {
      result[date].has(line)
        == (lines.has(line) and rules[line].moves and not is_placed_by_another(rules, own, line))
    }
  }

  placing = placing_lines(rules, own).group_by(line => rules[line].day)
  prove every line: Size {
    if places_by_hand(rules, own, line) {
      placing.has(rules[line].day) and placing[rules[line].day].has(line)
    }
  }

  prove every day, placers in placing {
    every line in placers { places_by_hand(rules, own, line) and rules[line].day == day }
  }

  own.map(lines => lines.filter(line => {
    if not rules[line].moves { return false }
    placers = placing.get(rules[line].day) else return true
    placers.all(placer => placer == line)
  }))
}

// `own` has each date's own lines, from January 1 on. Nothing waits from the year before.
pub fn decide(rules: [Rule], own: [List<Size>]) -> List<Outcome> {
  claim result.size == own.size
  claim every date, outcome in result { is_next(rules, own, result[..date], outcome) }

  // A moved feast is never early, and never displaces an equal or higher rank.
  claim every date, outcome in result {
    if outcome is :won(line, some(first)) {
      first < date and own[first].has(line) and outranks_all(rules, line, own[date])
    }
  }

  // It's kept once at most: its day has won nothing from its first date until now.
  claim every date, outcome in result {
    if outcome is :won(line, some(first)) {
      every earlier in first..date { not keeps_day_of(rules, result[earlier], line) }
    }
  }

  // A feast that's placed by hand is never moved by another of its lines.
  claim every outcome in result {
    if outcome is :won(line, some(_)) { not is_placed_by_another(rules, own, line) }
  }

  // So one that's kept on a date that the monks chose isn't kept again as a moved feast.
  claim every kept in result {
    every moved in result {
      if kept is :won(chosen, none) and moved is :won(line, some(_)) and line != chosen {
        not (rules[chosen].when is :single(_) and rules[chosen].day == rules[line].day)
      }
    }
  }

  may_wait = lines_that_may_wait(rules, own)
  var outcomes = List<Outcome>(), queue = List<Waiting>()
  for date, lines in own {
    invariant outcomes.size == date
    invariant every waiting: Waiting {
      queue.has(waiting) == is_waiting(rules, own, outcomes, waiting)
    }

    outcome = decide_date(rules, lines, queue)
    if outcome.rank(rules) is some(rank) {
      outranked = may_wait[date].filter(line => rules[line].rank < rank)
      queue.append(outranked.map(line => Waiting { line, date }))
    }

    // This comes second, since a line doesn't wait if its day has just won by another line.
    if outcome is :won(winner, _) {
      queue.retain(waiting => rules[waiting.line].day != rules[winner].day)
    }

    outcomes.push(outcome)
  }

  outcomes
}
