// Decides which line of the calendar wins each date of one year. A line is its position in the
// calendar, and a date is its position in the year.
import ./shorthand { Rank, Rule }

pub type Outcome = no_lines | won(line: Size, moved_from: Size?) | clash(lines: List<Size>)

// A line that was outranked on this date, and moves.
data Waiting { line: Size, date: Size }

// The rank of the winner, or of the clash.
pub fn Outcome.rank(self, rules: [Rule]) -> Rank? {
  match self {
    :no_lines => none
    :won(line, _) => rules[line].rank
    :clash(lines) => rules[lines[0]].rank
  }
}

fn highest_rank(rules: [Rule], lines: [Size]) -> Rank? { lines.map(line => rules[line].rank).max() }

// How a date's own lines fare against each other.
fn contest(rules: [Rule], lines: [Size]) -> Outcome {
  highest = highest_rank(rules, lines) else return :no_lines
  leaders = lines.filter(line => rules[line].rank == highest)
  if leaders.size == 1 { :won(leaders[0], moved_from: none) } else { :clash(leaders) }
}

// The first of the waiting lines wins, if it outranks all the date's own.
fn decide_date(rules: [Rule], lines: [Size], queue: [Waiting]) -> Outcome {
  next = queue.min_by(waiting => (-rules[waiting.line].rank, waiting.date, waiting.line))
  if next is some(first) and lines.all(line => rules[line].rank < rules[first.line].rank) {
    return :won(first.line, moved_from: first.date)
  }

  contest(rules, lines)
}

// `own` has each date's own lines, from January 1 on. Nothing waits from the year before.
pub fn decide(rules: [Rule], own: [List<Size>]) -> List<Outcome> {
  var outcomes = List<Outcome>(), queue = List<Waiting>()
  for date, lines in own {
    outcome = decide_date(rules, lines, queue)
    if outcome.rank(rules) is some(rank) {
      outranked = lines.filter(line => rules[line].moves and rules[line].rank < rank)
      queue.append(outranked.map(line => Waiting { line, date }))
    }

    // This comes second, since a line doesn't wait if its day has just won by another line.
    if outcome is :won(winner, _) {
      queue.retain(waiting => rules[waiting.line].day != rules[winner].day)
    }

    outcomes.push(outcome)
  }

  outcomes
}
