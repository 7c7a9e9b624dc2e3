// Decides which line of the calendar wins each date of one year. A line is its position in the
// calendar, and a date is its position in the year.
import ./shorthand { Rank, Rule }

pub type Outcome = no_lines | won(line: Size) | clash(lines: List<Size>)

fn highest_rank(rules: [Rule], lines: [Size]) -> Rank? { lines.map(line => rules[line].rank).max() }

// How a date's own lines fare against each other.
fn contest(rules: [Rule], lines: [Size]) -> Outcome {
  highest = highest_rank(rules, lines) else return :no_lines
  leaders = lines.filter(line => rules[line].rank == highest)
  if leaders.size == 1 { :won(leaders[0]) } else { :clash(leaders) }
}

// `own` has each date's own lines, from January 1 on.
pub fn decide(rules: [Rule], own: [List<Size>]) -> List<Outcome> {
  own.map(lines => contest(rules, lines))
}
