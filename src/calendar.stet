// Says which day is kept on each date.
import time { Date }
import zone
import ./dates
import ./precedence { Outcome, rank_of }
import ./shorthand { Ordo }

// The day that's kept, or why none can be.
pub type Choice = day(Text) | no_day | missing(Text) | clash(List<Text>)

pub Choice is Shown {
  fn text(self) -> Text {
    match self {
      :day(name) => name
      :no_day => "no day"
      :missing(name) => "missing day {name}"
      :clash(names) => "clash of {names.join(", ")}"
    }
  }
}

// `evening` is none unless the next date takes this one's evening.
pub data Kept { date: Date, day: Choice, moved_from: Date?, evening: Choice? }

pub fn Kept.has_fault(self) -> Bool {
  @day is not :day(_) or (@evening is some(evening) and evening is not :day(_))
}

// The day that has this service on the date.
pub fn Kept.day_for(self, ordo: Ordo, service: Str) -> Choice {
  if @evening is some(evening) and ordo.evening.has(service) { evening } else { @day }
}

// The date's line in `calendar`.
pub fn Kept.text(self) -> Text {
  var text = "{@date} {zone.format("%a", @date.start_of_day())} {@day}"
  if @moved_from is some(date) { text.add(", moved from {date}") }
  if @evening is some(evening) { text.add("; evening: {evening}") }
  text
}

spec fn is_day(ordo: Ordo, name: Str) -> Bool {
  ordo.entries.get(name) is some(entry) and entry.is_day
}

// The winning line, or those in the clash.
spec fn leaders(outcome: Outcome) -> [Size] {
  match outcome {
    :no_lines => []
    :won(line, _) => [line]
    :clash(lines) => lines
  }
}

fn named(ordo: Ordo, name: Str) -> Choice {
  if ordo.has_day(name) { :day(name) } else { :missing(name) }
}

fn day_of(ordo: Ordo, outcome: Outcome) -> Choice {
  // No day is guessed. There's one just when a line wins, and names a real day.
  claim (result is :day(_)) == (outcome is :won(line, _) and is_day(ordo, ordo.calendar[line].day))
  claim if result is :day(name) { outcome is :won(line, _) and name == ordo.calendar[line].day }

  match outcome {
    :no_lines => :no_day
    :won(line, _) => named(ordo, ordo.calendar[line].day)
    :clash(lines) => :clash(lines.map(line => ordo.calendar[line].day))
  }
}

spec fn has_eve(ordo: Ordo, line: Size) -> Bool {
  line < ordo.calendar.size and ordo.calendar[line].eve is not none
}

// Whether the lines in a clash have the same rank.
spec fn is_level(ordo: Ordo, outcome: Outcome) -> Bool {
  every line in leaders(outcome) {
    rank_of(ordo.calendar, line) == rank_of(ordo.calendar, leaders(outcome)[0])
  }
}

// What takes today's evening, if anything does.
fn evening_of(ordo: Ordo, today: Outcome, tomorrow: Outcome) -> Choice? {
  proved require is_level(ordo, today) and is_level(ordo, tomorrow)

  // It's taken just when a line with an eve leads tomorrow, and outranks whatever leads today.
  claim (result is not none) == any line in leaders(tomorrow) {
    has_eve(ordo, line) and every other in leaders(today) {
      rank_of(ordo.calendar, other) < rank_of(ordo.calendar, line)
    }
  }

  // No eve is guessed. It's the winner's, and is a real day.
  claim if result is some(:day(name)) {
    is_day(ordo, name) and tomorrow is :won(line, _) and ordo.calendar[line].eve == name
  }

  rules = ordo.calendar
  if today.rank(rules) is some(rank) and rank >= try tomorrow.rank(rules) { return none }
  match tomorrow {
    :no_lines => none
    :won(line, _) => named(ordo, try rules[line].eve)
    :clash(lines) => if lines.any(line => rules[line].eve is not none) {
      day_of(ordo, tomorrow)
    } else {
      none
    }
  }
}

fn whole_year(ordo: Ordo, year: Int) -> List<Kept> {
  claim result.map(kept => kept.date) == dates.all_in(year)
  claim every kept in result { kept.date.year == year }
  claim every date: Date {
    if date.year == year {
      any kept in result { kept.date == date }
    }
  }

  claim every one in result {
    every other in result {
      if one.date == other.date { one == other }
    }
  }

  // The next January 1 may take the last evening.
  rules = ordo.calendar
  outcomes = precedence.decide(rules, dates.own_lines(rules, year))
    + precedence.decide(rules, dates.own_lines(rules, year + 1)[..1])
  year_dates = dates.all_in(year)
  List.filled_by(year_dates.size, at => Kept {
    date: year_dates[at],
    day: day_of(ordo, outcomes[at]),
    moved_from: if outcomes[at] is :won(_, some(first)) { year_dates[first] } else { none },
    evening: evening_of(ordo, outcomes[at], outcomes[at + 1]),
  })
}

spec fn is_from_whole_year(ordo: Ordo, kept: Kept) -> Bool {
  whole_year(ordo, kept.date.year) returns _ and whole_year(ordo, kept.date.year).has(kept)
}

// Both ends are included. Each year is worked out whole, so that the range can't affect a date.
pub fn between(ordo: Ordo, from: Date, to: Date) -> List<Kept> {
  // The range plays no part in what's said of a date.
  claim every kept in result { from <= kept.date <= to and is_from_whole_year(ordo, kept) }

  // No date is left out.
  claim every date: Date {
    if from <= date <= to {
      any kept in result { kept.date == date }
    }
  }

  var found = List<Kept>()
  for year in from.year..to.year + 1 {
    invariant every date: Date {
      if from <= date <= to and date.year < year {
        any kept in found { kept.date == date }
      }
    }

    found.append(whole_year(ordo, year).filter(kept => from <= kept.date <= to))
  }

  found
}

// A date gets the same day and evening, whatever range is asked for.
pub proof fn range_is_ignored(ordo: Ordo, from: Date, to: Date, other_from: Date, other_to: Date) {
  claim every one in between(ordo, from, to) {
    every other in between(ordo, other_from, other_to) {
      if one.date == other.date { one == other }
    }
  }
}
