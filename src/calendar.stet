// Says which day is kept on each date.
import time { Date }
import zone
import ./dates
import ./precedence { Outcome }
import ./shorthand { Ordo }

// The day that's kept, or why none can be.
pub type Choice = day(Text) | no_day | missing(Text) | clash(List<Text>)

pub Choice is Shown {
  fn text(self) -> Text {
    match self {
      :day(name) => name
      :no_day => "no day"
      :missing(name) => "missing day {name}"
      :clash(names) => "clash of {names.join(", ")}"
    }
  }
}

// `evening` is none unless the next date takes this one's evening.
pub data Kept { date: Date, day: Choice, moved_from: Date?, evening: Choice? }

pub fn Kept.has_fault(self) -> Bool {
  @day is not :day(_) or (@evening is some(evening) and evening is not :day(_))
}

// The day that has this service on the date.
pub fn Kept.day_for(self, ordo: Ordo, service: Str) -> Choice {
  if @evening is some(evening) and ordo.evening.has(service) { evening } else { @day }
}

// The date's line in `calendar`.
pub fn Kept.text(self) -> Text {
  var text = "{@date} {zone.format("%a", @date.start_of_day())} {@day}"
  if @moved_from is some(date) { text.add(", moved from {date}") }
  if @evening is some(evening) { text.add("; evening: {evening}") }
  text
}

fn named(ordo: Ordo, name: Str) -> Choice {
  if ordo.has_day(name) { :day(name) } else { :missing(name) }
}

fn day_of(ordo: Ordo, outcome: Outcome) -> Choice {
  match outcome {
    :no_lines => :no_day
    :won(line, _) => named(ordo, ordo.calendar[line].day)
    :clash(lines) => :clash(lines.map(line => ordo.calendar[line].day))
  }
}

// What takes today's evening, if anything does.
fn evening_of(ordo: Ordo, today: Outcome, tomorrow: Outcome) -> Choice? {
  rules = ordo.calendar
  if today.rank(rules) is some(rank) and rank >= try tomorrow.rank(rules) { return none }
  match tomorrow {
    :no_lines => none
    :won(line, _) => named(ordo, try rules[line].eve)
    :clash(lines) => if lines.any(line => rules[line].eve is not none) {
      day_of(ordo, tomorrow)
    } else {
      none
    }
  }
}

fn whole_year(ordo: Ordo, year: Int) -> List<Kept> {
  // The next January 1 may take the last evening.
  rules = ordo.calendar
  outcomes = precedence.decide(rules, dates.own_lines(rules, year))
    + precedence.decide(rules, dates.own_lines(rules, year + 1)[..1])
  year_dates = dates.all_in(year)
  List.filled_by(year_dates.size, at => Kept {
    date: year_dates[at],
    day: day_of(ordo, outcomes[at]),
    moved_from: if outcomes[at] is :won(_, some(first)) { year_dates[first] } else { none },
    evening: evening_of(ordo, outcomes[at], outcomes[at + 1]),
  })
}

// Both ends are included. Each year is worked out whole, so that the range can't affect a date.
pub fn between(ordo: Ordo, from: Date, to: Date) -> List<Kept> {
  var found = List<Kept>()
  for year in from.year..=to.year {
    found.append(whole_year(ordo, year).filter(kept => from <= kept.date <= to))
  }

  found
}
