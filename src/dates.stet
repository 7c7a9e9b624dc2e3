// Works out the dates that the calendar's lines fall on.
import time { Date }
import ./shorthand { Rule, When }

fn date_of(year: Int, month: Int, day: Int) -> Date {
  Date.of(year, month, day) else panic("the date exists")
}

pub fn all_in(year: Int) -> List<Date> { date_of(year, 1, 1).through(date_of(year, 12, 31)) }

// Gregorian Easter, by the algorithm of Meeus, Jones and Butcher.
fn easter(year: Int) -> Date {
  cycle = year % 19
  century = year / 100
  moon_correction = (century - (century + 8) / 25 + 1) / 3
  to_full_moon = (19 * cycle + century - century / 4 - moon_correction + 15) % 30
  to_sunday = (32 + 2 * (century % 4) + 2 * (year % 100 / 4) - to_full_moon - year % 4) % 7
  weeks_back = (cycle + 11 * to_full_moon + 22 * to_sunday) / 451
  Date.from_day_number(
    date_of(year, 3, 22).day_number() + to_full_moon + to_sunday - 7 * weeks_back
  )
}

// The Sunday from November 27 to December 3.
fn advent(year: Int) -> Date {
  latest = date_of(year, 12, 3)
  Date.from_day_number(latest.day_number() - latest.weekday() % 7)
}

// The dates that a line gives for this year, and perhaps some outside it. An offset may cross New
// Year, so it's also taken from the years on either side.
fn candidates(when: When, year: Int) -> List<Date> {
  years = [year - 1, year, year + 1]
  match when {
    :weekly(weekday) => {
      monday = date_of(year, 1, 1).monday()
      List.filled_by(54, week => Date.from_day_number(monday.day_number() + 7 * week + weekday - 1))
    }
    :yearly(month, day) => if Date.of(year, month, day) is some(date) { [date] } else { [] }
    :single(date) => [date]
    :easter(offset) => years.filter_map(near => easter(near).plus_days(offset))
    :advent(offset) => years.filter_map(near => advent(near).plus_days(offset))
  }
}

// Each date's own lines, from January 1 on, as positions in `rules` and in that order.
pub fn own_lines(rules: [Rule], year: Int) -> List<List<Size>> {
  var own = List.filled(date_of(year, 12, 31).day_of_year(), List<Size>())
  for line, rule in rules {
    for date in candidates(rule.when, year) {
      if date.year == year { own[date.day_of_year() - 1].push(line) }
    }
  }

  own
}
