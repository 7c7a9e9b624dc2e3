fn dates_in(year: Int, when: When) -> List<Text> {
  own = own_lines([Rule { when_text: "", when, day: "a", rank: 0, moves: false, eve: none }], year)
  dates = all_in(year)
  expect own.size == dates.size and own.all(lines => lines.size <= 1)
  dates.filter(date => own[date.day_of_year() - 1] == [0]).map(date => "{date}")
}

// Gauss's rule, with his constants for each century and his two exceptions.
fn gauss_easter(year: Int) -> Date? {
  (moon, sun) = if year < 2100 { (24, 5) } else if year < 2200 { (24, 6) } else { (25, 0) }
  d = (19 * (year % 19) + moon) % 30
  e = (2 * (year % 4) + 4 * (year % 7) + 6 * d + sun) % 7
  is_week_early = e == 6 and (d == 29 or (d == 28 and (11 * moon + 11) % 30 < 19))
  date_of(year, 3, 22).plus_days(d + e - 7 * Int(is_week_early))
}

test "Easter and Advent are right in every year that a range can touch" {
  for year in 1999..=2201 {
    expect easter(year) == gauss_easter(year) and easter(year).weekday() == 7
    expect date_of(year, 11, 27) <= advent(year) <= date_of(year, 12, 3)
    expect advent(year).weekday() == 7
  }
}

test "Easter is on its published dates, even the early and late ones" {
  for text in ["2000-04-23", "2008-03-23", "2027-03-28", "2038-04-25", "2049-04-18", "2076-04-19"] {
    date = Date.parse(text) else panic("it's a date")
    expect dates_in(date.year, :easter(0)) == [text]
  }
}

test "a weekday's line falls on just those weekdays" {
  weekday = each(1..=7)
  for year in 2000..2028 {
    dates = all_in(year).filter(date => date.weekday() == weekday)
    expect dates_in(year, :weekly(weekday)) == dates.map(date => "{date}")
  }
}

test "February 29 comes only in leap years, and a single date only in its own" {
  expect dates_in(2000, :yearly(2, 29)) == ["2000-02-29"]
  expect dates_in(2027, :yearly(2, 29)) == [] and dates_in(2100, :yearly(2, 29)) == []
  expect dates_in(2027, :single(date_of(2027, 9, 14))) == ["2027-09-14"]
  expect dates_in(2028, :single(date_of(2027, 9, 14))) == []
}

test "a line that crosses New Year may come twice in a year, or not at all" {
  expect dates_in(2029, :advent(32)) == ["2029-01-04"]
  expect dates_in(2032, :advent(32)) == ["2032-01-01", "2032-12-30"]
  expect dates_in(2028, :advent(32)) == []
  expect dates_in(2000, :easter(365)) == ["2000-04-03"]
  expect dates_in(2199, :easter(-365)) == ["2199-04-06"]
}
