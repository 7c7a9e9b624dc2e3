import ./almanac { Almanac, Shift, shifted }
import ./shorthand { Store }

fn with_calendar(lines: Str) -> Ordo {
  entries = "day a\nday b\nday c\nday d\nday feria\ncommon ordinary"
  Store.parse("ribbons:\nservice vespers: hymn\nevening: vespers\n{lines}\n{entries}").ordo()
}

// What `calendar` says of each date, after its weekday.
fn kept_by(lines: Str, from: Str, to: Str) -> List<Text> {
  (some(first), some(last)) = (Date.parse(from), Date.parse(to)) else panic("they're dates")
  between(with_calendar(lines), first, last).map(kept => kept.text()["2027-01-01 Fri ".size..])
}

fn kept_in_march(lines: Str, count: Int) -> List<Text> {
  kept_by(lines, "2027-03-01", "2027-03-{count.zero_pad(2)}")
}

test "an outranked line is dropped, unless it moves" {
  expect kept_in_march("on 03-01: a rank 1\non 03-01: b", 2) == ["a", "no day"]
  expect kept_in_march("on 03-01: a rank 1\non 03-01: b moves", 3)
    == ["a", "b, moved from 2027-03-01", "no day"]
}

test "a waiting line passes an equal rank, and the lines that it outranks wait in turn" {
  lines = "on 03-01: a rank 9\non 03-01: b rank 2 moves\non 03-02: c rank 2\non 03-03: d moves"
  expect kept_in_march(lines, 4)
    == ["a", "c", "b, moved from 2027-03-01", "d, moved from 2027-03-03"]
}

test "waiting lines go by rank, then date, then the file's order" {
  lines = """
    on 03-01: feria rank 9
    on 03-02: feria rank 9
    on 03-02: c rank 1 moves
    on 03-02: b rank 1 moves
    on 03-01: d rank 1 moves
    on 03-02: a rank 2 moves
    """

  expect kept_in_march(lines, 6)[2..].map(text => text[..1]).join("") == "adcb"
}

test "a line stops waiting once its day wins by another line" {
  expect kept_in_march("on 03-01: a rank 9\non 03-01: a moves", 2) == ["a", "no day"]
  expect kept_in_march("on 03-01: b rank 9\non 03-01: a moves\non 03-02: a", 3)
    == ["b", "a", "no day"]
  expect kept_in_march("on 03-01: b rank 9\non 03-01: a moves\non 03-01: a moves", 3)
    == ["b", "a, moved from 2027-03-01", "no day"]
}

test "the lines in a clash don't wait, but those below them do, even for a day in the clash" {
  expect kept_in_march("on 03-01: b rank 1 moves\non 03-01: a rank 1 moves\non 03-01: a moves", 3)
    == ["clash of b, a", "a, moved from 2027-03-01", "no day"]
}

test "a waiting line that outranks a tie leaves no clash" {
  lines = "on 03-01: a rank 9\non 03-01: b rank 2 moves\non 03-02: c\non 03-02: d moves"
  expect kept_in_march(lines, 3) == ["a", "b, moved from 2027-03-01", "d, moved from 2027-03-02"]
}

test "a day that's placed by hand still wins where another of its lines is highest" {
  expect kept_in_march("on 03-01: a moves\non 2027-03-03: a", 3) == ["a", "no day", "a"]
}

test "a single date that's tied places nothing, even with a line for the same day" {
  lines = "on 03-01: b rank 9\non 03-01: a moves\non 2027-03-03: a\non 03-03: a"
  expect kept_in_march(lines, 3) == ["b", "a, moved from 2027-03-01", "clash of a, a"]
}

// The line for `a` on March 1 is outranked, and `c` waits to take March 2.
const held_up = "on 03-01: b rank 9\non 03-01: c rank 5 moves\non 03-01: a rank 2 moves"

test "if a waiting feast takes the date that's chosen by hand, only that line can wait" {
  expect kept_in_march("{held_up}\non 2027-03-02: a rank 1", 4)[1..]
    == ["c, moved from 2027-03-01", "no day", "no day"]
  expect kept_in_march("{held_up}\non 2027-03-02: a rank 1 moves", 4)[1..]
    == ["c, moved from 2027-03-01", "a, moved from 2027-03-02", "no day"]
}

test "if two lines place a day by hand, neither waits" {
  expect kept_in_march("{held_up}\non 2027-03-02: a moves\non 2027-03-04: a moves", 5)[1..]
    == ["c, moved from 2027-03-01", "no day", "a", "no day"]
}

test "a day that's placed by hand on a year's last date moves again the next year" {
  lines = "on 01-01: b rank 9\non 01-01: a moves\non 2027-12-31: a"
  expect kept_by(lines, "2027-01-01", "2027-01-02") == ["b", "no day"]
  expect kept_by(lines, "2027-12-31", "2028-01-02") == ["a", "b", "a, moved from 2028-01-01"]
}

test "a missing day still competes, and moves" {
  expect kept_in_march("on 03-01: x rank 9\non 03-01: y rank 1 moves\non 03-02: a", 2)
    == ["missing day x", "missing day y, moved from 2027-03-01"]
}

test "a line waits from before the range, but not into the next year" {
  expect kept_by(
    "on 12-30: a rank 1\non 12-30: b moves\non 12-30: c moves",
    "2027-12-31",
    "2028-01-01",
  ) == ["b, moved from 2027-12-30", "no day"]
}

test "an eve takes the evening of a lower rank, or of a date with no lines" {
  expect kept_in_march("on 03-02: a eve b", 2) == ["no day; evening: b", "a"]
  expect kept_in_march("on 03-01: c\non 03-02: a rank 1 eve b", 1) == ["c; evening: b"]
  expect kept_in_march("on 03-01: c rank 1\non 03-02: a rank 1 eve b", 1) == ["c"]
  expect kept_in_march("on 03-01: c\non 03-01: d\non 03-02: a rank 1 eve b", 1)
    == ["clash of c, d; evening: b"]
  expect kept_in_march("on 03-01: c\non 03-01: d\non 03-02: a eve b", 1) == ["clash of c, d"]
}

test "a moved feast leaves no eve behind, and takes no evening from the rank that held it up" {
  lines = "on 03-02: c rank 9\non 03-02: a rank 5 moves eve b"
  expect kept_in_march(lines, 3) == ["no day", "c", "a, moved from 2027-03-02"]
  expect kept_in_march("{lines}\non 03-03: d rank 5", 4)
    == ["no day", "c", "d", "a, moved from 2027-03-02"]
}

test "a moved feast keeps its evening from a lower rank, on a date with no lines of its own" {
  lines = "on 03-01: c rank 9\non 03-01: d rank 5 moves"
  expect kept_in_march("{lines}\non 03-03: a eve b", 3) == ["c", "d, moved from 2027-03-01", "a"]
  expect kept_in_march("{lines}\non 03-01: a rank 4 moves eve b", 3)
    == ["c", "d, moved from 2027-03-01", "a, moved from 2027-03-01"]
}

test "a clash only spreads to the evening if one of its lines would take it" {
  expect kept_in_march("on 03-02: a\non 03-02: c eve b", 1) == ["no day; evening: clash of a, c"]
  expect kept_in_march("on 03-01: d\non 03-02: a\non 03-02: c eve b", 1) == ["d"]
  expect kept_in_march("on 03-02: a rank 1\non 03-02: c rank 1\non 03-02: d eve b", 1) == ["no day"]
}

test "the last date of all has its evening" {
  expect kept_by("on 01-01: a eve b", "2199-12-31", "2199-12-31") == ["no day; evening: b"]
}

test "a drawn calendar's dates are as the model says, in any range" (
  drawn: Almanac,
  one: Shift,
  other: Shift,
) {
  for sample in [drawn, drawn.filled(), drawn.crowded(), drawn.by_hand()] {
    ordo = with_calendar(sample.lines())
    all = between(ordo, shifted(0), shifted(13))
    expect all.map(kept => kept.date) == shifted(0).through(shifted(13))
    observances = sample.observances()
    for kept in all {
      observance = observances[kept.date]
      expect "{kept.day}" == observance.day and kept.moved_from == observance.moved_from
      expect kept.evening.map(evening => "{evening}") == observance.evening
    }

    (from, to) = (min(one, other), max(one, other))
    expect between(ordo, shifted(from), shifted(to)) == all[from..to + 1]
  }
}
