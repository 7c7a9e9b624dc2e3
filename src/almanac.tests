// Generates small calendars, whose lines crowd around New Year 2033, and has a model of what they
// mean. The model shares no code with the program.
import time { Date }

// `ordinary` is a common, and `lost` is never written.
type Name = a | b | c | d | ordinary | lost
type Rank = Int where 0 <= it <= 3

// Days from December 26, 2032.
pub type Shift = Int where 0 <= it <= 13
type Form = weekly | yearly | single | easter | advent

data Draft { form: Form, shift: Shift, day: Name, rank: Rank, moves: Bool, eve: Name? }
pub data Almanac { drafts: List<Draft> } where drafts.size <= 16

const weekdays = ["monday", "tuesday", "wednesday", "thursday", "friday", "saturday", "sunday"]
const easters = ["2031-04-13", "2032-03-28", "2033-04-17", "2034-04-09"]
const advents = ["2031-11-30", "2032-11-28", "2033-11-27", "2034-12-03"]

fn parsed(text: Str) -> Date { Date.parse(text) else panic("it's a date") }
fn later(date: Date, days: Int) -> Date { date.plus_days(days) else panic("it's in range") }
pub fn shifted(shift: Shift) -> Date { later(parsed("2032-12-26"), shift) }

// The WHEN of a line in this form that falls on the date. There's one for each Easter and Advent.
fn spellings(form: Form, date: Date) -> List<Text> {
  match form {
    :weekly => [weekdays[date.weekday() - 1]]
    :yearly => ["{date}"[5..]]
    :single => ["{date}"]
    :easter => easters.map(text => "easter{signed(time.days_between(parsed(text), date))}")
    :advent => advents.map(text => "advent{signed(time.days_between(parsed(text), date))}")
  }
}

fn signed(days: Int) -> Text {
  if days < 0 { "{days}" } else { "+{days}" }
}

fn Draft.when(self) -> Text {
  all = spellings(@form, shifted(@shift))
  match @form {
    :easter => all[2]
    :advent => all[1]
    else => all[0]
  }
}

pub fn Almanac.lines(self) -> Text {
  var text = ""
  for draft in @drafts {
    text.add("on {draft.when()}: {draft.day} rank {draft.rank}")
    if draft.moves { text.add(" moves") }
    if draft.eve is some(eve) { text.add(" eve {eve}") }
    text.add("\n")
  }

  text
}

// The lines that are highest on a date. There's one if it was won, and several in a clash.
data Top { drafts: List<Draft>, rank: Int, moved_from: Date? }

// Whether another line than the one at this position places its day by hand in the year.
fn Almanac.is_placed_by_another(self, at: Size, year: Int) -> Bool {
  for other, placer in @drafts {
    date = shifted(placer.shift)
    if other == at or placer.form is not :single or date.year != year { continue }
    names = Form.all.flat_map(form => spellings(form, date))
    as_high = @drafts.count(draft => names.has(draft.when()) and draft.rank >= placer.rank)
    if placer.day == @drafts[at].day and as_high == 1 { return true }
  }

  false
}

// Goes through every date from January 1, 2032 to the one after the last shift.
fn Almanac.tops(self) -> Map<Date, Top> {
  whens = @drafts.map(draft => draft.when())
  var tops = Map<Date, Top>(), waiting = List<(Draft, Date)>()
  for date in parsed("2032-01-01").through(later(shifted(13), 1)) {
    waiting = waiting.filter(pair => pair.1.year == date.year)
    names = Form.all.flat_map(form => spellings(form, date))
    var own = List<Draft>()
    for at, draft in @drafts {
      if not names.has(whens[at]) { continue }
      own.push(Draft { ..draft, moves: draft.moves and not @is_placed_by_another(at, date.year) })
    }

    var top = Top {
      drafts: own.filter(draft => own.all(other => other.rank <= draft.rank)),
      rank: -1,
      moved_from: none,
    }

    for draft in top.drafts { top.rank = draft.rank }

    // These are in order of date and then of the file, so only a higher rank overtakes.
    for (draft, first) in waiting {
      if draft.rank > top.rank {
        top = Top { drafts: [draft], rank: draft.rank, moved_from: first }
      }
    }

    for draft in own {
      if draft.moves and draft.rank < top.rank { waiting.push((draft, date)) }
    }

    if top.drafts.size == 1 {
      waiting = waiting.filter(pair => pair.0.day != top.drafts[0].day)
    }

    tops[date] = top
  }

  tops
}

fn name_text(name: Name) -> Text {
  if name is :ordinary | :lost { "missing day {name}" } else { "{name}" }
}

fn Top.text(self) -> Text {
  if @drafts.is_empty() { return "no day" }
  if @drafts.size == 1 { return name_text(@drafts[0].day) }
  "clash of {@drafts.map(draft => draft.day.name).join(", ")}"
}

// `day` and `evening` are each a day's name, or what stands in its place.
pub data Observance { day: Text, moved_from: Date?, evening: Text? }

// What's kept on the date of each shift.
pub fn Almanac.observances(self) -> Map<Date, Observance> {
  tops = @tops()
  Map.of(
    shifted(0).through(shifted(13)),
    date => (date, observance_of(tops[date], tops[later(date, 1)])),
  )
}

fn observance_of(today: Top, tomorrow: Top) -> Observance {
  var observance = Observance { day: today.text(), moved_from: today.moved_from, evening: none }
  for draft in tomorrow.drafts {
    if draft.eve is some(eve) and today.rank < draft.rank {
      observance.evening = if tomorrow.drafts.size == 1 { name_text(eve) } else { tomorrow.text() }
    }
  }

  observance
}

// Most drawn calendars leave most dates empty. This gives each weekday a line of the lowest rank.
pub fn Almanac.filled(self) -> Almanac {
  plain = Draft { form: :weekly, shift: 0, day: :d, rank: 0, moves: false, eve: none }
  Almanac { drafts: @drafts.first_items(9) + List.filled_by(7, shift => Draft { ..plain, shift }) }
}

// Few drawn lines compete. This puts them all on four dates, two on each side of New Year.
pub fn Almanac.crowded(self) -> Almanac {
  Almanac { drafts: @drafts.map(draft => Draft { ..draft, shift: [1, 2, 6, 7][draft.shift % 4] }) }
}

// Few drawn feasts are both outranked and placed by hand. This holds up `a` and `b` once in each
// year, and gives the drawn lines to those two days, mostly for single dates.
pub fn Almanac.by_hand(self) -> Almanac {
  var drafts = @drafts.first_items(10).map(draft => Draft {
    ..draft,
    form: if draft.form is :yearly { :yearly } else { :single },
    day: Name.all[Int(draft.day) % 2],
  })

  for shift in [1, 7] {
    for (day, rank) in [(Name.a, 1), (:b, 2), (:c, 3)] {
      drafts.push(Draft { form: :yearly, shift, day, rank, moves: true, eve: none })
    }
  }

  Almanac { drafts }
}

// As in "Monday 5 April 2027".
pub fn written_out(date: Date) -> Text {
  weekday = weekdays[date.weekday() - 1]
  "{weekday[..1].upper_ascii()}{weekday[1..]} {date.day} {time.month_names[date.month - 1]} {date.year}"
}
