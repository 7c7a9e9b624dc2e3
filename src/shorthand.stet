// The abbey's entries, as python/ordo.py stores them. shorthand.py answers the port.
import time { Date }

pub type Page = Int where it >= 1
pub data Pages { first: Page, last: Page } where first <= last

pub Pages is Shown {
  fn text(self) -> Text {
    if @first == @last { "{@first}" } else { "{@first}-{@last}" }
  }
}

// What's said at one part of a service. The title may be empty.
pub type Wording = printed(pages: Pages, title: Text) | omitted

// A part of a service, such as vespers.hymn.
pub data Slot { service: Text, part: Text }

pub Slot is Shown {
  fn text(self) -> Text { "{@service}.{@part}" }
}

// A part of a service in one entry, such as the hymn at Sunday's vespers.
pub data Place { entry: Text, slot: Slot }

// A nameless line borrows a part from the same day, whichever day that turns out to be.
pub type Line = own(Wording) | borrowed(Place) | nameless(Slot)

// A day, or a common, which only lends its texts. It borrows from `base` each part that it has no
// line for. The title may be empty.
pub data Entry { is_day: Bool, title: Text, base: Text?, lines: Map<Slot, Line> }

// From 1 for Monday to 7 for Sunday.
pub type Weekday = Int where 1 <= it <= 7
pub type Offset = Int where -365 <= it <= 365
pub type Rank = Int where 0 <= it <= 99

pub type When =
  | weekly(Weekday)
  | yearly(month: time.Month, day: time.Day)
  | single(Date)
  | easter(Offset)
  | advent(Offset)

// A line of the calendar. `when_text` is its WHEN as the monks wrote it. Its days may be missing.
pub data Rule { when_text: Text, when: When, day: Text, rank: Rank, moves: Bool, eve: Text? }

// All that a shorthand file says. Each service has the names of its parts, in the abbey's order.
// `marked` has the parts that get ribbons first. `evening` has the services that an eve takes, and
// `calendar` is in the file's order.
pub data Ordo {
  ribbons: List<Text>,
  services: Map<Text, List<Text>>,
  marked: Set<Slot>,
  entries: Map<Text, Entry>,
  evening: List<Text>,
  calendar: List<Rule>,
}

pub data Mistake { line_number: Int?, message: Text }

// What the old reader makes of one part. It has no wording for one that's over a reference away.
pub data OldAnswer { part: Text, wording: Wording? }

pub foreign type Store

pub port Shorthand {
  Store.parse(source: Str) readonly -> Store fails Mistake
  Store.ordo(self) readonly -> Ordo

  // The old reader. The day and the service have to be in the store.
  Store.old_read(self, day: Str, service: Str) readonly -> List<OldAnswer>
}

// The names of the days, in the file's order.
pub fn Ordo.days(self) -> List<Text> {
  @entries.filter_map((name, entry) => if entry.is_day { name } else { none })
}

pub fn Ordo.has_day(self, name: Str) -> Bool { @entries.get(name) is some(entry) and entry.is_day }

// The positions of a service's marked parts, each time that they come.
pub fn Ordo.marked_steps(self, service: Str) -> List<Size> {
  require @services.has(service)
  claim every step, part in @services[service] {
    result.has(step) == @marked.has(Slot { service, part })
  }

  var steps = List<Size>()
  for step, part in @services[service] {
    if @marked.has(Slot { service, part }) { steps.push(step) }
  }

  steps
}

// Where to begin looking for each part of a day's service, in the abbey's order.
pub fn Ordo.places(self, day: Str, service: Str) -> List<Place> {
  require @services.has(service)

  @services[service].map(part => Place { entry: day, slot: Slot { service, part } })
}
