// Compares the new reader with the old Python one, which follows only one reference.
import ./finder { Finder }
import ./references { follow }
import ./shorthand { OldAnswer, Ordo, Place, Store, Wording }

// How far a part's text is. A day is as hard as its hardest part, and the hardest comes last.
table Reach | label: Str {
  simple    | "simple"
  longer    | "with longer chains"
  broken    | "with bad references"
}

pub type Comparison { days: List<Reach> = [], pub readonly differences: List<Text> = [] }

// What the new reader makes of one part.
data NewAnswer { place: Place, wording: Wording?, reach: Reach }

fn read_part(edit finder: Finder, place: Place) -> NewAnswer {
  found = finder.find(place) else return NewAnswer { place, wording: none, reach: :broken }
  NewAnswer {
    place,
    wording: found.wording,
    reach: if found.links <= 1 { :simple } else { :longer },
  }
}

// The old reader should match on a simple part, and have no answer for any other.
fn agrees(part: NewAnswer, answer: Wording?) -> Bool {
  if part.reach is :simple { answer == part.wording } else { answer is none }
}

fn describe(wording: Wording?) -> Text {
  match wording {
    some(:printed(pages, "")) => "{pages}"
    some(:printed(pages, title)) => "{pages} ({title})"
    some(:omitted) => "omitted"
    none => "nothing"
  }
}

fn differences(
  ordo: Ordo,
  day: Str,
  service: Str,
  parts: [NewAnswer],
  answers: [OldAnswer],
) -> List<Text> {
  if answers.map(answer => answer.part) != parts.map(part => part.place.slot.part) {
    return ["{day} {service}: the readers list different parts"]
  }

  var found = List<Text>()
  for i, part in parts {
    if agrees(part, answers[i].wording) { continue }
    before = describe(answers[i].wording)
    after = describe(part.wording)
    chain = follow(ordo, part.place).chain_text()
    found.push("{day} {part.place.slot}: was {before}, is {after}, by {chain}")
  }

  found
}

fn Comparison.add_day(edit self, store: Store, edit finder: Finder, day: Str) {
  ordo = finder.ordo
  var hardest = Reach.simple
  for service, _ in ordo.services {
    parts = ordo.places(day, service).map(place => read_part(edit finder, place))
    @differences.append(differences(ordo, day, service, parts, store.old_read(day, service)))
    for part in parts {
      if Int(part.reach) > Int(hardest) { hardest = part.reach }
    }
  }

  @days.push(hardest)
}

// Reads every service of every day with both readers.
pub fn compare(store: Store) -> Comparison {
  ordo = store.ordo()
  var comparison = Comparison {}, finder = Finder(ordo)
  for day in ordo.days() { comparison.add_day(store, edit finder, day) }
  comparison
}

pub fn Comparison.text(self) -> Text {
  var text = ""
  for difference in @differences { text.add("{difference}\n") }

  counts = Reach.all.map(kind => "{@days.count(day => day == kind)} {kind.label}").join(", ")
  text.add("Compared {@days.size.with_noun("day", "days")}: {counts}.\n")
  text.add("Found {@differences.size.with_noun("difference", "differences")}.\n")
  text
}
