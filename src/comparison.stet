// Compares the new reader with the old Python one, which follows only one reference.
import ./references { Trail }
import ./shorthand { OldAnswer, Ordo, Store, Wording }

// How far a part's text is. A day is as hard as its hardest part, and the hardest comes last.
table Reach | label: Str {
  simple    | "simple"
  longer    | "with longer chains"
  broken    | "with bad references"
}

pub type Comparison { days: List<Reach> = [], pub readonly differences: List<Text> = [] }

fn reach(trail: Trail) -> Reach {
  if trail.wording() is none { :broken } else if trail.places.size <= 2 { :simple } else { :longer }
}

// The old reader should match on a simple part, and have no answer for any other.
fn agrees(trail: Trail, answer: Wording?) -> Bool {
  if reach(trail) is :simple { answer == trail.wording() } else { answer is none }
}

fn describe(wording: Wording?) -> Text {
  match wording {
    some(:printed(pages, "")) => "{pages}"
    some(:printed(pages, title)) => "{pages} ({title})"
    some(:omitted) => "omitted"
    none => "nothing"
  }
}

fn differences(day: Str, service: Str, trails: [Trail], answers: [OldAnswer]) -> List<Text> {
  if answers.map(answer => answer.part) != trails.map(trail => trail.places[0].slot.part) {
    return ["{day} {service}: the readers list different parts"]
  }

  var found = List<Text>()
  for i, trail in trails {
    if agrees(trail, answers[i].wording) { continue }
    before = describe(answers[i].wording)
    after = describe(trail.wording())
    found.push("{day} {trail.places[0].slot}: was {before}, is {after}, by {trail.chain_text()}")
  }

  found
}

fn Comparison.add_day(edit self, store: Store, ordo: Ordo, day: Str) {
  var hardest = Reach.simple
  for service, _ in ordo.services {
    trails = ordo.places(day, service).map(place => references.follow(ordo, place))
    @differences.append(differences(day, service, trails, store.old_read(day, service)))
    for trail in trails {
      if Int(reach(trail)) > Int(hardest) { hardest = reach(trail) }
    }
  }

  @days.push(hardest)
}

// Reads every service of every day with both readers.
pub fn compare(store: Store) -> Comparison {
  ordo = store.ordo()
  var comparison = Comparison {}
  for day in ordo.days() { comparison.add_day(store, ordo, day) }
  comparison
}

pub fn Comparison.text(self) -> Text {
  var text = ""
  for difference in @differences { text.add("{difference}\n") }

  counts = Reach.all.map(kind => "{@days.count(day => day == kind)} {kind.label}").join(", ")
  text.add("Compared {@days.size.with_noun("day", "days")}: {counts}.\n")
  text.add("Found {@differences.size.with_noun("difference", "differences")}.\n")
  text
}
