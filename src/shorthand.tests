import ./samples { Sample }

test "each kind of line crosses from Python" {
  source = """
    ribbons: red green
    service lauds: psalms hymn collect blessing
    common monks
    day feast < monks: A feast
      lauds.psalms 10-9223372036854775807: Psalm 62
      lauds.hymn < monks lauds.psalms
      lauds.collect omit
      lauds.blessing < lauds.psalms
    """

  psalms = Slot { service: "lauds", part: "psalms" }
  var lines = Map<Slot, Line>()
  lines[psalms] = :own(:printed(Pages { first: 10, last: Int.max_value() }, "Psalm 62"))
  lines[Slot { ..psalms, part: "hymn" }] = :borrowed(Place { entry: "monks", slot: psalms })
  lines[Slot { ..psalms, part: "collect" }] = :own(:omitted)
  lines[Slot { ..psalms, part: "blessing" }] = :nameless(psalms)

  ordo = Store.parse(source).ordo()
  expect ordo.ribbons == ["red", "green"]
  expect ordo.services["lauds"] == ["psalms", "hymn", "collect", "blessing"]
  expect ordo.entries["monks"] == Entry { is_day: false, title: "", base: none, lines: Map() }
  expect ordo.entries["feast"] == Entry { is_day: true, title: "A feast", base: "monks", lines }
  expect ordo.days() == ["feast"]
}

test "each kind of calendar line crosses from Python" {
  source = """
    ribbons:
    service vespers: hymn
    evening: vespers
    on 03-25: annunciation rank 7 moves eve annunciation-eve
    on sunday: a
    on 2027-09-14: a
    on easter-365: a
    on advent+365: a
    """

  ordo = Store.parse(source).ordo()
  expect ordo.evening == ["vespers"]
  expect ordo.calendar[0] == Rule {
    when_text: "03-25",
    when: :yearly(3, 25),
    day: "annunciation",
    rank: 7,
    moves: true,
    eve: "annunciation-eve",
  }

  single = When.single(Date { year: 2027, month: 9, day: 14 })
  expect ordo.calendar[1..].map(rule => rule.when)
    == [:weekly(7), single, :easter(-365), :advent(365)]
}

test "each service's marks cross from Python" {
  source = """
    ribbons:
    service lauds: hymn collect
    service vespers: hymn collect
    marked vespers: hymn collect
    marked lauds: collect
    """

  marked = Store.parse(source).ordo().marked.map(slot => "{slot}")
  expect marked.sorted() == ["lauds.collect", "vespers.collect", "vespers.hymn"]
}

// The next tests damage a valid file. An unexpected exception in Python, or a value that doesn't
// fit its type, would be a panic.
const valid = "ribbons: red\nservice a: b c\nday d < e: F\na.b 1-2: G\na.c < d a.b\ncommon e\na.c omit\na.b < a.c"
const valid_marks = "marked a: c b"

const valid_calendar =
  "evening: a\non 02-29: d rank 99 moves eve e\non 2199-12-31: d\non easter-365: d"

data Damage { position: u8, inserted: Text, removed: u8 }

// Puts the inserted text in place of up to three characters.
fn damaged(text: Str, damage: Damage) -> Text {
  at = Int(damage.position) % text.size
  "{text[..at]}{damage.inserted}{text[min(at + Int(damage.removed) % 4, text.size)..]}"
}

test "damaged shorthand is either read or refused" (damage: Damage) {
  store = Store.parse(damaged(valid, damage)) catch Mistake(_) { return }
  expect not store.ordo().services.is_empty()
}

test "damaged marks are either read or refused" (damage: Damage) {
  store = Store.parse("{valid}\n{damaged(valid_marks, damage)}") catch Mistake(_) { return }
  ordo = store.ordo()
  expect ordo.marked.all(slot => ordo.services[slot.service].has(slot.part))
}

test "a damaged calendar is either read or refused" (damage: Damage) {
  store = Store.parse("{valid}\n{damaged(valid_calendar, damage)}") catch Mistake(_) { return }
  expect not store.ordo().calendar.is_empty()
}

// The rest makes one slip in a drawn file, at each line where it can be made.

// The position of the line that makes the file unusable, if one does.
fn refused_at(lines: [Str]) -> Int? {
  _ = Store.parse(lines.join("\n")) catch e {
    return (e.line_number else panic("a line is bad")) - 1
  }

  none
}

// In a drawn file, just these lines are indented.
fn is_part_line(line: Str) -> Bool { line.starts_with(" ") }

test "a part's line is never lost in the line above it" (sample: Sample) {
  source = sample.source()
  lines = source.lines()
  for at, line in lines {
    if not is_part_line(line) { continue }
    for gap in ["", " ", "\t"] {
      joined = "{lines[at - 1]}{gap}{line.trim()}"
      expect refused_at(lines[..at - 1] + [joined] + lines[at + 1..]) == at - 1
    }
  }
}

test "commenting out the top of an entry never changes another entry" (sample: Sample) {
  source = sample.source()
  lines = source.lines()
  entries = Store.parse(source).ordo().entries
  for start, heading in lines {
    ["day" | "common", word, ..] = heading.words().list() else continue
    others = entries.filter((name, _) => name != word.trim_suffix(":"))
    end = start
      + 1
      + (lines[start + 1..].find_where(line => not is_part_line(line)) else lines.size - start - 1)

    // None of the lines in between opens an entry.
    between: List<Str> = ["", "# A comment.", "on monday: a"]
    for rest in start + 1..=end {
      for mark in ["#", "# ", "\t## #\t"] {
        commented = lines[start..rest].map(line => "{mark}{line}").join("\n")
        slipped = lines[..start] + [commented] + between + lines[rest..]
        if rest < end {
          expect refused_at(slipped) == rest + between.size
        } else {
          expect Store.parse(slipped.join("\n")).ordo().entries == others
        }
      }
    }
  }
}

test "a note at the end of any line is refused, so no guest reads it" (sample: Sample, note: Text) {
  source = sample.source() + "evening: vespers\non monday: a"
  lines = source.lines()
  opening = if note.bytes.first() is some('0'..='9') { "# " } else { "#" }
  for at, line in lines {
    for gap in [" ", "\t"] {
      noted = "{line}{gap}{opening}{note}"
      expect refused_at(lines[..at] + [noted] + lines[at + 1..]) == at
    }
  }
}
