// Generates small shorthand files, whose entries often refer to each other, and has a model of what
// they mean.

// The entry `lost` is never written, so a reference to it is missing.
pub type Name = a | b | c | d | lost
pub type Part = hymn | collect
pub type Note = blank | printed | omitted | borrowed(Name, Part)
pub data Day { base: Name?, hymn: Note, collect: Note }
pub data Sample { days: [Day; 4] }

fn Day.note(self, part: Part) -> Note {
  if part is :hymn { @hymn } else { @collect }
}

// Each text has a page of its own, so a page shows where it came from.
fn page_of(name: Name, part: Part) -> Int { 10 * (Int(name) + 1) + Int(part) }

pub fn Sample.source(self) -> Text {
  var text = "ribbons: red\nservice lauds: hymn collect\n"
  for i, day in @days {
    name = Name.all[i]
    text.add(if day.base is some(base) { "day {name} < {base}\n" } else { "day {name}\n" })
    for part in Part.all {
      match day.note(part) {
        :blank => {}
        :printed => text.add("lauds.{part} {page_of(name, part)}\n")
        :omitted => text.add("lauds.{part} omit\n")
        :borrowed(lender, lent) => text.add("lauds.{part} < {lender} lauds.{lent}\n")
      }
    }
  }

  text
}

// The page or the fault that a part leads to, and how many references that takes. There are only
// eight places, so a longer chain has gone in a circle.
pub fn Sample.look_up(self, name: Name, part: Part, depth: Int = 0) -> (Text, Int) {
  if depth > 8 { return ("circular reference", depth) }
  day = @days.get(Int(name)) else return ("missing entry", depth)
  match day.note(part) {
    :printed => ("{page_of(name, part)}", depth)
    :omitted => ("omitted", depth)
    :borrowed(lender, lent) => @look_up(lender, lent, depth + 1)
    :blank => if day.base is some(base) {
      @look_up(base, part, depth + 1)
    } else {
      ("missing text", depth)
    }
  }
}
