// Makes the cards for a run of dates.
import zone
import ./calendar { Kept }
import ./card
import ./finder { Texts }
import ./printing
import ./shorthand { Ordo }

// A card's text, or each reason that it can't be made.
pub type Sheet = printed(Text) | left_out(causes: List<Text>)

// `sheets` has each day and service that the dates need, so a card is made once for all its dates.
pub type Booklet { ordo: read Ordo, sheets: Map<(Text, Text), Sheet> }

pub fn Booklet.new(ordo: Ordo, dates: [Kept]) -> Booklet {
  var sheets = Map<(Text, Text), Sheet>()
  for service, _ in ordo.services {
    var days = Set<Text>()
    for kept in dates {
      if kept.day_for(ordo, service) is :day(day) { days.add(day) }
    }

    texts = Texts(ordo, days.keys(), service)
    for day in days { sheets[(day, service)] = day_sheet(texts, day, service) }
  }

  Booklet { ordo, sheets }
}

fn day_sheet(texts: Texts, day: Str, service: Str) -> Sheet {
  guide = card.make(texts, day, service) catch bad {
    return :left_out(bad.trails.map(trail => trail.fault_text()))
  }

  :printed(printing.card_text(day, texts.ordo.entries[day].title, service, guide))
}

// The card for one service, under its date, which has to be one of the booklet's.
pub fn Booklet.sheet(self, kept: Kept, service: Str) -> Sheet {
  choice = kept.day_for(@ordo, service)
  :day(day) = choice else return :left_out(["{choice}"])
  match @sheets[(day, service)] {
    :printed(text) => :printed("{zone.format("%A %-d %B %Y", kept.date.start_of_day())}\n{text}")
    :left_out(causes) => :left_out(causes)
  }
}
