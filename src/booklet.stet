// Makes the cards for a run of dates.
import time { Date }
import zone
import ./calendar { Kept }
import ./finder { ServiceTexts }
import ./printing { Sheet, day_sheet }
import ./shorthand { Ordo }

// `sheets` has each day and service that the dates need, so a card is made once for all its dates.
pub type Booklet { ordo: read Ordo, sheets: Map<(Text, Text), Sheet> }

pub fn Booklet.new(ordo: Ordo, dates: [Kept]) -> Booklet {
  var sheets = Map<(Text, Text), Sheet>()
  for service, _ in ordo.services {
    var days = Set<Text>()
    for kept in dates {
      if kept.day_for(ordo, service) is :day(day) { days.add(day) }
    }

    texts = ServiceTexts(ordo, days.keys(), service)
    for day in days { sheets[(day, service)] = day_sheet(texts, day, service) }
  }

  Booklet { ordo, sheets }
}

// The sheet for one service, with its date, which has to be one of the booklet's.
pub fn Booklet.sheet(self, kept: Kept, service: Str) -> Sheet {
  choice = kept.day_for(@ordo, service)
  :day(day) = choice else return left_out_on(kept.date, service, ["{choice}"])
  match @sheets[(day, service)] {
    :printed(text) => :printed("{zone.format("%A %-d %B %Y", kept.date.start_of_day())}\n{text}")
    :left_out(causes) => left_out_on(kept.date, service, causes)
  }
}

fn left_out_on(date: Date, service: Str, causes: [Text]) -> Sheet {
  :left_out(causes.map(cause => "{date} {service}: {cause}"))
}
