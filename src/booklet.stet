// Makes the cards for a run of dates.
import zone
import ./calendar { Kept }
import ./card
import ./printing
import ./shorthand { Ordo }

// A card's text, or each reason that it can't be made.
pub type Sheet = printed(Text) | left_out(causes: List<Text>)

fn day_sheet(ordo: Ordo, day: Str, service: Str) -> Sheet {
  guide = card.make(ordo, day, service) catch bad {
    return :left_out(bad.trails.map(trail => trail.fault_text()))
  }

  :printed(printing.card_text(day, ordo.entries[day].title, service, guide))
}

// The card for one service on a date, under that date.
pub fn sheet(ordo: Ordo, kept: Kept, service: Str) -> Sheet {
  choice = kept.day_for(ordo, service)
  :day(day) = choice else return :left_out(["{choice}"])
  match day_sheet(ordo, day, service) {
    :printed(text) => :printed("{zone.format("%A %-d %B %Y", kept.date.start_of_day())}\n{text}")
    :left_out(causes) => :left_out(causes)
  }
}
