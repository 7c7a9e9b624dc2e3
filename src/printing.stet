// Puts a card into words for a guest, or says why there can be none.
import unicode
import ./card { Card, Step }
import ./finder { ServiceTexts }
import ./shorthand { Page }
import ./turns { Turn, spread }

// A card's text, or each reason that it can't be made.
pub type Sheet = printed(Text) | left_out(causes: List<Text>)

// Turns a name from the shorthand, such as "our-father", into "Our father".
fn label(name: Str) -> Text {
  var text = ""
  for letter in name.replace("-", " ").chars {
    text.push_char(if text.is_empty() { unicode.title_char(letter) } else { letter })
  }

  text
}

expect label("our-father") == "Our father" and label("épître") == "Épître"

fn turn_text(turn: Turn, page: Page, colors: [Text]) -> Text {
  match turn {
    :begin => "Begin on page {page}."
    :stay => "Look at page {page}, which is already open."
    :forward => "Turn the page, to {page}."
    :back => "Turn back one page, to {page}."
    :ribbon(ribbon) => "Go to the {colors[ribbon]} ribbon, at page {page}."
    :search => "Find page {page}."
  }
}

fn read_on_text(from: Page, to: Page) -> Text {
  if to > from { " Read on to page {to}." } else { "" }
}

// The step's heading, and then what to do, in the order that it has to be done.
fn step_lines(step: Step, colors: [Text]) -> List<Text> {
  :printed(pages, title) = step.wording else return [label(step.part), "Not said today."]

  heading = if title.is_empty() { label(step.part) } else { "{label(step.part)}: {title}" }
  var lines: List<Text> = [heading]
  var action = turn_text(step.turn, pages.first, colors), reached = pages.first
  for move in step.moves {
    // A move to the spread where the part ends can wait until it has all been read.
    pause = if spread(move.page) == spread(pages.last) { pages.last } else { move.page }
    lines.push(action + read_on_text(reached, pause))
    reached = max(reached, pause)
    action = "While page {move.page} is open, move the {colors[move.ribbon]} ribbon there."
  }

  lines.push(action + read_on_text(reached, pages.last))
  lines
}

fn preparation(guide: Card) -> Text {
  if guide.starts.is_empty() { return "" }

  var text = "Before the service\n"
  for ribbon, page in guide.starts {
    text.add("  Put the {guide.colors[ribbon]} ribbon at page {page}.\n")
  }

  text + "\n"
}

fn card_text(day: Str, day_title: Str, service: Str, guide: Card) -> Text {
  var text = "{if day_title.is_empty() { label(day) } else { day_title }}\n{label(service)}\n\n"
  text.add(preparation(guide))

  width = "{guide.steps.size}. ".size
  for at, step in guide.steps {
    for row, line in step_lines(step, guide.colors) {
      margin = if row == 0 { "{at + 1}. " } else { "" }
      text.add("{margin.pad_start(width)}{line}\n")
    }
  }

  text
}

// `texts` has to have been made for this day and service.
pub fn day_sheet(texts: ServiceTexts, day: Str, service: Str) -> Sheet {
  guide = card.make(texts, day, service) catch bad {
    return :left_out(bad.trails.map(trail => trail.fault_text()))
  }

  :printed(card_text(day, texts.ordo.entries[day].title, service, guide))
}
