// A guest who has only the book and a printed card, and obeys the card line by line.
import ./effort { Effort }

// Pages are kept as the left-hand one of their spread. `first_open` is the earliest spread of this
// part that the guest hasn't yet read past. `heard` has each part's heading and its pages.
pub type Guest {
  open: Int? = none,
  first_open: Int? = none,
  ribbons: Map<Text, Int> = Map(),
  pub readonly heard: List<Text> = [],
  searches: Int = 0,
  moves: Int = 0,
}

// Follows a whole card, whose first two lines name the day and the service.
pub fn attend(card_text: Str) -> Guest {
  var guest = Guest {}
  for line in card_text.lines()[2..] {
    if not line.is_blank() and line != "Before the service" { guest.obey(line.trim()) }
  }

  guest
}

// The ribbons that the guest has used, in the order that they were laid.
pub fn Guest.colors(self) -> List<Text> { @ribbons.keys() }

pub fn Guest.effort(self) -> Effort { (@searches, @moves, @ribbons.size) }

fn left_page(page: Str) -> Int {
  number = page.to_int() else panic("{page} isn't a page")
  number - number % 2
}

fn Guest.obey(edit self, line: Str) {
  if line.cut_text(". ") is (number, some(heading)) and number.to_int() is some(position) {
    expect position == @heard.size + 1
    @heard.push(heading)
    @first_open = none
    return
  }

  (action, reading) = line.cut_text(" Read on to page ")
  words = action.words().map(word => word.trim_chars(ascii_set(".,")))
  match words[..] {
    ["Put", "the", color, "ribbon", "at", "page", page] => {
      expect @heard.is_empty() and not @ribbons.has(color)
      @ribbons[color] = left_page(page)
    }
    ["While", "page", page, "is", "open", "move", "the", color, "ribbon", "there"] => {
      expect @ribbons.has(color)
      expect @first_open is some(first) and @open is some(last) and first <= left_page(page) <= last
      @ribbons[color] = left_page(page)
      @first_open = left_page(page)
      @moves += 1
    }
    ["Not", "said", "today"] => @heard[@heard.size - 1].add(" omitted")
    else => {
      first = @turn(words)
      expect @open == left_page(first)
      last = reading?.trim_suffix(".")
      @heard[@heard.size - 1].add(if last is some(page) { " {first}-{page}" } else { " {first}" })
      @first_open = @open
      @open = left_page(last else first)
    }
  }
}

// Turns the book as the words say, and returns the page that they promise will be showing.
fn Guest.turn(edit self, words: [Str]) -> Text {
  open = @open else {
    ["Begin", "on", "page", page] = words else panic("the book is shut: {words.join(" ")}")
    @open = left_page(page)
    return page
  }

  (reached, promised) = match words {
    ["Look", "at", "page", page, "which", "is", "already", "open"] => (open, page)
    ["Turn", "the", "page", "to", page] => (open + 2, page)
    ["Turn", "back", "one", "page", "to", page] => (open - 2, page)
    ["Go", "to", "the", color, "ribbon", "at", "page", page] => (@ribbons[color], page)
    ["Find", "page", page] => {
      @searches += 1
      (left_page(page), page)
    }
    else => panic("the guest doesn't understand: {words.join(" ")}")
  }

  @open = reached
  promised
}
