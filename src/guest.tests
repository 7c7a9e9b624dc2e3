// A guest who has only the book and a printed card, and obeys the card line by line.
import ./effort { Effort }

// The guest never looks ahead on the card, and never turns a page unless they're told to.
//
// `open` and `ribbons` keep a page as the left-hand one of its spread. `heard` has each part's
// heading and its pages. `progress` is none until the guest has found the latest part. `searched`
// has the position of each part that they had to find by number.
pub type Guest {
  open: Int? = none,
  progress: Progress? = none,
  ribbons: Map<Text, Int> = Map(),
  pub readonly heard: List<Text> = [],
  searched: List<Int> = [],
  moves: Int = 0,
}

// How far the guest has read in the latest part.
data Progress { heading: Text, first: Int, reached: Int }

// Follows a whole card, whose first two lines name the day and the service.
pub fn attend(card_text: Str) -> Guest {
  var guest = Guest {}
  for line in card_text.lines()[2..] {
    if not line.is_blank() and line != "Before the service" { guest.obey(line.trim()) }
  }

  guest
}

// The ribbons that the guest has used, in the order that they were laid.
pub fn Guest.colors(self) -> List<Text> { @ribbons.keys() }

// `marked` has the positions of the marked parts, which the card doesn't show.
pub fn Guest.effort(self, marked: [Int] = []) -> Effort {
  (@searched.count(step => marked.has(step)), @searched.size, @moves, @ribbons.size)
}

fn page_number(page: Str) -> Int { page.to_int() else panic("{page} isn't a page") }

fn left_page(page: Str) -> Int { page_number(page) - page_number(page) % 2 }

fn Guest.obey(edit self, line: Str) {
  if line.cut_text(". ") is (number, some(heading)) and number.to_int() is some(position) {
    expect position == @heard.size + 1
    @heard.push(heading)
    @progress = none
    return
  }

  (action, read_to) = line.cut_text(" Read on to page ")
  words = action.words().map(word => word.trim_chars(ascii_set(".,")))
  match words[..] {
    ["Put", "the", color, "ribbon", "at", "page", page] => {
      expect @heard.is_empty() and not @ribbons.has(color)
      @ribbons[color] = left_page(page)
    }
    ["While", "page", page, "is", "open", "move", "the", color, "ribbon", "there"] => {
      expect @ribbons.has(color) and @progress is not none
      expect @open == left_page(page)
      @ribbons[color] = left_page(page)
      @moves += 1
    }
    ["Not", "said", "today"] => @heard[@heard.size - 1].add(" omitted")
    else => {
      first = @turn(words)
      expect @open == left_page(first)
      edit heading = @heard[@heard.size - 1]
      @progress = Progress { heading, first: page_number(first), reached: page_number(first) }
      heading.add(" {first}")
    }
  }

  if read_to is some(page) { @read_on(page.trim_suffix(".")) }
}

fn Guest.read_on(edit self, page: Str) {
  edit progress = @progress else panic("the guest hasn't been told where to begin")
  expect page_number(page) > progress.reached
  progress.reached = page_number(page)
  @heard[@heard.size - 1] = "{progress.heading} {progress.first}-{page}"
  @open = left_page(page)
}

// Turns the book as the words say, and returns the page that they promise will be showing.
fn Guest.turn(edit self, words: [Str]) -> Text {
  open = @open else {
    ["Begin", "on", "page", page] = words else panic("the book is shut: {words.join(" ")}")
    @open = left_page(page)
    return page
  }

  (reached, promised) = match words {
    ["Look", "at", "page", page, "which", "is", "already", "open"] => (open, page)
    ["Turn", "the", "page", "to", page] => (open + 2, page)
    ["Turn", "back", "one", "page", "to", page] => (open - 2, page)
    ["Go", "to", "the", color, "ribbon", "at", "page", page] => (@ribbons[color], page)
    ["Find", "page", page] => {
      @searched.push(@heard.size - 1)
      (left_page(page), page)
    }
    else => panic("the guest doesn't understand: {words.join(" ")}")
  }

  @open = reached
  promised
}
