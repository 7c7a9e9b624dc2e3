// A guest follows the printed words alone, in a book of a few pages.
import ./shorthand { Store }

type SmallPage = Int where 1 <= it <= 19
type Length = Int where 0 <= it <= 5
type Few = Int where 0 <= it <= 3

const colors: List<Text> = ["red", "green", "gold"]

// Pages are kept as the left-hand one of their spread. `heard` has an item for each part.
// `first_open` is the earliest spread of this part that the guest hasn't yet read past.
type Guest {
  open: Int = -1,
  first_open: Int = -1,
  ribbons: Map<Text, Int> = Map(),
  heard: List<Text> = [],
}

fn left_page(page: Int) -> Int { page - page % 2 }

fn Guest.obey(edit self, line: Str) {
  words = line.words().map(word => word.trim_chars(ascii_set(".,")))
  pages = words.filter_map(word => word.to_int())
  color = words.first_where(word => colors.has(word)) else ""
  match words[..] {
    ["Put", ..] => {
      expect @heard.is_empty() and not @ribbons.has(color)
      @ribbons[color] = left_page(pages[0])
      return
    }
    ["While", ..] => {
      expect @ribbons.has(color) and @first_open <= left_page(pages[0]) <= @open
      @ribbons[color] = left_page(pages[0])
      @first_open = left_page(pages[0])
      return
    }
    [_, "Part", number] => return @heard.push("{number}")
    ["Not", "said", "today"] => return @heard[@heard.size - 1].add(" omit")
    ["Begin", ..] | ["Find", ..] => @open = left_page(pages[0])
    ["Turn", "the", ..] => @open += 2
    ["Turn", "back", ..] => @open -= 2
    ["Go", ..] => @open = @ribbons[color]
    ["Look", ..] => {}
    else => panic("the guest doesn't understand: {line}")
  }

  expect @open == left_page(pages[0])
  last = pages[pages.size - 1]
  @heard[@heard.size - 1].add(" {pages[0]}-{last}")
  @first_open = @open
  @open = left_page(last)
}

test "a guest who obeys the card is never lost" (parts: List<(SmallPage, Length)?>, count: Few) {
  if parts.is_empty() { return }

  var lines = List<Text>()
  for at, part in parts {
    lines.push(
      if part is some((first, length)) { "{at} {first}-{first + length}" } else { "{at} omit" }
    )
  }

  order = List.filled_by(parts.size, at => "part-{at}").join(" ")
  entry = lines.reversed().map(line => "lauds.part-{line}").join("\n")
  source = "ribbons: {colors[..count].join(" ")}\nservice lauds: {order}\nday feast\n{entry}"
  text = card_text("feast", "", "lauds", card.make(Store.parse(source).ordo(), "feast", "lauds"))

  var guest = Guest {}
  for line in text.lines()[2..] {
    if not line.is_blank() and line != "Before the service" { guest.obey(line) }
  }

  expect guest.heard == lines
  expect guest.ribbons.keys().all(color => colors[..count].has(color))
}

test "two moves in one part come in the order of their pages" {
  (reading, collect) = each((205, 215), (215, 205))
  source = """
    ribbons: red green
    service lauds: opening hymn psalms reading collect
    day feast
      lauds.opening 1
      lauds.hymn 100
      lauds.psalms 200-220
      lauds.reading {reading}
      lauds.collect {collect}
    """

  text = card_text("feast", "", "lauds", card.make(Store.parse(source).ordo(), "feast", "lauds"))
  moves = text.lines().filter(line => line.contains("move")).map(line => line.cut(',').0.trim())
  expect moves.join(". ") == "While page 205 is open. While page 215 is open"
}
