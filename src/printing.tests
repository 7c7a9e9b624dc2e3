// A guest follows the printed words alone, in a book of a few pages.
import ./guest { Guest, attend }
import ./shorthand { Store }

type SmallPage = Int where 1 <= it <= 19
type Length = Int where 0 <= it <= 5
type Few = Int where 0 <= it <= 3

// A part's first page and how many more it has, or none if it's omitted.
type Reading = (Int, Int)?

// Has a guest follow the card for these parts, and expects them to hear each one.
fn attend_service(parts: [Reading], ribbon_count: Size) -> Guest {
  var lines = List<Text>(), expected = List<Text>()
  for at, part in parts {
    (written, heard) = match part {
      none => ("omit", "omitted")
      some((first, 0)) => ("{first}-{first}", "{first}")
      some((first, length)) => ("{first}-{first + length}", "{first}-{first + length}")
    }

    lines.push("lauds.part-{at} {written}")
    expected.push("Part {at} {heard}")
  }

  colors = List.filled_by(ribbon_count, at => "color-{at}")
  order = List.filled_by(parts.size, at => "part-{at}").join(" ")
  entry = lines.reversed().join("\n")
  source = "ribbons: {colors.join(" ")}\nservice lauds: {order}\nday feast\n{entry}"
  text = card_text("feast", "", "lauds", card.make(Store.parse(source).ordo(), "feast", "lauds"))

  visitor = attend(text)
  expect visitor.heard == expected
  expect visitor.colors() == colors.first_items(visitor.colors().size)
  visitor
}

test "a guest who obeys the card is never lost" (parts: List<(SmallPage, Length)?>, count: Few) {
  if not parts.is_empty() { _ = attend_service(parts.map(part => Reading(part)), count) }
}

test "a guest can be sent to the last page that a book can have" {
  last = Int.max_value()
  expect attend_service([(1, 0), (last, 0), (1, last - 1), (last - 2, 2)], each(0, 2)).moves == 0
}

test "two moves in one part come in the order of their pages" {
  (reading, collect) = each((205, 215), (215, 205))
  source = """
    ribbons: red green
    service lauds: opening hymn psalms reading collect
    day feast
      lauds.opening 1
      lauds.hymn 100
      lauds.psalms 200-220
      lauds.reading {reading}
      lauds.collect {collect}
    """

  text = card_text("feast", "", "lauds", card.make(Store.parse(source).ordo(), "feast", "lauds"))
  moves = text.lines().filter(line => line.contains("move")).map(line => line.cut(',').0.trim())
  expect moves.join(". ") == "While page 205 is open. While page 215 is open"
}
