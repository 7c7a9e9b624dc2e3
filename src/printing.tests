// A guest follows the printed words alone, in a book of a few pages.
import ./effort { Said, least_effort_with_shortcuts }
import ./guest { Guest, attend }
import ./shorthand { Store }

fn card_in(source: Str, day: Str, service: Str) -> Card {
  ordo = Store.parse(source).ordo()
  card.make(ServiceTexts(ordo, [day], service), day, service)
}

type SmallPage = Int where 1 <= it <= 19
type Length = Int where 0 <= it <= 5
type Few = Int where 0 <= it <= 3

// A part's first page and how many more it has, or none if it's omitted.
type PageSpan = (Int, Int)?

// Has a guest follow the card for these parts, and expects them to hear each one. `marked` has the
// positions of the marked parts.
fn attend_service(parts: [PageSpan], ribbon_count: Size, marked: [Int] = []) -> Guest {
  var lines = List<Text>(), expected = List<Text>()
  for at, part in parts {
    (written, heard) = match part {
      none => ("omit", "omitted")
      some((first, 0)) => ("{first}-{first}", "{first}")
      some((first, length)) => ("{first}-{first + length}", "{first}-{first + length}")
    }

    lines.push("lauds.part-{at} {written}")
    expected.push("Part {at} {heard}")
  }

  if not marked.is_empty() {
    lines.push("marked lauds: {marked.map(at => "part-{at}").join(" ")}")
  }

  colors = List.filled_by(ribbon_count, at => "color-{at}")
  order = List.filled_by(parts.size, at => "part-{at}").join(" ")
  entry = lines.reversed().join("\n")
  source = "ribbons: {colors.join(" ")}\nservice lauds: {order}\nday feast\n{entry}"
  text = card_text("feast", "", "lauds", card_in(source, "feast", "lauds"))

  visitor = attend(text)
  expect visitor.heard == expected
  expect visitor.colors() == colors.first_items(visitor.colors().size)
  visitor
}

test "a guest who obeys the card is never lost" (parts: List<(SmallPage, Length)?>, count: Few) {
  if not parts.is_empty() { _ = attend_service(parts.map(part => PageSpan(part)), count) }
}

type BookPage = Int where 1 <= it <= 23
type Service = List<(BookPage, Length)?> where 1 <= it.size <= 30

// Each service is tried with more ribbons until a further one would be of no use.
fn expect_least_effort(parts: [PageSpan], marked: [Int]) {
  var said = List<Said>()
  for at, part in parts {
    (first, length) = part else continue
    said.push(Said { first, last: first + length, is_marked: marked.has(at) })
  }

  for ribbon_count in 0..=12 {
    least = least_effort_with_shortcuts(said, ribbon_count)
    expect attend_service(parts, ribbon_count, marked).effort(marked) == least
    if least.3 < ribbon_count { break }
  }
}

test "the printed card asks the least of a guest, with any number of ribbons" (service: Service) {
  expect_least_effort(service.map(part => PageSpan(part)), [])
}

fn positions(is_marked: [Bool]) -> List<Int> {
  List.filled_by(is_marked.size, at => at).filter(at => is_marked[at])
}

test "marks come first, and then the card asks the least" (service: Service, marks: [Bool; 30]) {
  expect_least_effort(service.map(part => PageSpan(part)), positions(marks[..service.size]))
}

test "one marked part outweighs any number of others" {
  // Pages 50 and 90 keep coming, and the last part could only have a ribbon that waits for it.
  parts = List<PageSpan>.filled_by(each(2, 5, 300), at => (50 + 40 * (at % 2), 0)) + [(10, 0)]
  last = parts.size - 1
  expect attend_service(parts, 1, [last]).effort([last]) == (0, last - 1, 0, 1)
  expect attend_service(parts, 0, [last]).effort([last]) == (1, last, 0, 0)
}

test "each further ribbon saves a search, however many the book has" {
  // After the first part there are 40 jumps, each to a page that hasn't been open.
  parts = List<PageSpan>.filled_by(41, at => (10 * (at + 1), 0))
  ribbon_count = each(0..=42)
  used = min(ribbon_count, 40)
  expect attend_service(parts, ribbon_count).effort() == (0, 40 - used, 0, used)
}

test "an omitted part leaves the book where it was" {
  expect attend_service([none, (10, 0), none, (12, 0), none, (50, 0)], 1).effort() == (0, 0, 0, 1)
}

test "a guest can be sent to the last page that a book can have" {
  last = Int.max_value()
  parts: List<PageSpan> = [(1, 0), (last, 0), (1, last - 1), (last - 2, 2)]
  expect attend_service(parts, 0).effort() == (0, 2, 0, 0)
  expect attend_service(parts, 2).effort() == (0, 0, 0, 2)
}

test "two moves in one part come in the order of their pages" {
  (reading, collect) = each((205, 215), (215, 205))
  source = """
    ribbons: red green
    service lauds: opening hymn psalms reading collect
    day feast
      lauds.opening 1
      lauds.hymn 100
      lauds.psalms 200-220
      lauds.reading {reading}
      lauds.collect {collect}
    """

  text = card_text("feast", "", "lauds", card_in(source, "feast", "lauds"))
  moves = text.lines().filter(line => line.contains("move")).map(line => line.cut(',').0.trim())
  expect moves.join(". ") == "While page 205 is open. While page 215 is open"
}

test "a ribbon is moved before the guest reads past its page" {
  source = """
    ribbons: red
    service lauds: opening psalms hymn collect
    day feast
      lauds.opening 1
      lauds.psalms 200-209
      lauds.hymn 210
      lauds.collect 203
    """

  text = card_text("feast", "", "lauds", card_in(source, "feast", "lauds"))
  steps = """
    2. Psalms
       Go to the red ribbon, at page 200. Read on to page 203.
       While page 203 is open, move the red ribbon there. Read on to page 209.
    3. Hymn
       Turn the page, to 210.
    """

  expect text.contains(steps)
}

test "a part is read to its end before a move to the spread where it ends" {
  (last, collect) = each((209, 208), (208, 209))
  source = """
    ribbons: red
    service lauds: opening psalms hymn collect
    day feast
      lauds.opening 1
      lauds.psalms 200-{last}
      lauds.hymn 210-213
      lauds.collect {collect}
    """

  text = card_text("feast", "", "lauds", card_in(source, "feast", "lauds"))
  steps = """
    2. Psalms
       Go to the red ribbon, at page 200. Read on to page {last}.
       While page {collect} is open, move the red ribbon there.
    3. Hymn
    """

  expect text.contains(steps)
}

test "a long card lines up its steps, and only a ribbon's name keeps its hyphen" {
  source = """
    ribbons: sky-blue
    service first-vespers: {"psalm ".repeat(9)}our-father
    day all-saints
      first-vespers.psalm 7
      first-vespers.our-father 20
    """

  made = card_in(source, "all-saints", "first-vespers")
  text = card_text("all-saints", "", "first-vespers", made)
  beginning = """
    All saints
    First vespers

    Before the service
      Put the sky-blue ribbon at page 20.

     1. Psalm
        Begin on page 7.
    """

  expect text.starts_with(beginning)
  expect text.ends_with("\n10. Our father\n    Go to the sky-blue ribbon, at page 20.\n")
}
