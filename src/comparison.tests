import ./faulty_reader { FaultyReader }
import ./samples { Name, Sample, Service }
import ./shorthand { Pages, Shorthand }

fn expected_reach(sample: Sample, day: Name) -> Reach {
  lookups = sample.all_spots(day).map(spot => sample.look_up(spot))
  if lookups.all(lookup => lookup.is_simple()) { return :simple }
  if lookups.all(lookup => lookup.is_found) { :longer } else { :broken }
}

test "the readers agree, and each day is of the kind that the model says" (drawn: Sample) {
  for sample in [drawn, drawn.mended(), drawn.crowded()] {
    comparison = compare(Store.parse(sample.source()))
    expect comparison.differences == []
    expect comparison.days == sample.days().map(day => expected_reach(sample, day))
  }
}

fn page(number: shorthand.Page, title: Str = "") -> Wording {
  :printed(Pages { first: number, last: number }, title)
}

test "a difference is found in every service of every day" (sample: Sample) {
  var expected = List<Text>()
  for day in sample.days() {
    for service in Service.all {
      spot = sample.spots(day, service).last() else panic("a service has a part")
      expected.push("{day} {spot.slot_text()}: was 999")
    }
  }

  with Shorthand = FaultyReader {} {
    found = compare(Store.parse(sample.source())).differences
    expect found.map(line => copy line.cut(',').0) == expected
  }
}

test "a difference is found however many services and parts come before it" {
  var source = "ribbons:\n", expected = List<Text>()
  for size in 1..=30 {
    source.add("service s{size}: {List.filled_by(size, at => "p{at + 1}").join(" ")}\n")
    expected.push("a s{size}.p{size}: was 999, is nothing, by a")
  }

  with Shorthand = FaultyReader {} {
    expect compare(Store.parse("{source}day a")).differences == expected
  }
}

test "each way that the old reader could differ is reported" {
  ordo = Store.parse("""
    ribbons:
    service lauds: hymn
    day a
      lauds.hymn 7
    day b < a
    day c < b
    day d
    """)
    .ordo()

  cases: List<(Text, Text, Wording?, Text)> = [
    ("a", "hymn", page(8), "a lauds.hymn: was 8, is 7, by a"),
    ("a", "hymn", page(7, "Title"), "a lauds.hymn: was 7 (Title), is 7, by a"),
    ("b", "hymn", none, "b lauds.hymn: was nothing, is 7, by b < a"),
    ("c", "hymn", :omitted, "c lauds.hymn: was omitted, is 7, by c < b < a"),
    ("d", "hymn", page(7), "d lauds.hymn: was 7, is nothing, by d"),
    ("a", "psalms", page(7), "a lauds: the readers list different parts"),
  ]

  var finder = Finder(ordo)
  for (day, part, wording, message) in cases {
    parts = ordo.places(day, "lauds").map(place => read_part(edit finder, place))
    expect differences(ordo, day, "lauds", parts, [OldAnswer { part, wording }]) == [message]
  }
}
