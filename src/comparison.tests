import ./samples { Name, Sample }
import ./shorthand { Pages }

fn expected_reach(sample: Sample, day: Name) -> Reach {
  lookups = sample.all_spots(day).map(spot => sample.look_up(spot))
  if lookups.all(lookup => lookup.is_simple()) { return :simple }
  if lookups.all(lookup => lookup.is_found) { :longer } else { :broken }
}

test "the readers agree, and each day is of the kind that the model says" (drawn: Sample) {
  for sample in [drawn, drawn.mended()] {
    comparison = compare(Store.parse(sample.source()))
    expect comparison.differences == []
    expect comparison.days == sample.days().map(day => expected_reach(sample, day))
  }
}

fn page(number: shorthand.Page, title: Str = "") -> Wording {
  :printed(Pages { first: number, last: number }, title)
}

test "each way that the old reader could differ is reported" {
  ordo = Store.parse("""
    ribbons:
    service lauds: hymn
    day a
      lauds.hymn 7
    day b < a
    day c < b
    day d
    """)
    .ordo()

  cases: List<(Text, Text, Wording?, Text)> = [
    ("a", "hymn", page(8), "a lauds.hymn: was 8, is 7, by a"),
    ("a", "hymn", page(7, "Title"), "a lauds.hymn: was 7 (Title), is 7, by a"),
    ("b", "hymn", none, "b lauds.hymn: was nothing, is 7, by b < a"),
    ("c", "hymn", :omitted, "c lauds.hymn: was omitted, is 7, by c < b < a"),
    ("d", "hymn", page(7), "d lauds.hymn: was 7, is nothing, by d"),
    ("a", "psalms", page(7), "a lauds: the readers list different parts"),
  ]

  for (day, part, wording, message) in cases {
    trails = ordo.places(day, "lauds").map(place => references.follow(ordo, place))
    expect differences(day, "lauds", trails, [OldAnswer { part, wording }]) == [message]
  }
}
