import ./samples { Name, Sample }
import ./shorthand { Store }

test "every chain ends as the model says" (drawn: Sample) {
  for sample in [drawn, drawn.mended(), drawn.crowded()] {
    ordo = Store.parse(sample.source()).ordo()
    for spot in Name.all.flat_map(name => sample.all_spots(name)) {
      slot = Slot { service: spot.service.name, part: spot.part.name }
      trail = follow(ordo, Place { entry: spot.name.name, slot })
      expected = sample.look_up(spot)
      expect "{trail.end}" == expected.end
      expect trail.chain_text() == expected.chain_text()
    }
  }
}

test "a chain is circular when it's back for any earlier day, and not just the latest" {
  ordo = Store.parse("""
    ribbons:
    service lauds: hymn psalm
    day a
      lauds.hymn < lauds.psalm
      lauds.psalm < b lauds.hymn
    day b < a
      lauds.psalm < a lauds.hymn
    """)
    .ordo()

  trail = follow(ordo, ordo.places("a", "lauds")[0])
  expect trail.end is :circular
  expect trail.chain_text() == "a < a lauds.psalm < b lauds.hymn < a < b lauds.psalm < a lauds.hymn"
}
