import ./samples { Name, Sample }
import ./shorthand { Store }

test "every chain ends as the model says" (drawn: Sample) {
  for sample in [drawn, drawn.mended()] {
    ordo = Store.parse(sample.source()).ordo()
    for spot in Name.all.flat_map(name => sample.all_spots(name)) {
      slot = Slot { service: spot.service.name, part: spot.part.name }
      trail = follow(ordo, Place { entry: spot.name.name, slot })
      expected = sample.look_up(spot)
      expect "{trail.end}" == expected.end
      expect trail.chain_text() == expected.chain_text()
    }
  }
}
