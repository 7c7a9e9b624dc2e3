import ./samples { Name, Part, Sample }
import ./shorthand { Store }

test "every chain ends as the model says" (sample: Sample) {
  ordo = Store.parse(sample.source()).ordo()
  for name in Name.all {
    for part in Part.all {
      trail =
        follow(ordo, Place { entry: name.name, slot: Slot { service: "lauds", part: part.name } })
      expect "{trail.end}" == sample.look_up(name, part).0
    }
  }
}
