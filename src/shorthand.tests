test "each kind of line crosses from Python" {
  source = """
    ribbons: red green
    service lauds: psalms hymn collect blessing
    common monks
    day feast < monks: A feast
      lauds.psalms 10-9223372036854775807: Psalm 62
      lauds.hymn < monks lauds.psalms
      lauds.collect omit
      lauds.blessing < lauds.psalms
    """

  psalms = Slot { service: "lauds", part: "psalms" }
  var lines = Map<Slot, Line>()
  lines[psalms] = :own(:printed(Pages { first: 10, last: Int.max_value() }, "Psalm 62"))
  lines[Slot { ..psalms, part: "hymn" }] = :borrowed(Place { entry: "monks", slot: psalms })
  lines[Slot { ..psalms, part: "collect" }] = :own(:omitted)
  lines[Slot { ..psalms, part: "blessing" }] = :nameless(psalms)

  ordo = Store.parse(source).ordo()
  expect ordo.ribbons == ["red", "green"]
  expect ordo.services["lauds"] == ["psalms", "hymn", "collect", "blessing"]
  expect ordo.entries["monks"] == Entry { is_day: false, title: "", base: none, lines: Map() }
  expect ordo.entries["feast"] == Entry { is_day: true, title: "A feast", base: "monks", lines }
  expect ordo.days() == ["feast"]
}

const valid = "ribbons: red\nservice a: b c\nday d < e: F\na.b 1-2: G\na.c < d a.b\ncommon e\na.c omit\na.b < a.c"

// Any other exception in Python, or a value that doesn't fit its type, would be a panic.
test "damaged shorthand is either read or refused" (position: u8, inserted: Text, removed: u8) {
  at = Int(position) % valid.size
  source = "{valid[..at]}{inserted}{valid[min(at + Int(removed) % 4, valid.size)..]}"
  store = Store.parse(source) catch Mistake(_) { return }
  expect not store.ordo().services.is_empty()
}
