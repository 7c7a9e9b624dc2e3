// The shorthand that the tests of more than one subject use.

pub const lent_book = """
  ribbons: red green
  service lauds: psalms hymn te-deum collect

  day sunday: Sunday
    lauds.collect 14
    lauds.te-deum 13
    lauds.hymn 12: Splendor paternae
    lauds.psalms 10-11
  common lent < sunday
    lauds.te-deum omit
    lauds.hymn 300-301
  day lent-1 < lent: First Sunday of Lent
    lauds.collect 9
  """

// This goes below `lent_book`. The base has every part, but a bad reference mustn't fall back on
// it.
pub const broken_day = """
  common empty
  day broken < sunday
    lauds.psalms < nowhere
    lauds.hymn < empty
    lauds.collect < circle lauds.hymn
  common circle
    lauds.hymn < broken lauds.collect
  """
