// The shorthand that the tests of more than one subject use.

pub const lent_book = """
  ribbons: red green
  service lauds: psalms hymn te-deum collect

  day sunday: Sunday
    lauds.collect 14
    lauds.te-deum 13
    lauds.hymn 12: Splendor paternae
    lauds.psalms 10-11
  common lent < sunday
    lauds.te-deum omit
    lauds.hymn 300-301
  day lent-1 < lent: First Sunday of Lent
    lauds.collect 9
  """

// Its base, in `lent_book`, has every part, but a bad reference mustn't fall back on that.
pub const broken_day = """
  common empty
  day broken < sunday
    lauds.psalms < nowhere
    lauds.hymn < empty
    lauds.collect < circle lauds.hymn
  common circle
    lauds.hymn < broken lauds.collect
  """

const ordinary_time = """
  ribbons: red
  service lauds: collect
  service vespers: collect
  evening: vespers
  common ordinary
    lauds.collect 20
    vespers.collect < lauds.collect
  """

// A file with these lines of the calendar, and a plain day for each of the names.
pub fn with_days(calendar: Str, names: Str) -> Text {
  "{ordinary_time}\n{calendar}\n{names.words().map(name => "day {name} < ordinary\n").join("")}"
}

pub const faulty_august = """
  on tuesday: feria
  on 08-14: st-maximilian rank 2
  on 08-15: assumption rank 8 eve assumption-eve
  on 2027-08-15: dedication rank 8
  on 08-17: st-hyacint rank 2
  on 08-18: ordinary rank 3 eve st-helen-eve
  """

pub const august_days = "feria st-maximilian assumption assumption-eve dedication st-hyacinth"
