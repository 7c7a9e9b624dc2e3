// What the commands make of nameless lines, which borrow from the same day.
import server/scenarios { CommandResult }
import ../main { run_on }

const feast_with_collect = """
  ribbons: red
  service lauds: hymn collect
  service vespers: hymn collect
  day sunday: Sunday
    lauds.hymn 109
    lauds.collect 111
    vespers.hymn 127
    vespers.collect < lauds.collect
  common monks < sunday
  day st-benedict < monks: Saint Benedict
    lauds.collect 713: Of Saint Benedict
  """

const two_collects = "ribbons: red\nservice lauds: collect\nservice vespers: collect\n"

const repeating_each_other = """
  common ordinary
    lauds.collect < vespers.collect
    vespers.collect < lauds.collect
  day sunday < ordinary
    lauds.collect 111
  day monday < ordinary
    vespers.collect 169
  day tuesday < ordinary
  """

test "a feast's Vespers repeats its own collect, by a nameless line two bases away" with scenarios {
  stdout = """
    Saint Benedict
    Vespers

    Before the service
      Put the red ribbon at page 713.

    1. Hymn
       Begin on page 127.
    2. Collect: Of Saint Benedict
       Go to the red ribbon, at page 713.

    """

  expect run_on(feast_with_collect, "card ordo st-benedict vespers") == CommandResult { stdout }
}

test "the readers agree about a nameless line, which is one reference" with scenarios {
  stdout = """
    Compared 2 days: 1 simple, 1 with longer chains, 0 with bad references.
    Found 0 differences.

    """

  expect run_on(feast_with_collect, "compare ordo") == CommandResult { stdout }
}

test "a line that names an entry makes it the same day, and a base doesn't" with scenarios {
  source = """
    ribbons:
    service lauds: antiphon collect
    service vespers: same named lent antiphon
    day sunday
      lauds.antiphon 110
      lauds.collect 111
      vespers.same < lauds.collect
      vespers.named < sunday lauds.collect
      vespers.lent < lauds.collect
      vespers.antiphon < lauds.antiphon
    day feast < sunday
      lauds.antiphon omit
      lauds.collect 713
      vespers.lent < sunday
    """

  stdout = """
    same      713      feast < sunday < feast lauds.collect
    named     111      feast < sunday < sunday lauds.collect
    lent      111      feast < sunday < sunday lauds.collect
    antiphon  omitted  feast < sunday < feast lauds.antiphon

    """

  expect run_on(source, "trace ordo feast vespers") == CommandResult { stdout }
}

test "a chain may pass one nameless line for two different days" with scenarios {
  entries = """
    common ordinary
      vespers.collect < lauds.collect
    day sunday < ordinary
      lauds.collect 111
    day monday < ordinary
      lauds.collect < sunday vespers.collect
    """

  stdout = """
    collect  111  monday < ordinary < monday lauds.collect < sunday vespers.collect < ordinary < sunday lauds.collect

    """

  expect run_on(two_collects + entries, "trace ordo monday vespers") == CommandResult { stdout }
}

test "with no nameless line, coming back is circular even for a different day" with scenarios {
  entries = """
    day feast < sunday
    day sunday
      lauds.collect 111
      vespers.collect < monday
    day monday < sunday
    """

  stdout = "collect  circular reference  feast < sunday < monday < sunday\n"
  expect run_on(two_collects + entries, "trace ordo feast vespers")
    == CommandResult { exit_code: 1, stdout }
}

test "a day whose nameless lines go in a circle gets no card" with scenarios {
  stderr = """
    ribbons: tuesday vespers.collect: circular reference: tuesday < ordinary < tuesday lauds.collect < ordinary < tuesday vespers.collect

    """

  expect run_on(two_collects + repeating_each_other, "card ordo tuesday vespers")
    == CommandResult { exit_code: 1, stderr }
}

test "check reports a circle of nameless lines just for the day that doesn't break it"
    with scenarios {
  stdout = """
    tuesday lauds.collect: circular reference: tuesday < ordinary < tuesday vespers.collect < ordinary < tuesday lauds.collect
    tuesday vespers.collect: circular reference: tuesday < ordinary < tuesday lauds.collect < ordinary < tuesday vespers.collect

    """

  expect run_on(two_collects + repeating_each_other, "check ordo")
    == CommandResult { exit_code: 1, stdout }
}

test "check blames a common for a misspelled part, and a day for one that it lacks" with scenarios {
  entries = """
    common ordinary
      vespers.collect < lauds.collect
    common advent
      vespers.collect < lauds.colect
    day sunday < ordinary
      lauds.collect 111
    day monday < ordinary
    """

  stdout = """
    advent vespers.collect: missing text: advent < advent lauds.colect
    monday lauds.collect: missing text: monday < ordinary
    monday vespers.collect: missing text: monday < ordinary < monday lauds.collect < ordinary

    """

  expect run_on(two_collects + entries, "check ordo") == CommandResult { exit_code: 1, stdout }
}
