// What `cards` prints for a range of dates.
import server/scenarios { CommandResult }
import ../main { run_on }
import ./books { august_days, faulty_august, with_days }

const july = """
  ribbons: red
  service lauds: hymn collect
  service vespers: hymn collect
  evening: vespers
  common ordinary
    lauds.hymn 109
    lauds.collect 111
    vespers.hymn 127
    vespers.collect < lauds.collect
  day sunday < ordinary: Sunday
  day monday < ordinary: Monday
  day saturday < ordinary: Saturday
  day st-benedict-eve < st-benedict: Eve of Saint Benedict
    vespers.hymn 710-711
  day st-benedict < ordinary: Saint Benedict
    lauds.collect 713
  """

test "cards prints each service under its date, and the eve's in the evening" with scenarios {
  lines = """
    on saturday: saturday
    on sunday: sunday rank 4
    on 07-11: st-benedict rank 7 moves eve st-benedict-eve
    """

  stdout = """
    Saturday 10 July 2027
    Saturday
    Lauds

    1. Hymn
       Begin on page 109.
    2. Collect
       Turn the page, to 111.
    \u{c}
    Saturday 10 July 2027
    Eve of Saint Benedict
    Vespers

    1. Hymn
       Begin on page 710. Read on to page 711.
    2. Collect
       Turn the page, to 713.

    """

  expect run_on("{july}\n{lines}", "cards ordo 2027-07-10 2027-07-10") == CommandResult { stdout }
}

test "cards leaves out one with a bad reference, and prints the rest" with scenarios {
  lines = """
      lauds.hymn < monks
    on sunday: sunday rank 4
    on monday: monday
    on 07-11: st-benedict rank 3 moves eve st-benedict-eve
    """

  stdout = """
    Sunday 11 July 2027
    Sunday
    Lauds

    1. Hymn
       Begin on page 109.
    2. Collect
       Turn the page, to 111.
    \u{c}
    Sunday 11 July 2027
    Sunday
    Vespers

    Before the service
      Put the red ribbon at page 111.

    1. Hymn
       Begin on page 127.
    2. Collect
       Go to the red ribbon, at page 111.
    \u{c}
    Monday 12 July 2027
    Saint Benedict
    Vespers

    Before the service
      Put the red ribbon at page 713.

    1. Hymn
       Begin on page 127.
    2. Collect
       Go to the red ribbon, at page 713.

    """

  stderr = "ribbons: 2027-07-12 lauds: st-benedict lauds.hymn: missing entry: st-benedict < monks\n"
  expect run_on("{july}\n{lines}", "cards ordo 2027-07-11 2027-07-12")
    == CommandResult { exit_code: 1, stdout, stderr }
}

test "cards reports each fault of the calendar, and needs no form feed for one card"
    with scenarios {
  stdout = "Saturday 14 August 2027\nSt maximilian\nLauds\n\n1. Collect\n   Begin on page 20.\n"
  stderr = """
    ribbons: 2027-08-13 lauds: no day
    ribbons: 2027-08-13 vespers: no day
    ribbons: 2027-08-14 vespers: clash of assumption, dedication
    ribbons: 2027-08-15 lauds: clash of assumption, dedication
    ribbons: 2027-08-15 vespers: clash of assumption, dedication
    ribbons: 2027-08-16 lauds: no day
    ribbons: 2027-08-16 vespers: no day
    ribbons: 2027-08-17 lauds: missing day st-hyacint
    ribbons: 2027-08-17 vespers: missing day st-helen-eve

    """

  source = with_days(faulty_august, august_days)
  expect run_on(source, "cards ordo 2027-08-13 2027-08-17")
    == CommandResult { exit_code: 1, stdout, stderr }
}
