// What `calendar` prints, and what `check` says of the calendar's lines.
import server/scenarios { CommandResult }
import ../main { run_on }
import ./books { august_days, faulty_august, with_days }

const weekdays = """
  on sunday: sunday rank 4
  on monday: feria
  on tuesday: feria
  on wednesday: feria
  on thursday: feria
  on friday: feria
  on saturday: feria
  """

const holy_week_feasts = """
  ribbons: red
  service vespers: hymn
  evening: vespers
  day feria
    vespers.hymn 5
  day sunday < feria
  day holy < feria
  day annunciation < feria
  day annunciation-eve < feria
  day patron < feria
  day founder < feria
  {weekdays}
  on easter-3: holy rank 9
  on 03-25: annunciation rank 7 moves
  on 03-25: patron rank 6 moves
  on 03-25: founder rank 5 moves
  """

test "calendar gives each date to its highest rank, or says why it has no day" with scenarios {
  stdout = """
    2027-08-14 Sat st-maximilian; evening: clash of assumption, dedication
    2027-08-15 Sun clash of assumption, dedication
    2027-08-16 Mon no day
    2027-08-17 Tue missing day st-hyacint; evening: missing day st-helen-eve
    2027-08-18 Wed missing day ordinary

    """

  source = with_days(faulty_august, august_days)
  expect run_on(source, "calendar ordo 2027-08-14 2027-08-18")
    == CommandResult { exit_code: 1, stdout }

  stdout_later = "2027-08-24 Tue feria\n"
  expect run_on(source, "calendar ordo 2027-08-24 2027-08-24")
    == CommandResult { stdout: stdout_later }
}

test "a fault in the evening alone gives exit code 1" with scenarios {
  stdout = "2027-08-14 Sat st-maximilian; evening: clash of assumption, dedication\n"
  source = with_days(faulty_august, august_days)
  expect run_on(source, "calendar ordo 2027-08-14 2027-08-14")
    == CommandResult { exit_code: 1, stdout }
}

test "check reports the calendar's missing days after the bad references" with scenarios {
  stdout = """
    st-helen vespers.collect: missing entry: st-helen < monks
    on 08-17: missing day st-hyacint
    on 08-18: missing day ordinary
    on 08-18: missing day st-helen-eve

    """

  source = with_days(faulty_august, "{august_days} st-helen") + "vespers.collect < monks"
  expect run_on(source, "check ordo") == CommandResult { exit_code: 1, stdout }
}

test "feasts wait through Holy Week and the octave, and then come in order" with scenarios {
  lines = """
    on easter-7: palm-sunday rank 9
    on easter-6: holy-week rank 9
    on easter-5: holy-week rank 9
    on easter-4: holy-week rank 9
    on easter-3: holy-week rank 9
    on easter-2: holy-week rank 9
    on easter-1: holy-week rank 9
    on easter: easter rank 10
    on easter+1: octave rank 9
    on easter+2: octave rank 9
    on easter+3: octave rank 9
    on easter+4: octave rank 9
    on easter+5: octave rank 9
    on easter+6: octave rank 9
    on easter+7: octave rank 9
    on 03-25: annunciation rank 7 moves eve annunciation-eve
    on 03-21: st-benedict rank 6 moves eve st-benedict-eve
    on 03-19: st-joseph rank 7 moves
    on 03-23: st-turibius rank 1
    on 04-04: st-isidore rank 1
    """

  stdout = """
    2035-04-01 Sun octave
    2035-04-02 Mon st-joseph, moved from 2035-03-19
    2035-04-03 Tue annunciation, moved from 2035-03-25
    2035-04-04 Wed st-benedict, moved from 2035-03-21
    2035-04-05 Thu feria

    """

  days = """
    sunday feria palm-sunday holy-week easter octave annunciation annunciation-eve st-benedict
    st-benedict-eve st-joseph st-turibius st-isidore
    """
  source = with_days("{weekdays}\n{lines}", days)
  expect run_on(source, "calendar ordo 2035-04-01 2035-04-05") == CommandResult { stdout }
}

test "at New Year a feast stops waiting, but an eve and an offset cross over" with scenarios {
  lines = """
    on 12-30: founder rank 3 moves
    on 12-31: st-sylvester rank 3
    on 01-01: mary rank 8 eve mary-eve
    on advent+32: christmastide rank 1
    """

  stdout = """
    2029-12-30 Sun sunday
    2029-12-31 Mon st-sylvester; evening: mary-eve
    2030-01-01 Tue mary
    2030-01-02 Wed feria
    2030-01-03 Thu christmastide
    2030-01-04 Fri feria

    """

  days = "sunday feria founder st-sylvester mary mary-eve christmastide"
  source = with_days("{weekdays}\n{lines}", days)
  expect run_on(source, "calendar ordo 2029-12-30 2030-01-04") == CommandResult { stdout }
}

test "a moved feast displaces another, which waits past February 29" with scenarios {
  lines = """
    on 02-27: founder rank 3 moves
    on 02-28: st-hilary rank 1 moves
    on 02-29: st-oswald rank 1
    on 03-02: st-chad rank 2 eve st-chad-eve
    """

  stdout = """
    2028-02-27 Sun sunday
    2028-02-28 Mon founder, moved from 2028-02-27
    2028-02-29 Tue st-oswald
    2028-03-01 Wed st-hilary, moved from 2028-02-28; evening: st-chad-eve
    2028-03-02 Thu st-chad

    """

  days = "sunday feria founder st-hilary st-oswald st-chad st-chad-eve"
  source = with_days("{weekdays}\n{lines}", days)
  expect run_on(source, "calendar ordo 2028-02-27 2028-03-02") == CommandResult { stdout }
}

test "a moved feast gets no eve, and lines for one day clash, even with marks" with scenarios {
  source = """
    ribbons: red
    service vespers: hymn
    marked vespers: hymn
    evening: vespers
    day feria
      vespers.hymn 5
    day holy < feria
    day feast < feria
    day feast-eve < feria
    on easter-3: holy rank 9
    on 03-25: feast rank 7 moves eve feast-eve
    on saturday: feria
    on 03-27: feria
    """

  stdout = """
    2027-03-25 Thu holy
    2027-03-26 Fri feast, moved from 2027-03-25
    2027-03-27 Sat clash of feria, feria

    """

  expect run_on(source, "calendar ordo 2027-03-25 2027-03-27")
    == CommandResult { exit_code: 1, stdout }
}

test "a feast that's placed by hand, later or earlier, isn't also moved" with scenarios {
  source = """
    {holy_week_feasts}
    on 2027-03-27: annunciation rank 7 eve annunciation-eve
    on 2027-03-23: patron rank 6
    """

  stdout = """
    2027-03-23 Tue patron
    2027-03-24 Wed feria
    2027-03-25 Thu holy
    2027-03-26 Fri founder, moved from 2027-03-25; evening: annunciation-eve
    2027-03-27 Sat annunciation
    2027-03-28 Sun sunday
    2027-03-29 Mon feria

    """

  expect run_on(source, "calendar ordo 2027-03-23 2027-03-29") == CommandResult { stdout }
}

test "a line that's placed by hand waits, if a higher waiting feast takes its date" with scenarios {
  lines = """
    on wednesday: feria
    on thursday: feria
    on 03-01: dedication rank 9
    on 03-01: patron rank 5 moves
    on 03-01: founder rank 2 moves
    on 2027-03-02: founder rank 1 moves
    """

  stdout = """
    2027-03-01 Mon dedication
    2027-03-02 Tue patron, moved from 2027-03-01
    2027-03-03 Wed founder, moved from 2027-03-02
    2027-03-04 Thu feria

    """

  source = with_days(lines, "feria dedication patron founder")
  expect run_on(source, "calendar ordo 2027-03-01 2027-03-04") == CommandResult { stdout }
}

test "an outranked line, another year's or a yearly one places nothing by hand" with scenarios {
  source = """
    {holy_week_feasts}
    on 2027-03-28: annunciation rank 3
    on 2028-03-23: patron rank 6
    on 03-23: founder rank 5
    """

  stdout = """
    2027-03-23 Tue founder
    2027-03-24 Wed feria
    2027-03-25 Thu holy
    2027-03-26 Fri annunciation, moved from 2027-03-25
    2027-03-27 Sat patron, moved from 2027-03-25
    2027-03-28 Sun founder, moved from 2027-03-25
    2027-03-29 Mon feria

    """

  expect run_on(source, "calendar ordo 2027-03-23 2027-03-29") == CommandResult { stdout }
}
