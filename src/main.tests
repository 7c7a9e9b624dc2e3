// These tests run the real main, and the real Python, on a simulated machine.
import server/scenarios { CommandResult, run_command, start_command }
import ./almanac { Almanac, shifted, written_out }
import ./commands/books { lent_book }
import ./effort { Said, least_effort }
import ./guest { attend }
import ./samples { Name, Passage, Sample, Service, titled }

fn on_machine(source: [u8], scene: fn()) {
  scenarios.run(main, autostart: false, files: [("ordo", source)], scene)
}

// Runs one command on a new machine, whose file `ordo` has just this source.
pub fn run_on(source: [u8], command: Str) -> CommandResult {
  var printed = CommandResult {}
  on_machine(source, () => { printed = run_command(command) })
  printed
}

pub fn refused(message: Str) -> CommandResult {
  CommandResult { exit_code: 2, stderr: "ribbons: {message}\n" }
}

test "lost output is reported" with scenarios {
  command = each("days ordo", "--help", "card --help", "cards ordo 2027-01-04 2027-01-04")
  on_machine("{lent_book}\non monday: sunday", () => {
    process = start_command(command)
    process.close_output()
    expect process.wait_for_exit(1m) == 3
  })
}

test "a day or a service that isn't there is refused" with scenarios {
  expect run_on(lent_book, "trace ordo easter lauds") == refused("there's no day named easter")
  expect run_on(lent_book, "trace ordo lent lauds") == refused("lent is a common, and not a day")
  expect run_on(lent_book, "trace ordo sunday sext") == refused("there's no service named sext")
}

const ordinary_time = """
  ribbons: red
  service lauds: collect
  service vespers: collect
  evening: vespers
  common ordinary
    lauds.collect 20
    vespers.collect < lauds.collect
  """

// A file with these lines of the calendar, and a plain day for each of the names.
fn with_days(calendar: Str, names: Str) -> Text {
  "{ordinary_time}\n{calendar}\n{names.words().map(name => "day {name} < ordinary\n").join("")}"
}

const faulty_august = """
  on tuesday: feria
  on 08-14: st-maximilian rank 2
  on 08-15: assumption rank 8 eve assumption-eve
  on 2027-08-15: dedication rank 8
  on 08-17: st-hyacint rank 2
  on 08-18: ordinary rank 3 eve st-helen-eve
  """

const august_days = "feria st-maximilian assumption assumption-eve dedication st-hyacinth"

test "check reports the calendar's missing days after the bad references" with scenarios {
  stdout = """
    st-helen vespers.collect: missing entry: st-helen < monks
    on 08-17: missing day st-hyacint
    on 08-18: missing day ordinary
    on 08-18: missing day st-helen-eve

    """

  source = with_days(faulty_august, "{august_days} st-helen") + "vespers.collect < monks"
  expect run_on(source, "check ordo") == CommandResult { exit_code: 1, stdout }
}

test "calendar gives each date to its highest rank, or says why it has no day" with scenarios {
  stdout = """
    2027-08-14 Sat st-maximilian; evening: clash of assumption, dedication
    2027-08-15 Sun clash of assumption, dedication
    2027-08-16 Mon no day
    2027-08-17 Tue missing day st-hyacint; evening: missing day st-helen-eve
    2027-08-18 Wed missing day ordinary

    """

  source = with_days(faulty_august, august_days)
  expect run_on(source, "calendar ordo 2027-08-14 2027-08-18")
    == CommandResult { exit_code: 1, stdout }

  stdout_later = "2027-08-24 Tue feria\n"
  expect run_on(source, "calendar ordo 2027-08-24 2027-08-24")
    == CommandResult { stdout: stdout_later }
}

const weekdays = """
  on sunday: sunday rank 4
  on monday: feria
  on tuesday: feria
  on wednesday: feria
  on thursday: feria
  on friday: feria
  on saturday: feria
  """

test "feasts wait through Holy Week and the octave, and then come in order" with scenarios {
  lines = """
    on easter-7: palm-sunday rank 9
    on easter-6: holy-week rank 9
    on easter-5: holy-week rank 9
    on easter-4: holy-week rank 9
    on easter-3: holy-week rank 9
    on easter-2: holy-week rank 9
    on easter-1: holy-week rank 9
    on easter: easter rank 10
    on easter+1: octave rank 9
    on easter+2: octave rank 9
    on easter+3: octave rank 9
    on easter+4: octave rank 9
    on easter+5: octave rank 9
    on easter+6: octave rank 9
    on easter+7: octave rank 9
    on 03-25: annunciation rank 7 moves eve annunciation-eve
    on 03-21: st-benedict rank 6 moves eve st-benedict-eve
    on 03-19: st-joseph rank 7 moves
    on 03-23: st-turibius rank 1
    on 04-04: st-isidore rank 1
    """

  stdout = """
    2035-04-01 Sun octave
    2035-04-02 Mon st-joseph, moved from 2035-03-19
    2035-04-03 Tue annunciation, moved from 2035-03-25
    2035-04-04 Wed st-benedict, moved from 2035-03-21
    2035-04-05 Thu feria

    """

  days = """
    sunday feria palm-sunday holy-week easter octave annunciation annunciation-eve st-benedict
    st-benedict-eve st-joseph st-turibius st-isidore
    """
  source = with_days("{weekdays}\n{lines}", days)
  expect run_on(source, "calendar ordo 2035-04-01 2035-04-05") == CommandResult { stdout }
}

test "at New Year a feast stops waiting, but an eve and an offset cross over" with scenarios {
  lines = """
    on 12-30: founder rank 3 moves
    on 12-31: st-sylvester rank 3
    on 01-01: mary rank 8 eve mary-eve
    on advent+32: christmastide rank 1
    """

  stdout = """
    2029-12-30 Sun sunday
    2029-12-31 Mon st-sylvester; evening: mary-eve
    2030-01-01 Tue mary
    2030-01-02 Wed feria
    2030-01-03 Thu christmastide
    2030-01-04 Fri feria

    """

  days = "sunday feria founder st-sylvester mary mary-eve christmastide"
  source = with_days("{weekdays}\n{lines}", days)
  expect run_on(source, "calendar ordo 2029-12-30 2030-01-04") == CommandResult { stdout }
}

test "a moved feast displaces another, which waits past February 29" with scenarios {
  lines = """
    on 02-27: founder rank 3 moves
    on 02-28: st-hilary rank 1 moves
    on 02-29: st-oswald rank 1
    on 03-02: st-chad rank 2 eve st-chad-eve
    """

  stdout = """
    2028-02-27 Sun sunday
    2028-02-28 Mon founder, moved from 2028-02-27
    2028-02-29 Tue st-oswald
    2028-03-01 Wed st-hilary, moved from 2028-02-28; evening: st-chad-eve
    2028-03-02 Thu st-chad

    """

  days = "sunday feria founder st-hilary st-oswald st-chad st-chad-eve"
  source = with_days("{weekdays}\n{lines}", days)
  expect run_on(source, "calendar ordo 2028-02-27 2028-03-02") == CommandResult { stdout }
}

test "a fault in the evening alone gives exit code 1" with scenarios {
  stdout = "2027-08-14 Sat st-maximilian; evening: clash of assumption, dedication\n"
  source = with_days(faulty_august, august_days)
  expect run_on(source, "calendar ordo 2027-08-14 2027-08-14")
    == CommandResult { exit_code: 1, stdout }
}

test "a bad or backward range is refused" with scenarios {
  command = each("calendar", "cards")
  expect run_on(lent_book, "{command} ordo 2027-01-02 2027-01-01")
    == refused("the dates run backward, from 2027-01-02 to 2027-01-01")

  for date in [
    "1999-12-31", "2200-01-01", "2027-02-29", "2027-1-1", "03-25", "easter", "20270101",
  ] {
    for range in ["{date} 2199-12-31", "2000-01-01 {date}"] {
      printed = run_on(lent_book, "{command} ordo {range}")
      expect printed.exit_code == 2 and printed.stdout == ""
    }
  }
}

const july = """
  ribbons: red
  service lauds: hymn collect
  service vespers: hymn collect
  evening: vespers
  common ordinary
    lauds.hymn 109
    lauds.collect 111
    vespers.hymn 127
    vespers.collect < lauds.collect
  day sunday < ordinary: Sunday
  day monday < ordinary: Monday
  day saturday < ordinary: Saturday
  day st-benedict-eve < st-benedict: Eve of Saint Benedict
    vespers.hymn 710-711
  day st-benedict < ordinary: Saint Benedict
    lauds.collect 713
  """

test "cards prints each service under its date, and the eve's in the evening" with scenarios {
  lines = """
    on saturday: saturday
    on sunday: sunday rank 4
    on 07-11: st-benedict rank 7 moves eve st-benedict-eve
    """

  stdout = """
    Saturday 10 July 2027
    Saturday
    Lauds

    1. Hymn
       Begin on page 109.
    2. Collect
       Turn the page, to 111.
    \u{c}
    Saturday 10 July 2027
    Eve of Saint Benedict
    Vespers

    1. Hymn
       Begin on page 710. Read on to page 711.
    2. Collect
       Turn the page, to 713.

    """

  expect run_on("{july}\n{lines}", "cards ordo 2027-07-10 2027-07-10") == CommandResult { stdout }
}

test "cards leaves out one with a bad reference, and prints the rest" with scenarios {
  lines = """
      lauds.hymn < monks
    on sunday: sunday rank 4
    on monday: monday
    on 07-11: st-benedict rank 3 moves eve st-benedict-eve
    """

  stdout = """
    Sunday 11 July 2027
    Sunday
    Lauds

    1. Hymn
       Begin on page 109.
    2. Collect
       Turn the page, to 111.
    \u{c}
    Sunday 11 July 2027
    Sunday
    Vespers

    Before the service
      Put the red ribbon at page 111.

    1. Hymn
       Begin on page 127.
    2. Collect
       Go to the red ribbon, at page 111.
    \u{c}
    Monday 12 July 2027
    Saint Benedict
    Vespers

    Before the service
      Put the red ribbon at page 713.

    1. Hymn
       Begin on page 127.
    2. Collect
       Go to the red ribbon, at page 713.

    """

  stderr = "ribbons: 2027-07-12 lauds: st-benedict lauds.hymn: missing entry: st-benedict < monks\n"
  expect run_on("{july}\n{lines}", "cards ordo 2027-07-11 2027-07-12")
    == CommandResult { exit_code: 1, stdout, stderr }
}

test "cards reports each fault of the calendar, and needs no form feed for one card"
    with scenarios {
  stdout = "Saturday 14 August 2027\nSt maximilian\nLauds\n\n1. Collect\n   Begin on page 20.\n"
  stderr = """
    ribbons: 2027-08-13 lauds: no day
    ribbons: 2027-08-13 vespers: no day
    ribbons: 2027-08-14 vespers: clash of assumption, dedication
    ribbons: 2027-08-15 lauds: clash of assumption, dedication
    ribbons: 2027-08-15 vespers: clash of assumption, dedication
    ribbons: 2027-08-16 lauds: no day
    ribbons: 2027-08-16 vespers: no day
    ribbons: 2027-08-17 lauds: missing day st-hyacint
    ribbons: 2027-08-17 vespers: missing day st-helen-eve

    """

  source = with_days(faulty_august, august_days)
  expect run_on(source, "cards ordo 2027-08-13 2027-08-17")
    == CommandResult { exit_code: 1, stdout, stderr }
}

test "whatever is marked, a moved feast gets no eve, and lines for one day clash" with scenarios {
  source = """
    ribbons: red
    service vespers: hymn
    marked vespers: hymn
    evening: vespers
    day feria
      vespers.hymn 5
    day holy < feria
    day feast < feria
    day feast-eve < feria
    on easter-3: holy rank 9
    on 03-25: feast rank 7 moves eve feast-eve
    on saturday: feria
    on 03-27: feria
    """

  stdout = """
    2027-03-25 Thu holy
    2027-03-26 Fri feast, moved from 2027-03-25
    2027-03-27 Sat clash of feria, feria

    """

  expect run_on(source, "calendar ordo 2027-03-25 2027-03-27")
    == CommandResult { exit_code: 1, stdout }
}

const holy_week_feasts = """
  ribbons: red
  service vespers: hymn
  evening: vespers
  day feria
    vespers.hymn 5
  day sunday < feria
  day holy < feria
  day annunciation < feria
  day annunciation-eve < feria
  day patron < feria
  day founder < feria
  {weekdays}
  on easter-3: holy rank 9
  on 03-25: annunciation rank 7 moves
  on 03-25: patron rank 6 moves
  on 03-25: founder rank 5 moves
  """

test "a feast that's placed by hand, later or earlier, isn't also moved" with scenarios {
  source = """
    {holy_week_feasts}
    on 2027-03-27: annunciation rank 7 eve annunciation-eve
    on 2027-03-23: patron rank 6
    """

  stdout = """
    2027-03-23 Tue patron
    2027-03-24 Wed feria
    2027-03-25 Thu holy
    2027-03-26 Fri founder, moved from 2027-03-25; evening: annunciation-eve
    2027-03-27 Sat annunciation
    2027-03-28 Sun sunday
    2027-03-29 Mon feria

    """

  expect run_on(source, "calendar ordo 2027-03-23 2027-03-29") == CommandResult { stdout }
}

test "an outranked line, another year's or a yearly one places nothing by hand" with scenarios {
  source = """
    {holy_week_feasts}
    on 2027-03-28: annunciation rank 3
    on 2028-03-23: patron rank 6
    on 03-23: founder rank 5
    """

  stdout = """
    2027-03-23 Tue founder
    2027-03-24 Wed feria
    2027-03-25 Thu holy
    2027-03-26 Fri annunciation, moved from 2027-03-25
    2027-03-27 Sat patron, moved from 2027-03-25
    2027-03-28 Sun founder, moved from 2027-03-25
    2027-03-29 Mon feria

    """

  expect run_on(source, "calendar ordo 2027-03-23 2027-03-29") == CommandResult { stdout }
}

// The rest goes from a drawn file's text to what the command prints, and compares that with the
// model.

fn capitalized(word: Str) -> Text { word[..1].upper_ascii() + word[1..] }

fn expect_card(sample: Sample, day: Name, service: Service, printed: CommandResult) {
  lookups = sample.spots(day, service).map(spot => sample.look_up(spot))
  faults =
    lookups.filter(lookup => not lookup.is_found).map(lookup => "ribbons: {lookup.fault_text()}\n")
  if not faults.is_empty() {
    expect printed == CommandResult { exit_code: 1, stderr: Set.of(faults).keys().join("") }
    return
  }

  expect printed.exit_code == 0 and printed.stderr == ""
  title = if sample.title(day).is_empty() { capitalized(day.name) } else { sample.title(day) }
  expect printed.stdout.starts_with("{title}\n{capitalized(service.name)}\n\n")

  visitor = attend(printed.stdout)
  expect visitor.heard == lookups.map(lookup => {
    "{titled(capitalized(lookup.chain[0].part.name), lookup.passage?.title else "")} {lookup.end}"
  })

  var said = List<Said>(), marked = List<Int>()
  for step, lookup in lookups {
    is_marked = sample.marked_parts(service).has(lookup.chain[0].part)
    if is_marked { marked.push(step) }
    if lookup.passage is some(Passage { first, last, .. }) {
      said.push(Said { first, last, is_marked })
    }
  }

  expect visitor.effort(marked) == least_effort(said, sample.ribbon_count)
  expect visitor.colors() == sample.colors().first_items(visitor.colors().size)
}

fn expect_trace(sample: Sample, day: Name, service: Service, printed: CommandResult) {
  lookups = sample.spots(day, service).map(spot => sample.look_up(spot))
  expect printed.exit_code == Int(lookups.any(lookup => not lookup.is_found))
    and printed.stderr == ""
  expect printed.stdout.lines().map(line => line.words().list().join(" "))
    == lookups.map(lookup => "{lookup.chain[0].part} {lookup.end} {lookup.chain_text()}")
}

fn expect_check(sample: Sample, printed: CommandResult) {
  faults = sample.faults()
  expect printed
    == if faults.is_empty() {
      CommandResult { stdout: "No reference is circular or missing.\n" }
    } else {
      CommandResult { exit_code: 1, stdout: "{faults.join("\n")}\n" }
    }
}

test "a drawn file's check, cards and traces are as the model says" (drawn: Sample) with scenarios {
  for sample in [drawn, drawn.mended()] {
    source = sample.source()
    expect_check(sample, run_on(source, "check ordo"))
    for day in sample.days() {
      for service in Service.all {
        expect_card(sample, day, service, run_on(source, "card ordo {day} {service}"))
        expect_trace(sample, day, service, run_on(source, "trace ordo {day} {service}"))
      }
    }
  }
}

// What `cards` should print for some dates, going by the model's days and by `card`.
fn expected_cards(source: Str, almanac: Almanac, dates: [Date]) -> CommandResult {
  readings = almanac.readings()
  var cards = List<Text>(), stderr = ""
  for date in dates {
    reading = readings[date]
    for service in ["lauds", "vespers"] {
      day = if service == "lauds" { reading.day } else { reading.evening else reading.day }

      // A day's name has no space, and what stands in its place does.
      if day.contains(" ") {
        stderr.add("ribbons: {date} {service}: {day}\n")
        continue
      }

      printed = run_on(source, "card ordo {day} {service}")
      stderr.add(printed.stderr.replace("ribbons: ", "ribbons: {date} {service}: "))
      if printed.exit_code == 0 { cards.push("{written_out(date)}\n{printed.stdout}") }
    }
  }

  CommandResult { exit_code: Int(not stderr.is_empty()), stdout: cards.join("\u{c}\n"), stderr }
}

test "a drawn file's cards are those of the model's days, whatever the range" (
  drawn: Sample,
  almanac: Almanac,
) with scenarios {
  for (sample, lines) in [(drawn, almanac), (drawn.mended(), almanac.filled())] {
    source = "{sample.without_commons().source()}evening: vespers\n{lines.lines()}"
    for (from, to) in [(shifted(4), shifted(7)), (shifted(5), shifted(5))] {
      expect run_on(source, "cards ordo {from} {to}")
        == expected_cards(source, lines, from.through(to))
    }
  }
}
