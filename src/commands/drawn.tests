// Goes from a drawn file's text to what the command prints, and compares that with the models.
import time { Date }
import server/scenarios { CommandResult }
import ../almanac { Almanac, shifted, written_out }
import ../effort { Said, least_effort_with_shortcuts }
import ../guest { attend }
import ../main { run_on }
import ../samples { Name, Passage, Sample, Service, titled }

fn capitalized(word: Str) -> Text { word[..1].upper_ascii() + word[1..] }

fn expect_card(sample: Sample, day: Name, service: Service, printed: CommandResult) {
  lookups = sample.spots(day, service).map(spot => sample.look_up(spot))
  faults =
    lookups.filter(lookup => not lookup.is_found).map(lookup => "ribbons: {lookup.fault_text()}\n")
  if not faults.is_empty() {
    expect printed == CommandResult { exit_code: 1, stderr: Set.of(faults).keys().join("") }
    return
  }

  expect printed.exit_code == 0 and printed.stderr == ""
  title = if sample.title(day).is_empty() { capitalized(day.name) } else { sample.title(day) }
  expect printed.stdout.starts_with("{title}\n{capitalized(service.name)}\n\n")

  visitor = attend(printed.stdout)
  expect visitor.heard == lookups.map(lookup => {
    "{titled(capitalized(lookup.chain[0].part.name), lookup.passage?.title else "")} {lookup.end}"
  })

  var said = List<Said>(), marked = List<Int>()
  for step, lookup in lookups {
    is_marked = sample.marked_parts(service).has(lookup.chain[0].part)
    if is_marked { marked.push(step) }
    if lookup.passage is some(Passage { first, last, .. }) {
      said.push(Said { first, last, is_marked })
    }
  }

  expect visitor.effort(marked) == least_effort_with_shortcuts(said, sample.ribbon_count)
  expect visitor.colors() == sample.colors().first_items(visitor.colors().size)
}

fn expect_trace(sample: Sample, day: Name, service: Service, printed: CommandResult) {
  lookups = sample.spots(day, service).map(spot => sample.look_up(spot))
  expect printed.exit_code == Int(lookups.any(lookup => not lookup.is_found))
    and printed.stderr == ""
  expect printed.stdout.lines().map(line => line.words().list().join(" "))
    == lookups.map(lookup => "{lookup.chain[0].part} {lookup.end} {lookup.chain_text()}")
}

fn expect_check(sample: Sample, printed: CommandResult) {
  faults = sample.faults()
  expect printed
    == if faults.is_empty() {
      CommandResult { stdout: "No reference is circular or missing.\n" }
    } else {
      CommandResult { exit_code: 1, stdout: "{faults.join("\n")}\n" }
    }
}

test "a drawn file's check, cards and traces are as the model says" (drawn: Sample) with scenarios {
  for sample in [drawn, drawn.mended()] {
    source = sample.source()
    expect_check(sample, run_on(source, "check ordo"))
    for day in sample.days() {
      for service in Service.all {
        expect_card(sample, day, service, run_on(source, "card ordo {day} {service}"))
        expect_trace(sample, day, service, run_on(source, "trace ordo {day} {service}"))
      }
    }
  }
}

// What `cards` should print for some dates, going by the model's days and by `card`.
fn expected_cards(source: Str, almanac: Almanac, dates: [Date]) -> CommandResult {
  observances = almanac.observances()
  var cards = List<Text>(), stderr = ""
  for date in dates {
    observance = observances[date]
    for service in ["lauds", "vespers"] {
      day = if service == "lauds" { observance.day } else { observance.evening else observance.day }

      // A day's name has no space, and what stands in its place does.
      if day.contains(" ") {
        stderr.add("ribbons: {date} {service}: {day}\n")
        continue
      }

      printed = run_on(source, "card ordo {day} {service}")
      stderr.add(printed.stderr.replace("ribbons: ", "ribbons: {date} {service}: "))
      if printed.exit_code == 0 { cards.push("{written_out(date)}\n{printed.stdout}") }
    }
  }

  CommandResult { exit_code: Int(not stderr.is_empty()), stdout: cards.join("\u{c}\n"), stderr }
}

test "a drawn file's cards are those of the model's days, whatever the range" (
  drawn: Sample,
  almanac: Almanac,
) with scenarios {
  for (sample, lines) in [(drawn, almanac), (drawn.mended(), almanac.filled())] {
    source = "{sample.without_commons().source()}evening: vespers\n{lines.lines()}"
    for (from, to) in [(shifted(4), shifted(7)), (shifted(5), shifted(5))] {
      expect run_on(source, "cards ordo {from} {to}")
        == expected_cards(source, lines, from.through(to))
    }
  }
}
