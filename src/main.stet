// ribbons COMMAND FILE …
//
// Reads the abbey's shorthand with the Python store, and runs one command on it.
import cli
import io
import system
import time { Date }
import unicode
import ./audit
import ./booklet { Booklet }
import ./calendar
import ./card
import ./comparison
import ./finder { Texts }
import ./printing
import ./references
import ./shorthand { Ordo, Store }

// Tells an abbey's guests where to put their ribbons.
type Command =
  | card(file: cli.File, day: Text, service: Text)  // print a guest's card
  | days(file: cli.File)  // list the days
  | trace(file: cli.File, day: Text, service: Text)  // show where each part comes from
  | check(file: cli.File)  // report every circular or missing reference
  | compare(file: cli.File)  // compare the new reader with the old one
  | calendar(file: cli.File, from: Single, to: Single)  // list the day that's kept on each date
  | cards(file: cli.File, from: Single, to: Single)  // print the cards for each date

Command is cli.Cli

type Single = Date where 2000 <= it.year <= 2199, "has to be in the years 2000 to 2199"

// The command line or the file can't be used.
type BadInput { message: Text }

fn load(file: cli.File) -> Store {
  source = io.read_text(file.path()) catch e { fail BadInput { message: "{e.unquoted()}" } }
  Store.parse(source) catch e {
    at = if e.line_number is some(number) { "{file}:{number}" } else { "{file}" }
    fail BadInput { message: "{at}: {e.message}" }
  }
}

// Loads a file that has to have this day and this service.
fn load_for(file: cli.File, day: Str, service: Str) -> Ordo {
  ordo = load(file).ordo()
  entry = ordo.entries.get(day) else fail BadInput { message: "there's no day named {day}" }
  if not entry.is_day {
    fail BadInput { message: "{day} is a common, and not a day" }
  }

  if not ordo.services.has(service) {
    fail BadInput { message: "there's no service named {service}" }
  }

  ordo
}

// Loads a file for the dates from `from` to `to`.
fn load_between(file: cli.File, from: Date, to: Date) -> Ordo {
  if to < from {
    fail BadInput { message: "the dates run backward, from {from} to {to}" }
  }

  load(file).ordo()
}

// What a command prints, and whether it found something wrong.
data Report { text: Text, has_faults: Bool = false }

fn print_card(ordo: Ordo, day: Str, service: Str) -> Report {
  guide = card.make(Texts(ordo, [day], service), day, service)
  Report { text: printing.card_text(day, ordo.entries[day].title, service, guide) }
}

fn list_days(ordo: Ordo) -> Report {
  Report { text: unicode.format_table(ordo.days().map(day => [day, ordo.entries[day].title]), []) }
}

fn trace_service(ordo: Ordo, day: Str, service: Str) -> Report {
  trails = ordo.places(day, service).map(place => references.follow(ordo, place))
  rows: List<List<Text>> =
    trails.map(trail => [trail.start().slot.part, "{trail.end}", trail.chain_text()])
  Report {
    text: unicode.format_table(rows, []),
    has_faults: trails.any(trail => trail.wording() is none),
  }
}

fn check_references(ordo: Ordo) -> Report {
  faults = audit.faults(ordo)
  if faults.is_empty() {
    return Report { text: "No reference is circular or missing.\n" }
  }

  Report { text: "{faults.join("\n")}\n", has_faults: true }
}

fn compare_readers(store: Store) -> Report {
  found = comparison.compare(store)
  Report { text: found.text(), has_faults: not found.differences.is_empty() }
}

fn list_dates(ordo: Ordo, from: Date, to: Date) -> Report {
  dates = calendar.between(ordo, from, to)
  Report {
    text: dates.map(kept => "{kept.text()}\n").join(""),
    has_faults: dates.any(kept => kept.has_fault()),
  }
}

// Prints each card as it goes, since two centuries' cards could fill the memory.
fn print_cards(ordo: Ordo, from: Date, to: Date) -> Report {
  dates = calendar.between(ordo, from, to)
  sheets = Booklet(ordo, dates)
  var separator = "", has_faults = false
  for kept in dates {
    for service, _ in ordo.services {
      match sheets.sheet(kept, service) {
        :printed(text) => {
          io.write_stdout(separator + text)
          separator = "\u{c}\n"
        }
        :left_out(causes) => {
          for cause in causes { _ = report_error(1, "{kept.date} {service}: {cause}") }
          has_faults = true
        }
      }
    }
  }

  Report { text: "", has_faults }
}

fn run(command: Command) -> Report {
  match command {
    :card(file, day, service) => print_card(load_for(file, day, service), day, service)
    :days(file) => list_days(load(file).ordo())
    :trace(file, day, service) => trace_service(load_for(file, day, service), day, service)
    :check(file) => check_references(load(file).ordo())
    :compare(file) => compare_readers(load(file))
    :calendar(file, from, to) => list_dates(load_between(file, from, to), from, to)
    :cards(file, from, to) => print_cards(load_between(file, from, to), from, to)
  }
}

fn report_error(exit_code: u8, message: Str) -> u8 {
  io.report(exit_code, "ribbons: {system.unquoted_line(message)}")
}

fn report_lost_output(error: io.Error) -> u8 {
  report_error(3, "the output is incomplete: {error}")
}

// Returns the exit code.
fn print_report(report: Report) -> u8 {
  io.write_stdout(report.text) catch e { return report_lost_output(e) }
  if report.has_faults { 1 } else { 0 }
}

fn main() -> u8 {
  command = cli.read<Command>("ribbons", prints_help: false) catch e {
    if e.reason is not :help { return cli.report(e) }
    return print_report(Report { text: e.help.map(line => "{line}\n").join("") })
  }

  report = run(command) catch e {
    return match e {
      BadInput(input) => report_error(2, input.message)
      io.Error(lost) => report_lost_output(lost)
      card.BadReferences(bad) => {
        for trail in bad.trails { _ = report_error(1, trail.fault_text()) }
        1
      }
    }
  }

  print_report(report)
}
