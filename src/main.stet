// ribbons COMMAND FILE …
//
// Reads the abbey's shorthand with the Python store, and runs one command on it. The comments on
// `Command` are the text of --help.
import cli
import io
import system
import time { Date }
import unicode
import ./audit
import ./booklet { Booklet }
import ./calendar
import ./comparison
import ./finder { ServiceTexts }
import ./printing { Sheet }
import ./references
import ./shorthand { Ordo, Store }

// Tells an abbey's guests where to put their ribbons.
type Command =
  | card(file: cli.File, day: Text, service: Text)  // print a guest's card
  | days(file: cli.File)  // list the days
  | trace(file: cli.File, day: Text, service: Text)  // show where each part comes from
  | check(file: cli.File)  // report every circular or missing reference
  | compare(file: cli.File)  // compare the new reader with the old one
  | calendar(file: cli.File, from: RangeEnd, to: RangeEnd)  // list the day that's kept on each date
  | cards(file: cli.File, from: RangeEnd, to: RangeEnd)  // print the cards for each date

Command is cli.Cli

type RangeEnd = Date where 2000 <= it.year <= 2199, "has to be in the years 2000 to 2199"

// The command line or the file can't be used.
type BadInput { message: Text }

fn load(file: cli.File) -> Store {
  source = io.read_text(file.path()) catch e { fail BadInput { message: "{e.unquoted()}" } }
  Store.parse(source) catch e {
    at = if e.line_number is some(number) { "{file}:{number}" } else { "{file}" }
    fail BadInput { message: "{at}: {e.message}" }
  }
}

// Loads a file that has to have this day and this service.
fn load_for(file: cli.File, day: Str, service: Str) -> Ordo {
  ordo = load(file).ordo()
  entry = ordo.entries.get(day) else fail BadInput { message: "there's no day named {day}" }
  if not entry.is_day {
    fail BadInput { message: "{day} is a common, and not a day" }
  }

  if not ordo.services.has(service) {
    fail BadInput { message: "there's no service named {service}" }
  }

  ordo
}

// Loads a file for the dates from `from` to `to`.
fn load_between(file: cli.File, from: Date, to: Date) -> Ordo {
  if to < from {
    fail BadInput { message: "the dates run backward, from {from} to {to}" }
  }

  load(file).ordo()
}

// Each command prints its own output, and returns whether it found something wrong.
table Verdict | exit_code: u8 {
  sound       | 0
  faulty      | 1
}

// Prints a card after the separator, or else reports each reason that it's left out.
fn print_sheet(sheet: Sheet, separator: Str) -> Verdict {
  match sheet {
    :printed(text) => {
      io.write_stdout(separator + text)
      :sound
    }
    :left_out(causes) => {
      for cause in causes { _ = report_error(Verdict.faulty.exit_code, cause) }
      :faulty
    }
  }
}

fn print_card(ordo: Ordo, day: Str, service: Str) -> Verdict {
  sheet = printing.day_sheet(ServiceTexts(ordo, [day], service), day, service)
  print_sheet(sheet, separator: "")
}

// Prints each card as it goes, since two centuries' cards could fill the memory.
fn print_cards(ordo: Ordo, from: Date, to: Date) -> Verdict {
  dates = calendar.between(ordo, from, to)
  sheets = Booklet(ordo, dates)
  var separator = "", verdict = Verdict.sound
  for kept in dates {
    for service, _ in ordo.services {
      match print_sheet(sheets.sheet(kept, service), separator) {
        :sound => separator = "\u{c}\n"
        :faulty => verdict = :faulty
      }
    }
  }

  verdict
}

fn print_days(ordo: Ordo) -> Verdict {
  io.write_stdout(unicode.format_table(ordo.days().map(day => [day, ordo.entries[day].title]), []))
  :sound
}

fn print_chains(ordo: Ordo, day: Str, service: Str) -> Verdict {
  trails = ordo.places(day, service).map(place => references.follow(ordo, place))
  rows: List<List<Text>> =
    trails.map(trail => [trail.start().slot.part, "{trail.end}", trail.chain_text()])
  io.write_stdout(unicode.format_table(rows, []))
  if trails.any(trail => trail.wording() is none) { :faulty } else { :sound }
}

// Prints the file's bad references, and the calendar's missing days.
fn print_faults(ordo: Ordo) -> Verdict {
  faults = audit.faults(ordo)
  if faults.is_empty() {
    io.write_stdout("No reference is circular or missing.\n")
    return :sound
  }

  io.write_stdout("{faults.join("\n")}\n")
  :faulty
}

fn print_comparison(store: Store) -> Verdict {
  found = comparison.compare(store)
  io.write_stdout(found.text())
  if found.differences.is_empty() { :sound } else { :faulty }
}

fn print_calendar(ordo: Ordo, from: Date, to: Date) -> Verdict {
  dates = calendar.between(ordo, from, to)
  io.write_stdout(dates.map(kept => "{kept.text()}\n").join(""))
  if dates.any(kept => kept.has_fault()) { :faulty } else { :sound }
}

fn run(command: Command) -> Verdict {
  match command {
    :card(file, day, service) => print_card(load_for(file, day, service), day, service)
    :days(file) => print_days(load(file).ordo())
    :trace(file, day, service) => print_chains(load_for(file, day, service), day, service)
    :check(file) => print_faults(load(file).ordo())
    :compare(file) => print_comparison(load(file))
    :calendar(file, from, to) => print_calendar(load_between(file, from, to), from, to)
    :cards(file, from, to) => print_cards(load_between(file, from, to), from, to)
  }
}

fn report_error(exit_code: u8, message: Str) -> u8 {
  io.report(exit_code, "ribbons: {system.unquoted_line(message)}")
}

fn report_lost_output(error: io.Error) -> u8 {
  report_error(3, "the output is incomplete: {error}")
}

fn main() -> u8 {
  command = cli.read<Command>("ribbons", prints_help: false) catch e {
    if e.reason is not :help { return cli.report(e) }
    help = e.help.map(line => "{line}\n").join("")
    io.write_stdout(help) catch lost { return report_lost_output(lost) }
    return 0
  }

  verdict = run(command) catch e {
    return match e {
      BadInput(input) => report_error(2, input.message)
      io.Error(lost) => report_lost_output(lost)
    }
  }

  verdict.exit_code
}
