// ribbons COMMAND FILE …
//
// Reads the abbey's shorthand with the Python store, and runs one command on it.
import cli
import io
import system
import unicode
import ./shorthand { Ordo, Store }

// Tells an abbey's guests where to put their ribbons.
type Command =
  | days(file: cli.File)  // list the days

Command is cli.Cli

// The command line or the file can't be used.
type BadInput { message: Text }

fn load(file: cli.File) -> Store {
  source = io.read_text(file.path()) catch e { fail BadInput { message: "{e.unquoted()}" } }
  Store.parse(source) catch e {
    at = if e.line_number is some(number) { "{file}:{number}" } else { "{file}" }
    fail BadInput { message: "{at}: {e.message}" }
  }
}

fn list_days(ordo: Ordo) -> Text {
  unicode.format_table(ordo.days().map(day => [day, ordo.entries[day].title]), [])
}

fn run(command: Command) -> Text {
  match command {
    :days(file) => list_days(load(file).ordo())
  }
}

fn report_error(exit_code: u8, message: Str) -> u8 {
  io.report(exit_code, "ribbons: {system.unquoted_line(message)}")
}

fn main() -> u8 {
  command = cli.read<Command>("ribbons") catch e { return cli.report(e) }
  output = run(command) catch e { return report_error(2, e.message) }
  io.write_stdout(output) catch e { return report_error(3, "the output is incomplete: {e}") }
  0
}
