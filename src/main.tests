// `run_on` runs the real main, and the real Python, on a simulated machine. The tests here are of
// the command line and of lost output, and commands/ has a file for each other subject.
import server/scenarios { CommandResult, run_command, start_command }
import ./commands/books { lent_book }

fn on_machine(source: [u8], scene: fn()) {
  scenarios.run(main, autostart: false, files: [("ordo", source)], scene)
}

// Runs one command on a new machine, whose file `ordo` has just this source.
pub fn run_on(source: [u8], command: Str) -> CommandResult {
  var printed = CommandResult {}
  on_machine(source, () => { printed = run_command(command) })
  printed
}

pub fn refused(message: Str) -> CommandResult {
  CommandResult { exit_code: 2, stderr: "ribbons: {message}\n" }
}

test "a day or a service that isn't there is refused" with scenarios {
  expect run_on(lent_book, "trace ordo easter lauds") == refused("there's no day named easter")
  expect run_on(lent_book, "trace ordo lent lauds") == refused("lent is a common, and not a day")
  expect run_on(lent_book, "trace ordo sunday sext") == refused("there's no service named sext")
}

test "a bad or backward range is refused" with scenarios {
  command = each("calendar", "cards")
  expect run_on(lent_book, "{command} ordo 2027-01-02 2027-01-01")
    == refused("the dates run backward, from 2027-01-02 to 2027-01-01")

  for date in [
    "1999-12-31", "2200-01-01", "2027-02-29", "2027-1-1", "03-25", "easter", "20270101",
  ] {
    for range in ["{date} 2199-12-31", "2000-01-01 {date}"] {
      printed = run_on(lent_book, "{command} ordo {range}")
      expect printed.exit_code == 2 and printed.stdout == ""
    }
  }
}

test "lost output is reported" with scenarios {
  command = each("days ordo", "--help", "card --help", "cards ordo 2027-01-04 2027-01-04")
  on_machine("{lent_book}\non monday: sunday", () => {
    process = start_command(command)
    process.close_output()
    expect process.wait_for_exit(1m) == 3
  })
}
