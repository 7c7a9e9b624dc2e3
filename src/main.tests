// `run_on` runs the real main, and the real Python, on a simulated machine. The tests here are of
// the command line and of lost output, and commands/ has a file for each other subject.
import server/scenarios { CommandResult, run_command, start_command }
import ./commands/books { lent_book }

fn on_machine(source: [u8], scene: fn()) {
  scenarios.run(main, autostart: false, files: [("ordo", source)], scene)
}

// Runs one command on a new machine, whose file `ordo` has just this source.
pub fn run_on(source: [u8], command: Str) -> CommandResult {
  var printed = CommandResult {}
  on_machine(source, () => { printed = run_command(command) })
  printed
}

pub fn refused(message: Str) -> CommandResult {
  CommandResult { exit_code: 2, stderr: "ribbons: {message}\n" }
}

test "the help lists each command" with scenarios {
  stdout = """
    usage: ribbons COMMAND
    Tells an abbey's guests where to put their ribbons.
      card FILE DAY SERVICE   print a guest's card
      days FILE               list the days
      trace FILE DAY SERVICE  show where each part comes from
      check FILE              report every circular or missing reference
      compare FILE            compare the new reader with the old one
      calendar FILE FROM TO   list the day that's kept on each date
      cards FILE FROM TO      print the cards for each date
      -h, --help

    """

  expect run_on("", "--help") == CommandResult { stdout }
}

test "a day or a service that isn't there is refused" with scenarios {
  command = "{each("card", "trace")} ordo"
  expect run_on(lent_book, "{command} easter lauds") == refused("there's no day named easter")
  expect run_on(lent_book, "{command} lent lauds") == refused("lent is a common, and not a day")
  expect run_on(lent_book, "{command} sunday sext") == refused("there's no service named sext")
}

test "a bad or backward range is refused" with scenarios {
  command = each("calendar", "cards")
  expect run_on(lent_book, "{command} ordo 2027-01-02 2027-01-01")
    == refused("the dates run backward, from 2027-01-02 to 2027-01-01")
  expect run_on(lent_book, "{command} ordo 2027-01-17 2027-01-10")
    == refused("the dates run backward, from 2027-01-17 to 2027-01-10")

  for date in [
    "1999-12-31", "2200-01-01", "2027-02-29", "2027-1-1", "03-25", "easter", "20270101",
  ] {
    for range in ["{date} 2199-12-31", "2000-01-01 {date}"] {
      printed = run_on(lent_book, "{command} ordo {range}")
      expect printed.exit_code == 2 and printed.stdout == ""
    }
  }
}

test "lost output is reported" with scenarios {
  command = each("days ordo", "--help", "card --help", "cards ordo 2027-01-04 2027-01-04")
  on_machine("{lent_book}\non monday: sunday", () => {
    process = start_command(command)
    process.close_output()
    expect process.wait_for_exit(1m) == 3
  })
}
