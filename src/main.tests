// These tests run the real main, and the real Python, on a simulated machine.
import server/scenarios { CommandResult, run_command, start_command, write_file }

const book = """
  ribbons: red green
  service lauds: psalms hymn te-deum collect

  day sunday: Sunday
    lauds.collect 14
    lauds.te-deum 13
    lauds.hymn 12: Splendor paternae
    lauds.psalms 10-11
  common lent < sunday
    lauds.te-deum omit
    lauds.hymn 300-301
  day lent-1 < lent: First Sunday of Lent
    lauds.collect 9
  """

// Runs a test's commands on a machine whose file `ordo` has the book above, and then these lines.
fn with_lines(lines: Str, scene: fn()) {
  scenarios.run(main, autostart: false, files: [("ordo", "{book}\n{lines}")], scene)
}

fn refused(message: Str) -> CommandResult {
  CommandResult { exit_code: 2, stderr: "ribbons: {message}\n" }
}

test "days lists the days, and not the commons" with scenarios {
  with_lines("day untitled", () => {
    expect run_command("days ordo")
      == CommandResult { stdout: "sunday    Sunday\nlent-1    First Sunday of Lent\nuntitled\n" }
  })
}

test "a file that can't be used is refused" with scenarios {
  with_lines("lauds.hymm 7", () => {
    expect run_command("days ordo") == refused("ordo:14: lauds has no part named hymm")
    expect run_command("days nothing") == refused("nothing: no such file or folder")

    write_file("empty", "")
    expect run_command("days empty")
      == refused("empty: the book's ribbons aren't listed, as in 'ribbons: red green'")

    write_file("latin-1", [0xe9])
    expect run_command("days latin-1") == refused("latin-1: it isn't UTF-8 text")
  })
}

test "lost output is reported" with scenarios {
  with_lines("", () => {
    process = start_command("days ordo")
    process.close_output()
    expect process.wait_for_exit(1m) == 3
  })
}
