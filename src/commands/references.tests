// What `days`, `trace`, `check` and `compare` say of the entries and their references.
import server/scenarios { CommandResult }
import ../faulty_reader { FaultyReader }
import ../main { run_on }
import ../shorthand { Shorthand }
import ./books { broken_day, lent_book }

test "days lists the days, and not the commons" with scenarios {
  source = "{lent_book}\nday untitled"
  expect run_on(source, "days ordo")
    == CommandResult { stdout: "sunday    Sunday\nlent-1    First Sunday of Lent\nuntitled\n" }
}

test "days reads a file from Windows, tidies its titles and ignores a bad base" with scenarios {
  source = """
    \u{feff}ribbons: red
    service lauds: hymn
    common ordinary: Not a day
      lauds.hymn 5
    day sunday < ordinary: Sunday
    day st-benedict < sunday:  Saint \t Benedict
    day feria < nowhere

    """

  expect run_on(source.replace("\n", "\r\n"), "days ordo")
    == CommandResult { stdout: "sunday       Sunday\nst-benedict  Saint Benedict\nferia\n" }
}

test "trace shows the chain behind each part" with scenarios {
  stdout = """
    psalms   10-11    lent-1 < lent < sunday
    hymn     300-301  lent-1 < lent
    te-deum  omitted  lent-1 < lent
    collect  9        lent-1

    """

  expect run_on(lent_book, "trace ordo lent-1 lauds") == CommandResult { stdout }
}

test "trace shows where a chain breaks" with scenarios {
  stdout = """
    psalms   missing entry       broken < nowhere
    hymn     missing text        broken < empty
    te-deum  13                  broken < sunday
    collect  circular reference  broken < circle lauds.hymn < broken lauds.collect

    """

  source = "{lent_book}\n{broken_day}"
  expect run_on(source, "trace ordo broken lauds") == CommandResult { exit_code: 1, stdout }
}

test "check passes a sound file" with scenarios {
  expect run_on(lent_book, "check ordo")
    == CommandResult { stdout: "No reference is circular or missing.\n" }
}

test "check lists every bad reference" with scenarios {
  stdout = """
    broken lauds.psalms: missing entry: broken < nowhere
    broken lauds.hymn: missing text: broken < empty
    broken lauds.collect: circular reference: broken < circle lauds.hymn < broken lauds.collect
    circle lauds.hymn: circular reference: circle < broken lauds.collect < circle lauds.hymn

    """

  source = "{lent_book}\n{broken_day}"
  expect run_on(source, "check ordo") == CommandResult { exit_code: 1, stdout }
}

test "check lists bad bases among the broken chains, in the file's order" with scenarios {
  source = """
    ribbons:
    service lauds: hymn
    day feast < monks
      lauds.hymn 7
    day octave < lent
    common lent < passion
    common passion < holy-week
    common holy-week < passion
    """

  stdout = """
    feast: missing entry: feast < monks
    octave lauds.hymn: circular reference: octave < lent < passion < holy-week < passion
    passion: circular reference: passion < holy-week < passion
    holy-week: circular reference: holy-week < passion < holy-week

    """

  expect run_on(source, "check ordo") == CommandResult { exit_code: 1, stdout }
}

test "compare counts each kind of day" with scenarios {
  stdout = """
    Compared 4 days: 2 simple, 1 with longer chains, 1 with bad references.
    Found 0 differences.

    """

  source = "{lent_book}\n{broken_day}\nday monday < sunday"
  expect run_on(source, "compare ordo") == CommandResult { stdout }
}

test "compare prints each difference, and exits with 1" with scenarios {
  stdout = """
    sunday lauds.collect: was 999, is 14, by sunday
    lent-1 lauds.collect: was 999, is 9, by lent-1
    Compared 2 days: 1 simple, 1 with longer chains, 0 with bad references.
    Found 2 differences.

    """

  with Shorthand = FaultyReader {} {
    expect run_on(lent_book, "compare ordo") == CommandResult { exit_code: 1, stdout }
  }
}
