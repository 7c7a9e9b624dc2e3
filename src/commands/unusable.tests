// Files that can't be used. Each is written out whole, so that its lines can be counted.
import server/scenarios { CommandResult }
import ../main { refused, run_on }

// Expects every command to refuse this file.
fn expect_unusable(source: [u8], message: Str) {
  for command in [
    "card ordo sunday lauds",
    "days ordo",
    "trace ordo sunday lauds",
    "check ordo",
    "compare ordo",
    "calendar ordo 2027-01-01 2027-01-01",
    "cards ordo 2027-01-01 2027-01-01",
  ] {
    expect run_on(source, command) == refused(message)
  }
}

test "a file that's missing, empty or not UTF-8 is refused" with scenarios {
  expect run_on("", "days nothing") == refused("nothing: no such file or folder")
  expect_unusable("", "ordo: the book's ribbons aren't listed, as in 'ribbons: red green'")
  expect_unusable([0xe9], "ordo: it isn't UTF-8 text")
}

test "a line for a part that isn't listed makes the file unusable" with scenarios {
  source = """
    ribbons: red
    service lauds: hymn
    day sunday
      lauds.hymm 7
    """

  expect_unusable(source, "ordo:4: lauds has no part named hymm")
}

test "the hint for a slip in a line of marks lists that kind of line too" with scenarios {
  source = """
    ribbons: red
    service lauds: hymn antiphon
    marked lauds antiphon
    """

  kinds = "ribbons, a service, marked, a day, a common, SERVICE.PART, evening or 'on WHEN: DAY'"
  expect_unusable(source, "ordo:3: expected {kinds}")
}

test "a service's second line of marks makes the file unusable" with scenarios {
  source = """
    ribbons: red
    service vespers: hymn magnificat
    marked vespers: hymn
    marked vespers: magnificat
    day sunday
      vespers.hymn 127
      vespers.magnificat 18
    """

  expect_unusable(source, "ordo:4: the marks of vespers are listed twice")
}

test "a mark on another service's part makes the file unusable" with scenarios {
  source = """
    ribbons: red
    service vespers: hymn magnificat
    service lauds: benedictus
    marked vespers: benedictus
    day sunday
      vespers.hymn 127
      vespers.magnificat 18
      lauds.benedictus 16
    """

  expect_unusable(source, "ordo:4: vespers has no part named benedictus")
}

test "an impossible date makes the file unusable" with scenarios {
  source = """
    ribbons: red
    service vespers: collect
    evening: vespers
    on 02-30: feria
    day feria
    """

  expect_unusable(source, "ordo:4: there's no such date")
}

test "a part's line that's joined to a part's title makes the file unusable" with scenarios {
  source = """
    ribbons: red
    service lauds: hymn antiphon
    day sunday: Sunday
      lauds.hymn 109
      lauds.antiphon 110
    day st-benedict < sunday: Saint Benedict
      lauds.hymn 710-711: Inter aeternas lauds.antiphon 712
    """

  expect_unusable(source, "ordo:7: the title has lauds.antiphon in it: is a line break missing?")
}

test "a part's line that's joined to an entry's title makes the file unusable" with scenarios {
  source = """
    ribbons: red
    service lauds: hymn antiphon
    day sunday: Sunday
      lauds.hymn 109
      lauds.antiphon 110
    day st-benedict < sunday: Saint Benedictlauds.hymn 710-711
    lauds.antiphon 712
    """

  expect_unusable(source, "ordo:6: the title has lauds.hymn in it: is a line break missing?")
}

test "a part's line under a commented heading makes the file unusable" with scenarios {
  source = """
    ribbons: red
    service lauds: hymn antiphon
    day sunday: Sunday
      lauds.hymn 109
      lauds.antiphon 110
    day easter-week < sunday: In the Octave

    # day low-sunday < sunday: Second Sunday of Easter
    # Its own antiphon.
      lauds.antiphon 545
    """

  expect_unusable(source, "ordo:10: this part is under a commented heading, '# day low-sunday'")
}

test "a note after a part's title makes the file unusable" with scenarios {
  source = """
    ribbons: red
    service lauds: hymn
    day st-benedict
      lauds.hymn 714-715: Gemma caelestis # ask Br. Paul
    """

  expect_unusable(source, "ordo:4: the title has a note in it: a comment takes a whole line")
}

test "a note after an entry's title makes the file unusable" with scenarios {
  source = """
    ribbons: red
    service lauds: hymn
    day st-benedict: Saint Benedict #ask Br. Paul
    """

  expect_unusable(source, "ordo:3: the title has a note in it: a comment takes a whole line")
}

test "only the first mistake is reported, and a line's pages come before its title" with scenarios {
  source = """
    ribbons: red
    service lauds: hymn collect
    day sunday
      lauds.hymn 212-14: Splendor # ask Br. Paul
      lauds.colect 20
    """

  expect_unusable(source, "ordo:4: the pages run backward")
}

test "ordinary titles and comments aren't taken for slips" with scenarios {
  source = """
    ribbons: red
    service lauds: hymn antiphon
    day sunday: Sunday
      lauds.hymn 109
      lauds.antiphon 110
    # day old-feast < sunday: No longer kept
    #   lauds.hymn 600
    day st-benedict < sunday: St.Benedict
      # day of the abbey's founding
      # lauds.hymn 700
      lauds.hymn 710: Hymn #42
      lauds.antiphon 712: Ps.109, Tone in F#
    """

  stdout = """
    St.Benedict
    Lauds

    1. Hymn: Hymn #42
       Begin on page 710.
    2. Antiphon: Ps.109, Tone in F#
       Turn the page, to 712.

    """

  expect run_on(source, "card ordo st-benedict lauds") == CommandResult { stdout }
}
