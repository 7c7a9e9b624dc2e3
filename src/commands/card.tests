// What `card` prints for a service that has no marks.
import server/scenarios { CommandResult }
import ../main { run_on }
import ./books { broken_day, lent_book }

test "a card lists each part with its page turn" with scenarios {
  stdout = """
    Sunday
    Lauds

    1. Psalms
       Begin on page 10. Read on to page 11.
    2. Hymn: Splendor paternae
       Turn the page, to 12.
    3. Te deum
       Look at page 13, which is already open.
    4. Collect
       Turn the page, to 14.

    """

  expect run_on(lent_book, "card ordo sunday lauds") == CommandResult { stdout }
}

test "a card takes the nearest text in each chain, and keeps its place over an omitted part"
    with scenarios {
  stdout = """
    Ash wednesday
    Lauds

    Before the service
      Put the red ribbon at page 300.

    1. Psalms
       Begin on page 10. Read on to page 11.
    2. Hymn
       Go to the red ribbon, at page 300. Read on to page 301.
    3. Te deum
       Not said today.
    4. Collect
       Turn back one page, to 298.

    """

  source = "{lent_book}\nday ash-wednesday < lent-1\nlauds.collect 298"
  expect run_on(source, "card ordo ash-wednesday lauds") == CommandResult { stdout }
}

test "with too few ribbons, a card moves one and gives the rest by number" with scenarios {
  lines = """
    service vigils: opening antiphon psalms antiphon reading collect
    day feast: A feast
      vigils.opening 1
      vigils.antiphon 700
      vigils.psalms 200-209
      vigils.reading 205
      vigils.collect 900
    """

  stdout = """
    A feast
    Vigils

    Before the service
      Put the red ribbon at page 700.
      Put the green ribbon at page 200.

    1. Opening
       Begin on page 1.
    2. Antiphon
       Go to the red ribbon, at page 700.
    3. Psalms
       Go to the green ribbon, at page 200. Read on to page 205.
       While page 205 is open, move the green ribbon there. Read on to page 209.
    4. Antiphon
       Go to the red ribbon, at page 700.
    5. Reading
       Go to the green ribbon, at page 205.
    6. Collect
       Find page 900.

    """

  source = "{lent_book}\n{lines}"
  expect run_on(source, "card ordo feast vigils") == CommandResult { stdout }
}

test "a card pauses in a part to move a ribbon, whose name alone keeps its hyphen" with scenarios {
  source = """
    ribbons: sky-blue
    service first-vespers: opening psalms hymn collect
    day all-saints
      first-vespers.opening 1
      first-vespers.psalms 200-209
      first-vespers.hymn 210
      first-vespers.collect 203
    """

  stdout = """
    All saints
    First vespers

    Before the service
      Put the sky-blue ribbon at page 200.

    1. Opening
       Begin on page 1.
    2. Psalms
       Go to the sky-blue ribbon, at page 200. Read on to page 203.
       While page 203 is open, move the sky-blue ribbon there. Read on to page 209.
    3. Hymn
       Turn the page, to 210.
    4. Collect
       Go to the sky-blue ribbon, at page 203.

    """

  expect run_on(source, "card ordo all-saints first-vespers") == CommandResult { stdout }
}

test "a service with bad references gets no card, and each is reported" with scenarios {
  stderr = """
    ribbons: broken lauds.psalms: missing entry: broken < nowhere
    ribbons: broken lauds.hymn: missing text: broken < empty
    ribbons: broken lauds.collect: circular reference: broken < circle lauds.hymn < broken lauds.collect

    """

  source = "{lent_book}\n{broken_day}"
  expect run_on(source, "card ordo broken lauds") == CommandResult { exit_code: 1, stderr }
  expect run_on(source, "card ordo sunday lauds").exit_code == 0
}
