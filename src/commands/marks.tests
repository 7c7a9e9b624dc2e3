// How marks change a card.
import server/scenarios { CommandResult }
import ../main { run_on }

test "a marked part gets the ribbon that would have saved two searches" with scenarios {
  source = """
    ribbons: red
    service vespers: opening antiphon psalms antiphon magnificat
    marked vespers: magnificat
    day sunday: Sunday
      vespers.opening 12
      vespers.antiphon 128
      vespers.psalms 200-205
      vespers.magnificat 18-19
    """

  stdout = """
    Sunday
    Vespers

    Before the service
      Put the red ribbon at page 18.

    1. Opening
       Begin on page 12.
    2. Antiphon
       Find page 128.
    3. Psalms
       Find page 200. Read on to page 205.
    4. Antiphon
       Find page 128.
    5. Magnificat
       Go to the red ribbon, at page 18. Read on to page 19.

    """

  expect run_on(source, "card ordo sunday vespers") == CommandResult { stdout }
}

test "a ribbon is moved from one marked part to another" with scenarios {
  source = """
    ribbons: red
    service vespers: opening magnificat antiphon hymn our-father
    day sunday: Sunday
      vespers.opening 12
      vespers.magnificat 40
    marked vespers: our-father magnificat
      vespers.antiphon 128
      vespers.hymn 300
      vespers.our-father 128
    """

  stdout = """
    Sunday
    Vespers

    Before the service
      Put the red ribbon at page 40.

    1. Opening
       Begin on page 12.
    2. Magnificat
       Go to the red ribbon, at page 40.
    3. Antiphon
       Find page 128.
       While page 128 is open, move the red ribbon there.
    4. Hymn
       Find page 300.
    5. Our father
       Go to the red ribbon, at page 128.

    """

  expect run_on(source, "card ordo sunday vespers") == CommandResult { stdout }
}

test "a marked part needs no ribbon if it's omitted, first, open or one leaf away" with scenarios {
  source = """
    ribbons: red green
    service vespers: verse opening psalms hymn collect blessing
    marked vespers: verse opening hymn collect blessing
    day sunday: Sunday
      vespers.verse omit
      vespers.opening 12
      vespers.psalms 120
      vespers.hymn 121
      vespers.collect 122
      vespers.blessing 120
    """

  stdout = """
    Sunday
    Vespers

    Before the service
      Put the red ribbon at page 120.

    1. Verse
       Not said today.
    2. Opening
       Begin on page 12.
    3. Psalms
       Go to the red ribbon, at page 120.
    4. Hymn
       Look at page 121, which is already open.
    5. Collect
       Turn the page, to 122.
    6. Blessing
       Turn back one page, to 120.

    """

  expect run_on(source, "card ordo sunday vespers") == CommandResult { stdout }
}

test "a mark holds each time that its part comes, and the other ribbons do their best"
    with scenarios {
  source = """
    ribbons: red green
    service vespers: opening psalms verse refrain verse refrain verse psalms verse psalms
    marked vespers: refrain
    day sunday: Sunday
      vespers.opening 12
      vespers.psalms 200
      vespers.verse 60
      vespers.refrain 128
    """

  stdout = """
    Sunday
    Vespers

    Before the service
      Put the red ribbon at page 60.
      Put the green ribbon at page 128.

     1. Opening
        Begin on page 12.
     2. Psalms
        Find page 200.
     3. Verse
        Go to the red ribbon, at page 60.
     4. Refrain
        Go to the green ribbon, at page 128.
     5. Verse
        Go to the red ribbon, at page 60.
     6. Refrain
        Go to the green ribbon, at page 128.
     7. Verse
        Go to the red ribbon, at page 60.
     8. Psalms
        Find page 200.
        While page 200 is open, move the green ribbon there.
     9. Verse
        Go to the red ribbon, at page 60.
    10. Psalms
        Go to the green ribbon, at page 200.

    """

  expect run_on(source, "card ordo sunday vespers") == CommandResult { stdout }
}

test "a mark doesn't travel with a borrowed text" with scenarios {
  source = """
    ribbons: red
    service lauds: opening antiphon canticle antiphon
    service vespers: opening antiphon canticle antiphon
    marked lauds: canticle
    common ordinary
      lauds.opening 12
      lauds.antiphon 110
      lauds.canticle 16-17
      vespers.opening < lauds.opening
      vespers.antiphon < lauds.antiphon
      vespers.canticle < lauds.canticle
    day sunday < ordinary: Sunday
    on sunday: sunday
    """

  stdout = """
    Sunday 10 January 2027
    Sunday
    Lauds

    Before the service
      Put the red ribbon at page 16.

    1. Opening
       Begin on page 12.
    2. Antiphon
       Find page 110.
    3. Canticle
       Go to the red ribbon, at page 16. Read on to page 17.
    4. Antiphon
       Find page 110.
    \u{c}
    Sunday 10 January 2027
    Sunday
    Vespers

    Before the service
      Put the red ribbon at page 110.

    1. Opening
       Begin on page 12.
    2. Antiphon
       Go to the red ribbon, at page 110.
    3. Canticle
       Find page 16. Read on to page 17.
    4. Antiphon
       Go to the red ribbon, at page 110.

    """

  expect run_on(source, "cards ordo 2027-01-10 2027-01-10") == CommandResult { stdout }
}

test "with too few ribbons for the marks, a card gives the fewest marked pages by number"
    with scenarios {
  source = """
    ribbons: red
    service vespers: opening antiphon magnificat antiphon refrain antiphon refrain
    marked vespers: magnificat refrain
    day sunday
      vespers.opening 12
      vespers.antiphon 128
      vespers.magnificat 18
      vespers.refrain 60
    """

  stdout = """
    Sunday
    Vespers

    Before the service
      Put the red ribbon at page 60.

    1. Opening
       Begin on page 12.
    2. Antiphon
       Find page 128.
    3. Magnificat
       Find page 18.
    4. Antiphon
       Find page 128.
    5. Refrain
       Go to the red ribbon, at page 60.
    6. Antiphon
       Find page 128.
    7. Refrain
       Go to the red ribbon, at page 60.

    """

  expect run_on(source, "card ordo sunday vespers") == CommandResult { stdout }
}

test "with no ribbons at all, a marked page is given by number" with scenarios {
  source = """
    ribbons:
    service vespers: opening magnificat antiphon collect
    marked vespers: magnificat
    day sunday: Sunday
      vespers.opening 12
      vespers.magnificat 18-19
      vespers.antiphon omit
      vespers.collect 17
    """

  stdout = """
    Sunday
    Vespers

    1. Opening
       Begin on page 12.
    2. Magnificat
       Find page 18. Read on to page 19.
    3. Antiphon
       Not said today.
    4. Collect
       Turn back one page, to 17.

    """

  expect run_on(source, "card ordo sunday vespers") == CommandResult { stdout }
}
