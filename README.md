# Abbey Guest Ribbon Guide
`ribbons` reads the monks' shorthand, follows what each day borrows from another, and prints a card
that takes a guest through one service: where to put the ribbons, and where to turn for each part.
A Python module, python/ordo.py, stores the entries. Its old reader follows only one reference, and
the command replaces it.

Build it with `stet release -o out/ribbons`, which needs Python 3.11 or later. Ship all of out/.

    out/ribbons card examples/abbey.ordo sunday vespers         # a guest's card
    out/ribbons days examples/abbey.ordo                        # the days' names
    out/ribbons trace examples/abbey.ordo st-benedict vespers   # where each part comes from
    out/ribbons check examples/abbey.ordo                       # every circular or missing reference
    out/ribbons compare examples/abbey.ordo                     # the new reader against the old one
    out/ribbons calendar examples/abbey.ordo 2027-01-01 2027-12-31   # each date's day
    out/ribbons cards examples/abbey.ordo 2027-07-05 2027-07-11      # a week's cards

Part of that first card:

    Before the service
      Put the red ribbon at page 120.
      Put the green ribbon at page 18.
      Put the gold ribbon at page 20.
    …
     6. Antiphon
        Turn the page, to 128.
        While page 128 is open, move the red ribbon there.
     7. Magnificat
        Go to the green ribbon, at page 18. Read on to page 19.
     8. Antiphon
        Go to the red ribbon, at page 128.

The exit code is 1 if `card`, `trace` or `check` finds a bad reference, `compare` finds a difference,
`check` finds a missing day, `calendar` can't give a date or an evening its day, or `cards` leaves a
card out. It's 2 for a command line or a file that can't be used, and 3 if output was lost.

## The shorthand
    # The book's ribbons, and the parts of each service in order. A part may come twice.
    ribbons: red green
    service vespers: antiphon psalms antiphon hymn collect

    # A part has its page or pages, and perhaps a title.
    day sunday: Sunday
      vespers.antiphon  119
      vespers.psalms    120-125: Psalms 109 to 112
      vespers.hymn      127
      vespers.collect   111

    # A common only lends. It has no card, so it needn't have every part.
    common advent
      vespers.hymn      402: Conditor alme siderum

    # This day borrows from sunday all that it doesn't change. A line may borrow
    # the same part from elsewhere, borrow a different part, or leave one out.
    day advent-1 < sunday: First Sunday of Advent
      vespers.hymn      < advent
      vespers.collect   < sunday vespers.antiphon
      vespers.antiphon  omit

### Borrowing from the same day
A line with no name borrows from the same day: the one whose card is being made, however many bases
away the line is. So Sunday, or a common, can say once that Vespers repeats the collect of Lauds.

    day sunday
      lauds.collect    111
      vespers.collect  < lauds.collect

    day st-benedict < sunday
      lauds.collect    713

| With this line | Sunday's Vespers has | Saint Benedict's has |
|-|-|-|
| Under Sunday, `vespers.collect < lauds.collect` | 111 | 713, his own |
| Under Sunday, `vespers.collect < sunday lauds.collect` | 111 | 111, since the line names Sunday |
| The first, and under the feast, `vespers.collect < sunday` | 111 | 111, just as on Sunday's card |

The part is looked up afresh, in that day's own lines and then its bases, and if it's omitted there,
so is this one. Once a chain follows a line that names an entry, even a common, that entry is "the
same day" until another is named. A base never changes it. `trace` shows which day a nameless line
went to, as in `st-benedict < sunday < st-benedict lauds.collect`.

### Marking the parts that guests sing
Guests can't hunt for a page when they join in, so the example marks its canticles and Our Fathers.

    marked lauds: benedictus our-father
    marked vespers: magnificat our-father

A marked part has first call on the ribbons, on every day and each time that it comes. It needs
none if it's the first part said, is omitted, or begins on a page that's open or one leaf away. The
ribbon may be laid beforehand or moved there, and may serve other parts too. After the marks, a card
has the fewest pages to find, then the fewest moves, then the fewest ribbons.

| At Saint Benedict's Vespers | Without the marks | With them |
|-|-|-|
| Reading | Go to the green ribbon, at page 904. | Find page 904. |
| Hymn | Go to the gold ribbon, at page 714. | Find page 714. |
| Magnificat | Find page 18. | Go to the green ribbon, at page 18. |
| Our father | Find page 20. | Go to the gold ribbon, at page 20. |

If the book has too few ribbons for the marked parts, the card is still printed, and says "Find page"
for as few of them as it can, with no warning. A ribbon for each marked part of the service is always
enough.

A service has one `marked` line at most, anywhere below its own, and it names one or more of the
service's parts, once each. A mark doesn't travel with a borrowed text.

### Slips that are caught
A line that can't be read makes the whole file unusable. Every command then exits with 2, and gives
the first bad line's number and what's wrong with it. These slips make it unusable too:
- **A line that's joined to a title,** as in `lauds.hymn 710: Inter aeternas lauds.antiphon 712`. The
  title of a part or an entry can't contain SERVICE.PART for any part that's listed above, even inside
  a word. Case matters, and `Ps.109` is fine.
- **A part's line under a commented heading.** A comment that has the form of a `day` or `common`
  heading, after its leading `#`s and spaces, ends the entry above. No part's line may follow until
  the next real heading. `# common texts` has that form, so it counts as a heading. Other comments are
  fine, and so is an entry that's commented out whole.
- **A note after a title,** as in `vespers.hymn 714: Gemma caelestis # ask Br. Paul`. A comment takes a
  whole line. No word in the title of a part or an entry may begin with `#`, unless a digit 0 to 9
  comes next. `Hymn #42` and `Tone in F#` are fine.

No rule can catch every slip, so read the cards after a change. These can pass unnoticed:
- A deleted heading, whose lines go to the entry above. So do those of a commented heading that has
  lost its form, such as `# was day low-sunday`.
- Other joined lines, such as a heading that's joined to a title, or any line joined to a comment.
- A file that's cut short.
- A note that begins with a digit, or touches the title, as in `Gemma #2 or 3?` or `Gemma# ask`.

## The calendar
The same file says which day is kept on each date. This is part of the example's calendar for 2027.

    evening: vespers
    on sunday: sunday rank 4
    on saturday: saturday
    on easter-3: holy-thursday rank 9
    on easter+7: low-sunday rank 9
    on advent+1: advent-1-monday rank 2
    on 03-25: annunciation rank 7 moves eve annunciation-eve
    on 07-11: st-benedict rank 7 moves eve st-benedict-eve

A line is `on WHEN: DAY`, then any of `rank N` (0 to 99, and 0 if not given), `moves` and `eve DAY`,
in that order. Lines may share a WHEN, and may come above their days. `evening:` comes once at most,
below its services and above any `eve`. WHEN is one of these:
- A weekday, `sunday` to `saturday`.
- A yearly date, `03-25`, or a single one, `2027-09-14`. `02-29` comes only in leap years.
- `easter` (Gregorian) or `advent` (the Sunday from November 27 to December 3), perhaps with `+N` or
  `-N` days. N is at most 365, and may cross New Year.

### Which day is kept
- The highest rank wins a date. A tie for highest among its own lines is a clash, and none wins.
- An outranked line is dropped, unless it `moves`. Then it waits, and wins the first later date where
  it outranks all the date's own lines. Those are dropped or wait in turn. Waiting lines go by highest
  rank, then earliest date, then the file's order.
- A line stops waiting once its day wins a date, even by another line on its first date, or when the
  year ends.
- A single-date line that outranks all its date's other own lines places its day by hand. In that
  year, no other line for that day waits. They still win where they're highest, and are dropped where
  they're outranked. So `on 2027-04-06: annunciation rank 7` keeps the example's feast on April 6 alone.
- If a higher waiting feast takes the date of such a line, it's dropped or waits like any other. If
  it's dropped, the feast may not be kept that year. A single-date line that's tied or outranked among
  its date's own lines places nothing, and nor does any other kind of line.
- A winner's `eve` takes the `evening:` services of the date before, if that date's winner or clash
  has a lower rank, or it has neither. If a line in a clash would take the evening, the evening has
  that clash too. A moved feast always follows an equal or higher rank, so it gets no eve.
- A DAY that doesn't exist, or is a common, is a missing day. Its line still competes, and `check`
  reports it, as `on 03-25: missing day NAME`.

`calendar` prints a line for each date from FROM to TO, which lie in the years 2000 to 2199. In place
of a name may stand `no day`, `missing day NAME` or `clash of A, B`.

    2027-04-04 Sun low-sunday
    2027-04-05 Mon annunciation, moved from 2027-03-25
    …
    2027-07-10 Sat saturday; evening: st-benedict-eve
    2027-07-11 Sun st-benedict

`cards` prints each date's services. Each card is a line such as `Monday 5 April 2027`, and then what
`card` prints for the day that has that service, and a line with only a form feed goes between cards.
A card that can't be made is left out, and reported on standard error, as in
`ribbons: 2027-08-16 lauds: no day`.

## What's proved
The proofs begin once Python has read the file, and end before anything is put into words. So reading
the shorthand, and all that's printed, are only tested.

### Texts and references
A part's chain is the references that lead to its text. It's broken if it's circular, or if one of
them is missing.
- A day's own text always overrides a borrowed one. Any other part gets the first text along the
  chain that the monks wrote.
- A part that a day takes from the same day has just the text that the day's own card gives for the
  part that it points to. If either has none, so has the other.
- Following a chain always ends. A reference that's called missing really is. A chain that's called
  circular really would go on forever, and is cut where it first closes a circle.
- The quick way to find a text, which `card`, `cards`, `check` and `compare` use, always gives the
  same answer as following the chain link by link, as `trace` does.
- `check` finds every broken chain, for each part of each day's services and each line of a common.
  It leaves a common's nameless line to the days, unless it points to a part that's never listed.
- `check` finds nothing in a file with no such broken chain, no bad base and no missing day. Telling
  whether a base is bad, and the report of missing days, are only tested.

### Cards
- A card lists every part of the service, exactly in the abbey's order.
- A service is refused a card exactly when one of its parts has a broken chain. The refusal gives
  each such chain, and no other.
- A card never uses more ribbons than the book has. That no two have the same name is only tested.
- Each page turn and each ribbon brings the guest to the right page.
- A ribbon is only moved to a page that's open at some time during the part, and a part's moves come
  in the order that its pages are read. That the card asks for each move just when its page is open
  is only tested.
- A guest is only sent to a ribbon for a page that's more than one leaf away, and only has to find
  such a page by number if no ribbon lies there.
- Marks never change which pages a guest reads, or whether there's a card.

It isn't proved that the ribbons are well placed, or that a marked part gets one. Both are tested.

### The calendar
- No date in the range is left out, and a date has the same day and evening in every range.
- Each date has just the winner or the clash that "Which day is kept" gives it.
- A moved feast is never early, and outranks all the lines of the date that it wins.
- An outranked line is moved once at most, and not if its day has won a date in the meantime. Another
  line for the same day can still win another date, and then the feast is kept twice.
- A feast that's placed by hand is never moved by another of its lines in that year.
- A winning line only gives its own day and its own eve, and only if they're real days. A clash, or a
  date that nothing wins, gives none.
- An evening is taken just when the next date's winner, or a line in its clash, has an eve and
  outranks this date's winner or clash, if it has one.

All but the first of these are about the steps that choose a winner, a day and an evening. What comes
before and after those steps is only tested:
- Finding the dates that a line falls on, and starting afresh at each New Year.
- Putting each winner, evening and "moved from" against the right date.
- That `cards` picks the right card for each date and service, with an eve's for just the `evening:`
  services.

### Crashes, time and memory
The proofs don't rule out a crash. Arithmetic and indexes are checked at run time, and so are the
page ranges that Python hands over. Very large files can take a lot of time or memory:
- Planning the ribbons takes memory that grows with the square of a service's parts, from 16 MB for
  500 parts to over 1 GB for 5,000. `cards` plans each day's service once, and 365 different ones of
  500 parts take 12 s.
- `trace`, and the report of a broken chain, list every link, and with nameless lines a chain can pass
  the same bases for each day. If 1,100 days each have the day before as their base, and repeat its
  Vespers, `trace` takes 200 MB. For 3,000 it takes 1.5 GB.
- `check` lists a broken chain for each part of each day. If 3,000 days of 96 parts each have the day
  before as their base, and the first base is missing, it takes nearly 2 minutes and 7 GB.
- `cards` lists a broken chain for each date, so a year of chains with 50,000 links takes 7 s and
  prints 140 MB.
- With nameless lines, one year's days are enough. If 365 days each borrow 12 parts from the day
  before, and the chains are broken at the far end, `check` and a year's `cards` each take over a minute.

## What's only tested
- All of the Python, including reading the shorthand, and the command around the proved parts. Drawn
  files go from their text to what `card`, `trace` and `check` print, which is compared with a
  model. They have two services, commons, titles, repeated parts, borrowing across services,
  nameless lines and marks.
- That slips are caught. In drawn files, each part's line is joined to the line above, each heading is
  commented out with any number of its lines, and a note is put after each line.
- The printed words, by a simulated guest who obeys each sentence as they come to it, and the
  messages about bad references.
- That the printed card leaves the fewest marked pages to find by number, then the fewest pages, then
  has the fewest moves, then uses the fewest ribbons. It's compared with a search of all the plans in
  a book of 28 pages, with omitted parts and as many ribbons as are of use, with marks and without.
  One service is tried with up to 42 ribbons.
- That a marked page never has to be found while a ribbon serves only unmarked parts, in services of
  up to 2,500 parts with 1,000 ribbons, and that the example's cards for 2027 have none to find.
- That simple days read as they did with the old reader, and that `compare` would report a
  difference in any service of any day, which is tried with an old reader that's made to be wrong.
- That long chains are quick, unless many broken ones have to be printed. Each command is timed on
  50,000 days that borrow from the day before. `card`, `check` and `compare` are also timed on a
  chain of over a billion references among them.
- The dates of Easter and Advent, in every year, and what `calendar` and `cards` print. Drawn
  calendars around one New Year are compared with a model, in several ranges, and each card with what
  `card` prints.
- That a year's cards take only seconds, with 365 different days of eight services, or at the end of
  those long chains. Both commands are also timed on all 200 years, with a line for each date.
