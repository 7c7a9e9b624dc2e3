# Abbey Guest Ribbon Guide
Guests at an abbey get lost when a service jumps between weekday, seasonal and feast pages. `ribbons`
prints a card that takes a guest through one service. It says where to put the book's ribbons, and
where to turn for each part.

The cards come from one file in the monks' shorthand, which says what each day borrows from another
and what it changes. A Python module, python/ordo.py, parses and stores that file. Its old reader
follows only one reference, and this command replaces it.

## How to run it
Build it with `stet release -o out/ribbons`, which needs Python 3.11 or later, and ship all of out/.
This prints the card for Sunday's Vespers in the example abbey:

    out/ribbons card examples/abbey.ordo sunday vespers

Its whole output is:

    Sunday
    Vespers

    Before the service
      Put the red ribbon at page 120.
      Put the green ribbon at page 18.
      Put the gold ribbon at page 20.

     1. Opening: O God, come to my assistance
        Begin on page 12.
     2. Psalms: Psalms 109 to 112
        Go to the red ribbon, at page 120. Read on to page 125.
     3. Reading
        Turn the page, to 126.
     4. Responsory
        Look at page 126, which is already open.
     5. Hymn: Lucis Creator optime
        Look at page 127, which is already open.
     6. Antiphon
        Turn the page, to 128.
        While page 128 is open, move the red ribbon there.
     7. Magnificat
        Go to the green ribbon, at page 18. Read on to page 19.
     8. Antiphon
        Go to the red ribbon, at page 128.
     9. Our father
        Go to the gold ribbon, at page 20.
    10. Collect
        Find page 111.
    11. Blessing
        Go to the gold ribbon, at page 21.

**To print a week's cards,** run `out/ribbons cards FILE FROM TO`, with the first and last date, such
as `2027-07-05 2027-07-11`. It prints a card for each service of each date.

**After any change to the file,** run `out/ribbons check FILE`. It reports every circular or missing
reference, and every day that the calendar names but the file doesn't have.

Four more commands help you to look into a file.
- `days FILE` lists the days.
- `trace FILE DAY SERVICE` shows where each part's text comes from.
- `calendar FILE FROM TO` lists the day that's kept on each date.
- `compare FILE` compares this program's texts with those of the old reader.

The exit code is 1 if `card`, `trace` or `check` finds a bad reference, `compare` finds a difference,
`check` finds a missing day, `calendar` can't give a date or an evening its day, or `cards` leaves a
card out. It's 2 for a command line or a file that can't be used, and 3 if output was lost.

## The shorthand
    # The book's ribbons, and the parts of each service in order. A part may come twice.
    ribbons: red green
    service vespers: antiphon psalms antiphon hymn collect

    # A part has its page or pages, and perhaps a title.
    day sunday: Sunday
      vespers.antiphon  119
      vespers.psalms    120-125: Psalms 109 to 112
      vespers.hymn      127
      vespers.collect   111

    # A common only lends. It has no card, so it needn't have every part.
    common advent
      vespers.hymn      402: Conditor alme siderum

    # This day borrows from sunday all that it doesn't change. A line may borrow
    # the same part from elsewhere, borrow a different part, or leave one out.
    day advent-1 < sunday: First Sunday of Advent
      vespers.hymn      < advent
      vespers.collect   < sunday vespers.antiphon
      vespers.antiphon  omit

The references that lead to a part's text are its chain. A chain is broken if it's circular, or if
one of them is missing. `check` follows the chain of each part of each day, and of each line of a
common.

### Borrowing from the same day
A line with no name borrows from the same day: the one whose card is being made, however many bases
away the line is. So Sunday, or a common, can say once that Vespers repeats the collect of Lauds.

    day sunday
      lauds.collect    111
      vespers.collect  < lauds.collect

    day st-benedict < sunday
      lauds.collect    713

| With this line | Sunday's Vespers has | Saint Benedict's has |
|-|-|-|
| Under Sunday, `vespers.collect < lauds.collect` | 111 | 713, his own |
| Under Sunday, `vespers.collect < sunday lauds.collect` | 111 | 111, since the line names Sunday |
| The first, and under the feast, `vespers.collect < sunday` | 111 | 111, just as on Sunday's card |

The part is looked up afresh, in that day's own lines and then its bases, and if it's omitted there,
so is this one. Once a chain follows a line that names an entry, even a common, that entry is "the
same day" until another is named. A base never changes it. `trace` shows which day a nameless line
went to, as in `st-benedict < sunday < st-benedict lauds.collect`. `check` follows a common's nameless
line for each day that reaches it, and for the common itself only if it points to a part that's never
listed.

### Marking the parts that guests sing
Guests can't hunt for a page when they join in, so the example marks its canticles and Our Fathers.

    marked lauds: benedictus our-father
    marked vespers: magnificat our-father

A marked part has first call on the ribbons, on every day and each time that it comes. It needs
none if it's the first part said, is omitted, or begins on a page that's open or one leaf away. The
ribbon may be laid beforehand or moved there, and may serve other parts too. After the marks, a card
has the fewest pages to find, then the fewest moves, then the fewest ribbons.

| At Saint Benedict's Vespers | Without the marks | With them |
|-|-|-|
| Reading | Go to the green ribbon, at page 904. | Find page 904. |
| Hymn | Go to the gold ribbon, at page 714. | Find page 714. |
| Magnificat | Find page 18. | Go to the green ribbon, at page 18. |
| Our father | Find page 20. | Go to the gold ribbon, at page 20. |

If the book has too few ribbons for the marked parts, the card is still printed, and says "Find page"
for as few of them as it can, with no warning. A ribbon for each marked part of the service is always
enough.

A service has one `marked` line at most, anywhere below its own, and it names one or more of the
service's parts, once each. A mark doesn't travel with a borrowed text.

### Slips that are caught
A line that can't be read makes the whole file unusable. Every command then exits with 2, and gives
the first bad line's number and what's wrong with it. These slips make it unusable too:
- **A line that's joined to a title,** as in `lauds.hymn 710: Inter aeternas lauds.antiphon 712`. The
  title of a part or an entry can't contain SERVICE.PART for any part that's listed above, even inside
  a word. Case matters, and `Ps.109` is fine.
- **A part's line under a commented heading.** A comment that has the form of a `day` or `common`
  heading, after its leading `#`s and spaces, ends the entry above. No part's line may follow until
  the next real heading. `# common texts` has that form, so it counts as a heading. Other comments are
  fine, and so is an entry that's commented out whole.
- **A note after a title,** as in `vespers.hymn 714: Gemma caelestis # ask Br. Paul`. A comment takes a
  whole line. No word in the title of a part or an entry may begin with `#`, unless a digit 0 to 9
  comes next. `Hymn #42` and `Tone in F#` are fine.

No rule can catch every slip, so read the cards after a change. These can pass unnoticed:
- A deleted heading, whose lines go to the entry above. So do those of a commented heading that has
  lost its form, such as `# was day low-sunday`.
- Other joined lines, such as a heading that's joined to a title, or any line joined to a comment.
- A file that's cut short.
- A note that begins with a digit, or touches the title, as in `Gemma #2 or 3?` or `Gemma# ask`.

## The calendar
The same file says which day is kept on each date. This is part of the example's calendar for 2027.

    evening: vespers
    on sunday: sunday rank 4
    on saturday: saturday
    on easter-3: holy-thursday rank 9
    on easter+7: low-sunday rank 9
    on advent+1: advent-1-monday rank 2
    on 03-25: annunciation rank 7 moves eve annunciation-eve
    on 07-11: st-benedict rank 7 moves eve st-benedict-eve

A line is `on WHEN: DAY`, then any of `rank N` (0 to 99, and 0 if not given), `moves` and `eve DAY`,
in that order. Lines may share a WHEN, and may come above their days. `evening:` comes once at most,
below its services and above any `eve`. WHEN is one of these:
- A weekday, `sunday` to `saturday`.
- A yearly date, `03-25`, or a single one, `2027-09-14`. `02-29` comes only in leap years.
- `easter` (Gregorian) or `advent` (the Sunday from November 27 to December 3), perhaps with `+N` or
  `-N` days. N is at most 365, and may cross New Year.

### Which day is kept
- The highest rank wins a date. A tie for highest among its own lines is a clash, and none wins.
- An outranked line is dropped, unless it `moves`. Then it waits, and wins the first later date where
  it outranks all the date's own lines. Those are dropped or wait in turn. Waiting lines go by highest
  rank, then earliest date, then the file's order.
- A line stops waiting once its day wins a date, even by another line on its first date, or when the
  year ends.
- A single-date line that outranks all its date's other own lines places its day by hand. In that
  year, no other line for that day waits. They still win where they're highest, and are dropped where
  they're outranked. So `on 2027-04-06: annunciation rank 7` keeps the example's feast on April 6 alone.
- If a higher waiting feast takes the date of such a line, it's dropped or waits like any other. If
  it's dropped, the feast may not be kept that year. A single-date line that's tied or outranked among
  its date's own lines places nothing, and nor does any other kind of line.
- A winner's `eve` takes the `evening:` services of the date before, if that date's winner or clash
  has a lower rank, or it has neither. If a line in a clash would take the evening, the evening has
  that clash too. A moved feast always follows an equal or higher rank, so it gets no eve.
- A DAY that doesn't exist, or is a common, is a missing day. Its line still competes, and `check`
  reports it, as `on 03-25: missing day NAME`.

`calendar` prints a line for each date from FROM to TO, which lie in the years 2000 to 2199. A moved
feast reads `2027-04-05 Mon annunciation, moved from 2027-03-25`, and a date that loses its evening
reads `2027-07-10 Sat saturday; evening: st-benedict-eve`. In place of a name may stand `no day`,
`missing day NAME` or `clash of A, B`.

`cards` prints each date's services. Each card is a line such as `Monday 5 April 2027`, and then what
`card` prints for the day that has that service, and a line with only a form feed goes between cards.
A card that can't be made is left out, and reported on standard error, as in
`ribbons: 2027-08-16 lauds: no day`.

## Known limits
Very long services or chains can take a lot of time or memory.
- Planning the ribbons takes memory that grows with the square of a service's parts, from 16 MB for
  500 parts to over 1 GB for 5,000. `cards` takes 12 s for 365 different services of 500 parts.
- `trace` lists every link. If 3,000 days each have the day before as their base, and repeat its
  Vespers by a nameless line, it takes 1.5 GB.
- `check` prints a broken chain whole for each part of each day. If 3,000 days of 96 parts each have
  the day before as their base, and the first base is missing, it takes nearly 2 minutes and 7 GB.
- `cards` prints a broken chain for each date, so a year of chains with 50,000 links prints 140 MB.
  With nameless lines, a broken chain through 365 days can take `check` or `cards` over a minute.

## What's proved
The proofs begin once Python has read the file, and end before anything is put into words. They don't
rule out a crash, since arithmetic, indexes and page ranges are checked at run time.

**Texts**
- A day's own text always overrides a borrowed one. Any other part gets the first text along its
  chain, and the quick lookup behind the cards agrees with following it link by link.
- A part that's taken from the same day has just the text, if any, that the day has for the other part.
- Following a chain always ends, and one that's called circular or missing really is.
- `check` misses no broken chain, and finds nothing unless a chain, a base or a day is at fault.

**Cards**
- A card lists every part of the service, exactly in the abbey's order. It's refused just when a
  part's chain is broken, and the refusal gives each such chain and no other.
- A card never uses more ribbons than the book has.
- Each page turn and each ribbon brings the guest to the right page. A ribbon is only used for a page
  that's more than one leaf away, and such a page is only found by number if no ribbon lies there.
- A ribbon is only moved to a page that's open during that part, in the order that the pages are read.
- Marks never change which pages a guest reads, or whether there's a card.

**The calendar**
- No date in a range is left out, and a date has the same day and evening in every range.
- Given each date's lines, the winner or the clash is the one that "Which day is kept" describes. A
  moved feast is never early, and outranks all the lines of the date that it wins.
- An outranked line is moved once at most, and not if its day has won a date in the meantime, or if
  another line places that day by hand that year. Another line can still keep the feast a second time.
- Given the winners, an evening is taken just when the ranks say so, and no day or eve is guessed.

## What's only tested
- All of the Python is only tested. That includes reading the shorthand, catching slips and refusing
  two ribbons with the same name.
- So is everything that's printed, and each exit code. A simulated guest obeys each card sentence by
  sentence, which shows that a move is asked for just when its page is open.
- Only tests show that the ribbons are well placed, and that marked parts get them first. Cards for
  small books are compared with a search for the best plan.
- Only tests show that `check` tells good bases from bad and reports missing days, that simple days
  read as they did with the old reader, and that `compare` would report a difference.
- The rest of the calendar is tested, mostly against a model: finding the dates that a line falls on,
  starting afresh at New Year, putting each winner, evening and "moved from" against the right date,
  and picking the right card for each date and service.
- Speed is only tested, on chains of 50,000 days, a year's cards and all 200 years of the calendar.

`stet prove` checks the proofs, and `stet test --scripts` runs the tests. The tests of whole commands
are in src/commands/, by subject, and the scripts in test/ try the Python and the built program.
