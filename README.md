# Abbey Guest Ribbon Guide
`ribbons` reads the monks' shorthand, follows what each day borrows from another, and prints a card
that takes a guest through one service: where to put the ribbons, and where to turn for each part.
A Python module, python/ordo.py, stores the entries. Its old reader follows only one reference, and
the command replaces it.

Build it with `stet release -o out/ribbons`, which needs Python 3.11 or later. Ship all of out/.

    out/ribbons card examples/abbey.ordo sunday vespers         # a guest's card
    out/ribbons days examples/abbey.ordo                        # the days' names
    out/ribbons trace examples/abbey.ordo st-benedict vespers   # where each part comes from
    out/ribbons check examples/abbey.ordo                       # every circular or missing reference
    out/ribbons compare examples/abbey.ordo                     # the new reader against the old one

Part of that card:

    Before the service
      Put the red ribbon at page 120.
      Put the green ribbon at page 18.
      Put the gold ribbon at page 20.
    …
     6. Antiphon
        Turn the page, to 128.
        While page 128 is open, move the red ribbon there.
     7. Magnificat
        Go to the green ribbon, at page 18. Read on to page 19.
     8. Antiphon
        Go to the red ribbon, at page 128.

The exit code is 1 if `card`, `trace` or `check` finds a bad reference, or if `compare` finds a
difference. It's 2 for a command line or a file that can't be used, and 3 if output was lost.

## The shorthand
    # The book's ribbons, and the parts of each service in order. A part may come twice.
    ribbons: red green
    service vespers: antiphon psalms antiphon hymn collect

    # A part has its page or pages, and perhaps a title.
    day sunday: Sunday
      vespers.antiphon  119
      vespers.psalms    120-125: Psalms 109 to 112
      vespers.hymn      127
      vespers.collect   111

    # A common only lends. It has no card, so it needn't have every part.
    common advent
      vespers.hymn      402: Conditor alme siderum

    # This day borrows from sunday all that it doesn't change. A line may borrow
    # the same part from elsewhere, borrow a different part, or leave one out.
    day advent-1 < sunday: First Sunday of Advent
      vespers.hymn      < advent
      vespers.collect   < sunday vespers.antiphon
      vespers.antiphon  omit

### Borrowing from the same day
A line with no name borrows from the same day: the one whose card is being made, however many bases
away the line is. So Sunday, or a common, can say once that Vespers repeats the collect of Lauds.

    day sunday
      lauds.collect    111
      vespers.collect  < lauds.collect

    day st-benedict < sunday
      lauds.collect    713

| With this line | Sunday's Vespers has | Saint Benedict's has |
|-|-|-|
| Under Sunday, `vespers.collect < lauds.collect` | 111 | 713, his own |
| Under Sunday, `vespers.collect < sunday lauds.collect` | 111 | 111, since the line names Sunday |
| The first, and under the feast, `vespers.collect < sunday` | 111 | 111, just as on Sunday's card |

Once a chain follows a line that names an entry, that entry is "the same day" from there on. `trace`
shows which day a nameless line went to, as in `st-benedict < sunday < st-benedict lauds.collect`.

## What's proved
These hold for any entries that Python hands over, and for a card or a report before it's printed.
- A card lists every part of the service, exactly in the abbey's order.
- A day's own text always overrides a borrowed one. Any other part gets the first text along the
  chain of references that the monks wrote.
- A part that a day takes from the same day has just the text that the day's own card gives for the
  part that it points to. If either has none, so has the other.
- Following a chain always ends. A reference that it calls missing really is, and a chain that it
  calls circular really would go on forever, and is cut where it first closes a circle.
- A service is refused a card exactly when one of its parts has such a chain, and the refusal has
  the chain of each such part, and no other.
- A card never uses more ribbons than the book has. That no two have the same name is only tested.
- Each page turn and each ribbon brings the guest to the right page. A ribbon is only moved to a
  page that's open at some time during the part, and a part's moves come in the order that its pages
  are read. That the card asks for each move just when its page is open is only tested.
- A guest is only sent to a ribbon for a page that's more than one leaf away, and only has to find
  such a page by number if no ribbon lies there. That the ribbons were well placed is only tested.
- `check` finds every broken chain, for each part of each day's services and each line of a common.
  It leaves a common's nameless line to the days, unless it points to a part that's never listed. It
  finds nothing in a file where none of those chains is broken and no base is bad. Telling whether a
  base is bad is only tested.
- `card`, `check` and `compare` remember where each chain led, so as not to follow it again. They
  always get the text that `trace` gets by following it link by link, or none if it's broken.

The proofs don't rule out a crash. Arithmetic and indexes are checked at run time, and so are the
page ranges that Python hands over. The planner's memory grows with the square of a service's parts,
from 16 MB for 500 parts to over 1 GB for 5,000. `trace`, and the report of a broken chain, list
every link, and with nameless lines a chain can pass the same bases for each day. If 1,100 days each
have the day before as their base, and repeat its Vespers, `trace` takes 200 MB. For 3,000 it takes
1.5 GB.

## What's only tested
- All of the Python, including reading the shorthand, and the command around the proved parts. Drawn
  files go from their text to what `card`, `trace` and `check` print, which is compared with a
  model. They have two services, commons, titles, repeated parts, borrowing across services and
  nameless lines.
- The printed words, by a simulated guest who obeys each sentence as they come to it, and the
  messages about bad references.
- That the printed card leaves the fewest pages to find by number, then has the fewest moves, then
  uses the fewest ribbons. It's compared with a search of all the plans in a book of 28 pages, with
  omitted parts and as many ribbons as are of use. One service is tried with up to 42 ribbons.
- That simple days read as they did with the old reader, and that `compare` would report a
  difference in any service of any day, which is tried with an old reader that's made to be wrong.
- That long chains are quick. Each command is timed on 50,000 days that borrow from the day before.
  `card`, `check` and `compare` are also timed on a chain of over a billion references among them.
