# Reviews

## 2027-01-09, after the ticket for marked parts
**I found no bug.** All of this was tried on the built program.
- 20,000 drawn cards, with marks, repeated and omitted parts, 0 to 4 ribbons and the largest page
  numbers. A guest who obeyed each sentence was never lost, and no card asked more than the best plan
  that a search found. A ribbon for each marked part was always enough.
- 600 drawn calendars, around New Year, Easter and leap days, and 400 drawn files of tangled
  references. `calendar`, `cards`, `card`, `trace` and `check` agreed with models written for this
  review, and `compare` found no difference.
- Without marks, the build from before the ticket prints the same cards, for the example's 200 years
  and for 365 different days of eight services.
- Each bad form of `marked`, names that are also keywords, other alphabets, CR LF, UTF-16, a link, a
  pipe, a file given twice over, the program's own output as its input, bad dates and a full disk.
- Speed. A year of 365 different days, with eight marked services of 40 parts, takes 2 s. One service
  of 2,500 parts takes 2 to 7 s.

### For the owner to decide
These follow the rules as they're written, so they aren't bugs, but each could hurt someone.
1. **Too few ribbons for the marks gives no warning.** This is the open question in NOTES.md. Give the
   example `ribbons: red`, and all 730 cards for 2027 say "Find page" for a canticle or the Our
   Father. `cards` and `check` both exit with 0. With two ribbons, no card does. Should `check` say so?
2. **A moved feast can be kept twice, if a later line names its day.** Add
   `on 2027-04-06: annunciation rank 7` to the example, as a monk might who moves the feast by hand.
   `calendar` keeps it on April 5, "moved from 2027-03-25", and again on April 6, and exits with 0.
   Is that what "kept once at most" should allow?
3. **A feast that's still waiting when the year ends is dropped with no warning.** Add
   `day sylvester < sunday` and `on 12-31: sylvester rank 3 moves`. December 31, 2028 is a Sunday, so
   he isn't kept that year, and `calendar` exits with 0. Should it report him?
4. **Commenting out a day's heading gives its lines to the entry above.** Put `#` before
   `day low-sunday`, and take out its line of the calendar. Easter week's collect changes from page
   531 to 545, and `check` finds nothing. It's only caught if the entry above has that part too.
5. **One bad reference at the end of a very long chain makes `check` slow.** It prints every broken
   chain whole, as the owner chose. Take eight services of 12 parts, and days that each have the day
   before as their base, with the first base misspelled. For 366 days it prints 43 MB in 1.4 s. For
   3,000 it prints 3.2 GB, and takes 107 s and 6.7 GB of memory. An abbey is unlikely to write that.

## 2027-01-09, a second look at the same program
**I found no bug.** I looked where the review above didn't, using the build from `stet release`.
- The shipped folder, copied elsewhere, reached through a link and by PATH, in other time zones and
  locales, with no environment, beside a stray ordo.py, and run 24 times at once. The cards were the
  same. Without its Python folder, it says what's missing.
- Signals, a pause, killing the Python process, closed streams, and slow readers of the cards and of
  the errors. No run that was cut short exited with 0, and no process was left behind.
- Services too long for a search of all plans: 1,500 of 15 to 150 parts, and 12 of 500 to 800, with up
  to 40 ribbons. Each card could be obeyed, and matched a separately written planner in marked pages
  to find, pages to find, moves and ribbons.
- 40 drawn calendars of about 450 lines. `calendar` matched a fresh model on every date of 200 years.
- 2,308 damaged copies of the example: lines joined or doubled, a word processor's dashes and spaces,
  lost or misplaced punctuation, notes at a line's end, and the file cut short. Each was reported, or
  made no visible change to a card, apart from 6 to 8 below.
- Speed, on a litany of 2,500 parts, 7,000 feasts that move, a circle of 366 bases, and huge lines.

### For the owner to decide
The five above are still open. These follow the rules as they're written too.

6. **A title swallows a line that's joined to it, and the guest gets the wrong page.** Under
   `st-benedict`, lose one line break, to get `lauds.hymn 710-711: Inter aeternas lauds.antiphon 712`.
   His Lauds then sends guests to Sunday's antiphon at page 110, and `check` finds nothing. The only
   sign is the hymn's odd title. Should `check` report a title that has a listed SERVICE.PART in it?
7. **A note after a title is printed for the guests.** `vespers.hymn 714-715: Gemma caelestis # ask
   Br. Paul` puts "# ask Br. Paul" on the card. On a line with no title, such a note is refused.
   NOTES.md says that a comment takes a whole line, but README.md doesn't. Should it be refused here?
8. **A file that's cut short among its feasts still passes.** Without the example's last line, July 11,
   2027 is a plain Sunday, and `check` and `calendar` exit with 0. Nothing marks the end of a file,
   and nothing reports a day that the calendar never names. Should `check` list such days?
9. **A feast that's moved earlier by hand is kept twice as well,** as in 2. Add
   `on 2027-03-20: annunciation rank 7`, and it's kept on March 20 and on April 5, with exit code 0.
10. **With nameless lines, one year's days are enough for the slowness in 5.** Take 365 days that each
    have the day before as their base, and borrow their 12 parts of Lauds from its Vespers. The first
    base is a common, whose Vespers repeats Lauds by nameless lines. If it has its Lauds, `check` takes
    0.1 s. If not, `check` prints 1.3 GB, and takes 82 s and 2.7 GB of memory, and a year's `cards`
    takes 66 s. It comes of printing each chain whole, and an abbey is unlikely to write it.

## What the owner decided
The ticket "Slips in the shorthand reach the guests unreported" settled all ten. Points 2, 4, 6, 7 and
9 are mended, and README.md has their rules. The others stay as they are.
