# Reviews

## 2027-01-09, after the ticket for marked parts
**I found no bug.** All of this was tried on the built program.
- 20,000 drawn cards, with marks, repeated and omitted parts, 0 to 4 ribbons and the largest page
  numbers. A guest who obeyed each sentence was never lost, and no card asked more than the best plan
  that a search found. A ribbon for each marked part was always enough.
- 600 drawn calendars, around New Year, Easter and leap days, and 400 drawn files of tangled
  references. `calendar`, `cards`, `card`, `trace` and `check` agreed with models written for this
  review, and `compare` found no difference.
- Without marks, the build from before the ticket prints the same cards, for the example's 200 years
  and for 365 different days of eight services.
- Each bad form of `marked`, names that are also keywords, other alphabets, CR LF, UTF-16, a link, a
  pipe, a file given twice over, the program's own output as its input, bad dates and a full disk.
- Speed. A year of 365 different days, with eight marked services of 40 parts, takes 2 s. One service
  of 2,500 parts takes 2 to 7 s.

### For the owner to decide
These follow the rules as they're written, so they aren't bugs, but each could hurt someone.
1. **Too few ribbons for the marks gives no warning.** This is the open question in NOTES.md. Give the
   example `ribbons: red`, and all 730 cards for 2027 say "Find page" for a canticle or the Our
   Father. `cards` and `check` both exit with 0. With two ribbons, no card does. Should `check` say so?
2. **A moved feast can be kept twice, if a later line names its day.** Add
   `on 2027-04-06: annunciation rank 7` to the example, as a monk might who moves the feast by hand.
   `calendar` keeps it on April 5, "moved from 2027-03-25", and again on April 6, and exits with 0.
   Is that what "kept once at most" should allow?
3. **A feast that's still waiting when the year ends is dropped with no warning.** Add
   `day sylvester < sunday` and `on 12-31: sylvester rank 3 moves`. December 31, 2028 is a Sunday, so
   he isn't kept that year, and `calendar` exits with 0. Should it report him?
4. **Commenting out a day's heading gives its lines to the entry above.** Put `#` before
   `day low-sunday`, and take out its line of the calendar. Easter week's collect changes from page
   531 to 545, and `check` finds nothing. It's only caught if the entry above has that part too.
5. **One bad reference at the end of a very long chain makes `check` slow.** It prints every broken
   chain whole, as the owner chose. Take eight services of 12 parts, and days that each have the day
   before as their base, with the first base misspelled. For 366 days it prints 43 MB in 1.4 s. For
   3,000 it prints 3.2 GB, and takes 107 s and 6.7 GB of memory. An abbey is unlikely to write that.
