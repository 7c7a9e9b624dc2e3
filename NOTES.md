# Notes

## Rules that must always hold
1. My card lists every part of the service, exactly in the abbey's order.
2. A day's own text always overrides a borrowed one.
3. My card never uses more ribbons than the book has.
4. Every chain ends. A circular or missing reference is reported, and no page is ever guessed. One
   that's called circular or missing really is, and `card`, `trace`, `check` and `compare` agree.
5. If I do what my card says, the book is open at the right page for every part.
6. A simple day reads just as it did with the old Python reader.
7. A part that a day takes from the same day has just the text that the day's own card gives for the
   part that it points to.
8. Long chains are quick, and a year's cards take only seconds.
9. A date gets the same days and cards whatever range I ask for, and no day is ever guessed.
10. A moved feast is kept once at most, never early, and never displaces an equal or higher rank.
11. A feast that I've placed by hand is never also moved by another of its lines that year.
12. I never have to find a marked part's page so that an unmarked part can have a ribbon.
13. Marks never change which pages I read.
14. A listed part's line that's joined to a title, or left under a commented heading, is always
    reported, and never changes a card.

## Other rules
### The file
- Names are letters, digits, hyphens and underscores, with no combining marks, and case matters.
- A service has to be listed above any line for one of its parts. Entries may come in any order.
- Only a heading, real or commented, ends an entry. So a `marked` line or a line of the calendar may
  come in the middle of one.
- Each of these makes the file unusable: a line for a part that its service doesn't list, anything
  defined twice, a bad `marked` line, an `evening:` that names no service, an `eve` with no `evening:`
  above it, and a single date outside the years 2000 to 2199.
- The message for a line of no known kind lists every kind.

### References
- A line that borrows, named or nameless, counts as one reference and overrides its entry's base, as
  its own text would. If its reference is bad, that's reported, and the base isn't used in its place.
- A reference to a part or a service that's never listed is a missing reference.
- A chain is circular when it comes back to the same part of the same entry, and is printed up to
  there. So a day may borrow from another part of itself. But a chain goes on if it has followed a
  nameless line since it was there, and "the same day" is now a different entry. If it has been
  there several times, that has to be true of each.
- A bad reference stops only the cards that depend on it. `check` also reports those that no card
  depends on. It prints each broken chain whole, to show which cards are affected.
- A day is simple if each of its texts is at most one reference away. `compare` expects the old
  reader to match on every such text, on any day, and to have no answer for the others. The old
  reader takes a nameless line as naming the entry where it's written.

### Cards
- Every day has every service. A part that's left out is still on the card, as "Not said today."
- A hyphen in a name becomes a space, except in a ribbon's.
- Even pages are on the left, and a ribbon serves just the two facing pages where it lies. None is
  spent on the first part, or on a page that's one leaf forward or back.
- Ribbons are handed out in the order that the file lists them. `ribbons:` alone means none.
- A card is obeyed one sentence at a time. The guest reads on to the page of each ribbon move, makes
  it, and reads on again. A move to the spread where the part ends comes after all its reading.
- With too few ribbons for the marks, a marked part counts each time that its page has to be found.
  The order of the names in a `marked` line doesn't matter.

### The calendar
- Tied lines clash even if they name the same day, as in `clash of feria, feria`. They aren't
  outranked, so they don't wait, even if they move. Those below them do. If a waiting line outranks a
  tie, there's no clash, and the tied lines are dropped or wait.
- A line that crosses New Year belongs to the year where it lands, so it may come twice in a year, or
  not at all. It can wait each time.
- If two lines place the same day by hand in one year, each stops the other from waiting.
- Taking an evening isn't winning a date, so it doesn't stop a line of the eve's day from waiting.
- A day needs no line in the calendar. A feast that's still waiting at the year's end isn't reported.
- A missing day moves, is placed by hand and has its eve, like any other. `check` prints its WHEN as
  it was written.
- `calendar` doesn't look at references. `cards` reports a bad one as `card` does, after the date
  and the service. It still prints an eve's cards on a date that has no day, or a clash.
