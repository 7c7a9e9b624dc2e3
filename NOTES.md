# Notes

## Open questions
None.

## Rules that must always hold
1. My card lists every part of the service, exactly in the abbey's order.
2. A day's own text always overrides a borrowed one.
3. My card never uses more ribbons than the book has.
4. A circular or missing reference is reported, and no page is ever guessed.
5. If I do what my card says, the book is open at the right page for every part.
6. A simple day reads just as it did with the old Python reader.
7. A part that a day takes from the same day has just the text that the day's own card gives for the
   part that it points to.
8. Every chain ends, and one that's called circular or missing really is. `card`, `trace`, `check`
   and `compare` agree about it.
9. Long chains are quick.
10. A date gets the same days and cards whatever range I ask for, and no day is ever guessed.
11. A moved feast is kept once at most, never early, and never displaces an equal or higher rank.
12. A year's cards take only seconds.
13. I never have to find a marked part's page so that an unmarked part can have a ribbon.
14. Marks never change which pages I read, and have no effect on a file that has none.
15. A listed part's line that's joined to a title, or left under a commented heading, is always
    reported, and never changes a card.
16. A feast that I've placed by hand is never also moved by another of its lines that year.

## Other rules
- Even pages are on the left, and two facing pages share a ribbon.
- No ribbon is spent on the first part, or on a page that's one leaf forward or back. A ribbon only
  serves the two pages where it lies.
- A card is obeyed one sentence at a time. The guest reads on to the page of each ribbon move, makes
  it, and reads on again. A move to the spread where the part ends comes after all its reading.
- With too few ribbons for the marks, a marked part counts each time that its page has to be found.
  The order of the names in a `marked` line doesn't matter.
- A `marked` line doesn't end the entry that it's written under. A bad one makes the file unusable.
- The message for a line of no known kind lists every kind, `marked` too.
- Ribbons are handed out in the order that the file lists them. `ribbons:` alone means none.
- A line that borrows, named or nameless, counts as one reference and overrides its entry's base, as
  its own text would. If its reference is bad, that's reported, and the base isn't used in its place.
- A reference that names an entry means that entry, even when another day reaches it by borrowing.
- A nameless line, such as `vespers.collect < lauds.collect`, borrows from "the same day". The part
  is looked up afresh, in that day's own lines and then its bases. If it's omitted, so is this one.
- "The same day" is the day whose card is being made, until the chain follows a line that names an
  entry. Then it's that entry, even a common, until another is named. A base never changes it.
- A nameless link is printed like any other, with the name of the day that it went to.
- A chain is circular when it comes back to the same part of the same entry, and is printed up to
  there. So a day may borrow from another part of itself. But a chain goes on if it has followed a
  nameless line since it was there, and "the same day" is now a different entry. If it has been
  there several times, that has to be true of each.
- A bad reference stops only the cards that depend on it. `check` also reports those that no card
  depends on. It prints each broken chain whole, to show which cards are affected.
- `check` follows a nameless line for each day that reaches it. It only follows a common's nameless
  line for the common itself if the line points to a part or a service that's never listed.
- Every day has every service. A part that's left out is still on the card, as "Not said today."
- A line that can't be read, a line for a part that its service doesn't list, or anything defined
  twice makes the whole file unusable. The first such line is reported.
- A reference to a part or a service that's never listed is a missing reference.
- A service has to be listed above any line for one of its parts. Entries may come in any order.
- Names are letters, digits, hyphens and underscores, with no combining marks, and case matters. On
  a card, a hyphen in a name becomes a space, except in a ribbon's.
- A day is simple if each of its texts is at most one reference away. `compare` expects the old
  reader to match on every such text, on any day, and to have no answer for the others.
- The old reader takes a nameless line as naming the entry where it's written.
- A single date lies in the years 2000 to 2199, in the file as well as on the command line.
- `evening:` has to name a service, and an `eve` with no `evening:` above it makes the file unusable.
- A line of the calendar may come anywhere, and doesn't end the entry that it's written under.
- Tied lines clash even if they name the same day, as in `clash of feria, feria`.
- The ranks decide an evening, so a moved feast gets no eve, even after another moved feast.
- The lines in a clash aren't outranked, so they don't wait, even if they move. Those below them do.
  If a waiting line outranks a tie, there's no clash, and the tied lines are dropped or wait.
- A line that crosses New Year belongs to the year where it lands, so it may come twice in a year, or
  not at all. Each time that it's outranked, it waits until that year ends.
- If two lines place the same day by hand in one year, each stops the other from waiting.
- Taking an evening isn't winning a date, so it doesn't stop a line of the eve's day from waiting.
- A day needs no line in the calendar. A feast that's still waiting at the year's end isn't reported.
- A missing day moves, is placed by hand and has its eve, like any other. `check` prints its WHEN as
  it was written.
- `calendar` doesn't look at references. `cards` reports a bad one as `card` does, after the date
  and the service. It still prints an eve's cards on a date that has no day, or a clash.
