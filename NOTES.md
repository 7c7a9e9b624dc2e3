# Notes

## Open questions
- **What does the monks' shorthand look like?** The spec gives no sample, so the notation in
  README.md is invented. Only python/ordo.py knows it.
- **Should a service with one bad reference still get a card?** For now it gets none, since a guest
  would be lost at the gap.
- **May a guest be asked to move a ribbon during a service?** For now yes, but only when that saves
  hunting for a page.
- **Should a feast's own collect at Lauds replace the one that Vespers borrows?** Say Sunday has
  `vespers.collect < sunday lauds.collect`, and a feast borrows from Sunday and has its own
  `lauds.collect`. For now the feast's Vespers gets Sunday's collect, since the reference names Sunday.
- **May a card say "go to the ribbon, then turn one page"?** For now it doesn't. St Benedict's Vespers
  in the example says "Find page 713" while a ribbon lies at 714.
- **Should `compare` fail on a bad reference?** For now it counts the days that have one, and only a
  difference between the readers makes it exit with 1.
- **Should `check` report a broken link once?** For now it prints the whole chain of every part that
  the link breaks. One bad base under a year of days that each borrow from the last prints 93 MB.
- **May a name have a combining mark?** For now it's refused. That rules out "benoît" when its accent
  is stored as a separate character, and most words in Indian scripts. A title may have any.

## Rules that must always hold
1. My card lists every part of the service, exactly in the abbey's order.
2. A day's own text always overrides a borrowed one.
3. My card never uses more ribbons than the book has.
4. A circular or missing reference is reported, and no page is ever guessed.
5. If I do what my card says, the book is open at the right page for every part.
6. A simple day reads just as it did with the old Python reader.

## Other rules
- Even pages are on the left, and two facing pages share a ribbon.
- No ribbon is spent on the first part, or on a page that's one leaf forward or back. A ribbon only
  serves the two pages where it lies.
- A card is obeyed one sentence at a time. The guest reads on to the page of each ribbon move, makes
  it, and reads on again. A move to the spread where the part ends comes after all its reading.
- Ribbons are handed out in the order that the file lists them. `ribbons:` alone means none.
- A line that borrows overrides the day's base, as its own text would. If its reference is bad,
  that's reported, and the base isn't used in its place.
- A reference means the entry that it names, even when another day reaches it by borrowing.
- A chain is circular when it comes back to the same part of the same entry, so a day may borrow
  from another part of itself.
- A bad reference stops only the cards that depend on it. `check` also reports those that no card
  depends on.
- Every day has every service. A part that's left out is still on the card, as "Not said today."
- A line that can't be read, a line for a part that its service doesn't list, or anything defined
  twice makes the whole file unusable. The first such line is reported.
- A reference to a part or a service that's never listed is a missing reference.
- A service has to be listed above any line for one of its parts. Entries may come in any order.
- Names are letters, digits, hyphens and underscores, and case matters. On a card, a hyphen in a
  name becomes a space, except in a ribbon's. A comment takes a whole line.
- A day is simple if each of its texts is at most one reference away. `compare` expects the old
  reader to match on every such text, on any day, and to have no answer for the others.
