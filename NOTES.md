# Notes

## Open questions
- **What does the monks' shorthand look like?** The spec gives no sample, so the notation in
  README.md is invented. Only python/ordo.py knows it.
- **Should a service with one bad reference still get a card?** For now it gets none, since a guest
  would be lost at the gap.
- **May a guest be asked to move a ribbon during a service?** For now yes, but only when that saves
  hunting for a page.

## Rules that must always hold
1. My card lists every part of the service, exactly in the abbey's order.
2. A day's own text always overrides a borrowed one.
3. My card never uses more ribbons than the book has.
4. A circular or missing reference is reported, and no page is ever guessed.
5. If I do what my card says, the book is open at the right page for every part.
6. A simple day reads just as it did with the old Python reader.
