"""The Python side of shorthand.stet, which turns the values of python/ordo.py into Stet's."""
from __future__ import annotations

import ordo
from stet import Entry, Line, Mistake, OldAnswer, Ordo, Pages, Place, Rule, Slot, When, Wording


class Store:
    def __init__(self, store: ordo.Store):
        self._store = store

    @staticmethod
    def parse(source: str) -> Store:
        try:
            return Store(ordo.parse(source))
        except ordo.ShorthandError as error:
            raise Mistake(error.line_number, error.message) from None

    def ordo(self) -> Ordo:
        entries = {name: _entry(entry) for name, entry in self._store.entries.items()}
        calendar = [_rule(rule) for rule in self._store.calendar]
        marked = {Slot(service, part) for service, parts in self._store.marked.items() for part in parts}
        return Ordo(self._store.ribbons, self._store.services, marked, entries, self._store.evening, calendar)

    def old_read(self, day: str, service: str) -> list[OldAnswer]:
        answers = ordo.old_read(self._store, day, service)
        return [OldAnswer(part, None if text is None else _wording(text)) for part, text in answers]


def _entry(entry):
    lines = {Slot(*slot): _line(line) for slot, line in entry.lines.items()}
    return Entry(entry.is_day, entry.title, entry.base, lines)


def _line(line):
    if isinstance(line, ordo.Reference):
        slot = Slot(*line.slot)
        return Line.nameless(slot) if line.entry is None else Line.borrowed(Place(line.entry, slot))
    return Line.own(_wording(line))


def _wording(text):
    if isinstance(text, ordo.Omitted):
        return Wording.omitted
    return Wording.printed(Pages(text.first, text.last), text.title)


def _rule(rule):
    return Rule(rule.when_text, _when(rule.when), rule.day, rule.rank, rule.moves, rule.eve)


def _when(when):
    if isinstance(when, ordo.Weekly):
        return When.weekly(when.weekday)
    if isinstance(when, ordo.Yearly):
        return When.yearly(when.month, when.day)
    if isinstance(when, ordo.Movable):
        return When.easter(when.offset) if when.anchor == "easter" else When.advent(when.offset)
    return When.single(when)
