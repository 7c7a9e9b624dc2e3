"""Stores the entries of the abbey's shorthand, and reads one level of references.

`parse` makes a `Store` from a file's text, and `old_read` is the old reader. README.md describes the
shorthand. This module stands alone, and needs only the standard library.
"""
import re
import unicodedata
from dataclasses import dataclass, field
from datetime import date
from itertools import pairwise
from typing import NamedTuple

# The command keeps a page number in a signed 64-bit integer.
LAST_PAGE = 2**63 - 1

WEEKDAYS = ["monday", "tuesday", "wednesday", "thursday", "friday", "saturday", "sunday"]

NAME = r"\w[\w-]*"
RIBBONS = re.compile(r"ribbons\s*:(.*)")
SERVICE = re.compile(rf"service\s+({NAME})\s*:(.*)")
MARKED = re.compile(rf"marked\s+({NAME})\s*:(.*)")
HEADING = re.compile(rf"(day|common)\s+({NAME})(?:\s*<\s*({NAME}))?(?:\s*:(.*))?")
COMMENTED_HEADING = re.compile(rf"#[#\s]*{HEADING.pattern}")
PART = re.compile(rf"({NAME})\.({NAME})(?![\w-])\s*(.*)")
PAGES = re.compile(r"([0-9]+)(?:-([0-9]+))?(?:\s*:(.*))?")
NOTE = re.compile(r"(?<!\S)#(?![0-9])")
REFERENCE = re.compile(rf"<\s*({NAME})(?:\s+({NAME})\.({NAME}))?")
NAMELESS = re.compile(rf"<\s*({NAME})\.({NAME})")
EVENING = re.compile(r"evening\s*:(.*)")
ON = re.compile(r"on\s+([^\s:]+)\s*:\s*(.*)")
TERMS = re.compile(rf"({NAME})(?:\s+rank\s+([0-9]+))?(\s+moves)?(?:\s+eve\s+({NAME}))?")
DATE = re.compile(r"(?:([0-9]{4})-)?([0-9]{2})-([0-9]{2})")
MOVABLE = re.compile(r"(easter|advent)(?:([+-])([0-9]+))?")


class ShorthandError(Exception):
    """A mistake in the shorthand. `line_number` is None if no one line is at fault."""

    def __init__(self, message, line_number=None):
        super().__init__(message)
        self.message = message
        self.line_number = line_number


@dataclass(frozen=True)
class Printed:
    first: int
    last: int
    title: str = ""


@dataclass(frozen=True)
class Omitted:
    pass


class Slot(NamedTuple):
    service: str
    part: str


@dataclass(frozen=True)
class Reference:
    """`entry` is None in a nameless line, which borrows from the same day."""

    entry: str | None
    slot: Slot


@dataclass
class Entry:
    """A day, or a common, which only lends its texts."""

    is_day: bool
    title: str
    base: str | None
    lines: dict[Slot, Printed | Omitted | Reference] = field(default_factory=dict)


@dataclass(frozen=True)
class Weekly:
    """`weekday` is from 1 for Monday to 7 for Sunday."""

    weekday: int


@dataclass(frozen=True)
class Yearly:
    month: int
    day: int


@dataclass(frozen=True)
class Movable:
    """A date that's `offset` days after "easter" or "advent"."""

    anchor: str
    offset: int


@dataclass(frozen=True)
class Rule:
    """A line of the calendar. Its days may be missing."""

    when_text: str
    when: Weekly | Yearly | date | Movable
    day: str
    rank: int = 0
    moves: bool = False
    eve: str | None = None


@dataclass
class Store:
    """The entries as they were written. References may be missing or circular.

    `ribbons` is None only until their line has been parsed.
    """

    ribbons: list[str] | None = None
    services: dict[str, list[str]] = field(default_factory=dict)
    marked: dict[str, set[str]] = field(default_factory=dict)
    entries: dict[str, Entry] = field(default_factory=dict)
    evening: list[str] = field(default_factory=list)
    calendar: list[Rule] = field(default_factory=list)


def old_read(store, day, service):
    """The old reader. Returns each part of the service with its text, in order.

    The text is None unless it's the day's own, or is just one reference away. A nameless line is
    taken as naming the entry where it's written.
    """
    return [(part, _old_read_part(store.entries, day, Slot(service, part))) for part in store.services[service]]


def _old_read_part(entries, day, slot):
    entry = entries[day]
    line = entry.lines.get(slot)
    if line is None and entry.base is not None:
        line = Reference(entry.base, slot)
    if isinstance(line, Reference):
        lender = entries.get(line.entry or day)
        line = lender.lines.get(line.slot) if lender else None
    return None if isinstance(line, Reference) else line


def parse(source):
    """Returns the Store for a file's text, or raises a ShorthandError for its first mistake."""
    parser = _Parser()
    for number, line in enumerate(source.removeprefix("\ufeff").split("\n"), start=1):
        try:
            parser.add_line(line.strip())
        except ShorthandError as error:
            raise ShorthandError(error.message, number) from None

    if parser.store.ribbons is None:
        raise ShorthandError("the book's ribbons aren't listed, as in 'ribbons: red green'")
    if not parser.store.services:
        raise ShorthandError("no service is listed, as in 'service vespers: psalms hymn'")
    return parser.store


class _Listed:
    """The services and parts that are listed above the line that's being parsed."""

    def __init__(self):
        self._parts = {}
        self._name_lengths = set()

    def add(self, service, parts):
        if service in self._parts:
            raise ShorthandError(f"the service {service} is listed twice")
        if not parts:
            raise ShorthandError(f"the service {service} has no parts")
        self._parts[service] = set(parts)
        self._name_lengths.update(map(len, [service, *parts]))

    def require_service(self, service):
        if service not in self._parts:
            raise ShorthandError(f"no service named {service} is listed above")

    def require_part(self, service, part):
        self.require_service(service)
        if part not in self._parts[service]:
            raise ShorthandError(f"{service} has no part named {part}")

    def slots_in(self, title):
        """The listed parts that the title has as SERVICE.PART, even inside a word.

        It tries each length of name around each dot, since there may be thousands of names.
        """
        found = []
        for before, after in pairwise(title.split(".")):
            for service in (before[-length:] for length in self._name_lengths):
                if parts := self._parts.get(service):
                    found += [Slot(service, after[:length]) for length in self._name_lengths if after[:length] in parts]
        return found


class _Parser:
    """Fills a Store line by line, and remembers what it needs of the lines above."""

    def __init__(self):
        self.store = Store()
        self._listed = _Listed()
        self._open_entry = None
        self._why_no_entry = "a part has to come under a day or a common"

    def add_line(self, line):
        # This comes before comments are skipped, since a stray line break could hide a line in one.
        if any(unicodedata.category(c) in ("Cc", "Zl", "Zp") for c in line.replace("\t", " ")):
            raise ShorthandError("the line has a control character")

        if match := COMMENTED_HEADING.fullmatch(line):
            self._open_entry = None
            self._why_no_entry = f"this part is under a commented heading, '# {match[1]} {match[2]}'"
        elif not line or line.startswith("#"):
            return
        elif match := PART.fullmatch(line):
            self._add_part(Slot(match[1], match[2]), match[3])
        elif match := HEADING.fullmatch(line):
            self._add_entry(*match.groups())
        elif match := SERVICE.fullmatch(line):
            self._add_service(match[1], _names(match[2]))
        elif match := MARKED.fullmatch(line):
            self._add_marks(match[1], _names(match[2]))
        elif match := RIBBONS.fullmatch(line):
            self._set_ribbons(_names(match[1]))
        elif match := EVENING.fullmatch(line):
            self._set_evening(_names(match[1]))
        elif match := ON.fullmatch(line):
            self._add_rule(_rule(match[1], match[2]))
        else:
            raise ShorthandError(
                "expected ribbons, a service, marked, a day, a common, SERVICE.PART, evening or 'on WHEN: DAY'"
            )

    def _set_ribbons(self, colors):
        if self.store.ribbons is not None:
            raise ShorthandError("the ribbons are listed twice")
        if len({color.casefold() for color in colors}) < len(colors):
            raise ShorthandError("two ribbons have the same name")
        self.store.ribbons = colors

    def _add_service(self, name, parts):
        self._listed.add(name, parts)
        self.store.services[name] = parts

    def _add_marks(self, service, parts):
        self._listed.require_service(service)
        if service in self.store.marked:
            raise ShorthandError(f"the marks of {service} are listed twice")
        if not parts:
            raise ShorthandError("no part is marked")
        marked = self.store.marked[service] = set()
        for part in parts:
            self._listed.require_part(service, part)
            if part in marked:
                raise ShorthandError(f"{service}.{part} is marked twice")
            marked.add(part)

    def _add_entry(self, kind, name, base, title):
        if name in self.store.entries:
            raise ShorthandError(f"{name} has two entries")
        self._open_entry = self.store.entries[name] = Entry(kind == "day", _title(title, self._listed), base)

    def _add_part(self, slot, text):
        if self._open_entry is None:
            raise ShorthandError(self._why_no_entry)

        # A misspelled part would otherwise lose, silently, to the text that it was meant to replace.
        self._listed.require_part(slot.service, slot.part)
        if slot in self._open_entry.lines:
            raise ShorthandError(f"this entry already has {slot.service}.{slot.part}")
        self._open_entry.lines[slot] = _line(slot, text, self._listed)

    def _set_evening(self, services):
        if self.store.evening:
            raise ShorthandError("the evening is listed twice")
        if not services:
            raise ShorthandError("the evening has no services")
        for service in services:
            self._listed.require_service(service)
        self.store.evening = services

    def _add_rule(self, rule):
        if rule.eve is not None and not self.store.evening:
            raise ShorthandError("an eve needs the evening's services above it, as in 'evening: vespers'")
        self.store.calendar.append(rule)


def _names(text):
    names = text.split()
    for name in names:
        if not re.fullmatch(NAME, name):
            raise ShorthandError(f"'{name}' isn't a name: use letters, digits and hyphens")
    return names


def _title(text, listed):
    """Returns the title with its spaces tidied, unless it hides a note or a part's line."""
    title = " ".join((text or "").split())
    if NOTE.search(title):
        raise ShorthandError("the title has a note in it: a comment takes a whole line")

    # A line that's joined to a title would otherwise lose, silently, to a borrowed text.
    if slots := listed.slots_in(title):
        # One name may lie inside another, as lauds.psalm does in lauds.psalm-2. The longest match
        # is the likeliest to be the line that the monk wrote, so the message names that.
        service, part = max(slots, key=lambda slot: len(slot.service + slot.part))
        raise ShorthandError(f"the title has {service}.{part} in it: is a line break missing?")
    return title


def _number(digits, most, complaint):
    digits = digits.lstrip("0") or "0"
    if len(digits) > len(str(most)) or int(digits) > most:
        raise ShorthandError(complaint)
    return int(digits)


def _page(digits):
    page = _number(digits, LAST_PAGE, "the page number is too large")
    if page == 0:
        raise ShorthandError("pages begin at 1")
    return page


def _line(slot, text, listed):
    if text == "omit":
        return Omitted()
    if match := REFERENCE.fullmatch(text):
        return Reference(match[1], Slot(match[2], match[3]) if match[2] else slot)
    if match := NAMELESS.fullmatch(text):
        return Reference(None, Slot(match[1], match[2]))
    if match := PAGES.fullmatch(text):
        first, last = _page(match[1]), _page(match[2] or match[1])
        if last < first:
            raise ShorthandError("the pages run backward")
        return Printed(first, last, _title(match[3], listed))
    raise ShorthandError("expected pages such as '12-15: Title', a reference such as '< sunday', or 'omit'")


def _date(year, month, day):
    try:
        return date(year, month, day)
    except ValueError:
        raise ShorthandError("there's no such date") from None


def _when(text):
    if text in WEEKDAYS:
        return Weekly(WEEKDAYS.index(text) + 1)
    if match := MOVABLE.fullmatch(text):
        days = _number(match[3] or "0", 365, f"a date is at most 365 days from {match[1]}")
        return Movable(match[1], -days if match[2] == "-" else days)
    if match := DATE.fullmatch(text):
        if match[1] is None:
            in_leap_year = _date(2000, int(match[2]), int(match[3]))
            return Yearly(in_leap_year.month, in_leap_year.day)
        if not 2000 <= int(match[1]) <= 2199:
            raise ShorthandError("a date has to be in the years 2000 to 2199")
        return _date(*map(int, match.groups()))
    raise ShorthandError("expected a date such as 'monday', '03-25', '2027-09-14', 'easter-3' or 'advent+7'")


def _rule(when_text, terms):
    when = _when(when_text)
    match = TERMS.fullmatch(terms)
    if not match:
        raise ShorthandError("expected a day, and then any of 'rank N', 'moves' and 'eve DAY', in that order")
    rank = _number(match[2] or "0", 99, "a rank is 0 to 99")
    return Rule(when_text, when, match[1], rank, match[3] is not None, match[4])
