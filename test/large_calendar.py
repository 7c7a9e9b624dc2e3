#!/usr/bin/env python3
"""Runs the built program, $PROGRAM, on long ranges, large calendars and long chains."""
import random
import sys
from datetime import date, timedelta

sys.dont_write_bytecode = True

from books import eight_services, long_vigils
from timed import run

random.seed(1)
YEAR, ALL = ("2027-01-01", "2027-12-31"), ("2000-01-01", "2199-12-31")
WEEKDAYS = ["monday", "tuesday", "wednesday", "thursday", "friday", "saturday", "sunday"]


def daily(first_day):
    """Gives each date of the year a day of its own."""
    return [f"on {date(2027, 1, 1) + timedelta(n):%m-%d}: {first_day + n}" for n in range(365)]


# A different day on each date, with eight services of twenty parts.
assert run([*eight_services(365), *daily(1)], "cards", *YEAR).count("20. Part19") == 365 * 8

# Each date's day is at the far end of 50,000 that borrow from the day before, by bases or by lines.
DAYS = 50_000
for link in ["day {0} < {1}", "day {0} < {1}\nlauds.collect < {1} vespers.collect"]:
    chain = ["service lauds: collect", "service vespers: collect", *daily(DAYS - 364)]
    chain += [link.format(n, n - 1) for n in range(1, DAYS + 1)]
    chain += ["common 0", "lauds.collect 7", "vespers.collect < lauds.collect"]
    assert run(chain, "cards", *YEAR).count("Begin on page 7.") == 365 * 2

# A service of 500 parts, on every date.
ferias = [f"on {weekday}: feria" for weekday in WEEKDAYS]
assert run([*long_vigils(), *ferias], "cards", *YEAR).count("500. Part499") == 365

# All 200 years, with a line for each date, and then with 1,000 feasts that are always waiting.
plain = ["service lauds: hymn", "day feria", "lauds.hymn 7"]
dates = [date(2000, 1, 1) + timedelta(n) for n in range(73_049)]
singles = [*plain, *(f"on {each}: feria" for each in dates)]
assert run(singles, "calendar", *ALL) == "".join(f"{each} {WEEKDAYS[each.weekday()][:3].title()} feria\n" for each in dates)
assert run(singles, "cards", *ALL).count("\f") == len(dates) - 1

waiting = [f"on easter{random.randint(-365, 365):+}: feast{n} moves" for n in range(1000)]
assert run([*plain, *(f"{line} rank 1" for line in ferias), *waiting], "calendar", *ALL).count("feria") == len(dates)

# One day is placed by hand on every date, and each time outranks a line of its own that moves.
placed = [*plain, *(f"on {each}: feria rank 1" for each in dates), *(f"{line} moves" for line in ferias)]
assert run(placed, "calendar", *ALL).count("feria\n") == len(dates)
