#!/usr/bin/env python3
"""Runs the built program, $PROGRAM, on files far larger than an abbey's."""
import itertools
import random
import sys

sys.dont_write_bytecode = True

from books import eight_services, long_vigils
from timed import run

random.seed(1)

# Three years of days, with eight services of twenty parts. Chains are up to ten references long.
years = eight_services(1100)
assert len(run(years, "days").splitlines()) == 1100
assert run(years, "check") == "No reference is circular or missing.\n"
assert "3 simple, 1097 with longer chains, 0 with bad references.\nFound 0 " in run(years, "compare")
assert "20. Part19" in run(years, "card", "1100", "service7")

# One chain through 100,000 entries, which first ends at a text and then goes in a circle.
chain = ["service lauds: hymn", "day 0 < 1", *(f"common {n} < {n + 1}" for n in range(1, 100_000))]
assert "Begin on page 7." in run([*chain, "common 100000", "lauds.hymn 7"], "card", "0", "lauds")
assert "circular reference" in run([*chain, "common 100000 < 0"], "trace", "0", "lauds", exit_code=1)

# Every command on 50,000 days that each borrow from the day before. A chain is made of bases or of
# lines, and the file lists it from either end.
DAYS = 50_000
links = ["day {} < {}", "day {}\nlauds.hymn < {}"]
for link, order in itertools.product(links, [list, reversed]):
    daily = ["service lauds: hymn", *order([link.format(n, n - 1) for n in range(1, DAYS + 1)])]
    sound = [*daily, "common 0", "lauds.hymn 7"]
    assert len(run(sound, "days").splitlines()) == DAYS
    assert "Begin on page 7." in run(sound, "card", str(DAYS), "lauds")
    assert run(sound, "trace", str(DAYS), "lauds").count("<") == DAYS
    assert run(sound, "check") == "No reference is circular or missing.\n"
    assert f"1 simple, {DAYS - 1} with longer chains, 0 with bad references.\nFound 0 " in run(sound, "compare")

    # `check` would print each of these chains whole, so only `compare` can be quick.
    for end in ["common 0", f"common 0 < {DAYS}"]:
        assert f"{DAYS} with bad references.\nFound 0 " in run([*daily, end], "compare")

# 50,000 bases that lead into a circle, and aren't on it.
for order in [list, reversed]:
    tail = order([f"common {n + 1} < {n}" for n in range(DAYS)])
    report = run(["service lauds: hymn", *tail, "common 0 < 0"], "check", exit_code=1)
    assert report == "0: circular reference: 0 < 0\n"

# A service of 500 parts.
card = run(long_vigils(), "card", "feria", "vigils")
assert "500. Part499" in card and card.count("Put the") == 5
