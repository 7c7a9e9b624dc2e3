#!/usr/bin/env python3
"""Runs the built program, $PROGRAM, on long chains that go through a nameless line."""
import sys

sys.dont_write_bytecode = True

from timed import run

DAYS = 50_000

# Each day's base is the day before, and it gets its Vespers by one nameless line at the far end. Its
# Lauds is its own, or repeats the Vespers before, which makes a chain of over a billion references.
for lauds, page, order in [("{1}", DAYS, list), ("< {0} vespers.collect", 7, reversed)]:
    daily = ["service lauds: collect", "service vespers: collect"]
    daily += order([f"day {n} < {n - 1}\nlauds.collect {lauds.format(n - 1, n)}" for n in range(1, DAYS + 1)])
    daily += ["common 0", "vespers.collect < lauds.collect"]
    sound = [*daily, "lauds.collect 7"]
    assert f"Begin on page {page}." in run(sound, "card", str(DAYS), "vespers")
    assert run(sound, "check") == "No reference is circular or missing.\n"
    assert f"0 simple, {DAYS} with longer chains, 0 with bad references.\nFound 0 " in run(sound, "compare")

# The billion references go in a circle.
circle = [*daily, f"lauds.collect < {DAYS} vespers.collect"]
assert f"{DAYS} with bad references.\nFound 0 " in run(circle, "compare")

# A chain that passes one nameless line for 50,000 different days.
relay = ["service lauds: collect", "service vespers: collect", "common ordinary", "vespers.collect < lauds.collect"]
relay += [f"day {n} < ordinary\nlauds.collect < {n - 1} vespers.collect" for n in range(1, DAYS + 1)]
assert run([*relay, "common 0", "vespers.collect 7"], "trace", str(DAYS), "vespers").count("<") == 3 * DAYS
