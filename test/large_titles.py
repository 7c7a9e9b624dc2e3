#!/usr/bin/env python3
"""Runs the built program, $PROGRAM, on a file with many titles and many names to look for in them."""
import sys

sys.dont_write_bytecode = True

from timed import run

# 100,000 titles that look much like joined lines, below 10,000 services and one of 10,000 parts.
listed = [*(f"service service{n}: hymn" for n in range(10_000)), f"service vigils: {' '.join(map(str, range(10_000)))}"]
titled = [*listed, *(f"day {n}: Ps.{n} at vigils.x" for n in range(100_000))]
assert len(run(titled, "days").splitlines()) == 100_000
assert ":110003: the title has vigils.9999 in it" in run([*titled, "day last: Avigils.9999 7"], "days", exit_code=2)
