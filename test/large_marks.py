#!/usr/bin/env python3
"""Runs the built program, $PROGRAM, on services with marks that are too long for the models."""
import random
import re
import sys

sys.dont_write_bytecode = True

from timed import run

random.seed(1)


def first_actions(pages, order, marked, ribbon_count):
    """Returns each step's part, which is a position in `pages`, and how the guest gets to its page."""
    lines = [f"service vigils: {' '.join(f'part{n}' for n in order)}", "day easter"]
    lines += [f"vigils.part{n} {pages[n]}" for n in sorted(set(order))]
    lines += [f"marked vigils: {' '.join(f'part{n}' for n in marked)}"]
    card = run(lines, "card", "easter", "vigils", ribbons=" ".join(f"color{n}" for n in range(ribbon_count)))
    steps = [(int(n), action) for n, action in re.findall(r"\. Part(\d+)\n +(.*)", card)]
    assert [(n, int(re.findall(r"\d+", action)[-1])) for n, action in steps] == [(n, pages[n]) for n in order]
    return steps


# 500 steps keep coming back to forty parts, of which ten are marked.
pages = [10 * random.randint(1, 1000) for _ in range(40)]
order = random.choices(range(40), k=500)
marked = range(10)
for ribbon_count in [0, 1, 5, 9, 10, 15]:
    steps = [action for n, action in first_actions(pages, order, marked, ribbon_count) if n in marked]
    if any(action.startswith("Find") for action in steps):
        # A ribbon for each marked part is enough. With fewer, none can be left to unmarked parts.
        assert ribbon_count < len(marked)
        assert len(set(re.findall(r"color\d+", " ".join(steps)))) == ribbon_count

# 2,500 parts on different pages, and 1,000 ribbons. The planner's costs need over 32 bits for this.
pages = [10 * (n + 1) for n in range(2500)]
for marked_count in [900, 1100]:
    marked = set(random.sample(range(1, 2500), marked_count))
    found = [n for n, action in first_actions(pages, range(2500), marked, 1000) if action.startswith("Find")]
    assert len(found) == 1499 and len(marked.intersection(found)) == max(marked_count - 1000, 0)
