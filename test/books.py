"""Builds the lines of the large books that more than one script uses. The pages come from `random`."""
import random


def eight_services(day_count):
    """Eight services of twenty parts, for days named 1 and up. Day n changes 30 parts of day n // 2."""
    parts = [f"part{n}" for n in range(20)]
    slots = [f"service{n}.{part}" for n in range(8) for part in parts]
    lines = [f"service service{n}: {' '.join(parts)}" for n in range(8)]
    lines += ["day 1", *(f"{slot} {random.randint(1, 2000)}" for slot in slots)]
    for n in range(2, day_count + 1):
        lines += [f"day {n} < {n // 2}", *(f"{slot} {n}" for slot in random.sample(slots, 30))]
    return lines


def long_vigils():
    """One day, feria, whose vigils have 500 parts that keep coming back to the same forty spreads."""
    lines = [f"service vigils: {' '.join(f'part{n}' for n in range(500))}", "day feria"]
    return lines + [f"vigils.part{n} {10 * random.randint(1, 40)}" for n in range(500)]
