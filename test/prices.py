#!/usr/bin/env python3
"""Checks that neither the prices nor the order of the faults makes the built program, $PROGRAM, slow to propose.

Each design is timed with its faults listed by unit and with widely spread prices, which leave no
doubt about what to buy next. Any other prices and order may take only a few times as long, with a
budget or without. It goes by processor time, so that a slow or busy machine makes no difference.
"""
import random
import sys

from harness import run, write_csv
from unit_design import UnitDesign, its_own_unit

rng = random.Random(1)

# The cell of an offer for a unit. There are as many offers as units.
WATCHES = {
    "its own unit": its_own_unit,
    "all but its own unit": lambda offer, unit: "10"[offer == unit],
    "its own unit, with gaps": lambda offer, unit: "1" if offer == unit else "0?"[(offer + unit) % 9 == 0],
    "a few neighbours": lambda offer, unit: "01"[0 <= unit - offer < 3],
    "all the later units": lambda offer, unit: "01"[unit > offer],
}

# In hundredths.
PRICES = {
    "one price": lambda offer: 1000,
    "nearly one price": lambda offer: 1_000_000 + offer % 7,
    "a few prices": lambda offer: rng.choice([0, 1000, 1000, 2000]),
}


def amount(cents):
    return f"{cents // 100}.{cents % 100:02}"


def times(design, prices, limits):
    """Returns the seconds without a budget, and with weights and one that falls short. A run fails soon after its limit."""
    design.write(map(amount, prices))
    write_csv("weights.csv", [["fault", "weight"], *([name, "3"] for name, _ in design.faults)])

    budgets = [[], ["--budget", amount(sum(prices) // 4), "--weights", "weights.csv"]]
    return [
        run("propose", "--summary", *options, "faults.csv", "offers.csv", max_seconds=int(limit) + 2).seconds
        for options, limit in zip(budgets, limits)
    ]


def check(watch, unit_count, faults_per_unit, units_per_alarm):
    """Returns the titles of the runs that were too slow."""
    design = UnitDesign(unit_count, faults_per_unit, units_per_alarm, WATCHES[watch])
    usual = times(design, [int(1000 * 1.01**offer) for offer in design.units], [600, 600])
    limits = [4 * seconds + 2 for seconds in usual]

    too_slow = []
    for pricing, price in PRICES.items():
        rng.shuffle(design.faults)
        took = times(design, [price(offer) for offer in design.units], limits)
        for budget, seconds, before, limit in zip(["no budget", "a budget"], took, usual, limits):
            title = f"{len(design.faults)} faults, offers that watch {watch}, {pricing}, {budget}"
            print(f"{title}: {seconds:.2f} s, against {before:.2f} s")
            if seconds > limit:
                too_slow.append(title)
    return too_slow


too_slow = [title for watch in WATCHES for shape in [(1200, 1, 1200), (500, 12, 50)] for title in check(watch, *shape)]
sys.exit("too slow:\n" + "\n".join(too_slow) if too_slow else 0)
