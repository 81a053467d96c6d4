#!/usr/bin/env python3
"""Checks what the built program, $PROGRAM, proposes when each of many units has its own monitor, and how soon.

It goes by processor time, so that a busy machine makes no difference.
"""
import random

from harness import run, write_csv

# The owner will wait ten seconds, on four cores.
MAX_SECONDS = 40


def only(position, count):
    return ",".join("0" * position + "1" + "0" * (count - position - 1))


def write_units(prices, faults_per_unit, units_per_alarm, is_shuffled):
    """Each unit has a recovery and an offer. A fault trips only its own alarm and its own offer."""
    units, alarms = range(len(prices)), range(len(prices) // units_per_alarm)
    faults = [(f"f{unit}_{at}", unit) for unit in units for at in range(faults_per_unit)]
    if is_shuffled:
        random.Random(1).shuffle(faults)
    rows = ([name, f"reset_{unit}", only(unit // units_per_alarm, len(alarms))] for name, unit in faults)
    write_csv("faults.csv", [["fault", "recovery", *(f"alarm{at}" for at in alarms)], *rows])
    cells = [only(unit, len(units)) for unit in units]
    rows = ([name, cells[unit]] for name, unit in faults)
    write_csv("offers.csv", [["fault", *(f"x{unit}" for unit in units)], ["price", *map(str, prices)], *rows])


def propose(title, *options):
    """Returns the lines for the total and for the count of pairs."""
    ran = run("propose", "--summary", *options, "faults.csv", "offers.csv", max_seconds=MAX_SECONDS)
    print(*[title, *options], f"took {ran.seconds:.1f} s")
    return ran.lines[-2:]


def check(title, prices, faults_per_unit, units_per_alarm, is_shuffled=False):
    write_units(prices, faults_per_unit, units_per_alarm, is_shuffled)
    pairs_per_offer = (units_per_alarm - 1) * faults_per_unit**2
    pair_count = len(prices) * pairs_per_offer // 2

    # Of the units that share an alarm, only the dearest goes without its monitor.
    unwatched = [max(prices[at:at + units_per_alarm]) for at in range(0, len(prices), units_per_alarm)]
    total, counts = propose(title)
    assert total.startswith(f"{len(prices) - len(unwatched):,} monitors for {sum(prices) - sum(unwatched)}.00 in all"), total
    assert counts == f"{pair_count:,} look-alike pairs before, 0 after", counts

    total, counts = propose(title, "--budget", "10")
    assert total == "1 monitor for 10.00 in all, the best choice within 10.00", total
    assert counts.startswith(f"{pair_count:,} look-alike pairs before, {pair_count - pairs_per_offer:,} after"), counts


for pricing, step in [("one price", 0), ("rising prices", 1)]:
    check(f"2,000 faults at {pricing}", [10 + step * at for at in range(2000)], 1, 2000)
    for order, is_shuffled in [("by unit", False), ("in no order", True)]:
        check(f"20,000 faults {order} at {pricing}", [10 + step * at for at in range(1000)], 20, 100, is_shuffled)
