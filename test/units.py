#!/usr/bin/env python3
"""Checks what the built program, $PROGRAM, proposes when each of many units has its own monitor, and how soon.

It goes by processor time, so that a busy machine makes no difference.
"""
import random

from harness import run
from unit_design import UnitDesign

# The owner will wait ten seconds, on four cores.
MAX_SECONDS = 40


def propose(title, *options):
    """Returns the lines for the total and for the count of pairs."""
    ran = run("propose", "--summary", *options, "faults.csv", "offers.csv", max_seconds=MAX_SECONDS)
    print(*[title, *options], f"took {ran.seconds:.1f} s")
    return ran.lines[-2:]


def check(title, prices, faults_per_unit, units_per_alarm, is_shuffled=False):
    design = UnitDesign(len(prices), faults_per_unit, units_per_alarm)
    if is_shuffled:
        random.Random(1).shuffle(design.faults)
    design.write(prices)
    pairs_per_offer = (units_per_alarm - 1) * faults_per_unit**2
    pair_count = len(prices) * pairs_per_offer // 2

    # Of the units that share an alarm, only the dearest goes without its monitor.
    unwatched = [max(prices[at:at + units_per_alarm]) for at in range(0, len(prices), units_per_alarm)]
    total, counts = propose(title)
    assert total.startswith(f"{len(prices) - len(unwatched):,} monitors for {sum(prices) - sum(unwatched)}.00 in all"), total
    assert counts == f"{pair_count:,} look-alike pairs before, 0 after", counts

    total, counts = propose(title, "--budget", "10")
    assert total == "1 monitor for 10.00 in all, the best choice within 10.00", total
    assert counts.startswith(f"{pair_count:,} look-alike pairs before, {pair_count - pairs_per_offer:,} after"), counts


for pricing, step in [("one price", 0), ("rising prices", 1)]:
    check(f"2,000 faults at {pricing}", [10 + step * at for at in range(2000)], 1, 2000)
    for order, is_shuffled in [("by unit", False), ("in no order", True)]:
        check(f"20,000 faults {order} at {pricing}", [10 + step * at for at in range(1000)], 20, 100, is_shuffled)
