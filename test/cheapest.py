#!/usr/bin/env python3
"""Checks what the built program, $PROGRAM, calls the cheapest, by a search that has no lower bound.

The other exact tests have few offers or few pairs, and run on one core. These lists have more of
both, and are searched on real threads.
"""
import random
from itertools import combinations

from harness import run, write_csv


def least_total(needs, prices, limit):
    """Returns the lowest price of an offer from each of the sets, or the limit if that's lower."""
    if not needs:
        return 0
    for offer in min(needs, key=len):
        price = prices[offer]
        if price < limit:
            limit = price + least_total([need for need in needs if offer not in need], prices, limit - price)
        needs = [need - {offer} for need in needs]
    return limit


def check(seed):
    rng = random.Random(seed)
    offers = range(rng.randint(14, 22))
    unit = rng.choice([1, 10**8])  # The larger prices need more than 32 bits.
    prices = [rng.randint(10, 30) * unit for _ in offers]
    faults = [
        (f"f{at}", f"r{at % 4}", rng.choices("10?", [9, 9, 1], k=len(offers)))
        for at in range(rng.randint(20, 70))
    ]
    write_csv("faults.csv", [["fault", "recovery"], *(fault[:2] for fault in faults)])
    rows = ([name, *cells] for name, _, cells in faults)
    write_csv("offers.csv", [["fault", *offers], ["price", *prices], *rows])

    needs = [
        {offer for offer in offers if a[offer] + b[offer] in ("10", "01")}
        for (_, a_recovery, a), (_, b_recovery, b) in combinations(faults, 2)
        if a_recovery != b_recovery
    ]
    least = least_total([need for need in needs if need], prices, sum(prices))
    printed = run("propose", "faults.csv", "offers.csv", "--summary").text
    assert f" for {least}.00 in all, the cheapest choice\n" in printed, (seed, least, printed)


for seed in range(40):
    check(seed)
