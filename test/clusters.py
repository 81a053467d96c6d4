#!/usr/bin/env python3
"""Checks what the built program, $PROGRAM, proposes for many separate subsystems.

The other tests of clusters are small and run on one core. These have hundreds of clusters, or too
many pairs for a table, with the faults and the offers in no order.
"""
import random
from itertools import combinations

from harness import run, write_csv

rng = random.Random(1)


class Subsystem:
    """Its faults all look alike, and each has its own recovery. A set of its offers has a bit for each."""

    def __init__(self, fault_count, offer_count):
        self.prices = [rng.randint(1, 10) * 10 for _ in range(offer_count)]
        self.rows = [rng.choices("10?", [4, 5, 1], k=offer_count) for _ in range(fault_count)]

    def price(self, choice):
        return sum(price for offer, price in enumerate(self.prices) if choice >> offer & 1)

    def least_total(self):
        needs = {
            sum(1 << offer for offer, cells in enumerate(zip(a, b)) if cells in [("1", "0"), ("0", "1")])
            for a, b in combinations(self.rows, 2)
        } - {0}
        return min(self.price(choice) for choice in range(1 << len(self.prices)) if all(need & choice for need in needs))


def write_design(systems):
    faults = [(number, at) for number, system in enumerate(systems) for at in range(len(system.rows))]
    offers = [(number, at) for number, system in enumerate(systems) for at in range(len(system.prices))]
    rng.shuffle(faults)
    rng.shuffle(offers)
    alarms = range(len(systems))
    rows = ([f"f{home}_{at}", f"r{home}_{at}", *("01"[home == alarm] for alarm in alarms)] for home, at in faults)
    write_csv("faults.csv", [["fault", "recovery", *alarms], *rows])
    rows = (
        [f"f{home}_{at}", *(systems[home].rows[at][offer] if number == home else "0" for number, offer in offers)]
        for home, at in faults
    )
    head = [["fault", *(f"{number}_{at}" for number, at in offers)], ["price", *(systems[number].prices[at] for number, at in offers)]]
    write_csv("offers.csv", [*head, *rows])


def propose(*options, cores=None):
    return run("propose", "--summary", *options, "faults.csv", "offers.csv", cores=cores)


def check(title, small, large):
    systems = small + large
    write_design(systems)
    ran = propose(cores=1)
    lines = ran.lines
    print(f"{title}: {ran.seconds:.2f} s")
    assert ran.seconds < 5, "it should take under a second, and this allows for a slow machine"
    assert propose().lines == lines

    choices = [0] * len(systems)
    for line in lines[:-2]:
        number, offer = map(int, line.split()[1].split("_"))
        choices[number] |= 1 << offer
    assert [system.price(choice) for system, choice in zip(small, choices)] == [system.least_total() for system in small]

    total = sum(system.price(choice) for system, choice in zip(systems, choices))
    assert lines[-2].endswith(f" {total}.00 in all, " + ("but a cheaper choice may exist" if large else "the cheapest choice"))
    if not large:
        within = propose("--budget", total).lines
        assert within[:-1] == [*lines[:-2], lines[-2].replace("cheapest choice", f"best choice within {total}.00")]


def small_ones(count):
    return [Subsystem(rng.randint(2, 8), rng.randint(6, 12)) for _ in range(count)]


check("300 small subsystems", small_ones(300), [])
check("small ones beside a huge one", small_ones(40), [Subsystem(1500, 200)])
check("small ones beside 40 hard ones", small_ones(20), [Subsystem(40, 80) for _ in range(40)])
