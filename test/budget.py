#!/usr/bin/env python3
"""Checks what the built program, $PROGRAM, proposes within a budget, against the rules in NOTES.md.

The other tests are small and run on one core. These use the real instructions and threads, up to
the size of a design review.
"""
import csv
import hashlib
import random
from collections import Counter
from decimal import Decimal
from pathlib import Path

from harness import invent, run, write_csv


def bits_of(cells, symbol):
    return sum(1 << at for at, cell in enumerate(cells) if cell == symbol)


class Design:
    """Reads faults.csv and a priced list, and invents weights.csv. A choice has a bit for each offer."""

    def __init__(self, offers_file, rng):
        self.offers_file = offers_file
        header, prices, *rows = csv.reader(open(offers_file))
        self.names, self.prices = header[1:], [Decimal(price) for price in prices[1:]]
        self.by_price = sorted(range(len(self.names)), key=self.prices.__getitem__)
        heaviest = rng.choice([3, 1_000_000, 1_000_000])
        weights = {row[0]: rng.randint(1, heaviest) for row in rows}
        write_csv("weights.csv", [["fault", "weight"], *([name, str(weight)] for name, weight in weights.items())])

        responses = {name: (bits_of(cells, "1"), bits_of(cells, "0")) for name, *cells in rows}
        self.pairs, self.weight_by_need = [], Counter()
        for line in run("pairs", "faults.csv").lines[:-1]:  # test/large.py checks these.
            a, b = line.split()[0], line.split()[5]
            need = responses[a][0] & responses[b][1] | responses[a][1] & responses[b][0]
            self.pairs.append((line, need))
            self.weight_by_need[need] += max(weights[a], weights[b])

    def propose(self, budget, cores=None):
        return run("propose", "faults.csv", self.offers_file, "--budget", budget, "--weights", "weights.csv", cores=cores)

    def weight_left(self, choice):
        return sum(weight for need, weight in self.weight_by_need.items() if not need & choice)

    def remedy(self, need):
        if not need:
            return ""
        offer = next(offer for offer in self.by_price if need >> offer & 1)
        return f", which {self.names[offer]} would separate for {self.prices[offer]:.2f}"

    def check(self, budget, lines):
        """Checks all that's promised even of a search that stops early. Returns the weight left and the total."""
        chosen = [self.names.index(line.split()[1]) for line in lines if line.startswith("add ")]
        choice, total = sum(1 << offer for offer in chosen), sum(self.prices[offer] for offer in chosen)
        assert total <= budget and f" for {total:.2f} in all, " in lines[len(chosen)]
        assert {need & choice for need in self.weight_by_need} >= {1 << offer for offer in chosen}, "a monitor is spare"

        left = [(line, need) for line, need in self.pairs if not need & choice]
        idle = sum(1 << offer for offer, price in enumerate(self.prices) if price <= budget - total)
        assert not any(need & idle for _, need in left), "the money left would separate a pair"
        after = self.weight_left(choice)
        assert all(self.weight_left(1 << offer) >= after for offer in self.by_price if self.prices[offer] <= budget)

        hopeless = sum(not need for _, need in left)
        reasons = f": {len(left) - hopeless:,} that more money would separate, {hopeless:,} that nothing on the list separates"
        assert lines[len(chosen) + 1:] == [
            f"{len(self.pairs):,} look-alike pairs before, {len(left):,} after{reasons if left else ''}",
            f"weight {self.weight_left(0):,} before, {after:,} after",
            *(line + self.remedy(need) for line, need in left),
        ]
        return after, total

    def best(self, budget):
        """Returns the least weight left, and then total, of every subset of the offers."""
        within = [self.weight_by_need[subset] for subset in range(1 << len(self.prices))]
        totals = [0]
        for offer, price in enumerate(self.prices):
            bit = 1 << offer
            within = [weight + within[at - bit] if at & bit else weight for at, weight in enumerate(within)]
            totals += [total + price for total in totals]
        # A subset leaves the pairs whose needs lie within the other offers.
        return min((left, total) for left, total in zip(reversed(within), totals) if total <= budget)


def check_best(seed, fault_count, offer_count):
    """No monitors are fitted, so most pairs look alike."""
    rng = random.Random(seed)
    write_csv("faults.csv", [["fault", "recovery"], *([f"f{at}", f"r{at % 4}"] for at in range(fault_count))])
    names = [f"x{offer}" for offer in range(offer_count)]
    prices = [str(rng.randint(10, 20)) for _ in names]
    rows = ([f"f{at}", *rng.choices("10?", [2, 5, 3], k=offer_count)] for at in range(fault_count))
    write_csv("offers.csv", [["fault", *names], ["price", *prices], *rows])

    design, budget = Design("offers.csv", rng), rng.randint(20, 15 * offer_count)
    lines = design.propose(budget).lines
    assert design.check(budget, lines) == design.best(budget), seed
    assert any(line.endswith(f"in all, the best choice within {budget}.00") for line in lines), seed


def check_crowded():
    """So many offers leave no room for a table, and there are enough groups of pairs for several cores."""
    rng = random.Random(1)
    rows = ([f"f{at}", f"r{at % 3}", *rng.choices("10", k=4)] for at in range(2500))
    write_csv("faults.csv", [["fault", "recovery", "a", "b", "c", "d"], *rows])
    names = [f"x{offer}" for offer in range(2100)]
    prices = ["10" if offer < 20 else "1000" for offer in range(len(names))]
    rows = ([f"f{at}", *rng.choices("10?", [2, 5, 3], k=20), *"?" * (len(names) - 20)] for at in range(2500))
    write_csv("offers.csv", [["fault", *names], ["price", *prices], *rows])
    design = Design("offers.csv", rng)
    lines = design.propose(75).lines
    design.check(75, lines)
    assert design.propose(75, cores=1).lines == lines


def check_review():
    """The digests show that every machine makes the same choice, where the search stops early."""
    invent.write_revision(Path("."), 4)
    for offers_file, budget, digest in [("local.csv", 14_000, "7388cba3c792884b"), ("wide.csv", 500, "f83ab9681ce949fd")]:
        design = Design(offers_file, random.Random(5))
        ran = design.propose(budget, cores=1)
        lines = ran.lines
        print(f"{offers_file} within {budget}: {ran.seconds:.2f} s")
        assert ran.seconds < 3, "it should take under a second, and this allows for a slow machine"
        design.check(budget, lines)
        assert any(line.endswith(f"in all, but a better choice within {budget}.00 may exist") for line in lines)
        assert design.propose(budget).lines == lines
        assert hashlib.sha256("\n".join(lines).encode()).hexdigest()[:16] == digest

        unlimited = Decimal(next(line for line in run("propose", "faults.csv", offers_file).lines if " in all" in line).split()[3])
        after, _ = design.check(unlimited, design.propose(unlimited).lines)
        assert after == design.weight_by_need[0], "the budget covers every separable pair"


for seed in range(20):
    check_best(seed, fault_count=60, offer_count=13 + seed % 4)
check_best(20, fault_count=800, offer_count=12)
check_crowded()
check_review()
