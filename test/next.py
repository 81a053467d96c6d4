#!/usr/bin/env python3
"""Checks `diagnose --next` on the built program, $PROGRAM, and times it at full size.

That's 20,000 faults, 600 monitors and 5,000 samples that each miss a quarter of their readings.
The other tests are small and run on one core.
"""
import random
import re
from functools import cache

from harness import invent, run, write_csv

MONITORS = [f"m{at}" for at in range(invent.MONITOR_COUNT)]
LOST_COUNT = len(MONITORS) // 4


def diagnose(*options, cores=None):
    return run("diagnose", *options, "faults.csv", "alarms.csv", exit_codes=[1], cores=cores)


def check(title, rng, faults, draw_lost):
    """`faults` has each name's recovery and cells, and `draw_lost` picks one sample's missing readings."""
    rows = ([name, recovery, *cells] for name, (recovery, cells) in faults.items())
    write_csv("faults.csv", [["fault", "recovery", *MONITORS], *rows])
    samples = []
    for _, cells in rng.choices(list(faults.values()), k=invent.SAMPLE_COUNT):
        lost = set(draw_lost())
        # Chance trips are rare here, since a few of them would give the fault away.
        raised = [rng.choice("0" * 49 + "1") if cell == "?" else cell for cell in cells]
        samples.append(["?" if at in lost else reading for at, reading in enumerate(raised)])
    rows = ([f"s{at}", *reversed(readings)] for at, readings in enumerate(samples))
    write_csv("alarms.csv", [["sample", *reversed(MONITORS)], *rows])

    @cache
    def read_line(could_be, monitor):
        candidates = [faults[name] for names in re.findall(r"could be (.*) \(", could_be) for name in names.split(", ")]
        tripping = {recovery for recovery, cells in candidates if cells[monitor] != "0"}
        quiet = {recovery for recovery, cells in candidates if cells[monitor] != "1"}
        if len(tripping) == len(quiet) == 1 and tripping != quiet:
            return f"  read {MONITORS[monitor]}: {tripping.pop()} if it trips, {quiet.pop()} if it stays quiet\n"
        return ""

    without = diagnose().text  # test/large.py checks this.
    expected = []
    for readings, (advice, could_be) in zip(samples, re.findall(r"(s.*\n)((?: .*\n)*)", without), strict=True):
        expected += [advice, could_be]
        expected += [read_line(could_be, at) for at, reading in enumerate(readings) if reading == "?"]

    ran = diagnose("--next", cores=1)
    read_count = ran.text.count("\n  read ")
    print(f"{title}: {read_count} read lines in {ran.seconds:.2f} s")
    assert ran.text == "".join(expected) and read_count > 100, title
    assert diagnose("--next").text == ran.text, title
    assert ran.seconds < 3, "it should take under a second, and this allows for a slow machine"


def check_review(rng):
    invented = (invent.invent_fault(rng, number) for number in range(invent.FAULT_COUNT))
    faults = {name: (recovery, cells) for _, name, recovery, cells in invented}
    check("a design review", rng, faults, lambda: rng.sample(range(len(MONITORS)), LOST_COUNT))


def check_lost_frame(rng):
    """Every sample loses the same readings, which tell a unit's two sides apart. It has 200 candidates."""
    lost = rng.sample(range(len(MONITORS)), LOST_COUNT)
    faults = {}
    for unit in range(invent.FAULT_COUNT // 200):
        side_a = rng.choices("10", k=len(MONITORS))
        side_b = side_a.copy()
        for monitor in lost:
            side_b[monitor] = "0" if side_a[monitor] == "1" else "1"
        for number in range(200):
            recovery, cells = rng.choice([("off_a", side_a), ("off_b", side_b)])
            cells = cells.copy()
            cells[rng.randrange(len(MONITORS))] = "?"
            faults[f"unit{unit}_{number}"] = (f"unit{unit}_{recovery}", cells)
    check("a lost frame", rng, faults, lambda: lost)


check_review(random.Random(1))
check_lost_frame(random.Random(2))
