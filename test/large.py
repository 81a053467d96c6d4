#!/usr/bin/env python3
"""Runs the built program, $PROGRAM, on thousands of faults, and checks it by plain comparison.

The other tests run vector code a lane at a time, so this is what tries the real instructions.
To time another size, pass a number of faults.
"""
import random
import sys
from collections import namedtuple

from harness import run, write_csv

FAULT_COUNT = int(sys.argv[1]) if len(sys.argv) > 1 else 5000
MONITOR_COUNT = 300
OFFER_COUNT = 200
SAMPLE_COUNT = 1000
SYMBOLS_TO_TRIPS = str.maketrans("10?", "100")
SYMBOLS_TO_QUIET = str.maketrans("10?", "010")

Fault = namedtuple("Fault", "name recovery cells trips quiet")
rng = random.Random(1)


def bits(cells):
    return int(cells.translate(SYMBOLS_TO_TRIPS), 2), int(cells.translate(SYMBOLS_TO_QUIET), 2)


def invent_faults():
    """Faults come in families that trip much the same few monitors, as a unit's faults would."""
    families = [rng.sample(range(MONITOR_COUNT), 6) for _ in range(FAULT_COUNT // 20)]
    faults = []
    for number in range(FAULT_COUNT):
        cells = rng.choices("0?", [92, 8], k=MONITOR_COUNT)
        for monitor in rng.choice(families):
            cells[monitor] = rng.choices("10?", [55, 15, 30])[0]
        cells = "".join(cells)
        faults.append(Fault(f"f{number}", f"r{rng.randrange(12)}", cells, *bits(cells)))
    return faults


def printed_lines(command, *files):
    ran = run(command, *files, exit_codes=[1])
    print(f"{command}: {len(ran.lines)} lines in {ran.seconds:.2f} s")
    return ran.lines


def pair_line(a, b):
    return f"{a.name} ({a.recovery}) could look like {b.name} ({b.recovery})"


def check_pairs(faults):
    pairs = [
        (a, b)
        for at, a in enumerate(faults)
        for b in faults[at + 1:]
        if not (a.trips & b.quiet or a.quiet & b.trips) and a.recovery != b.recovery
    ]
    summary = f"{FAULT_COUNT:,} faults, {MONITOR_COUNT} monitors, {len(pairs):,} look-alike pairs"
    assert printed_lines("pairs", "faults.csv") == [pair_line(a, b) for a, b in pairs] + [summary]
    return pairs


def check_proposal(faults, pairs):
    names = [f"x{number}" for number in range(OFFER_COUNT)]
    prices = [rng.randrange(10, 500) for _ in names]
    cells = {fault.name: "".join(rng.choices("10?", [15, 65, 20], k=OFFER_COUNT)) for fault in faults}
    for fault in faults[::100]:  # No offer helps with these, so some pairs are left.
        cells[fault.name] = "?" * OFFER_COUNT
    rows = [[name, *responses] for name, responses in cells.items()]
    write_csv("offers.csv", [["fault", *names], ["price", *map(str, prices)], *rows])

    lines = printed_lines("propose", "faults.csv", "offers.csv")
    chosen = [names.index(line.split()[1]) for line in lines if line.startswith("add ")]
    chosen_bits = [1 << (OFFER_COUNT - 1 - offer) for offer in chosen]
    all_chosen = sum(chosen_bits)
    packed = {name: bits(responses) for name, responses in cells.items()}
    left, separated_by = [], set()
    for a, b in pairs:
        (a_trips, a_quiet), (b_trips, b_quiet) = packed[a.name], packed[b.name]
        separating = a_trips & b_quiet | a_quiet & b_trips
        if separating:
            separated_by.add(separating & all_chosen)
        else:
            left.append(pair_line(a, b))

    assert 0 not in separated_by, "a pair could have been separated"
    assert separated_by.issuperset(chosen_bits), "a monitor is spare"
    total = sum(prices[offer] for offer in chosen)
    assert lines[len(chosen)].startswith(f"{len(chosen)} monitors for {total}.00 in all")
    assert lines[len(chosen) + 2:] == left


def diagnosis_lines(name, readings, faults):
    trips, quiet = bits(readings)
    candidates = {}
    for fault in faults:
        if not (fault.trips & quiet or fault.quiet & trips):
            candidates.setdefault(fault.recovery, []).append(fault.name)
    if len(candidates) == 1:
        yield f"{name}: recommend {next(iter(candidates))}"
    elif candidates:
        yield f"{name}: no recommendation, since the candidates disagree"
    else:
        yield f"{name}: no recommendation, since no listed fault fits"
    for recovery, names in candidates.items():
        yield f"  could be {', '.join(names)} ({recovery})"


def check_diagnoses(faults, monitors):
    samples = {}
    for number in range(SAMPLE_COUNT):
        readings = [rng.choice("000001?") if cell == "?" else cell for cell in rng.choice(faults).cells]
        readings[rng.randrange(MONITOR_COUNT)] = rng.choice("10?")
        samples[f"s{number}"] = "".join(readings)
    rows = [[name, *readings] for name, readings in samples.items()]
    write_csv("alarms.csv", [["sample", *monitors], *rows])
    expected = [line for sample in samples.items() for line in diagnosis_lines(*sample, faults)]
    assert printed_lines("diagnose", "faults.csv", "alarms.csv") == expected


def main():
    faults = invent_faults()
    monitors = [f"m{number}" for number in range(MONITOR_COUNT)]
    rows = [[fault.name, fault.recovery, *fault.cells] for fault in faults]
    write_csv("faults.csv", [["fault", "recovery", *monitors], *rows])
    pairs = check_pairs(faults)
    check_proposal(faults, pairs)
    check_diagnoses(faults, monitors)


main()
