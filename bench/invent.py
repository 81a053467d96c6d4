#!/usr/bin/env python3
"""Writes the files for a design review of one large spacecraft, the load that README.md gives times for.

    bench/invent.py FOLDER [REVISIONS]

The spacecraft has 20,000 faults in 30 subsystems, 600 monitors and 5,000 samples of alarms. There
are two priced lists of 300 offers, which each watch one subsystem in local.csv, and overlap widely
in wide.csv.

Each revision gets a numbered folder. Odd revisions list the faults by subsystem, and even ones in
no order, since an engineer might do either. The first two have as many local offers for each
subsystem, and the rest spread them unevenly, which leaves the search more to choose from.
"""
import random
import sys
from pathlib import Path

FAULT_COUNT = 20_000
SUBSYSTEM_COUNT = 30
OWN_MONITORS = 20
MONITOR_COUNT = SUBSYSTEM_COUNT * OWN_MONITORS
OFFER_COUNT = 300
SAMPLE_COUNT = 5000
RECOVERIES = ["switch_off_a", "switch_off_b", "reset", "safe_mode"]


def write_csv(path, rows):
    with open(path, "w") as file:
        file.writelines(",".join(map(str, row)) + "\n" for row in rows)


def invent_fault(rng, number):
    """Returns the subsystem, name, recovery and cells of a fault."""
    subsystem = number * SUBSYSTEM_COUNT // FAULT_COUNT
    cells = ["0"] * MONITOR_COUNT
    for monitor in rng.sample(range(MONITOR_COUNT), 30):
        cells[monitor] = "?"
    trip_count = rng.randint(2, 4)
    for at, monitor in enumerate(rng.sample(range(OWN_MONITORS), trip_count + 5)):
        cells[subsystem * OWN_MONITORS + monitor] = "1" if at < trip_count else "?"
    name = f"sub{subsystem:02}_{rng.choice('ab')}_fault_{number}"
    return subsystem, name, f"sub{subsystem:02}_{rng.choice(RECOVERIES)}", cells


def write_offers(path, rng, faults, cells_for):
    names = [f"extra_{number}" for number in range(OFFER_COUNT)]
    prices = [f"{rng.randrange(1000, 50_000) / 100:.2f}" for _ in names]
    rows = ([name, *cells_for(subsystem)] for subsystem, name, _, _ in faults)
    write_csv(path, [["fault", *names], ["price", *prices], *rows])


def write_revision(folder, revision):
    rng = random.Random(revision)
    folder.mkdir(parents=True, exist_ok=True)
    faults = [invent_fault(rng, number) for number in range(FAULT_COUNT)]
    if revision % 2 == 0:
        rng.shuffle(faults)
    monitors = [f"sub{at // OWN_MONITORS:02}_m{at % OWN_MONITORS}" for at in range(MONITOR_COUNT)]
    rows = ([name, recovery, *cells] for _, name, recovery, cells in faults)
    write_csv(folder / "faults.csv", [["fault", "recovery", *monitors], *rows])

    watchers = [[] for _ in range(SUBSYSTEM_COUNT)]
    for offer in range(OFFER_COUNT):
        watchers[rng.randrange(SUBSYSTEM_COUNT) if revision > 2 else offer % SUBSYSTEM_COUNT].append(offer)

    def local_cells(subsystem):
        cells = ["0"] * OFFER_COUNT
        for offer in watchers[subsystem]:
            cells[offer] = rng.choices("10?", [40, 50, 10])[0]
        return cells

    def wide_cells(_):
        return rng.choices("10?", [15, 65, 20], k=OFFER_COUNT)

    write_offers(folder / "local.csv", rng, faults, local_cells)
    write_offers(folder / "wide.csv", rng, faults, wide_cells)

    def readings():
        cells = [rng.choice("01") if cell == "?" else cell for cell in rng.choice(faults)[3]]
        for monitor in rng.sample(range(MONITOR_COUNT), MONITOR_COUNT // 50):
            cells[monitor] = "?"
        return cells

    rows = ([f"sample_{number}", *readings()] for number in range(SAMPLE_COUNT))
    write_csv(folder / "alarms.csv", [["sample", *monitors], *rows])


if __name__ == "__main__":
    for number in range(1, 1 + (int(sys.argv[2]) if len(sys.argv) > 2 else 5)):
        write_revision(Path(sys.argv[1]) / str(number), number)
