#!/usr/bin/env python3
"""Runs the built program, $PROGRAM, on two revisions of the design review in bench/invent.py,
and on a spacecraft with too many look-alikes for a table, or for one piece of a report.

The other tests run on one core, so this is what tries real threads. The digests are of what the
program printed before it was tuned, when it compared, diagnosed and searched in the plain ways.
"""
import hashlib
import random
from pathlib import Path

from harness import invent, run, write_csv

EXPECTED = {
    ("3", "pairs faults.csv"): (1, "fd000671e1c76e04"),
    ("3", "propose faults.csv local.csv"): (1, "46ce2fcde68de66b"),
    ("3", "propose faults.csv wide.csv"): (0, "5e494d30ea3a0939"),
    ("3", "diagnose faults.csv alarms.csv"): (0, "efcf134d5eeead28"),
    ("4", "pairs faults.csv"): (1, "b544981fb048048a"),
    ("4", "propose faults.csv local.csv"): (1, "87d6a94894f3c6de"),
    ("4", "propose faults.csv wide.csv"): (0, "a8391eea67238f64"),
    ("4", "diagnose faults.csv alarms.csv"): (0, "ca7291c57f094819"),
    ("crowded", "pairs faults.csv"): (1, "a4255c6df4890a4c"),
    ("crowded", "propose faults.csv offers.csv"): (1, "6707294a46d09cca"),
    ("crowded", "diagnose faults.csv alarms.csv"): (1, "559a85984677dfb1"),
}


def digest(folder, command, cores=None, stdin=None):
    ran = run(*command.split(), folder=folder, cores=cores, stdin=stdin)
    return ran.exit_code, hashlib.sha256(ran.text.encode()).hexdigest()[:16]


def write_crowded(folder):
    rng = random.Random(1)
    folder.mkdir(exist_ok=True)
    monitors = ["m0", "m1", "m2"]
    faults = [(0, f"f{at}", f"r{rng.randrange(3)}", rng.choices("10?", k=3)) for at in range(2000)]
    rows = ([name, recovery, *cells] for _, name, recovery, cells in faults)
    write_csv(folder / "faults.csv", [["fault", "recovery", *monitors], *rows])
    invent.write_offers(folder / "offers.csv", rng, faults, lambda _: rng.choices("10?", [1, 6, 9], k=invent.OFFER_COUNT))
    rows = ([f"s{at}", *rng.choices("10?", k=3)] for at in range(100))
    write_csv(folder / "alarms.csv", [["sample", *reversed(monitors)], *rows])


write_crowded(Path("crowded"))
for revision in [3, 4]:
    invent.write_revision(Path(str(revision)), revision)

for (folder, command), expected in EXPECTED.items():
    for cores in [1, 2, None, None, None]:
        assert digest(folder, command, cores) == expected, (folder, command, cores)

piped = digest("3", "pairs /dev/stdin", stdin=Path("3/faults.csv").read_bytes())
assert piped == EXPECTED["3", "pairs faults.csv"], "a pipe is read differently"
