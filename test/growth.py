#!/usr/bin/env python3
"""Checks that awkward files take the built program, $PROGRAM, little longer than ordinary ones.

Each is compared with an ordinary run of the same size, by processor time, so that a slow or busy
machine makes no difference.
"""
import sys
from pathlib import Path

from harness import run

too_slow = []


def run_on(command, texts):
    paths = [Path(f"sheet{at}.csv") for at in range(len(texts))]
    for path, text in zip(paths, texts):
        path.write_bytes(text.encode())
    return run(command, *paths, exit_codes=[0])


def compare(title, command, ordinary, awkward):
    usual, ran = run_on(command, ordinary), run_on(command, awkward)
    assert ran.text == usual.text, title
    print(f"{title}: {ran.seconds:.2f} s, against {usual.seconds:.2f} s")
    if ran.seconds > 20 * usual.seconds + 1:
        too_slow.append(title)


def line(labels, cells):
    return ",".join([labels, *cells]) + "\n"


def check_blank_lines():
    faults = line("fault,recovery", [f"m{at}" for at in range(2000)]) + line("f,r", "1" * 2000)
    blanks = "\n" * 100_000
    compare("blank lines below a long header", "pairs", [blanks + faults], [faults + blanks])


def check_lines_of_each_kind():
    """The time for a line mustn't depend on what's above it."""
    long_name = "m" * 2_000_000
    kinds = ["f{},r,1", "f{},r,1\r", "f{}, r, 1", '"f{}","r","1"', "é{},r,1", "", ",,", " \t"]
    for kind in kinds:
        rows = "".join(kind.format(at) + "\n" for at in range(50_000))
        ordinary = f"fault,recovery,m\n{rows}{long_name},r,1\n"
        compare(f"{kind!a} below a long header", "pairs", [ordinary], [f"fault,recovery,{long_name}\n{rows}m,r,1\n"])
        compare(f"{kind!a} below a long row", "pairs", [ordinary], [f"fault,recovery,m\n{long_name},r,1\n{rows}"])


def compare_spares(title, count, common_count, sees):
    """Some common faults must be told from each rare one. Only the last offer sees all of those.

    All are free. If it's listed first, it's chosen at once. Otherwise the others are chosen before
    it, and turn out to be spare.
    """
    faults = "fault,recovery\n" + "".join(f"common{at},x\n" for at in range(common_count))
    faults += "".join(f"rare{at},y\n" for at in range(count))

    def priced_list(offers):
        text = line("fault", [f"x{offer}" for offer in offers]) + line("price", "0" * count)
        text += "".join(line(f"common{at}", "1" * count) for at in range(common_count))
        for at in range(count):
            text += line(f"rare{at}", ["0" if offer == count - 1 or sees(offer, at) else "?" for offer in offers])
        return text

    compare(title, "propose", [faults, priced_list(range(count)[::-1])], [faults, priced_list(range(count))])


def check_free_offers():
    compare_spares("free offers that each see more", 1000, 1000, lambda offer, at: at <= offer)


def check_spares_of_each_kind():
    """Dropping spare monitors mustn't take long, however many there are and however they overlap."""
    kinds = {
        "one fault": lambda offer, at: at == offer,
        "a run of faults": lambda offer, at: offer - 50 < at <= offer,
        "scattered faults": lambda offer, at: at <= offer and (offer - at) % 7 == 0,
    }
    for kind, sees in kinds.items():
        for count, common_count in [(300, 10_000), (1500, 200)]:
            compare_spares(f"{count} spares that each see {kind}", count, common_count, sees)


check_blank_lines()
check_lines_of_each_kind()
check_free_offers()
check_spares_of_each_kind()
sys.exit(f"too slow: {', '.join(too_slow)}" if too_slow else 0)
