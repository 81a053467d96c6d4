#!/usr/bin/env python3
"""Times programs on the files that invent.py wrote, and checks that their reports agree.

    bench/review.py FOLDER ROUNDS PROGRAM...

The programs take turns. Each time is the median round's total for all the revisions. Reports go
to a file in FOLDER.
"""
import os
import statistics
import sys
import time
from collections import defaultdict
from pathlib import Path

JOBS = {
    "pairs": ["pairs", "faults.csv"],
    "propose local": ["propose", "faults.csv", "local.csv"],
    "propose wide": ["propose", "faults.csv", "wide.csv"],
    "diagnose": ["diagnose", "faults.csv", "alarms.csv"],
}


def run(command, report):
    """Returns the exit code and the time in milliseconds."""
    report.unlink(missing_ok=True)
    with open(report, "wb") as file:
        to_report = [(os.POSIX_SPAWN_DUP2, file.fileno(), 1)]
        start = time.perf_counter()
        _, status = os.waitpid(os.posix_spawn(command[0], command, {}, file_actions=to_report), 0)
        return os.waitstatus_to_exitcode(status), 1000 * (time.perf_counter() - start)


def main(folder, rounds, programs):
    revisions = sorted(path for path in folder.iterdir() if path.is_dir())
    times = defaultdict(lambda: [0] * rounds)
    for round_number in range(rounds):
        for revision in revisions:
            for job, (name, *files) in JOBS.items():
                codes = []
                for at, program in enumerate(programs):
                    report = folder / f"report{at}.txt"
                    code, took = run([program, name, *(revision / file for file in files)], report)
                    times[program, job][round_number] += took
                    codes.append(code)
                    assert code == codes[0] and code in (0, 1), (program, revision, job, codes)
                    if round_number == 0:
                        first_report = (folder / "report0.txt").read_bytes()
                        assert report.read_bytes() == first_report, (program, revision, job)

    for program in programs:
        medians = {job: statistics.median(times[program, job]) for job in JOBS}
        print(f"{program}: {sum(medians.values()):.1f} ms")
        for job, median in medians.items():
            print(f"  {job:14} {median:9.1f} ms")


main(Path(sys.argv[1]), int(sys.argv[2]), sys.argv[3:])
