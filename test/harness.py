"""What the scripts in this folder share. Each tries the built program, $PROGRAM, and writes its
files in the current folder. Their answers are their own, and don't belong here.
"""
import os
import resource
import subprocess
import sys
from collections import namedtuple
from pathlib import Path

sys.path.append(str(Path(__file__).resolve().parent.parent / "bench"))
import invent
from invent import write_csv

# `seconds` is the processor's time, on all cores, so that a busy machine makes no difference.
Run = namedtuple("Run", "exit_code text lines seconds")


def run(*arguments, exit_codes=(0, 1), cores=None, folder=None, stdin=None, max_seconds=None):
    """Fails unless the program ends in time, with one of the exit codes and no error message."""
    def limit_time():
        resource.setrlimit(resource.RLIMIT_CPU, (max_seconds, max_seconds))

    start = os.times().children_user
    done = subprocess.run(
        [os.path.abspath(os.environ["PROGRAM"]), *map(str, arguments)],
        cwd=folder,
        env=os.environ | ({"STET_CORES": str(cores)} if cores else {}),
        input=stdin,
        capture_output=True,
        preexec_fn=limit_time if max_seconds else None,
    )
    seconds = os.times().children_user - start
    limit = f" of the {max_seconds} allowed" if max_seconds else ""
    ending = f"{arguments} ended with {done.returncode} after {seconds:.1f} s{limit}: {done.stderr}"
    assert done.returncode in exit_codes and done.stderr == b"", ending
    text = done.stdout.decode()
    return Run(done.returncode, text, text.splitlines(), seconds)
