"""Runs the built program, and reads its advice back as she would."""
import fcntl
import os
import re
import subprocess
import tempfile
import threading
import time
from collections import namedtuple

PROGRAM = os.path.abspath(os.environ["PROGRAM"])

# The scripts are started side by side, but the program's times are for a machine whose cores are free.
# So they take turns: each holds a lock on the program's file until it ends, as run.sh does too.
_turn = open(PROGRAM, "rb")
fcntl.flock(_turn, fcntl.LOCK_EX)

Run = namedtuple("Run", "code text seconds megabytes")


def sweep_of(rows):
    """The text of a sweep. Each row is a frequency in MHz and its S."""
    return "# MHz RI\n" + "".join(f"{mhz} {s.real} {s.imag}\n" for mhz, s in rows)


def run(job, sweep=None, limit=60):
    """Gives the program the job's lines, and any sweep. It has to give advice within so many seconds.

    The time that's returned is the processor's, if that's less than the clock's.
    """
    with tempfile.TemporaryDirectory() as folder:
        if sweep:
            with open(f"{folder}/rows.s1p", "w") as file:
                file.write(sweep)
            job = job + ["sweep rows.s1p"]
        typed = "\n".join(job)
        with open(f"{folder}/job", "w") as file:
            file.write(typed)

        with open(f"{folder}/job") as stdin, open(f"{folder}/out", "w+") as out:
            began = time.monotonic()
            process = subprocess.Popen([PROGRAM], cwd=folder, stdin=stdin, stdout=out)
            stopper = threading.Timer(limit, process.kill)
            stopper.start()
            _, status, used = os.wait4(process.pid, 0)
            seconds = min(time.monotonic() - began, used.ru_utime + used.ru_stime)
            stopper.cancel()
            process.returncode = os.waitstatus_to_exitcode(status)
            out.seek(0)
            text = out.read().split("SWR   o")[0]  # The charts and tables may have a line for every row.

    assert process.returncode != -9, f"no answer in {limit} s for:\n{typed}"
    assert process.returncode in (0, 1), f"exit code {process.returncode} for:\n{typed}"
    return Run(process.returncode, text, seconds, used.ru_maxrss / 1024)


Piece = namedtuple("Piece", "meters cable")

# The bands and the stretch are in MHz. Whatever wasn't printed is None.
Advice = namedtuple("Advice", "bands radio tolerance_mm promise stretch line stub is_open")


def read_advice(text):
    def piece(pattern):
        found = re.search(pattern, text)
        return found and Piece(float(found[1]), found[2])

    def spans(before):
        return [(float(low), float(high or low)) for low, high in re.findall(before + r"(\S+)(?: to (\S+))? MHz", text)]

    radio, tolerance_mm = map(float, re.search(r"on (\S+) ohm, with each cut off by up to (\d+)", text).groups())
    promise = re.search(r"SWR is at most (\d+\.\d\d)", text)
    return Advice(
        bands=spans("Band: +"),
        radio=radio,
        tolerance_mm=tolerance_mm,
        promise=promise and float(promise[1]),
        stretch=next(iter(spans("matched is ")), None),
        line=piece(r"Run (\S+) m of (\S+) from the antenna"),
        stub=piece(r"Cut a stub, (\S+) m of (\S+),"),
        is_open="OPEN" in text,
    )
