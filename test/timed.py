"""Times the built program on a job with a sweep, and checks its advice at every row."""
import cmath
import math
import os
import re
import subprocess
import tempfile
import threading
import time
from collections import namedtuple

Run = namedtuple("Run", "seconds megabytes text")


def reflection(z, ohms=50):
    return (z - ohms) / (z + ohms)


def run(job, rows):
    """Each row is a frequency in MHz and its S.

    Scripts run side by side, so the time is the processor's if that's less than the clock's.
    """
    with tempfile.TemporaryDirectory() as folder, open(f"{folder}/out", "w+") as out:
        with open(f"{folder}/rows.s1p", "w") as sweep:
            sweep.write("# MHz RI\n" + "".join(f"{mhz} {s.real} {s.imag}\n" for mhz, s in rows))
        with open(f"{folder}/job", "w") as file:
            file.write("\n".join(job + ["sweep rows.s1p"]))
        began = time.monotonic()
        process = subprocess.Popen([os.environ["PROGRAM"], f"{folder}/job"], stdout=out)
        stopper = threading.Timer(60, process.kill)
        stopper.start()
        _, status, used = os.wait4(process.pid, 0)
        seconds = min(time.monotonic() - began, used.ru_utime + used.ru_stime)
        stopper.cancel()
        process.returncode = os.waitstatus_to_exitcode(status)
        assert process.returncode != -9, f"no answer in a minute for {job}"
        assert process.returncode in (0, 1), job
        out.seek(0)
        text = out.read().split("SWR   o")[0]  # The table has a line for every row.
    check_rows(job, rows, text)
    return Run(seconds, used.ru_maxrss / 1024, text)


def stretch(text):
    found = re.search(r"matched is (\S+)(?: to (\S+))? MHz", text) or re.search(r"Band: +(\S+) to (\S+) MHz", text)
    return float(found[1]), float(found[2] or found[1])


def check_rows(job, rows, text):
    """The promise holds at each usable row of the stretch, with the longest and the shortest cuts."""
    promise = re.search(r"SWR is at most (\d+\.\d\d)", text)
    if not promise:
        return
    cables = {words[1]: [float(words[at]) for at in (4, 6, 8)] for words in map(str.split, job) if words[0] == "cable"}
    radio, slack_mm = map(float, re.search(r"on (\S+) ohm, with each cut off by up to (\d+)", text).groups())

    def admittances(piece, mhz, far_end):
        ohms, velocity_factor, db = cables[piece[2]]
        per_meter = complex(math.log(10) * db * math.sqrt(mhz / 10) / 1000, 4 * math.pi * mhz / 299.792458 / velocity_factor)
        echoes = [far_end(ohms) * cmath.exp(-per_meter * (float(piece[1]) + mm / 1000)) for mm in (-slack_mm, slack_mm)]
        return [(1 - echo) / (1 + echo) / ohms for echo in echoes]

    line, stub = re.search(r"Run (\S+) m of (\S+) from", text), re.search(r"stub, (\S+) m of (\S+),", text)
    low, high = stretch(text)
    for mhz, s in rows:
        if low <= mhz <= high and abs(s) < 1:
            z = 50 * (1 + s) / (1 - s)
            lines = admittances(line, mhz, lambda ohms: reflection(z, ohms)) if line else [1 / z]
            stubs = admittances(stub, mhz, lambda _: 1 if "OPEN" in text else -1) if stub else [0]
            size = max(abs(reflection(1 / (a + b), radio)) for a in lines for b in stubs)
            assert (1 + size) / (1 - size) <= float(promise[1]) + 1e-4, f"the row at {mhz} MHz breaks the promise\n{text}"


def expect_stretch(job, rows, low, high):
    """It's found promptly, and falls short by no more than 1% and a kHz of rounding at each end."""
    seconds, megabytes, text = run(job, rows)
    assert seconds < 10 and megabytes < 500, f"{seconds:.0f} s and {megabytes:.0f} MB for {job}"
    found = stretch(text)
    assert found[1] - found[0] >= 0.99 * (high - low) - 0.002 and found[0] < high and low < found[1], text


def expect_prompt(drawn, seeds):
    """Each is answered in under a minute, and all but one in a hundred, rounded up, in under 10 s and 500 MB."""
    runs = {seed: run(*drawn(seed)) for seed in seeds}
    for seed in seeds:
        if runs[seed].seconds >= 10:  # The other scripts may have had the cores.
            runs[seed] = min(runs[seed], run(*drawn(seed)))
    times = sorted(one.seconds for one in runs.values())
    slow = [seed for seed, one in runs.items() if one.seconds >= 10 or one.megabytes >= 500]
    summary = (f"{drawn.__name__}: of {len(times)}, half took under {times[len(times) // 2]:.1f} s, "
               f"9 in 10 under {times[len(times) * 9 // 10]:.1f} s, and the longest {times[-1]:.1f} s. "
               f"The most memory was {max(one.megabytes for one in runs.values()):.0f} MB. Slow seeds: {slow}")
    print(summary)
    assert len(slow) <= math.ceil(len(times) / 100), summary
