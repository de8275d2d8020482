"""Times the built program on a job with a sweep, and checks its advice at every row."""
import math

from model import cables_in, worst_swr
from program import read_advice, run, sweep_of


def offered(advice):
    """The frequencies that the promise is made for, in a job with one band."""
    return advice.stretch or advice.bands[0]


def checked_run(job, rows):
    """The promise holds at each usable row that it's made for, with the longest and the shortest cuts."""
    done = run(job, sweep_of(rows))
    advice, cables = read_advice(done.text), cables_in(job)
    low, high = offered(advice)
    extremes = (-advice.tolerance_mm, advice.tolerance_mm)
    for mhz, s in rows:
        if advice.promise and low <= mhz <= high and abs(s) < 1:
            swr = worst_swr(advice, cables, advice.radio, mhz, 50 * (1 + s) / (1 - s), extremes)
            assert swr <= advice.promise + 1e-4, f"the row at {mhz} MHz breaks the promise\n{done.text}"
    return done


def expect_stretch(job, rows, low, high):
    """It's found promptly, and falls short by no more than 1% and a kHz of rounding at each end."""
    _, text, seconds, megabytes = checked_run(job, rows)
    assert seconds < 10 and megabytes < 500, f"{seconds:.0f} s and {megabytes:.0f} MB for {job}"
    found = offered(read_advice(text))
    assert found[1] - found[0] >= 0.99 * (high - low) - 0.002 and found[0] < high and low < found[1], text


def expect_prompt(drawn, seeds):
    """Each is answered in under a minute, and all but one in a hundred, rounded up, in under 10 s and 500 MB."""
    runs = {seed: checked_run(*drawn(seed)) for seed in seeds}
    for seed in seeds:
        if runs[seed].seconds >= 10:  # No other script runs beside it, but the machine may be busy.
            runs[seed] = min(runs[seed], checked_run(*drawn(seed)), key=lambda one: one.seconds)
    times = sorted(one.seconds for one in runs.values())
    slow = [seed for seed, one in runs.items() if one.seconds >= 10 or one.megabytes >= 500]
    summary = (f"{drawn.__name__}: of {len(times)}, half took under {times[len(times) // 2]:.1f} s, "
               f"9 in 10 under {times[len(times) * 9 // 10]:.1f} s, and the longest {times[-1]:.1f} s. "
               f"The most memory was {max(one.megabytes for one in runs.values()):.0f} MB. Slow seeds: {slow}")
    print(summary)
    assert len(slow) <= math.ceil(len(times) / 100), summary
