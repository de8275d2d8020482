#!/usr/bin/env python3
"""Checks that the built program answers a realistic job in under 10 seconds."""
import os
import random
import subprocess
import sys
from concurrent.futures import ThreadPoolExecutor

from drawn import BANDS, drawn_antenna, drawn_cables, drawn_goal, spread


def drawn_readings(draw, low, high, is_mild=False):
    impedance = drawn_antenna(draw, low, high, is_mild)
    return [f"reading {mhz:.3f} MHz {impedance(mhz).real:.1f} {impedance(mhz).imag:.1f}"
            for mhz in spread(low, high, draw.choice([1, 3, 10]))]


def drawn_job(draw):
    """One amateur band, with any limits."""
    low, high = draw.choice(BANDS)
    job = drawn_goal(draw) + [f"loss-limit {draw.choice([0.5, 1, 1, 1, 3, 100])} dB"]
    job += drawn_cables(draw, high) + drawn_readings(draw, low, high)
    job.append(f"heat-limit {draw.choice([0, 0.1, 0.5, 1, 3, 3, 3, 6, 100, 100])} dB")
    return "\n".join(job)


def noisy_job(seed):
    """A sweep of 401 rows, with noise of 0.002 in each part of S."""
    draw = random.Random(seed)
    low, high = draw.choice(BANDS)
    job = drawn_goal(draw) + drawn_cables(draw, high)
    impedance = drawn_antenna(draw, low, high)
    with open(f"{seed}.s1p", "w") as sweep:
        print("# MHz RI", file=sweep)
        for mhz in spread(low, high, 400):
            s = (impedance(mhz) - 50) / (impedance(mhz) + 50)
            print(mhz, s.real + draw.gauss(0, 0.002), s.imag + draw.gauss(0, 0.002), file=sweep)
    return "\n".join(job + [f"sweep {seed}.s1p"])


def three_band_job(draw):
    """Its antenna has a resonance in each band. Half of them are mild enough that a stub may do."""
    while True:
        bands = sorted(draw.sample(BANDS, 3))
        if bands[2][1] <= 20 * bands[0][0] and bands[0][1] < bands[1][0] and bands[1][1] < bands[2][0]:
            break
    job = drawn_goal(draw) + drawn_cables(draw, bands[2][1])
    is_mild = draw.random() < 0.5
    for low, high in bands:
        job += [f"band {low} to {high} MHz"] + drawn_readings(draw, low, high, is_mild)
    return "\n".join(job)


def advice(job):
    try:
        run = subprocess.run([os.environ["PROGRAM"]], input=job, text=True, capture_output=True, timeout=10)
    except subprocess.TimeoutExpired:
        sys.exit(f"no answer in 10 s for:\n{job}")
    assert run.returncode in (0, 1), job + run.stderr
    return run.stdout


with ThreadPoolExecutor(min(3, os.cpu_count())) as pool:
    list(pool.map(advice, [drawn_job(random.Random(seed)) for seed in range(200)]))
    # Seeds 83, 155 and 173 once took over 20 s.
    list(pool.map(advice, [noisy_job(seed) for seed in [155, 173, *range(80, 118)]]))
    list(pool.map(advice, [three_band_job(random.Random(seed)) for seed in range(50)]))

assert "No part of it can be matched" in advice("""tolerance 5 mm
heat-limit 100 dB
cable LMR-400 3.359 m 50 ohm 0.85 vf 1.3 dB/100m at 10 MHz
reading 430.000 MHz 2275.1 715.3
reading 433.333 MHz 2426.4 422.6
reading 436.667 MHz 2496.9 87.4
reading 440.000 MHz 2473.7 -255.0
""")

assert "No part of it can be matched" in advice("""tolerance 50 mm
radio 75 ohm
heat-limit 100 dB
cable RG-59 7.462 m 75 ohm 0.66 vf 3.6 dB/100m at 10 MHz
cable LMR-400 0.520 m 50 ohm 0.85 vf 1.3 dB/100m at 10 MHz
reading 28.000 MHz 1069.4 1236.9
reading 28.567 MHz 2262.9 732.5
reading 29.133 MHz 2011.6 -991.2
reading 29.700 MHz 935.1 -1209.7
""")

# This takes over 10 s if pieces are grouped by their lag in the highest band.
assert "covers every band" in advice("""target 3
tolerance 10 mm
radio 50 ohm
cable RG-213 13.087 m 50 ohm 0.66 vf 2.0 dB/100m at 10 MHz
cable LMR-400 16.002 m 50 ohm 0.85 vf 1.3 dB/100m at 10 MHz
cable RG-59 20.171 m 75 ohm 0.66 vf 3.6 dB/100m at 10 MHz
band 50 to 54 MHz
reading 50.000 MHz 80.3 -4.3
reading 52.000 MHz 80.3 195.2
reading 54.000 MHz 80.3 387.5
band 222 to 225 MHz
reading 222.000 MHz 23.6 -5.1
reading 225.000 MHz 23.6 3.8
band 902 to 928 MHz
reading 902.000 MHz 35.4 -4.7
reading 915.000 MHz 35.4 -1.5
reading 928.000 MHz 35.4 1.7
""")
