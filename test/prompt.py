#!/usr/bin/env python3
"""Checks that the built program answers a realistic job in under 10 seconds."""
import os
from concurrent.futures import ThreadPoolExecutor

from drawn import noisy_sweep, one_band_job, three_band_job
from program import run, sweep_of


def advice(job, sweep=None):
    return run(job, sweep, limit=10).text


def noisy_advice(seed):
    job, rows = noisy_sweep(seed, is_mild=False, steps=400, noise=0.002)
    return advice(job, sweep_of(rows))


with ThreadPoolExecutor(min(3, os.cpu_count())) as pool:
    list(pool.map(advice, map(one_band_job, range(200))))
    # Seeds 83, 155 and 173 once took over 20 s.
    list(pool.map(noisy_advice, [155, 173, *range(80, 118)]))
    list(pool.map(advice, map(three_band_job, range(50))))

assert "No part of it can be matched" in advice("""tolerance 5 mm
heat-limit 100 dB
cable LMR-400 3.359 m 50 ohm 0.85 vf 1.3 dB/100m at 10 MHz
reading 430.000 MHz 2275.1 715.3
reading 433.333 MHz 2426.4 422.6
reading 436.667 MHz 2496.9 87.4
reading 440.000 MHz 2473.7 -255.0
""".splitlines())

assert "No part of it can be matched" in advice("""tolerance 50 mm
radio 75 ohm
heat-limit 100 dB
cable RG-59 7.462 m 75 ohm 0.66 vf 3.6 dB/100m at 10 MHz
cable LMR-400 0.520 m 50 ohm 0.85 vf 1.3 dB/100m at 10 MHz
reading 28.000 MHz 1069.4 1236.9
reading 28.567 MHz 2262.9 732.5
reading 29.133 MHz 2011.6 -991.2
reading 29.700 MHz 935.1 -1209.7
""".splitlines())

# This takes over 10 s if pieces are grouped by their lag in the highest band.
assert "covers every band" in advice("""target 3
tolerance 10 mm
radio 50 ohm
cable RG-213 13.087 m 50 ohm 0.66 vf 2.0 dB/100m at 10 MHz
cable LMR-400 16.002 m 50 ohm 0.85 vf 1.3 dB/100m at 10 MHz
cable RG-59 20.171 m 75 ohm 0.66 vf 3.6 dB/100m at 10 MHz
band 50 to 54 MHz
reading 50.000 MHz 80.3 -4.3
reading 52.000 MHz 80.3 195.2
reading 54.000 MHz 80.3 387.5
band 222 to 225 MHz
reading 222.000 MHz 23.6 -5.1
reading 225.000 MHz 23.6 3.8
band 902 to 928 MHz
reading 902.000 MHz 35.4 -4.7
reading 915.000 MHz 35.4 -1.5
reading 928.000 MHz 35.4 1.7
""".splitlines())
