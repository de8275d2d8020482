#!/usr/bin/env python3
"""Checks that every row of a long, noisy sweep counts, and that they don't slow the built program down."""
import random

from drawn import noisy_sweep
from timed import expect_prompt, expect_stretch, reflection

CABLES = ["cable RG-58 20.3 m 50 ohm 0.66 vf 4.6 dB/100m at 10 MHz",
          "cable RG-174 22.8 m 50 ohm 0.66 vf 10.8 dB/100m at 10 MHz",
          "cable RG-62 20.2 m 93 ohm 0.84 vf 2.8 dB/100m at 10 MHz"]
draw = random.Random(1)
rows = []
for step in range(10_001):
    mhz = 144 + 4 * step / 10_000
    s = reflection(16 + 16j * 52 * (mhz / 147.75 - 147.75 / mhz))
    rows.append((mhz, s + complex(draw.gauss(0, 0.002), draw.gauss(0, 0.002))))
expect_stretch(CABLES, rows, 145.149, 147.437)

expect_prompt(noisy_sweep, range(24))
