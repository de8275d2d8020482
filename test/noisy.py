#!/usr/bin/env python3
"""Checks that every row of a long, noisy sweep counts, and that they don't slow the built program down."""
import random

from drawn import noisy_rows, noisy_sweep, spread
from timed import expect_prompt, expect_stretch

CABLES = ["cable RG-58 20.3 m 50 ohm 0.66 vf 4.6 dB/100m at 10 MHz",
          "cable RG-174 22.8 m 50 ohm 0.66 vf 10.8 dB/100m at 10 MHz",
          "cable RG-62 20.2 m 93 ohm 0.84 vf 2.8 dB/100m at 10 MHz"]
rows = noisy_rows(random.Random(1), lambda mhz: 16 + 16j * 52 * (mhz / 147.75 - 147.75 / mhz),
                  spread(144, 148, 10_000), noise=0.002)
expect_stretch(CABLES, rows, 145.149, 147.437)

expect_prompt(noisy_sweep, range(24))
