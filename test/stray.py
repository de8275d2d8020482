#!/usr/bin/env python3
"""Checks that one stray reading still counts, and doesn't slow the built program down."""
from drawn import stray_sweep
from model import reflection
from timed import expect_prompt, expect_stretch

RG_58 = "cable RG-58 25 m 50 ohm 0.66 vf 4.6 dB/100m at 10 MHz"
GLITCH = [(14, 36), (14.21, 36), (14.245, 200), (14.28, 36), (14.35, 36)]
expect_stretch(["target 1.5", RG_58], [(mhz, reflection(ohms)) for mhz, ohms in GLITCH], 14, 14.223)

expect_prompt(stray_sweep, range(60))
