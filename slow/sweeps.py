#!/usr/bin/env python3
"""Times enough stray and noisy sweeps to tell that only one in a hundred is slow.

It takes about ten minutes. Run it on an idle machine, with the built program's path in PROGRAM.
"""
import os
import sys

sys.path.append(os.path.join(os.path.dirname(__file__), "..", "test"))
from drawn import noisy_sweep, stray_sweep
from timed import expect_prompt

expect_prompt(stray_sweep, range(400))
expect_prompt(noisy_sweep, range(400))
