#!/usr/bin/env python3
"""Checks that the built program answers a realistic job in under 10 seconds."""
import os
import subprocess
import sys


def advice(job):
    try:
        run = subprocess.run([os.environ["PROGRAM"]], input=job, text=True, capture_output=True, timeout=10)
    except subprocess.TimeoutExpired:
        sys.exit(f"no answer in 10 s for:\n{job}")
    assert run.returncode in (0, 1), job + run.stderr
    return run.stdout


assert "No part of it can be matched" in advice("""tolerance 5 mm
cable LMR-400 3.359 m 50 ohm 0.85 vf 1.3 dB/100m at 10 MHz
reading 430.000 MHz 2275.1 715.3
reading 433.333 MHz 2426.4 422.6
reading 436.667 MHz 2496.9 87.4
reading 440.000 MHz 2473.7 -255.0
""")

assert "No part of it can be matched" in advice("""tolerance 50 mm
radio 75 ohm
cable RG-59 7.462 m 75 ohm 0.66 vf 3.6 dB/100m at 10 MHz
cable LMR-400 0.520 m 50 ohm 0.85 vf 1.3 dB/100m at 10 MHz
reading 28.000 MHz 1069.4 1236.9
reading 28.567 MHz 2262.9 732.5
reading 29.133 MHz 2011.6 -991.2
reading 29.700 MHz 935.1 -1209.7
""")
