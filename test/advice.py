#!/usr/bin/env python3
"""Follows the built program's printed advice, as she would, and checks what it promised.

The SWR is worked out afresh from the text, at frequencies and miscuts that lie between the ones
that the program tries. The last jobs are large: long sweeps, and long cables on 70 cm.
"""
import cmath
import math

from model import Cable, admittance, reflection, worst_swr
from program import read_advice, run

CABLES = {"RG-213": Cable(30, 50, 0.66, 2.0), "LMR-400": Cable(30, 50, 0.85, 1.3),
          "RG-6": Cable(30, 75, 0.83, 2.0), "RG-62": Cable(30, 93, 0.84, 2.8)}


def tuned_antenna(low, high, count, ohms, q):
    center = math.sqrt(low * high)
    frequencies = [round(low + (high - low) * at / (count - 1), 6) for at in range(count)]
    return [(f, complex(ohms, ohms * q * (f / center - center / f))) for f in frequencies]


def impedance_at(readings, mhz):
    for (low, z_low), (high, z_high) in zip(readings, readings[1:]):
        if mhz <= high + 1e-9:
            return z_low + (z_high - z_low) * (mhz - low) / (high - low)


def polar_sweep(readings):
    rows = [(mhz, reflection(z, 75)) for mhz, z in readings]
    return "# kHz S MA R 75\n" + "".join(f"{mhz * 1000} {abs(s)} {math.degrees(cmath.phase(s))}\n" for mhz, s in rows)


def check(readings, cables, tolerance_mm, target, expected_code, bands=(), lead=None):
    """If any bands are named, the readings are given as a sweep. They're taken through any lead."""
    job = [f"target {target}", f"tolerance {tolerance_mm} mm"]
    job += [f"cable {name} {m} m {ohms} ohm {vf} vf {db} dB/100m at 10 MHz"
            for name, (m, ohms, vf, db) in cables.items()]
    measured = readings
    if lead:
        job.append("lead {} m {} ohm {} vf {} dB/100m at 10 MHz".format(*lead))
        measured = [(mhz, 1 / admittance(lead, lead.meters, mhz, reflection(z, lead.ohms))) for mhz, z in readings]
    if bands:
        job += [f"band {low} to {high} MHz" for low, high in bands]
    else:
        job += [f"reading {mhz} MHz {z.real} {z.imag}" for mhz, z in measured]
    code, text, _, _ = run(job, polar_sweep(measured) if bands else None)
    advice = read_advice(text)
    assert code == expected_code and advice.line and advice.stub, text

    wanted = bands or [(readings[0][0], readings[-1][0])]
    assert advice.bands == sorted(wanted), text
    spans = wanted
    if expected_code == 1:
        spans = [advice.stretch]
        assert any(low <= advice.stretch[0] <= advice.stretch[1] <= high for low, high in wanted), text

    for name, cable in cables.items():
        pieces = [piece for piece in (advice.line, advice.stub) if piece.cable == name]
        assert sum(round(piece.meters * 1000) + tolerance_mm for piece in pieces) <= cable.meters * 1000, text

    errors_mm = [tolerance_mm * step / 7 for step in range(-7, 8)]
    frequencies = [low + (high - low) * step / 211 for low, high in spans for step in range(212)]
    worst = max(worst_swr(advice, cables, 50, mhz, impedance_at(readings, mhz), errors_mm) for mhz in frequencies)

    # The promise is rounded up to a hundredth, and a stretch's ends are rounded inward.
    assert advice.promise - 0.02 <= worst <= advice.promise <= target, f"the worst SWR is {worst}\n{text}"


check(tuned_antenna(14, 14.35, 4, 20, 8), {"RG-213": Cable(2.5, 50, 0.66, 2.0)}, 20, 2, 0)
check(tuned_antenna(1.8, 2, 5, 12, 20), CABLES, 50, 2, 1)
# This one's SWR peaks between two of the points that the search tries.
check([(3.5, 86.8 - 226.9j), (3.75, 84.4 + 19.8j), (4, 70.7 + 196.7j)], {"RG-58": Cable(34, 50, 0.66, 4)}, 50, 2.39, 0)
check(tuned_antenna(144, 148, 5, 20, 8), CABLES, 5, 1.5, 0)
check(tuned_antenna(7, 7.3, 1601, 25, 12), CABLES, 10, 2, 0)
check(tuned_antenna(420, 450, 6, 25, 6), CABLES, 3, 2, 0)

# One sweep for several bands, whose edges lie between its rows.
TRIBANDER = tuned_antenna(13.9, 14.5, 8, 24, 8) + tuned_antenna(20.9, 21.6, 9, 80, 6) + tuned_antenna(27.9, 29.8, 12, 35, 5)
check(TRIBANDER, CABLES, 10, 2.5, 0, [(28, 29.7), (14, 14.35), (21, 21.45)])
check(TRIBANDER, CABLES, 10, 1.2, 1, [(28, 29.7), (14, 14.35), (21, 21.45)])
# As many bands as she may name, in a sweep of 10,001 rows.
check(tuned_antenna(130, 170, 10_001, 25, 1.5), CABLES, 5, 2, 0, [(134.001 + 4 * at, 136 + 4 * at) for at in range(8)])

# Through a lead that turns the readings a long way from one to the next.
check(tuned_antenna(144, 148, 3, 20, 8), CABLES, 5, 1.5, 0, lead=CABLES["RG-6"])
check(TRIBANDER, CABLES, 10, 1.2, 1, [(28, 29.7), (14, 14.35), (21, 21.45)], lead=CABLES["RG-213"])
# The longest lead, of over 5,000 wavelengths and 35 dB, with a sweep of 100,001 rows.
check(tuned_antenna(130, 170, 100_001, 25, 1.5), CABLES, 5, 2, 0, [(144, 146)], lead=Cable(10_000, 50, 0.66, 0.1))
