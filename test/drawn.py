"""Draws realistic jobs, for the scripts that time the built program."""
import cmath
import math
import random

from model import reflection

BANDS = [(1.8, 2), (3.5, 4), (7, 7.3), (10.1, 10.15), (14, 14.35), (21, 21.45), (28, 29.7),
         (50, 54), (144, 148), (222, 225), (430, 440), (420, 450), (902, 928), (1240, 1300)]

# Each has an impedance, a velocity factor and dB per 100 m at 10 MHz.
CABLES = [("RG-58", 50, 0.66, 4.6), ("RG-213", 50, 0.66, 2.0), ("LMR-400", 50, 0.85, 1.3),
          ("RG-174", 50, 0.66, 10.8), ("RG-59", 75, 0.66, 3.6), ("RG-6", 75, 0.83, 2.0),
          ("RG-62", 93, 0.84, 2.8), ("LDF4", 50, 0.88, 0.67)]


def drawn_goal(draw):
    return [f"target {draw.choice([1.2, 1.5, 2, 2, 3])}",
            f"tolerance {draw.choice([0, 1, 2, 5, 10, 20, 50])} mm",
            f"radio {draw.choice([50, 50, 75])} ohm"]


def drawn_cables(draw, high):
    """Up to three, of up to 30 m."""
    lines = []
    for name, ohms, vf, db in draw.sample(CABLES, draw.randint(1, 3)):
        meters = draw.uniform(0.3, min(30, 29_979 * vf / high))  # Over 100 wavelengths are refused.
        lines.append(f"cable {name} {meters:.3f} m {ohms} ohm {vf} vf {db} dB/100m at 10 MHz")
    return lines


def drawn_antenna(draw, low, high, is_mild=False):
    """The impedance at each frequency, with one resonance."""
    resonance = draw.uniform(low, high)
    q = math.exp(draw.uniform(1, 3.5 if is_mild else 5.5))
    ohms = math.exp(draw.uniform(2.5, 5.3) if is_mild else draw.uniform(0.5, 8.5))

    def impedance(mhz):
        detuned = complex(1, q * (mhz / resonance - resonance / mhz))
        return ohms * detuned if ohms < 200 else ohms / detuned
    return impedance


def spread(low, high, steps):
    return [low + (high - low) * step / steps for step in range(steps + 1)]


def drawn_readings(draw, low, high, is_mild=False):
    impedance = drawn_antenna(draw, low, high, is_mild)
    return [f"reading {mhz:.3f} MHz {impedance(mhz).real:.1f} {impedance(mhz).imag:.1f}"
            for mhz in spread(low, high, draw.choice([1, 3, 10]))]


def one_band_job(seed):
    """One amateur band, with any limits."""
    draw = random.Random(seed)
    low, high = draw.choice(BANDS)
    job = drawn_goal(draw) + [f"loss-limit {draw.choice([0.5, 1, 1, 1, 3, 100])} dB"]
    job += drawn_cables(draw, high) + drawn_readings(draw, low, high)
    job.append(f"heat-limit {draw.choice([0, 0.1, 0.5, 1, 3, 3, 3, 6, 100, 100])} dB")
    return job


def three_band_job(seed):
    """Its antenna has a resonance in each band. Half of them are mild enough that a stub may do."""
    draw = random.Random(seed)
    while True:
        bands = sorted(draw.sample(BANDS, 3))
        if bands[2][1] <= 20 * bands[0][0] and bands[0][1] < bands[1][0] and bands[1][1] < bands[2][0]:
            break
    job = drawn_goal(draw) + drawn_cables(draw, bands[2][1])
    is_mild = draw.random() < 0.5
    for low, high in bands:
        job += [f"band {low} to {high} MHz"] + drawn_readings(draw, low, high, is_mild)
    return job


def stray_sweep(seed):
    """A job and its rows, of which one is a little off, or anywhere at all."""
    draw = random.Random(seed)
    low, high = draw.choice(BANDS)
    job = drawn_goal(draw) + drawn_cables(draw, high)
    flat = complex(draw.uniform(25, 90), draw.uniform(-20, 20))
    impedance = draw.choice([lambda _: flat, drawn_antenna(draw, low, high, True), drawn_antenna(draw, low, high)])
    steps = draw.choice([4, 10, 20, 100, 100, 100, 400, 1600, 10_000])
    rows = [(mhz, reflection(impedance(mhz))) for mhz in spread(low, high, steps)]
    at = draw.randrange(len(rows))
    mhz = rows[at][0]
    nearby = reflection(impedance(mhz) * draw.uniform(0.5, 2) + 1j * draw.gauss(0, 20))
    rows[at] = (mhz, draw.choice([nearby, cmath.rect(draw.uniform(0, 0.98), draw.uniform(0, math.tau))]))
    return job, rows


def noisy_rows(draw, impedance, frequencies, noise):
    """The noise is in each part of S."""
    return [(mhz, reflection(impedance(mhz)) + complex(draw.gauss(0, noise), draw.gauss(0, noise)))
            for mhz in frequencies]


def noisy_sweep(seed, is_mild=None, steps=None, noise=None):
    """A job and its rows. What isn't given is drawn: 401 to 10,001 rows, with noise of 0.0005 to 0.01."""
    draw = random.Random(seed)
    low, high = draw.choice(BANDS)
    job = drawn_goal(draw) + drawn_cables(draw, high)
    impedance = drawn_antenna(draw, low, high, draw.random() < 0.4 if is_mild is None else is_mild)
    steps = steps or draw.choice([400, 1600, 4000, 10_000, 10_000, 10_000])
    noise = noise or draw.choice([0.0005, 0.002, 0.002, 0.002, 0.005, 0.01])
    return job, noisy_rows(draw, impedance, spread(low, high, steps), noise)
