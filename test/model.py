"""The line equations, for the scripts to check the built program against."""
import cmath
import math
from collections import namedtuple

# Its loss is in dB per 100 m at 10 MHz.
Cable = namedtuple("Cable", "meters ohms velocity_factor db")


def cables_in(job):
    """The job's cables, by name."""
    return {words[1]: Cable(*(float(words[at]) for at in (2, 4, 6, 8)))
            for words in map(str.split, job) if words[0] == "cable"}


def reflection(z, ohms=50):
    return (z - ohms) / (z + ohms)


def admittance(cable, meters, mhz, far_end):
    """What's seen through so much of a cable, with that reflection at its far end."""
    radians = 2 * math.pi * mhz * meters / (299.792458 * cable.velocity_factor)
    echo = far_end * 10 ** (-cable.db * math.sqrt(mhz / 10) * meters / 1000) * cmath.exp(-2j * radians)
    return (1 - echo) / (1 + echo) / cable.ohms


def worst_swr(advice, cables, radio, mhz, z, errors_mm):
    """The highest SWR with an antenna of z ohms, if each piece is off by any of these errors."""
    def miscuts(piece, far_end):
        return [admittance(cables[piece.cable], piece.meters + mm / 1000, mhz, far_end) for mm in errors_mm]

    lines = miscuts(advice.line, reflection(z, cables[advice.line.cable].ohms)) if advice.line else [1 / z]
    stubs = miscuts(advice.stub, 1 if advice.is_open else -1) if advice.stub else [0]
    size = max(abs(reflection(1 / (a + b), radio)) for a in lines for b in stubs)
    return (1 + size) / (1 - size)
