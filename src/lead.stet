// Works her readings back to the feed point, through the coax that she measured them with.

import ./antenna { Reading, max_ohms, megahertz }
import ./cable { Cable }
import ./complex { Complex }
import ./hyperbolic
import ./line
import ./mistake { Mistake }

spec fn is_checked_tanh(coax: Cable, point: Reading, tanh: Complex) -> Bool {
  hyperbolic.passes_checks(coax.propagation(point.frequency) * F64(coax.length), tanh)
}

// The line equations give `found` for the far end of the whole lead, from a tanh that was checked.
// But the lead can't hide a resistance that was measured as negative.
spec fn works_back(coax: Cable, measured: Reading, found: Reading) -> Bool {
  opaque
  if not (measured.impedance.real >= 0.0) { return identical(found, measured) }
  found.frequency == measured.frequency and found.is_in_range() and any tanh: Complex {
    is_checked_tanh(coax, measured, tanh)
      and identical(found.impedance, line.impedance_beyond(measured.impedance, coax.ohms, tanh))
  }
}

pub spec fn is_taken_out(coax: Cable, measured: [Reading], found: [Reading]) -> Bool {
  found.size == measured.size
    and every at, reading in measured { works_back(coax, reading, found[at]) }
}

fn worked_back(coax: Cable, measured: Reading, tanh: Complex) -> Reading {
  proved require is_checked_tanh(coax, measured, tanh)
  claim if succeeds { works_back(coax, measured, result) }

  if not measured.is_possible() { return measured }
  impedance = line.impedance_beyond(measured.impedance, coax.ohms, tanh)
  found = Reading { ..measured, impedance }
  if not found.is_in_range() {
    fail Mistake {
      message: "with the lead taken out, the reading at {megahertz(found.frequency)} MHz "
        + "has a resistance or a reactance that isn't from {-max_ohms} to {max_ohms}",
    }
  }

  found
}

// Returns what she'd have read at the feed point, where a resistance may turn out negative. One
// that's negative already is left as it is, for screening to reject.
pub fn taken_out(coax: Cable, measured: [Reading]) -> List<Reading> {
  claim if succeeds { is_taken_out(coax, measured, result) }

  tanhs = hyperbolic.tanh_each(
    measured.map(reading => coax.propagation(reading.frequency) * F64(coax.length))
  )

  List.filled_by(measured.size, at => worked_back(coax, measured[at], tanhs[at]))
}
