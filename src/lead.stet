// Works her readings back to the feed point, through the coax that she measured them with.

import ./antenna { Reading, max_ohms, megahertz }
import ./cable { Cable }
import ./hyperbolic
import ./job { Mistake }
import ./line

// Returns what she'd have read at the feed point, where a resistance may turn out negative. One
// that's negative already is left as it is, for screening to reject.
pub fn taken_out(coax: Cable, measured: [Reading]) -> List<Reading> {
  tanhs = hyperbolic.tanh_each(
    measured.map(reading => coax.propagation(reading.frequency) * F64(coax.length))
  )

  List.filled_by(measured.size, at => {
    reading = measured[at]
    if not reading.is_possible() { return reading }

    impedance = line.impedance_beyond(reading.impedance, coax.ohms, tanhs[at])
    found = Reading { ..reading, impedance }
    if not found.is_in_range() {
      fail Mistake {
        message: "with the lead taken out, the reading at {megahertz(found.frequency)} MHz "
          + "has a resistance or a reactance that isn't from {-max_ohms} to {max_ohms}",
      }
    }

    found
  })
}
