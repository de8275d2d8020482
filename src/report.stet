// Words the results for the person with the wire cutters.

import ./antenna { Reading, megahertz }
import ./job { Job }

pub fn rejection(reading: Reading) -> Text {
  "Rejected the reading at {megahertz(reading.frequency)} MHz: its resistance is negative "
    + "({reading.impedance.real} ohm),\nwhich no passive antenna can have. "
    + "Calibrate the analyzer and measure it again.\n\n"
}

fn span(low: Int, high: Int) -> Text {
  if low == high { "{megahertz(low)} MHz" } else { "{megahertz(low)} to {megahertz(high)} MHz" }
}

pub fn heading(job: Job) -> Text {
  readings = job.antenna.readings.size.with_noun("reading", "readings")
  "Band:   {span(job.antenna.lowest(), job.antenna.highest())}, from {readings}\n"
    + "Target: SWR {job.goal.target} on {job.goal.radio_ohms} ohm, "
    + "with each cut off by up to {job.goal.tolerance} mm\n"
}
