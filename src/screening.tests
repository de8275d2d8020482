import ./fixtures { a_cable, a_lead, a_reading, file_of, job_of, mistake_in }
import ./model

test "a band with no reading for an edge is refused, and never narrowed" {
  lines = "{a_cable}\nband 7 to 7.3005 MHz"
  expect mistake_in("{lines}\n{each("", "reading 7 MHz -1 0", a_reading)}")
    == "there's no usable reading at 7.000 MHz, or up to 5% below it, for the band 7.000 to 7.3005 MHz"
  expect mistake_in("{lines}\nreading 7 MHz 50 0\nreading {each(7.3, 7.7)} MHz 50 0")
    .starts_with("there's no usable reading at 7.3005 MHz, or up to 5% above it")
}

test "a reading that no band uses is no part of the job" (mhz: u16, resistance: u8, reactance: i8) {
  lines = [
    a_cable,
    "band 144 to 146 MHz\nreading 143 MHz 21 -16\nreading 147 MHz 23 -6",
    "band 430 to 440 MHz\nreading 430 MHz 88 22\nreading 440 MHz 101 37",
  ].join("\n")

  at = each(1 + mhz % 142, 148 + mhz % 282, 441 + Int(mhz))
  expect job_of([lines, "reading {at} MHz {resistance} {reactance}"]) == job_of([lines])
}

test "a lead is no cable to cut, and a cable named lead is no lead" {
  expect mistake_in("{a_lead}\n{a_reading}") == "there's no cable to cut"
  lines = "{a_cable.replace("RG-58", "lead")}\n{a_reading}"
  without = job_of([lines])
  expect without.lead_length is none
  expect job_of(["{a_lead}\n{lines}"]).cables == without.cables
}

test "wherever the lead stands, the job is the one that she'd get at the feed point" {
  others = [a_cable, "reading 7.1 MHz 62 -9", "sweep a", "band 7.15 to 7.18 MHz"]
  at = each(0..=others.size)
  job = job_of(others[..at] + [a_lead] + others[at..])

  // The model confirms what they work back to, and the band's edges lie on the line between those.
  file = file_of("{a_lead}\n{others.join("\n")}")
  var typed: List<Text> = [a_cable, others[3]]
  for row, found in file.at_feed_point[..2] {
    seen = model.read_through(job.cables[0], found)
    expect (seen.impedance - file.measured[row].impedance).magnitude() < 1e-9
    (real, imaginary) = (found.impedance.real, found.impedance.imaginary)
    typed.push("reading {megahertz(found.frequency)} MHz {real} {imaginary}")
  }

  var direct = job_of(typed)
  direct.lead_length = 12_500
  expect job == direct
}
