fn at_khz(khz: Int, real: F64, imaginary: F64 = 0.0) -> Reading {
  Reading { frequency: khz * 1000, impedance: Complex { real, imaginary } }
}

expect megahertz(7_100_000) == "7.100"
expect megahertz(137_500) == "0.1375"
expect megahertz(14_000_001) == "14.000001"

test "readings are sorted, and only a negative resistance is left out" {
  antenna = Antenna.screened([at_khz(7300, 0.0), at_khz(7400, -0.001), at_khz(7000, 30.0, -90.0)])
  expect antenna.readings == [at_khz(7000, 30.0, -90.0), at_khz(7300, 0.0)]
  expect antenna.lowest() == 7_000_000 and antenna.highest() == 7_300_000
}

test "an antenna needs a usable reading" {
  expect Antenna.screened([]) fails :no_readings
  expect Antenna.screened([at_khz(7000, each(-5.0, F64.nan()))]) fails :no_readings
}

test "a frequency can be measured again only if the other reading was rejected" {
  expect Antenna.screened([
    at_khz(7000, 5.0),
    at_khz(7100, 5.0),
    at_khz(7000, 6.0),
  ]) fails :repeated(7_000_000)
  expect Antenna.screened([at_khz(7000, -5.0), at_khz(7000, 6.0)]).readings == [at_khz(7000, 6.0)]
}

test "filling in joins the readings with straight lines" {
  antenna = Antenna.screened([at_khz(7000, 20.0, -40.0), at_khz(7200, 40.0, 20.0)])
  expect antenna.filled_in(150_000)
    == [at_khz(7000, 20.0, -40.0), at_khz(7100, 30.0, -10.0), at_khz(7200, 40.0, 20.0)]
}

type Step = Int where 100 <= it <= 5_000

test "what's filled in has every reading, no long step and no negative resistance" (
  readings: List<(u8, i8, i8)>,
  max_step: Step,
) {
  measured =
    readings.map(((khz, real, imaginary)) => at_khz(Int(khz) + 1, F64(real), F64(imaginary)))
  antenna = Antenna.screened(measured) catch _ { return }
  points = antenna.filled_in(max_step)
  expect antenna.readings.all(reading => points.has(reading))
  expect points.all(point => point.impedance.real >= 0.0)
  for at in 1..points.size {
    expect 0 < points[at].frequency - points[at - 1].frequency <= max_step
  }
}
