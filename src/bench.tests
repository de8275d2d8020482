import ./design { bare_antenna }
import ./fixtures { design_of, job_of }
import ./model

const ideal = "cable ideal 1 m 50 ohm 1 vf 0 dB/100m at 10 MHz"

// At this frequency a wavelength in the ideal cable is 1 m.
const one_meter = "reading 299.792458 MHz"

test "the textbook's two matches for 60 - j80 ohms are matches" {
  // Pozar, Microwave Engineering, example 5.2.
  textbook = job_of([ideal, "{one_meter} 60 -80"])
  expect Bench.new(textbook).exact_swrs(bare_antenna) == [3.92]  // 3.911, rounded up
  expect Bench.new(textbook)
      .exact_swrs(each(design_of(110, 95, :shorted), design_of(260, 405, :shorted)))[0]
    <= 1.03
}

test "a resonance between the longest and shortest cuts is found" {
  matched = job_of([ideal, "{one_meter} 50 0"])
  bench = Bench.new(matched)
  expect bench.exact_swrs(design_of(0, each(250, 750), :shorted)) == [1]
  expect bench.worst_swrs(design_of(0, 500, :shorted), 250) == [line.off_scale]
}

test "long cable makes the points closer" {
  readings = ["reading 140 MHz 50 0", "reading 152 MHz 50 0"]
  short = job_of([ideal, readings[0], readings[1]])
  expect Bench.new(short).points.size == 61

  // Across 12 MHz, 100 m turns by 1,441 degrees.
  long = job_of([ideal.replace("1 m", "100 m"), readings[0], readings[1]])
  expect Bench.new(long).points.size == 362

  // The longest cable counts, wherever it's listed.
  both = job_of([ideal.replace("ideal 1 m", "long 100 m"), ideal, readings[0], readings[1]])
  expect Bench.new(both).points.size == 362
}

test "the loss limit applies at the top of the band" {
  thin = "cable thin 90 m 50 ohm 1 vf 3 dB/100m at 10 MHz"
  expect job_of([thin, "reading 10 MHz 50 0", "reading 40 MHz 50 0"]).longest_piece(0) == 16_666
}

test "power is lost in the line and in the stub" {
  lossy = job_of(["cable thin 9 m 50 ohm 1 vf 100 dB/100m at 299.792458 MHz", "{one_meter} 50 0"])
  bench = Bench.new(lossy)
  expect bench.efficiencies(bare_antenna, bench.points) == [1.0]
  expect bench.efficiencies(design_of(3000, 0, :open), bench.points)[0].is_near(0.5012, 1e-4)

  // A half-wave open stub with 0.5 dB of loss has 0.0575 of the antenna's conductance.
  expect bench.efficiencies(design_of(0, 500, :open), bench.points)[0].is_near(1.0 / 1.0575, 1e-4)
}

type Length = Int where 4 <= it <= 5000

test "the worst SWRs agree with the plain model" (
  resistance: u8,
  reactance: i8,
  line_mm: Length?,
  stub_mm: Length,
  end: End,
) {
  two_cables = job_of([
    "tolerance 3 mm",
    "radio 52 ohm",
    "cable a 6 m 50 ohm 0.66 vf 4.6 dB/100m at 10 MHz",
    "cable b 6 m 75 ohm 0.82 vf 6 dB/100m at 100 MHz",
    "reading 50 MHz {resistance} {reactance}",
    "reading 54 MHz 40 25",
  ])

  bench = Bench.new(two_cables)
  both = design_of(line_mm, stub_mm, end, cables: (1, 0))
  expect bench.worst_swrs(both, 3).map(swr => swr.units)
    == bench.points.map(point => model.worst_hundredths(two_cables, both, point))
}

test "the most that a miscut loses agrees with the plain model" (
  resistance: u8,
  reactance: i8,
  line_mm: Length?,
  stub_mm: Length,
  end: End,
) {
  two_cables = job_of([
    "tolerance 3 mm",
    "cable a 6 m 50 ohm 0.66 vf 4.6 dB/100m at 10 MHz",
    "cable b 6 m 75 ohm 0.82 vf 6 dB/100m at 100 MHz",
    "reading 1240 MHz {Int(resistance) + 1} {reactance}",
    "reading 1300 MHz 40 25",
  ])

  bench = Bench.new(two_cables)
  both = design_of(line_mm, stub_mm, end, cables: (1, 0))
  points = bench.points[..9]
  efficiencies = bench.worst_efficiencies(both, 3, points)
  for at, point in points {
    expect (-10.0 * efficiencies[at].log10()).is_near(
      model.worst_loss_db(two_cables, both, [point]),
      1e-8,
    )
  }
}
