import ./antenna { Hertz }
import ./cable { Millimeters }
import ./complex { Complex }
import ./hyperbolic { Libm }
import ./model

// At this frequency, a wavelength in `coax` is one meter.
const one_meter: Hertz = 299_792_458

fn coax(length: Millimeters, loss_db_per_100m: F64, ohms: F64 = 50.0) -> Cable {
  Cable { name: "lead", length, ohms, velocity_factor: 1.0, loss_db_per_100m, rated_at: one_meter }
}

fn reading(real: F64, imaginary: F64 = 0.0, frequency: Hertz = one_meter) -> Reading {
  Reading { frequency, impedance: Complex { real, imaginary } }
}

fn is_close(found: Reading, wanted: Reading) -> Bool {
  found.frequency == wanted.frequency
    and (found.impedance - wanted.impedance).magnitude() <= 1e-7 * wanted.impedance.magnitude()
}

test "the textbook's lines are undone" {
  expect is_close(taken_out(coax(250, 0.0, 75.0), [reading(50.0)])[0], reading(112.5))
  expect is_close(taken_out(coax(500, 0.0), [reading(20.0, -7.0)])[0], reading(20.0, -7.0))
  expect is_close(taken_out(coax(125, 0.0), [reading(0.0)])[0], reading(0.0, -50.0))

  // Going there and back through 10 dB leaves a tenth of a reflection of 0.5.
  expect is_close(taken_out(coax(100_000, 10.0), [reading(50.0 * 1.05 / 0.95)])[0], reading(150.0))
}

test "what the model reads through a lead works back to the antenna" (
  points: List<(u16, u8, i8)>,
  mm: u16,
  loss: u8,
  ohms: u8,
) {
  through = Cable { ..coax(Int(mm), F64(loss) / 10.0, F64(ohms) + 25.0), velocity_factor: 0.66 }
  wanted = points.map(((step, real, imaginary)) => {
    reading(F64(real) * 4.0 + 0.5, F64(imaginary) * 8.0, (Int(step) + 1) * 10_000)
  })

  found = taken_out(through, wanted.map(point => model.read_through(through, point)))
  expect found.size == wanted.size
  for at, point in wanted { expect is_close(found[at], point) }
}

test "a lead of no length changes nothing at all" (real: i16, imaginary: i16) {
  measured = [reading(F64(real) / 7.0, F64(imaginary) / 7.0), reading(max_ohms, -max_ohms)]
  expect taken_out(coax(0, 4.6, 75.0), measured) == measured
}

test "rounding never gives a lossless lead's reading a negative resistance" (
  mm: u16,
  reactance: i16,
) {
  real = each(0.0, 1e-30, 1e-9)
  found = taken_out(coax(Int(mm), 0.0), [reading(real, F64(reactance) / 7.0)]) catch Mistake(_) {
    return  // It's as good as an open end, and out of range.
  }

  expect found[0].is_possible() and (found[0].impedance.real == 0.0) == (real == 0.0)
}

test "a reading that's worse than the lead's loss allows works back to a negative resistance" {
  // A reflection of 0.2 through 10 dB was 2 at the far end.
  expect is_close(taken_out(coax(100_000, 10.0), [reading(75.0)])[0], reading(-150.0))
}

test "a resistance that was measured as negative is left as it is" {
  measured = [reading(-3.5, 20.0), reading(-1e-9)]
  expect taken_out(coax(250, each(0.0, 10.0)), measured) == measured
}

test "through a lead that loses everything, only a match is possible" {
  through = coax(10_000_000, each(1.5, 4.6, 20.0, 10_000.0))
  found = taken_out(through, [reading(50.0), reading(50.1), reading(20.0, 30.0)])
  expect found[0] == reading(50.0)
  expect not found[1].is_possible() and not found[2].is_possible()
}

test "the longest, slowest lead works at any frequency" (frequency: Hertz) {
  through = Cable { ..coax(10_000_000, 0.0), velocity_factor: 0.1 }
  found = taken_out(through, [reading(100.0, 0.0, frequency)])[0].impedance
  expect line.swr(found.conjugate() / found.magnitude_squared(), 50.0) == 2
}

test "a reading that works back to over a million ohms is refused, with its frequency" {
  // A quarter wave turns z into 2500 / z. The last has a negative resistance as well.
  (measured, loss) = each(
    (reading(0.0), 0.0),
    (reading(0.0024), 0.0),
    (reading(0.0, 0.0024), 0.0),
    (reading(0.0, -0.0024), 0.0),
    (reading(0.0), 0.1),
  )

  expect taken_out(coax(250, loss), [reading(9.0, 0.0, 7_000_000), measured]) fails Mistake {
    message: "with the lead taken out, the reading at 299.792458 MHz "
      + "has a resistance or a reactance that isn't from -1000000 to 1000000",
  }

  expect taken_out(coax(250, 0.0), [reading(0.0026), reading(0.0, 0.0026)]) succeeds
}

test "a bad value from C isn't used" {
  Libm.ctanh.answer_next([Complex { real: 0.5 }])
  expect taken_out(coax(100, 4.6), [reading(20.0)]) fails hyperbolic.BadAnswer.bad_value(
    _, _, :wrong,
  )
}
