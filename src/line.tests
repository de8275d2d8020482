import math { pi }
import ./hyperbolic

fn tanh(nepers: F64, radians: F64) -> Complex {
  hyperbolic.tanh_each([Complex { real: nepers, imaginary: radians }])[0]
}

fn resistor(ohms: F64) -> Load { Load.of_impedance(Complex { real: ohms }) }

fn is_close(admittance: Admittance, real: F64, imaginary: F64) -> Bool {
  (admittance.siemens - Complex { real, imaginary }).magnitude() < 1e-12
}

test "a quarter wave of 75 ohm cable turns 112.5 ohms into 50, and a half wave changes nothing" {
  expect is_close(resistor(112.5).admittance_through(75.0, tanh(0.0, pi / 2.0)), 0.02, 0.0)
  expect is_close(resistor(100.0).admittance_through(75.0, tanh(0.0, pi)), 0.01, 0.0)
}

test "an eighth wave is a capacitor if it's open, and an inductor if it's shorted" {
  eighth = tanh(0.0, pi / 4.0)
  expect is_close(open_circuit.admittance_through(50.0, eighth), 0.0, 0.02)
  expect is_close(short_circuit.admittance_through(50.0, eighth), 0.0, -0.02)
}

test "a dead short is off the scale" {
  shorted = resistor(each(0.0, -0.0, 1e-300)).admittance_through(50.0, tanh(0.0, 0.0))
  expect swr(shorted.siemens, 50.0) == off_scale
}

test "a computed negative resistance is rejected with a reason" {
  _ = resistor(10.0).admittance_through(50.0, Complex { real: -0.5 }) catch e {
    expect e.explained().ends_with("means a negative resistance")
    return
  }

  expect false
}

test "no real antenna or cable gives a negative resistance, or gains power" (
  resistance: u8,
  reactance: i16,
  millinepers: u8,
  milliradians: u16,
) {
  load =
    Load.of_impedance(Complex { real: F64(resistance).powi(4) / 1e6, imaginary: F64(reactance) })
  value = tanh(F64(millinepers) / 1e3, F64(milliradians) / 1e3)
  _ = load.admittance_through(50.0, value)
  expect 0.0 <= load.efficiency_through(50.0, value) <= 1.0 + 1e-12
}

test "a mismatch adds to a cable's loss as the handbook's formula says" {
  // With 3 dB of matched loss a = 2, and at 3:1 the reflection is 0.5.
  value = tanh(2.0.ln() / 2.0, each(0.3, 1.0, 2.5))
  expect resistor(50.0).efficiency_through(50.0, value).is_near(0.5, 1e-12)
  expect resistor(150.0).efficiency_through(50.0, value).is_near(2.0 * 0.75 / (4.0 - 0.25), 1e-12)
}

test "an SWR is rounded up" {
  expect swr(Complex { real: 1.0 / 50.0 }, 50.0) == 1
  expect swr(Complex { real: 1.0 / each(25.0, 100.0) }, 50.0) == 2
  expect swr(Complex { real: 1.0 / 100.001 }, 50.0) == 2.01
  expect swr_of_reflection(each(0.9999, 1.0, 1.5, F64.nan())) == off_scale
}
