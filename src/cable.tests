const rg58 = Cable {
  name: "RG-58",
  length: 30_000,
  ohms: 50.0,
  velocity_factor: 0.66,
  loss_db_per_100m: 4.0,
  rated_at: 10_000_000,
}

expect meters(12_005) == "12.005 m" and meters(40) == "0.040 m"

test "a wavelength at 10 MHz is 19.786 m, and 100 m loses its rated 4 dB" {
  propagation = rg58.propagation(10_000_000)
  expect (tau / propagation.imaginary).is_near(19_786.3, 0.1)
  expect (propagation.real * 100_000.0).exp().is_near(10.0.pow(4.0 / 20.0), 1e-12)
}

test "four times the frequency doubles the loss" {
  expect rg58.propagation(40_000_000).real.is_near(2.0 * rg58.propagation(10_000_000).real, 1e-18)
}

test "a piece is limited by its loss, or else by what she owns" {
  expect rg58.longest_within(0.5, 10_000_000) == 12_500
  expect rg58.longest_within(5.0, 10_000_000) == 30_000
  expect Cable { ..rg58, loss_db_per_100m: 0.0 }.longest_within(0.0, 10_000_000) == 30_000
}
