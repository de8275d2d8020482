import math { pi }

test "the least reflection is that of the nearest point of the joined discs" (
  conductance: u8,
  susceptance: i8,
  radius: u8,
) {
  half = Disc {
    center: Complex { real: F64(conductance), imaginary: F64(susceptance) } / 2000.0,
    radius: F64(radius) / 20_000.0,
  }

  least = least_reflection(half.scaled(50.0), half.scaled(50.0))
  var nearest = F64.infinity()
  for degrees in 0..360 {
    turn = Complex { real: 0.0, imaginary: F64(degrees).to_radians() }.exp()
    y = (half.center + turn * half.radius) * 100.0
    nearest = min(nearest, (one - y).magnitude() / (one + y).magnitude())
  }

  expect least <= nearest
  if (half.center * 2.0 - one / 50.0).magnitude() > 2.0 * half.radius {
    expect least >= nearest - 0.01
  }
}

test "a line of any length stays within its circle of constant SWR" {
  ring = Sector { inner: 1.0 / 3.0, outer: 1.0 / 3.0, angle: pi, half_angle: 2000.0 }
  disc = ring.disc().flipped().scaled(1.0 / 50.0)
  expect (disc.center.real - disc.radius).is_near(1.0 / 100.0, 1e-12)
  expect (disc.center.real + disc.radius).is_near(1.0 / 25.0, 1e-12)
}

pub fn holds(disc: Disc, value: Complex) -> Bool {
  distance = (value - disc.center).magnitude()
  if disc.radius < 0.0 { distance >= -disc.radius } else { distance <= disc.radius + 1e-15 }
}

test "a sector's disc holds its reflections, and when it's flipped, their admittances" (
  sizes: (u8, u8),
  angle: u8,
  half_angle: u8,
) {
  sector = Sector {
    inner: F64(min(sizes.0, sizes.1)) / 255.0,
    outer: F64(max(sizes.0, sizes.1)) / 255.0,
    angle: F64(angle) / 40.0,
    half_angle: F64(half_angle) / 100.0,
  }

  for size in [sector.inner, sector.outer] {
    for tenths in -10..=10 {
      z = Complex.at_angle(sector.angle + sector.half_angle * F64(tenths) / 10.0) * size
      expect holds(sector.disc(), z)
      y = (one - z) * (one + z).conjugate() / (one + z).magnitude_squared()
      expect holds(sector.disc().flipped(), y)
    }
  }
}

test "a range that holds a resonance matches nothing, unless another one may cancel it" {
  resonant = Sector { inner: 1.0, outer: 1.0, angle: pi, half_angle: 0.2 }.disc().flipped()
  expect least_reflection(resonant, Disc { center: one, radius: 1.0 }) > 0.7
  other = each(resonant, anywhere, Disc { center: one, radius: 11.0 })
  expect least_reflection(resonant, other) == 0.0
}

test "a very large disc holds the admittance at its near edge" {
  size = 1.0 - F64(each(60..260)) * 1e-6
  ring = Disc { center: Complex { real: 0.0 }, radius: size }
  expect holds(ring.flipped(), one * ((1.0 - size) / (1.0 + size)))
}
