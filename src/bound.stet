// Limits on what a whole range of lengths can achieve, so that the search can skip the range.

import ./complex { Complex, one }

// A disc in the complex plane. A negative radius stands for all that's outside such a disc, and an
// infinite one says nothing.
pub data Disc { center: Complex, radius: F64 }

const anywhere = Disc { center: Complex { real: 0.0 }, radius: F64.infinity() }

// Part of a ring. Along a cable a reflection only turns and shrinks, so a range of lengths makes
// one.
pub data Sector { inner: F64, outer: F64, angle: F64, half_angle: F64 }

// A disc that holds the sector.
pub fn Sector.disc(self) -> Disc {
  cosine = 1.0 - @half_angle * @half_angle / 2.0  // It's never above the true one.
  if cosine <= 0.0 {
    return Disc { center: Complex { real: 0.0 }, radius: @outer + rounding_allowance }
  }

  // The outer corners are the farthest from a center that's no farther out than this.
  distance = min(@outer * cosine, (@inner + @outer) / 2.0)
  gap = @outer - distance
  Disc {
    center: Complex.at_angle(@angle) * distance,
    radius: (gap * gap + @outer * distance * @half_angle * @half_angle).sqrt() + rounding_allowance,
  }
}

// Holds each product of a number from one and a number from the other. Neither is inside out.
pub fn Disc.multiplied_by(self, other: Disc) -> Disc {
  Disc {
    center: @center * other.center,
    radius: @center.magnitude() * other.radius + @radius * other.greatest_magnitude(),
  }
}

// Holds each sum of a number from one and a number from the other.
fn Disc.added_to(self, other: Disc) -> Disc {
  radius = @radius + other.radius
  if min(@radius, other.radius) < 0.0 and (max(@radius, other.radius) < 0.0 or radius >= 0.0) {
    return anywhere  // No hole is left.
  }

  Disc { center: @center + other.center, radius }
}

pub fn Disc.scaled(self, factor: F64) -> Disc {
  Disc { center: @center * factor, radius: @radius * factor }
}

// Applies (1 - z) / (1 + z), which turns a reflection into a relative admittance, and back. It
// takes a disc to a disc, and turns it inside out if it holds the pole.
pub fn Disc.flipped(self) -> Disc {
  shifted = one + @center
  squared = shifted.magnitude_squared()
  clearance = squared - @radius * @radius

  // With its edge nearer the pole, rounding would spoil the disc.
  if not clearance.is_finite() or clearance.abs() <= 1e-4 * squared { return anywhere }

  // A large disc's near edge is a small difference of large numbers, so it has an allowance too.
  scale = 2.0 / clearance
  radius = @radius * scale + scale.abs() * 1e-14
  Disc { center: shifted.conjugate() * scale - one, radius }
}

fn Disc.least_magnitude(self) -> F64 {
  distance = @center.magnitude()
  max(if @radius < 0.0 { -@radius - distance } else { distance - @radius }, 0.0)
}

fn Disc.greatest_magnitude(self) -> F64 { @center.magnitude() + @radius }

// The least reflection at the radio from an admittance in one disc joined to one in the other. Both
// are multiples of the radio's.
pub fn least_reflection(a: Disc, b: Disc) -> F64 {
  max(a.added_to(b).flipped().least_magnitude() - rounding_allowance, 0.0)
}

// A limit that's too low costs a little time, but one that's too high could lose the best design.
const rounding_allowance = 1e-12
