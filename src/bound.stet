// Limits on what a whole range of lengths can achieve, so that the search can skip the range.

import math { pi }
import ./complex { Complex, one }

// A disc in the complex plane. A negative radius stands for all that's outside such a disc, and an
// infinite one says nothing.
pub data Disc { center: Complex, radius: F64 }

const anywhere = Disc { center: Complex { real: 0.0 }, radius: F64.infinity() }

// Returns a disc that holds the admittance of every length within `reach` millimeters of a piece
// whose admittance is `middle`.
pub fn Disc.around(middle: Complex, cable_ohms: F64, propagation: Complex, reach: Int) -> Disc {
  relative = middle * cable_ohms
  near = nearby(relative, propagation.magnitude() * F64(reach))
  far = at_any_phase(relative, propagation.real * F64(reach))
  smaller = if near.radius <= far.radius { near } else { far }
  Disc { center: smaller.center / cable_ohms, radius: smaller.radius / cable_ohms }
}

// Adding d millimeters turns the relative admittance y into (y + t) / (1 + y t), where t is
// tanh(propagation d), so |t| is at most tan(angle). That map takes discs to discs, unless they
// hold its pole.
fn nearby(y: Complex, angle: F64) -> Disc {
  if angle >= pi / 2.0 { return anywhere }

  t = angle.tan()
  clearance = 1.0 - y.magnitude_squared() * t * t
  if clearance < 0.01 { return anywhere }  // Nearer the pole, rounding would spoil the disc.

  Disc {
    center: (y - y.conjugate() * (t * t)) / clearance,
    radius: t * (one - y * y).magnitude() / clearance,
  }
}

// Along a cable the admittance goes round a circle of constant SWR, which only loss shrinks. This
// lets the search rule out a stub for every length of line at once.
fn at_any_phase(y: Complex, nepers: F64) -> Disc {
  // Undoing more loss than this would magnify the rounding in `y`.
  if nepers > 1.0 { return anywhere }

  reflection = (one - y).magnitude() / (one + y).magnitude() * (2.0 * nepers).exp()
  clearance = 1.0 - reflection * reflection
  if clearance < 0.01 { return anywhere }

  Disc { center: one * (2.0 - clearance) / clearance, radius: 2.0 * reflection / clearance }
}

// Part of a ring. Along a cable a reflection only turns and shrinks, so a range of lengths makes
// one.
pub data Sector { inner: F64, outer: F64, angle: F64, half_angle: F64 }

// A disc that holds the sector.
pub fn Sector.disc(self) -> Disc {
  cosine = 1.0 - @half_angle * @half_angle / 2.0  // It's never above the true one.
  if cosine <= 0.0 {
    return Disc { center: Complex { real: 0.0 }, radius: @outer + rounding_allowance }
  }

  // The outer corners are the farthest from a center that's no farther out than this.
  distance = min(@outer * cosine, (@inner + @outer) / 2.0)
  gap = @outer - distance
  Disc {
    center: Complex.at_angle(@angle) * distance,
    radius: (gap * gap + @outer * distance * @half_angle * @half_angle).sqrt() + rounding_allowance,
  }
}

// Holds each product of a number from one and a number from the other. Neither is inside out.
pub fn Disc.multiplied_by(self, other: Disc) -> Disc {
  Disc {
    center: @center * other.center,
    radius: @center.magnitude() * other.radius + @radius * other.greatest_magnitude(),
  }
}

// Holds each sum of a number from one and a number from the other.
fn Disc.added_to(self, other: Disc) -> Disc {
  radius = @radius + other.radius
  if min(@radius, other.radius) < 0.0 and (max(@radius, other.radius) < 0.0 or radius >= 0.0) {
    return anywhere  // No hole is left.
  }

  Disc { center: @center + other.center, radius }
}

pub fn Disc.scaled(self, factor: F64) -> Disc {
  Disc { center: @center * factor, radius: @radius * factor }
}

// Applies (1 - z) / (1 + z), which turns a reflection into a relative admittance, and back. It
// takes a disc to a disc, and turns it inside out if it holds the pole.
pub fn Disc.flipped(self) -> Disc {
  shifted = one + @center
  squared = shifted.magnitude_squared()
  clearance = squared - @radius * @radius

  // With its edge nearer the pole, rounding would spoil the disc.
  if not clearance.is_finite() or clearance.abs() <= 1e-4 * squared { return anywhere }

  scale = 2.0 / clearance
  Disc { center: shifted.conjugate() * scale - one, radius: @radius * scale }
}

fn Disc.least_magnitude(self) -> F64 {
  distance = @center.magnitude()
  max(if @radius < 0.0 { -@radius - distance } else { distance - @radius }, 0.0)
}

fn Disc.greatest_magnitude(self) -> F64 { @center.magnitude() + @radius }

// The least reflection at the radio from an admittance in one disc joined to one in the other.
pub fn least_reflection(a: Disc, b: Disc, radio_ohms: F64) -> F64 {
  max(a.added_to(b).scaled(radio_ohms).flipped().least_magnitude() - rounding_allowance, 0.0)
}

// A limit that's too low costs a little time, but one that's too high could lose the best design.
const rounding_allowance = 1e-12
