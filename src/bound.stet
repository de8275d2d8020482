// Limits on what a whole range of lengths can achieve, so that the search can skip the range.

import math { pi }
import ./complex { Complex, one }

// A disc in the admittance plane, in siemens. With an infinite radius, it says nothing.
pub data Disc { center: Complex, radius: F64 }

const anywhere = Disc { center: Complex { real: 0.0 }, radius: F64.infinity() }

// Returns a disc that holds the admittance of every length within `reach` millimeters of a piece
// whose admittance is `middle`.
//
// Adding d millimeters turns the relative admittance y into (y + t) / (1 + y t), where t is
// tanh(propagation d), so |t| is at most tan(|propagation| reach). That map takes discs to discs,
// unless they hold its pole.
pub fn Disc.around(middle: Complex, cable_ohms: F64, propagation: Complex, reach: Int) -> Disc {
  angle = propagation.magnitude() * F64(reach)
  if angle >= pi / 2.0 { return anywhere }

  t = angle.tan()
  y = middle * cable_ohms
  clearance = 1.0 - y.magnitude_squared() * t * t
  if clearance < 0.01 { return anywhere }  // Nearer the pole, rounding would spoil the disc.

  scale = 1.0 / (clearance * cable_ohms)
  Disc {
    center: (y - y.conjugate() * (t * t)) * scale,
    radius: t * (one - y * y).magnitude() * scale,
  }
}

// The least reflection at the radio from an admittance in one disc joined to one in the other.
pub fn least_reflection(a: Disc, b: Disc, radio_ohms: F64) -> F64 {
  // The reflection is 2 / (1 + y) - 1, which again takes a disc to a disc.
  center = one + (a.center + b.center) * radio_ohms
  radius = (a.radius + b.radius) * radio_ohms
  clearance = center.magnitude_squared() - radius * radius
  if clearance <= 0.01 { return 0.0 }

  distance = (center * 2.0 - one * clearance).magnitude() - 2.0 * radius
  max(distance / clearance - rounding_allowance, 0.0)
}

// A limit that's too low costs a little time, but one that's too high could lose the best design.
const rounding_allowance = 1e-12
