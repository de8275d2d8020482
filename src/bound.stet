// Limits on what a whole range of lengths can achieve, so that the search can skip the range.

import math { pi }
import ./complex { Complex, one }

// A disc in the admittance plane, in siemens. With an infinite radius, it says nothing.
pub data Disc { center: Complex, radius: F64 }

const anywhere = Disc { center: Complex { real: 0.0 }, radius: F64.infinity() }

// Returns a disc that holds the admittance of every length within `reach` millimeters of a piece
// whose admittance is `middle`.
pub fn Disc.around(middle: Complex, cable_ohms: F64, propagation: Complex, reach: Int) -> Disc {
  relative = middle * cable_ohms
  near = nearby(relative, propagation.magnitude() * F64(reach))
  far = at_any_phase(relative, propagation.real * F64(reach))
  smaller = if near.radius <= far.radius { near } else { far }
  Disc { center: smaller.center / cable_ohms, radius: smaller.radius / cable_ohms }
}

// Adding d millimeters turns the relative admittance y into (y + t) / (1 + y t), where t is
// tanh(propagation d), so |t| is at most tan(angle). That map takes discs to discs, unless they
// hold its pole.
fn nearby(y: Complex, angle: F64) -> Disc {
  if angle >= pi / 2.0 { return anywhere }

  t = angle.tan()
  clearance = 1.0 - y.magnitude_squared() * t * t
  if clearance < 0.01 { return anywhere }  // Nearer the pole, rounding would spoil the disc.

  Disc {
    center: (y - y.conjugate() * (t * t)) / clearance,
    radius: t * (one - y * y).magnitude() / clearance,
  }
}

// Along a cable the admittance goes round a circle of constant SWR, which only loss shrinks. This
// lets the search rule out a stub for every length of line at once.
fn at_any_phase(y: Complex, nepers: F64) -> Disc {
  // Undoing more loss than this would magnify the rounding in `y`.
  if nepers > 1.0 { return anywhere }

  reflection = (one - y).magnitude() / (one + y).magnitude() * (2.0 * nepers).exp()
  clearance = 1.0 - reflection * reflection
  if clearance < 0.01 { return anywhere }

  Disc { center: one * (2.0 - clearance) / clearance, radius: 2.0 * reflection / clearance }
}

// The least reflection at the radio from an admittance in one disc joined to one in the other.
pub fn least_reflection(a: Disc, b: Disc, radio_ohms: F64) -> F64 {
  // The reflection is 2 / (1 + y) - 1, which again takes a disc to a disc.
  center = one + (a.center + b.center) * radio_ohms
  radius = (a.radius + b.radius) * radio_ohms
  clearance = center.magnitude_squared() - radius * radius
  if clearance <= 0.01 { return 0.0 }

  distance = (center * 2.0 - one * clearance).magnitude() - 2.0 * radius
  max(distance / clearance - rounding_allowance, 0.0)
}

// A limit that's too low costs a little time, but one that's too high could lose the best design.
const rounding_allowance = 1e-12
