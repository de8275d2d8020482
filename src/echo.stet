// The reflections that come back to the tee along a range of pieces, and their admittances.

import ./affine { Affine, Inputs }
import ./bound { Disc, Sector }
import ./complex { Complex, one }

// The reflection is e^-(nepers + j lag). In this form, each millimeter of cable adds the same.
pub data Echo { nepers: Affine = Affine {}, lag: Affine = Affine {} }

pub inline fn Echo.added_to(self, other: Echo) -> Echo {
  Echo { nepers: @nepers.added_to(other.nepers), lag: @lag.added_to(other.lag) }
}

pub inline fn Echo.multiplied_by(self, factor: Affine) -> Echo {
  Echo { nepers: @nepers.multiplied_by(factor), lag: @lag.multiplied_by(factor) }
}

// The nepers plus j times the lag, leaving out the errors.
pub fn Echo.at(self, place: Inputs) -> Complex {
  Complex { real: @nepers.at(place), imaginary: @lag.at(place) }
}

pub fn Echo.middle_reflection(self) -> Complex {
  Complex { real: -@nepers.center, imaginary: -@lag.center }.exp()
}

// Holds the reflections. No passive piece gives back more than it gets.
pub fn Echo.disc(self) -> Disc {
  Sector {
    inner: (-@nepers.most()).exp(),
    outer: (-max(@nepers.least(), 0.0)).exp(),
    angle: -@lag.center,
    half_angle: @lag.reach(),
  }.disc()
}

// An admittance that's within `error` of the center plus each input times its slopes. Unlike a
// disc, it says which place in the region gives which admittance.
pub data Patch { center: Complex, real: Inputs, imaginary: Inputs, error: F64 }

pub Patch is vector

pub fn Patch.at(self, place: Inputs) -> Complex {
  @center + Complex { real: @real.dot(place), imaginary: @imaginary.dot(place) }
}

// Far more than rounding moves a reflection.
const rounding_allowance = 1e-12

// The admittances, as multiples of the cable's own, if the middle reflection is moved to `middle`
// and the echo may be off by `blur` more. It's none if they're far from a straight line.
//
// An admittance y is the tanh of half the echo. Adding d to that half makes it
// y + (1 - y^2) t / (1 + y t), where t is tanh(d), which is within tan|d| - |d| of d.
pub fn Echo.patch(self, middle: Complex, blur: F64) -> Patch? {
  reach = (Complex { real: @nepers.reach(), imaginary: @lag.reach() }.magnitude() + blur) / 2.0
  tangent = reach / (1.0 - 0.36 * reach * reach)  // Up to 1, it's never below the true one.
  y = middle.flipped()
  size = y.magnitude()
  share = size * tangent
  if not (reach < 1.0 and share < 0.9 and size < 1e6) { return none }

  slope = (one - y * y) / 2.0
  strays = 2.0 * (tangent - reach + tangent * share / (1.0 - share))
  off = Complex { real: @nepers.error, imaginary: @lag.error }.magnitude() + blur
  Patch {
    center: y,
    real: @nepers.slopes * slope.real - @lag.slopes * slope.imaginary,
    imaginary: @nepers.slopes * slope.imaginary + @lag.slopes * slope.real,
    error: slope.magnitude() * (strays + off) + rounding_allowance * (1.0 + size * size),
  }
}
