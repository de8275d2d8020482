// Affine arithmetic: a complex number that depends on three inputs, each of which runs from -1
// to 1.
//
// Following the slopes exactly leaves an error that shrinks as the square of the inputs' ranges. A
// plain disc shrinks too slowly to place a flat peak within a hundredth of SWR.

import ./complex { Complex, one }

const zero = Complex { real: 0.0 }

// The number is within `error` of the center plus each input times its slope.
pub data Estimate { center: Complex, slopes: [Complex; 3] = [zero; 3], error: F64 = 0.0 }

// A number that goes from `low` to `high` in a straight line, as one input goes from -1 to 1.
pub fn Estimate.between(low: Complex, high: Complex, input: Size) -> Estimate {
  var slopes = [zero; 3]
  slopes[input] = (high - low) / 2.0
  Estimate { center: (low + high) / 2.0, slopes }
}

// The farthest that the number can be from the center.
fn Estimate.reach(self) -> F64 { @slopes.sum(slope => slope.magnitude()) + @error }

pub fn Estimate.added_to(self, other: Estimate) -> Estimate {
  Estimate {
    center: @center + other.center,
    slopes: [
      @slopes[0] + other.slopes[0],
      @slopes[1] + other.slopes[1],
      @slopes[2] + other.slopes[2],
    ],
    error: @error + other.error,
  }
}

pub fn Estimate.scaled(self, factor: F64) -> Estimate {
  @mapped(@center * factor, one * factor, 0.0)
}

pub fn Estimate.multiplied_by(self, other: Estimate) -> Estimate {
  @mapped(@center * other.center, other.center, @reach() * other.reach())
    .added_to(other.mapped(zero, @center, 0.0))
}

// Applies a function, given its value and its derivative at the center, and the most that it strays
// from that tangent.
fn Estimate.mapped(self, value: Complex, derivative: Complex, strays: F64) -> Estimate {
  Estimate {
    center: value,
    slopes: [@slopes[0] * derivative, @slopes[1] * derivative, @slopes[2] * derivative],
    error: @error * derivative.magnitude() + strays,
  }
}

pub fn Estimate.exp(self) -> Estimate {
  value = @center.exp()
  reach = @reach()
  @mapped(value, value, value.magnitude() * reach * reach / 2.0 * reach.exp())
}

// Returns (1 - z) / (1 + z), which turns a reflection into a relative admittance, and back. It's
// none if z may be near the pole.
pub fn Estimate.flipped(self) -> Estimate? {
  shifted = one + @center
  share = @reach() / shifted.magnitude()
  if not (share < 0.9) { return none }
  inverse = shifted.conjugate() / shifted.magnitude_squared()
  strays = 2.0 * inverse.magnitude() * share * share / (1.0 - share)
  @mapped(inverse * 2.0 - one, inverse * inverse * -2.0, strays)
}

// The number's greatest magnitude is within `error` of this, which is found at a corner.
pub fn Estimate.greatest_magnitude(self) -> F64 {
  var squared = 0.0
  for a in [@center - @slopes[0], @center + @slopes[0]] {
    for b in [a - @slopes[1], a + @slopes[1]] {
      for corner in [b - @slopes[2], b + @slopes[2]] {
        squared = max(squared, corner.magnitude_squared())
      }
    }
  }

  squared.sqrt()
}
