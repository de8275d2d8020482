// One of the two pieces at one place in a region, and the rough figures that spots and sketches
// share.
//
// Nothing is ruled out by these. They only say where to look next.

import ./affine { Affine, Inputs }
import ./arc { Arc }
import ./complex { Complex }
import ./goal { Goal }

pub data Branch {
  is_line: Bool,
  length: F64,
  lag: F64,    // what's added to the cable's own and the antenna's, to put it at this place
  scale: F64,  // its cable's admittance, as a multiple of the radio's
}

pub inline fn Branch.new(arc: Arc, place: Inputs, cable_ohms: F64, goal: Goal) -> Branch {
  Branch {
    is_line: arc.span.role == :line,
    length: arc.lengths().at(place),
    lag: Affine.across(arc.lags, arc.lag_axis()).at(place),
    scale: goal.radio_ohms / cable_ohms,
  }
}

// What the tee sees of a branch at one frequency, with an exact cut.
pub data Response {
  reflection: Complex,
  cable_nepers: F64,  // there and back
  scale: F64,         // the branch's
}

// Both are nepers plus j times a lag. Only a line has the antenna at its far end.
pub inline fn Branch.response(self, per_mm: Complex, antenna: Complex) -> Response {
  var echo = per_mm * @length
  echo.imaginary += @lag
  if @is_line { echo += antenna }
  Response {
    reflection: Complex { real: -max(echo.real, 0.0), imaginary: -echo.imaginary }.exp(),
    cable_nepers: per_mm.real * @length,
    scale: @scale,
  }
}

// As a multiple of the radio's, with a miscut that multiplies the reflection by this.
pub inline fn Response.admittance(self, miscut: Complex) -> Complex {
  (@reflection * miscut).flipped() * @scale
}

inline fn Response.conductance(self) -> F64 { @reflection.flipped().real * @scale }

// These keep the figures finite at a resonance.
const max_reflection = 0.999_999
const min_efficiency = 1e-30

// The shares of the power at the tee that get to the antenna, and that go into the stub.
pub data Power { efficiency: F64, stub_share: F64 }

pub inline fn Power.new(from_line: Response, stub: Response) -> Power {
  stub_share = stub.conductance() / (from_line.conductance() + stub.conductance())

  // These are for a wave of size 1 going into the line.
  (arriving, returning) =
    ((-from_line.cable_nepers).exp(), from_line.reflection.magnitude_squared())
  through_line = (arriving - returning / arriving) / (1.0 - returning)
  efficiency = (through_line * (1.0 - stub_share)).max_ignoring_nan(min_efficiency)
  Power { efficiency, stub_share }
}

// From the square of the reflection's size.
pub fn rough_swr(squared: F64) -> F64 {
  reflection = min(squared.sqrt(), max_reflection)
  (1.0 + reflection) / (1.0 - reflection)
}

// An SWR that misses her target by as much as this misses her heat limit, or 0 if it doesn't.
pub fn heat_as_swr(efficiency: F64, goal: Goal) -> F64 {
  overheating = efficiency.ln() / goal.least_efficiency().ln()
  if overheating > 1.0 { F64(goal.target) * overheating } else { 0.0 }
}
