// How one place in a region does at one probe.
//
// These figures are rough, and nothing is ruled out by them. They only say where to look next.

import ./affine { Affine, Inputs }
import ./arc { Arc }
import ./complex { Complex, one }
import ./job { Goal }
import ./region { Pick, Probe, Probes, Region }
import ./survey { Wave }

// One of the two pieces.
pub data Branch {
  arc: read Arc,
  wave: read Wave,
  reflection: Complex,  // with an exact cut
  scale: F64,           // its cable's admittance, as a multiple of the radio's
}

pub fn Branch.new(arc: Arc, waves: [Wave], place: Inputs, goal: Goal) -> Branch {
  wave = waves[arc.span.cable]
  var echo = wave.per_mm.at(place) * arc.lengths().at(place)
  echo.imaginary += Affine.across(arc.lags, arc.lag_axis()).at(place)
  if arc.span.role == :line { echo += wave.antenna.at(place) }
  reflection = Complex { real: -max(echo.real, 0.0), imaginary: -echo.imaginary }.exp()
  Branch { arc, wave, reflection, scale: goal.radio_ohms / wave.ohms }
}

// Its admittance with one of the telling errors, as a multiple of its cable's.
pub fn Branch.miscut(self, error: Size) -> Complex {
  (@reflection * @arc.miscut(@wave, error).center).flipped()
}

// The telling errors at this stride and the last one, each with its admittance for the radio.
fn Branch.miscuts(self, stride: Size) -> List<(Size, Complex)> {
  last = @arc.last_error(@wave)
  List.filled_by(last.ceil_div(stride) + 1, at => {
    error = min(at * stride, last)
    (error, @miscut(error) * @scale)
  })
}

fn Branch.conductance(self) -> F64 { @reflection.flipped().real * @scale }

pub data Spot {
  pick: Pick,  // with the errors that give `swr`
  swr: F64,    // that the bounds can be sure of, given the noise in the probe
  blur: F64,   // the share of that which the noise may add
  efficiency: F64,
  stub_share: F64,  // of the power at the tee
}

// These keep the figures finite at a resonance.
const max_reflection = 0.999_999
const max_blur = 10.0
const min_efficiency = 1e-30

// From the square of the reflection's size.
pub fn rough_swr(squared: F64) -> F64 {
  reflection = min(squared.sqrt(), max_reflection)
  (1.0 + reflection) / (1.0 - reflection)
}

// An SWR that misses her target by as much as this misses her heat limit, or 0 if it doesn't.
pub fn heat_as_swr(efficiency: F64, goal: Goal) -> F64 {
  overheating = efficiency.max_ignoring_nan(min_efficiency).ln() / goal.least_efficiency().ln()
  if overheating > 1.0 { F64(goal.target) * overheating } else { 0.0 }
}

// A longer `stride` skips some of the telling errors.
pub fn Spot.new(
  within: Region,
  probes: Probes,
  probe: Probe,
  place: Inputs,
  goal: Goal,
  stride: Size = 1,
) -> Spot {
  waves = probes[probe]
  from_line = Branch(within.line, waves, place, goal)
  stub = Branch(within.stub, waves, place, goal)
  stubs = stub.miscuts(stride)
  var squared = 0.0, pick = Pick { probe }
  for (line_error, a) in from_line.miscuts(stride) {
    for (stub_error, b) in stubs {
      (back, forward) = ((one - a - b).magnitude_squared(), (one + a + b).magnitude_squared())
      if back > squared * forward {
        (squared, pick) = (back / forward, Pick { probe, line_error, stub_error })
      }
    }
  }

  arriving = (-from_line.wave.per_mm.nepers.at(place) * within.line.lengths().at(place)).exp()
  returning = from_line.reflection.magnitude_squared()
  through_line = (arriving - returning / arriving) / (1.0 - returning)
  stub_share = stub.conductance() / (from_line.conductance() + stub.conductance())
  antenna = from_line.wave.antenna
  noise = Complex { real: antenna.nepers.error, imaginary: antenna.lag.error }.magnitude()
  share = 2.0 * noise * returning.sqrt() * (1.0 - stub_share) / (1.0 - returning)
  blur = share.max_ignoring_nan(0.0).clamp(0.0, max_blur)
  Spot {
    pick,
    swr: rough_swr(squared) / (1.0 + blur),
    blur,
    efficiency: (through_line * (1.0 - stub_share)).max_ignoring_nan(min_efficiency),
    stub_share,
  }
}
