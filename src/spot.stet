// How one place in a region does at one probe.
//
// These figures are rough, and nothing is ruled out by them. They only say where to look next.

import ./affine { Inputs }
import ./arc { Arc }
import ./branch { Branch, Power, Response, rough_swr }
import ./complex { Complex, one }
import ./goal { Goal }
import ./region { Pick, Probe, Probes, Region }
import ./survey { Wave }

pub fn response_at(arc: Arc, wave: Wave, place: Inputs, goal: Goal) -> Response {
  Branch(arc, place, wave.ohms, goal).response(wave.per_mm.at(place), wave.antenna.at(place))
}

// The telling errors at this stride and the last one, each with its admittance for the radio.
fn miscuts(arc: Arc, wave: Wave, exact: Response, stride: Size) -> List<(Size, Complex)> {
  last = arc.last_error(wave)
  List.filled_by(last.ceil_div(stride) + 1, at => {
    error = min(at * stride, last)
    (error, exact.admittance(arc.miscut(wave, error).center))
  })
}

pub data Spot {
  pick: Pick,  // with the errors that give `swr`
  swr: F64,    // that the bounds can be sure of, given the noise in the probe
  blur: F64,   // the share of that which the noise may add
  efficiency: F64,
  stub_share: F64,  // of the power at the tee
}

// This keeps it finite at a resonance.
const max_blur = 10.0

// A longer `stride` skips some of the telling errors.
pub fn Spot.new(
  within: Region,
  probes: Probes,
  probe: Probe,
  place: Inputs,
  goal: Goal,
  stride: Size = 1,
) -> Spot {
  waves = probes[probe]
  (in_line, in_stub) = (waves[within.line.span.cable], waves[within.stub.span.cable])
  from_line = response_at(within.line, in_line, place, goal)
  stub = response_at(within.stub, in_stub, place, goal)
  stubs = miscuts(within.stub, in_stub, stub, stride)
  var squared = 0.0, pick = Pick { probe }
  for (line_error, a) in miscuts(within.line, in_line, from_line, stride) {
    for (stub_error, b) in stubs {
      (back, forward) = ((one - a - b).magnitude_squared(), (one + a + b).magnitude_squared())
      if back > squared * forward {
        (squared, pick) = (back / forward, Pick { probe, line_error, stub_error })
      }
    }
  }

  Power { efficiency, stub_share } = Power(from_line, stub)
  (antenna, returning) = (in_line.antenna, from_line.reflection.magnitude_squared())
  noise = Complex { real: antenna.nepers.error, imaginary: antenna.lag.error }.magnitude()
  share = 2.0 * noise * returning.sqrt() * (1.0 - stub_share) / (1.0 - returning)
  blur = share.max_ignoring_nan(0.0).clamp(0.0, max_blur)
  Spot { pick, swr: rough_swr(squared) / (1.0 + blur), blur, efficiency, stub_share }
}
