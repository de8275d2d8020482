import ./design { End, bare_antenna }
import ./fixtures { design_of, job_of }
import ./model

fn across_band(asked: Job, cut: Design) -> Trial {
  readings = asked.bands[0].antenna.readings
  Trial { job: asked, design: cut, from: readings[0], to: readings[readings.size - 1] }
}

const ideal = "cable ideal 9 m 50 ohm 1 vf 0 dB/100m at 10 MHz"

test "a resonance between two frequencies is found" {
  // The stub is a quarter wave at one end of the band, and three quarters at the other.
  asked =
    job_of([ideal, "tolerance 0 mm", "reading 74.948114 MHz 50 0", "reading 224.844343 MHz 50 0"])
  trial = across_band(asked, design_of(none, 1000, :shorted))
  expect Trial { ..trial, to: trial.from }.highest_swr() == 1.01
  expect Trial { ..trial, from: trial.to }.highest_swr() == 1.01
  expect trial.highest_swr() > 2
}

test "a resonance between two whole millimeters is found" {
  // In this slow cable half a wave is 1 mm, so each whole miscut looks just like an exact cut.
  slow = "cable slow 0.2 m 50 ohm 0.5 vf 0 dB/100m at 10 MHz"
  asked = job_of([slow, "tolerance 1 mm", "reading 74948.1145 MHz 50 0"])
  open_stub = design_of(none, 5, :open)
  expect model.worst_hundredths(asked, open_stub, asked.bands[0].antenna.readings[0]) == 100
  expect across_band(asked, open_stub).highest_swr() > 2
}

test "an SWR that's exactly on a hundredth isn't rounded to the next" {
  asked = job_of([ideal, "reading 7 MHz 50 0", "reading 7.3 MHz {each("25 0", "100 0", "40 30")}"])
  expect across_band(asked, bare_antenna).highest_swr() == 2
}

type Length = Int where 4 <= it <= 3000

fn two_cables(low: (u8, i8), high: (u8, i8), width_khz: u16) -> Job {
  job_of([
    "target 20",
    "tolerance 3 mm",
    "radio 52 ohm",
    "cable a 6 m 50 ohm 0.66 vf 20 dB/100m at 10 MHz",
    "cable b 6 m 93 ohm 0.82 vf 6 dB/100m at 100 MHz",
    "reading 430 MHz {low.0} {low.1}",
    "reading {430_001 + Int(width_khz) / 16}e-3 MHz {high.0} {high.1}",
  ])
}

fn Range.samples(self) -> List<Int> { List.filled_by(5, at => @low + (@high - @low) * at / 4) }

test "nothing in a cell is above its ceiling, by the plain model" (
  low: (u8, i8),
  high: (u8, i8),
  width_khz: u16,
  lengths: (Length, Length),
  micrometers: (u16, u16),
  end: End,
) {
  asked = two_cables(low, high, width_khz)
  both = design_of(lengths.0, lengths.1, end, cables: (1, 0))
  trial = across_band(asked, both)
  cell = Cell {
    hertz: Range { low: trial.from.frequency + 7, high: trial.to.frequency - 3 },
    line: Range { low: lengths.0 * 1000, high: lengths.0 * 1000 + micrometers.0 },
    stub: Range { low: lengths.1 * 1000, high: lengths.1 * 1000 + micrometers.1 },
  }

  most = trial.bounded(cell).ceiling
  for hertz in cell.hertz.samples() {
    for a in cell.line.samples() {
      for b in cell.stub.samples() {
        errors = (F64(a - cell.line.low) / 1000.0, F64(b - cell.stub.low) / 1000.0)
        reflection =
          1.0 - 2.0 / (model.swr(asked, both, model.point_at(asked, hertz), errors) + 1.0)
        expect reflection <= most + 1e-9
        point = Cell { hertz: Range.only(hertz), line: Range.only(a), stub: Range.only(b) }
        expect trial.bounded(point).ceiling.is_near(reflection, 1e-9)
      }
    }
  }
}

test "the highest SWR is the plain model's peak" (
  low: (u8, i8),
  high: (u8, i8),
  width_khz: u16,
  line_mm: Length?,
  stub_mm: Length,
  end: End,
) {
  asked = two_cables(low, high, width_khz)
  both = design_of(line_mm, stub_mm, end, cables: (1, 0))
  trial = across_band(asked, both)
  peak = model.hundredths(model.peak(asked, both, trial.from.frequency, trial.to.frequency))
  expect min(trial.highest_swr().units, 2001) == min(peak, 2001)

  // Giving up early errs on the high side.
  for max_splits in [0, 1, 20] { expect trial.highest_swr(max_splits).units >= peak }
}

test "a flat peak at a high SWR is placed to the hundredth" {
  // It's 18.478, and moves by 0.08 over the line's miscuts.
  asked = two_cables((5, 0), (5, 0), 0)
  expect across_band(asked, design_of(2997, 4, :open, cables: (1, 0))).highest_swr(max_splits: 5000)
    == 18.48
}

test "the higher of two peaks is found" {
  asked = two_cables((48, -118), (17, 20), 0)
  expect across_band(asked, design_of(10, 2941, :shorted, cables: (1, 0))).highest_swr() == 3.92
}

test "a cable's loss stays within its estimate across a wide band" {
  coax = two_cables((50, 0), (50, 0), 0).cables[0]
  found = propagations(coax, Range { low: 1_000_000, high: 21_000_000 })
  for tenths in -10..=10 {
    on_chord = found.center + found.slopes[hertz_input] * (F64(tenths) / 10.0)
    real = coax.propagation(11_000_000 + tenths * 1_000_000)
    expect (real - on_chord).magnitude() <= found.error
  }
}
