import ./job { Job }
import ./model { job_of }

// Minus the width of the widest matched stretch, its worst SWR in hundredths, and the cable used.
type Score = (Int, Int, Int)

fn plain_score(on: Bench, candidate: Design) -> Score? {
  swrs = on.points.map(point => model.worst_hundredths(on.job, candidate, point))
  var scores = List<Score>()
  for first in 0..swrs.size {
    var worst = 0
    for last in first..swrs.size {
      worst = max(worst, swrs[last])
      if worst > on.job.goal.target.units { break }
      width = on.points[last].frequency - on.points[first].frequency
      scores.push((-width, worst, candidate.line.length + candidate.stub.length))
    }
  }

  scores.min()
}

// Everything that she could cut, in a job whose loss limit rules nothing out.
fn every_design(small: Job) -> List<Design> {
  tolerance = small.goal.tolerance
  var pieces = List<Piece>(), designs: List<Design> = [bare_antenna]
  for cable, coax in small.cables {
    for length in tolerance + 1..=coax.length - tolerance { pieces.push(Piece { cable, length }) }
  }

  for stub in pieces {
    for end in End.all {
      designs.push(Design { line: design.no_piece, stub, end })
      for piece in pieces {
        both = piece.length + stub.length + 2 * tolerance
        if piece.cable != stub.cable or both <= small.cables[stub.cable].length {
          designs.push(Design { line: piece, stub, end })
        }
      }
    }
  }

  designs
}

fn expect_best_of_all(small: Job) {
  on = Bench.new(small)
  designs = every_design(small)
  found = best_matches(on)
  for each_match in found {
    expect designs.has(each_match.design)
    ((width, worst), length) = each_match.rank()
    expect plain_score(on, each_match.design) == (width, worst.units, length)
  }

  expect found.first().map(winner => plain_score(on, winner.design) else panic("it was judged"))
    == designs.filter_map(candidate => plain_score(on, candidate)).min()
}

type Few = Int where 0 <= it <= 2
type Short = Int where 0 <= it <= 40

// At 3.4 GHz half a wave is about 30 mm, so there are few enough designs to try them all. Readings
// that are a few hertz apart make a band of only a few points.
test "the winner is the best of every design that she could cut" (
  low: (u8, i8),
  high: (u8, i8),
  lengths: (Short, Short),
  tolerance: Few,
  loss: Few,
  target: Few,
) {
  expect_best_of_all(job_of([
    "target {[1.3, 2.0, 4.0][target]}",
    "tolerance {tolerance} mm",
    "loss-limit 100 dB",
    "cable a {lengths.0}e-3 m 50 ohm 0.66 vf {loss * 900} dB/100m at 3400 MHz",
    "cable b {lengths.1}e-3 m 93 ohm 0.84 vf 0 dB/100m at 3400 MHz",
    "reading 3400 MHz {low.0} {low.1}",
    "reading 3400.000004 MHz {high.0} {high.1}",
  ]))
}

test "the winner is the best of every design on a wide band" {
  expect_best_of_all(job_of([
    "target {each(1.2, 1.7, 3.0)}",
    "tolerance 1 mm",
    "cable a 0.045 m 50 ohm 0.66 vf 200 dB/100m at 3400 MHz",
    "reading 3300 MHz 20 -15",
    "reading 3400 MHz 24 2",
    "reading 3500 MHz 27 21",
  ]))
}

test "the winner is the best of every design when a miscut can pass a resonance" {
  expect_best_of_all(job_of([
    "target 30",
    "tolerance {each(5, 9, 16)} mm",
    "cable a 0.085 m 50 ohm 0.66 vf 900 dB/100m at 3400 MHz",
    "reading 3400 MHz 4 30",
  ]))
}

test "a reel of lossy cable isn't used as a dummy load" {
  reel = "cable RG-174 100 m 50 ohm 0.66 vf 30 dB/100m at 146 MHz"
  lines = [reel, "reading 144 MHz 10 -40", "reading 146 MHz 12 30"]
  limited = job_of(lines)
  winner = best_matches(Bench.new(limited))[0]
  expect winner.design.line.length <= 3333 and winner.design.stub.length <= 3333
  expect not winner.stretch.is_whole(61)
}

test "forgetting discs doesn't change the answer" {
  small = job_of([
    "cable RG-213 8 m 50 ohm 0.66 vf 2.0 dB/100m at 10 MHz",
    "reading 14 MHz 19 -12",
    "reading 14.35 MHz 21 4",
  ])

  on = Bench.new(small)
  expect best_matches(on, max_rows: 500) == best_matches(on)
}
