import ./design { Design, End, Piece }
import ./fixtures { design_of, job_of }
import ./job { Job }
import ./model

// The line's length, its cable, the stub's cable, and whether the stub is shorted.
type TieBreak = (Int, Int, Int, Bool)

fn tie_break(of: Design) -> TieBreak {
  (of.line.length, of.line.cable, of.stub.cable, of.end == :shorted)
}

// Minus the width of the widest matched stretch, its worst SWR in hundredths, and the cable used.
type Score = (Int, Int, Int, TieBreak)

fn best_run(on: Bench, candidate: Design, swrs: [Int], between: [Int]) -> Score? {
  is_cool = on.points.map(point => model.is_cool(on.job, candidate, point))
  bands = on.points.map(point => model.band_of(on.job, point.frequency))
  var scores = List<Score>()
  for first in 0..swrs.size {
    var worst = 0
    for last in first..swrs.size {
      worst = max(worst, if last == first { swrs[last] } else { between[last] })
      if worst > on.job.goal.target.units or not is_cool[last] { break }
      is_every_band = first == 0 and last == swrs.size - 1
      if bands[first] != bands[last] and not is_every_band { continue }
      width = on.points[last].frequency - on.points[first].frequency
      used = candidate.line.length + candidate.stub.length
      scores.push((-width, worst, used, tie_break(candidate)))
    }
  }

  scores.min()
}

// The score from only the points and whole millimeters. It's quick, and the full one is no better.
fn rough_score(on: Bench, candidate: Design) -> Score? {
  swrs = on.points.map(point => model.worst_hundredths(on.job, candidate, point))
  best_run(on, candidate, swrs, swrs)
}

fn plain_score(on: Bench, candidate: Design) -> Score? {
  hertz = on.points.map(point => point.frequency)
  swrs = hertz.map(at => model.hundredths(model.peak(on.job, candidate, at, at)))
  between = List.filled_by(hertz.size, at => {
    from = hertz[max(at - 1, 0)]
    if model.band_of(on.job, from) != model.band_of(on.job, hertz[at]) { return swrs[at] }
    model.hundredths(model.peak(on.job, candidate, from, hertz[at]))
  })

  best_run(on, candidate, swrs, between)
}

// The best score of these designs.
fn best_score(on: Bench, designs: [Design]) -> Score? {
  hopes = designs.filter_map(one => rough_score(on, one).map(score => (score, one)))
  var scores = List<Score>()
  for (hope, candidate) in hopes.sorted_by(pair => pair.0) {
    if scores.any(score => score <= hope) { break }
    if plain_score(on, candidate) is some(score) { scores.push(score) }
  }

  scores.min()
}

// Everything that she could cut within her loss limit.
fn every_design(small: Job) -> List<Design> {
  tolerance = small.goal.tolerance
  var pieces = List<Piece>(), designs: List<Design> = [bare_antenna]
  for cable, coax in small.cables {
    for length in tolerance + 1..=coax.length - tolerance {
      if model.rated_db(coax, small.highest(), F64(length)) <= small.goal.loss_limit_db + 1e-14 {
        pieces.push(Piece { cable, length })
      }
    }
  }

  for stub in pieces {
    for end in End.all {
      designs.push(Design { line: design.no_piece, stub, end })
      for piece in pieces {
        both = piece.length + stub.length + 2 * tolerance
        if piece.cable != stub.cable or both <= small.cables[stub.cable].length {
          designs.push(Design { line: piece, stub, end })
        }
      }
    }
  }

  designs
}

// The cables and the end, with -1 for a piece that isn't there.
fn plain_layout(of: Design) -> (Int, Int, End) {
  (
    if of.line.length == 0 { -1 } else { of.line.cable },
    if of.stub.length == 0 { -1 } else { of.stub.cable },
    of.end,
  )
}

// The scores that NOTES.md says are listed: the best of all, and then the best of up to two other
// layouts that cover every band, with nothing below the bare antenna.
fn plain_ranking(on: Bench, designs: [Design]) -> List<Score> {
  layouts = Set.of(designs.map(one => plain_layout(one)))
  bests =
    layouts.filter_map(kind => best_score(on, designs.filter(one => plain_layout(one) == kind)))
  band = on.job.highest() - on.job.lowest()
  var listed = List<Score>()
  for score in bests.sorted().first_items(3) {
    if listed.is_empty() or score.0 == -band { listed.push(score) }
    if score.2 == 0 { break }
  }

  listed
}

// Returns how many designs were listed.
fn expect_best_of_all(small: Job) -> ignorable Size {
  designs = every_design(small)
  Answer { on, matches: found } = answer(small)
  for each_match in found {
    expect designs.has(each_match.design)
    expect plain_score(on, each_match.design) is some((width, worst, _, _))
      and (width, worst) == (-each_match.stretch.hertz, each_match.stretch.worst.units)
  }

  expect Set.of(found.map(each_match => plain_layout(each_match.design))).size == found.size
  expect found.map(each_match => plain_score(on, each_match.design) else panic("it was judged"))
    == plain_ranking(on, designs)
  found.size
}

type Few = Int where 0 <= it <= 2
type Short = Int where 0 <= it <= 40

// At 3.4 GHz half a wave is about 30 mm, so there are few enough designs to try them all. Readings
// that are a few hertz apart make a band of only a few points.
test "the winner and the runners-up are the best of every design that she could cut" (
  low: (u8, i8),
  high: (u8, i8),
  lengths: (Short, Short),
  tolerance: Few,
  loss: Few,
  target: Few,
  loss_limit: Few,
  heat_limit: Few,
) {
  expect_best_of_all(job_of([
    "target {[1.3, 2.0, 4.0][target]}",
    "tolerance {tolerance} mm",
    "loss-limit {[100.0, 100.0, 0.2][loss_limit]} dB",
    "heat-limit {[100.0, 0.5, 0.0][heat_limit]} dB",
    "cable a {lengths.0}e-3 m 50 ohm 0.66 vf {loss * 900} dB/100m at 3400 MHz",
    "cable b {lengths.1}e-3 m 93 ohm 0.84 vf 0 dB/100m at 3400 MHz",
    "reading 3400 MHz {low.0} {low.1}",
    "reading 3400.000004 MHz {high.0} {high.1}",
  ]))
}

type Row = Int where 0 <= it <= 11

// The rows are a hertz apart, so that each is a point, and the widest stretch is known exactly.
test "with a stray reading or noisy ones, the winner is still the best of every design" (
  usual: (u8, i8),
  stray: (u8, i8),
  stray_at: Row,
  noise: [(i8, i8); 12]?,
  length: Short,
  tolerance: Few,
  is_strict: Bool,
) {
  rows = List.filled_by(12, at => {
    (r, x) = if at == stray_at { stray } else { (usual.0 / 2 + 15, usual.1 / 2) }
    (more_r, more_x) = noise.map(each_row => each_row[at]) else (0, 0)
    "reading {3_400_000_000 + at}e-6 MHz {Int(r) + Int(more_r).abs() / 4} {Int(x) + more_x / 8}"
  })

  expect_best_of_all(job_of([
    "tolerance {tolerance} mm",
    "heat-limit {if is_strict { 0.3 } else { 3.0 }} dB",
    "cable a {length}e-3 m 50 ohm 0.66 vf 400 dB/100m at 3400 MHz",
    rows.join("\n"),
  ]))
}

// Each band is a few hertz wide, so that every hertz of it is a point.
test "with several bands, they're the best for them all, or else for the widest stretch of one" (
  readings: [(u8, i8); 3],
  widths: [Few; 3],
  lengths: (Short, Short),
  tolerance: Few,
  target: Few,
  is_strict: Bool,
) {
  bands = List.filled_by(3, at => {
    (low, (r, x)) = ([1100, 2300, 3400][at], readings[at])
    high = "{low}.00000{widths[at] + 1}"
    "band {low} to {high} MHz\nreading {low} MHz {r} {x}\nreading {high} MHz {r / 2 + 20} {x / 2}"
  })

  expect_best_of_all(job_of([
    "target {[1.5, 3.0, 8.0][target]}",
    "tolerance {tolerance} mm",
    if is_strict { "loss-limit 0.2 dB\nheat-limit 0.3 dB" } else { "" },
    "cable a {lengths.0}e-3 m 50 ohm 0.66 vf 900 dB/100m at 3400 MHz",
    "cable b {lengths.1}e-3 m 93 ohm 0.84 vf 0 dB/100m at 3400 MHz",
    bands[each(0, 1)..].join("\n"),
  ]))
}

test "the winner is the best of every design on two wide bands, with a resonance between" {
  set_time_limit(120s)
  expect_best_of_all(job_of([
    "target {each(1.7, 3.0)}",
    "tolerance 1 mm",
    "cable a 0.055 m 50 ohm 0.66 vf 200 dB/100m at 3400 MHz",
    "band 1150 to 1200 MHz\nband 3400 to 3500 MHz",
    "reading 1140 MHz 30 -15\nreading 1210 MHz 34 2\nreading 2000 MHz 0 0",
    "reading 3400 MHz 74 2\nreading 3500 MHz 87 21",
  ]))
}

// Each design has twins from the other cable, and a high target lets many of them tie.
test "ties are settled by the line's length, then the cables, and then the end" (
  reading: (u8, i8),
  lengths: (Short, Short),
  tolerance: Few,
) {
  expect_best_of_all(job_of([
    "target 10",
    "tolerance {tolerance} mm",
    "cable a {lengths.0}e-3 m 50 ohm 0.66 vf 0 dB/100m at 3400 MHz",
    "cable b {lengths.1}e-3 m 50 ohm 0.66 vf 0 dB/100m at 3400 MHz",
    "reading {each(700, 3400)} MHz {reading.0} {reading.1}",
  ]))
}

test "the winner is the best of every design on a wide band" {
  set_time_limit(120s)
  expect_best_of_all(job_of([
    "target {each(1.2, 1.7, 3.0)}",
    "heat-limit {each(3.0, 0.05)} dB",
    "tolerance 1 mm",
    "cable a 0.045 m 50 ohm 0.66 vf 200 dB/100m at 3400 MHz",
    "reading 3300 MHz 20 -15",
    "reading 3400 MHz 24 2",
    "reading 3500 MHz 27 21",
  ]))
}

test "the winner is the best of every design when a miscut can pass a resonance" {
  expect_best_of_all(job_of([
    "target 30",
    "tolerance {each(5, 9, 16)} mm",
    "cable a 0.085 m 50 ohm 0.66 vf 900 dB/100m at 3400 MHz",
    "reading 3400 MHz 4 30",
  ]))
}

test "the runners-up are the best of their layouts, down to the bare antenna" {
  (target, resistance, listed) = each((2.0, 20, 3), (1.5, 20, 1), (2.0, 48, 3), (2.0, 50, 3))
  expect listed == expect_best_of_all(job_of([
    "target {target}",
    "tolerance 1 mm",
    "cable a 0.024 m 50 ohm 0.66 vf 200 dB/100m at 3400 MHz",
    "cable b 0.022 m 75 ohm 0.84 vf 90 dB/100m at 3400 MHz",
    "reading 3390 MHz {resistance} -6",
    "reading 3410 MHz {resistance} -3",
  ]))
}

// How long a piece is, in hundredths of the most that she has.
type Percent = Int where 10 <= it <= 100

// Long cables have too many designs to try. So this starts from a design, and works out the antenna
// that it matches. Each cable is under a quarter wave, so that no shorter piece can do the same
// job.
fn expect_planted_design_is_matched(meters: Int, percents: (Percent, Percent), end: End) {
  hertz = 40_000_000 / meters
  cables = [
    "tolerance 2 mm",
    "loss-limit 100 dB",
    "cable a {meters} m 75 ohm 0.66 vf 0.1 dB/100m at 10 MHz",
    "cable b {meters} m 50 ohm 0.8 vf 0.1 dB/100m at 10 MHz",
  ].join("\n")

  (line_mm, stub_mm) = (meters * 10 * percents.0 - 2, meters * 10 * percents.1 - 2)
  planted = design_of(line_mm, stub_mm, end, cables: (0, 1))
  (r, x) = model.antenna_matched_by(job_of([cables, "reading {hertz}e-6 MHz 50 0"]), planted, hertz)
  asked = job_of([cables, "reading {hertz}e-6 MHz {r} {x}"])
  Answer { on, matches } = answer(asked)
  winner = matches[0].design
  expect plain_score(on, winner) is some(found)
    and plain_score(on, planted) is some(known)
    and found <= known
}

test "the winner is no worse than a planted design, on cables of any length" {
  expect_planted_design_is_matched(
    each(1, 30, 300, 10_000),
    each((100, 100), (15, 90), (85, 40)),
    each(End.all),
  )
}

type Ohms = Int where 0 <= it <= 30

// These are antennas that a lossy cable flatters.
test "no design that she's shown loses more than her heat limit, where it's offered" (
  resistances: (Ohms, Ohms),
  reactances: (i8, i8),
  limit_tenths: u8,
) {
  limit = F64(limit_tenths % 64) / 10.0
  asked = job_of([
    "target 3",
    "heat-limit {limit} dB",
    "cable RG-174 1.5 m 50 ohm 0.66 vf 10.8 dB/100m at 10 MHz",
    "reading 144 MHz {resistances.0} {reactances.0}",
    "reading 146 MHz {resistances.1} {Int(reactances.0) + reactances.1 / 8}",
  ])

  Answer { on, matches } = answer(asked)
  for found in matches {
    for point in on.points[found.stretch.first..found.stretch.last + 1] {
      expect point.impedance.real > 0.0
      expect model.loss_db(asked, found.design, point) <= limit + 2e-9
    }
  }
}

test "a reel of lossy cable isn't used as a dummy load" {
  reel = "cable RG-174 100 m 50 ohm 0.66 vf 30 dB/100m at 146 MHz"
  lines = [reel, "reading 144 MHz 10 -40", "reading 146 MHz 12 30"]
  limited = job_of(lines)
  Answer { on, matches } = answer(limited)
  winner = matches[0]
  expect winner.design.line.length <= 3333 and winner.design.stub.length <= 3333
  expect not winner.stretch.is_whole(on.points.size)
}

test "the promise holds between the points" {
  // With 17.530 m of line and an 8.115 m stub, it's at most 2.39 at each point, but peaks at
  // 2.3905.
  dipole = job_of([
    "target 2.39",
    "tolerance 50 mm",
    "cable a 34.256 m 50 ohm 0.66 vf 4 dB/100m at 10 MHz",
    "reading 3.5 MHz 86.8 -226.9",
    "reading 3.75 MHz 84.4 19.8",
    "reading 4 MHz 70.7 196.7",
  ])

  winner = answer(dipole).matches[0]
  expect winner.stretch.hertz == 500_000 and winner.stretch.worst == 2.39
  expect model.peak(dipole, winner.design, 3_500_000, 4_000_000) <= 2.39
}

test "a target that's met only at the points isn't met" {
  set_time_limit(120s)

  // One design is at most 20.88 at each point, but peaks at 20.905.
  doublet = job_of([
    "target 20.88",
    "tolerance 0 mm",
    "cable a 7.163 m 450 ohm 0.66 vf 2 dB/100m at 10 MHz",
    "cable b 5.156 m 300 ohm 0.8 vf 0 dB/100m at 10 MHz",
    "reading 7 MHz 81.4 -751.3",
    "reading 10.5 MHz 87 -190",
    "reading 14 MHz 76.6 195.5",
    "reading 17.5 MHz 66.3 467.1",
    "reading 21 MHz 83.6 762.7",
  ])

  Answer { on, matches } = answer(doublet)
  expect not matches[0].stretch.is_whole(on.points.size)
}

test "the best cable is found wherever it's listed" {
  var cables =
    List.filled_by(5, at => "cable scrap{at} 0.05 m 50 ohm 0.66 vf 2.0 dB/100m at 10 MHz")
  at = each(0..=5)
  cables.insert(at, "cable long 8 m 50 ohm 0.66 vf 2.0 dB/100m at 10 MHz")
  asked = job_of([cables.join("\n"), "reading 14 MHz 19 -12", "reading 14.35 MHz 21 4"])
  winner = answer(asked).matches[0].design
  expect winner.line.cable == at and winner.stub.cable == at
}

test "of cables that are alike, the first that's listed is used" {
  cables = ["a", "b", "c"].map(name => "cable {name} 8 m 50 ohm 0.66 vf 2.0 dB/100m at 10 MHz")
  asked = job_of([cables.join("\n"), "reading 14 MHz 19 -12", "reading 14.35 MHz 21 4"])
  expect answer(asked).matches.map(found => (found.design.line.cable, found.design.stub.cable))
    == [(0, 0), (0, 1), (0, 2)]
}
