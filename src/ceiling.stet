// Finds a design's highest SWR between two points of the band, with any miscut.
//
// Trying points could step over a peak. So this takes a whole box of frequencies and lengths at a
// time, and follows an estimate of all its reflections from the antenna to the radio.
// The box with the highest ceiling is halved, until that ceiling is an SWR that really occurs.

import ./antenna { Reading }
import ./cable { Cable }
import ./complex { Complex, one }
import ./design { Design, Piece, may_be_cut }
import ./estimate { Estimate }
import ./goal { Tolerance }
import ./job { Job }
import ./line { Swr }

// The whole numbers from `low` to `high`, both included.
data Range { low: Int, high: Int }

fn Range.only(value: Int) -> Range { Range { low: value, high: value } }

fn Range.middle(self) -> Int { @low + (@high - @low) / 2 }

fn Range.halves(self) -> [Range; 2] {
  [Range { ..self, high: @middle() }, Range { ..self, low: @middle() + 1 }]
}

// The lengths, in micrometers, that she might end up with.
fn Range.of_miscuts(piece: Piece, tolerance: Tolerance) -> Range {
  slack = piece.slack(tolerance)
  Range { low: (piece.length - slack) * 1000, high: (piece.length + slack) * 1000 }
}

// A box of frequencies, line lengths and stub lengths.
data Cell { hertz: Range, line: Range, stub: Range }

// One frequency, with the lengths that the pieces were really cut to, in micrometers.
pub spec data Outcome { hertz: Int, line: Int, stub: Int }

spec fn Cell.has(self, outcome: Outcome) -> Bool {
  @hertz.low <= outcome.hertz <= @hertz.high
    and @line.low <= outcome.line <= @line.high
    and @stub.low <= outcome.stub <= @stub.high
}

fn Cell.middle(self) -> Cell {
  Cell {
    hertz: Range.only(@hertz.middle()),
    line: Range.only(@line.middle()),
    stub: Range.only(@stub.middle()),
  }
}

// A design on the part of the band between two points, which may be the same point.
pub data Trial { job: read Job, design: Design, from: Reading, to: Reading }

// Which input of an estimate each of a cell's ranges is.
const hertz_input = 0
const line_input = 1
const stub_input = 2

fn Trial.impedance_at(self, hertz: Int) -> Complex {
  share = F64(hertz - @from.frequency) / F64(max(@to.frequency - @from.frequency, 1))
  @from.impedance * (1.0 - share) + @to.impedance * share
}

fn propagations(coax: Cable, hertz: Range) -> Estimate {
  (low, high) = (coax.propagation(hertz.low), coax.propagation(hertz.high))

  // Phase is a straight line. Loss is a square root, which bows above its chord by this much.
  rise = high.real - low.real
  bow = if rise > 0.0 { rise * rise / (4.0 * (low.real + high.real)) } else { 0.0 }
  Estimate { ..Estimate.between(low, high, hertz_input), error: bow }
}

fn millimeters(micrometers: Range, input: Size) -> Estimate {
  Estimate.between(one * F64(micrometers.low), one * F64(micrometers.high), input).scaled(0.001)
}

// The admittance, in siemens, of a piece with this reflection at its far end.
fn admittances(coax: Cable, hertz: Range, length: Estimate, far_end: Estimate) -> Estimate? {
  there_and_back = propagations(coax, hertz).multiplied_by(length).scaled(-2.0).exp()
  far_end.multiplied_by(there_and_back).flipped()?.scaled(1.0 / coax.ohms)
}

// The reflection at the radio, or none if it could be anything.
fn Trial.reflections(self, cell: Cell) -> Estimate? {
  (line_coax, stub_coax) = (@job.cables[@design.line.cable], @job.cables[@design.stub.cable])
  impedance =
    Estimate.between(@impedance_at(cell.hertz.low), @impedance_at(cell.hertz.high), hertz_input)
  at_antenna = try impedance.scaled(1.0 / line_coax.ohms).flipped()?.scaled(-1.0)
  at_end = Estimate { center: if @design.end == :open { one } else { one * -1.0 } }
  a = try admittances(line_coax, cell.hertz, millimeters(cell.line, line_input), at_antenna)
  b = try admittances(stub_coax, cell.hertz, millimeters(cell.stub, stub_input), at_end)
  a.added_to(b).scaled(@job.goal.radio_ohms).flipped()
}

// The greatest reflection in the cell is from `floor` to `ceiling`.
data Bounded { cell: Cell, floor: F64, ceiling: F64 }

fn is_higher(a: Bounded, b: Bounded) -> Bool { a.ceiling > b.ceiling }

fn Trial.bounded(self, cell: Cell) -> Bounded {
  if @reflections(cell) is some(found) and found.center.is_finite() and found.error.is_finite() {
    greatest = found.greatest_magnitude()
    return Bounded { cell, floor: greatest - found.error, ceiling: greatest + found.error }
  }

  // If a single point has no estimate, it's a dead short.
  Bounded { cell, floor: if cell == cell.middle() { 1.0 } else { 0.0 }, ceiling: 1.0 }
}

// How much one of a cell's ranges leaves in doubt, given the cell with only that range left wide.
fn Trial.doubt(self, range: Range, slice: Cell) -> F64 {
  if range.low == range.high { -1.0 } else { @reflections(slice)?.error else F64.infinity() }
}

fn Trial.halves(self, cell: Cell) -> [Cell; 2] {
  claim every outcome: Outcome {
    if cell.has(outcome) { result[0].has(outcome) or result[1].has(outcome) }
  }

  middle = cell.middle()
  in_hertz = @doubt(cell.hertz, Cell { ..middle, hertz: cell.hertz })
  in_line = @doubt(cell.line, Cell { ..middle, line: cell.line })
  in_stub = @doubt(cell.stub, Cell { ..middle, stub: cell.stub })
  if in_hertz >= in_line and in_hertz >= in_stub {
    [low, high] = cell.hertz.halves()
    [Cell { ..cell, hertz: low }, Cell { ..cell, hertz: high }]
  } else if in_line >= in_stub {
    [low, high] = cell.line.halves()
    [Cell { ..cell, line: low }, Cell { ..cell, line: high }]
  } else {
    [low, high] = cell.stub.halves()
    [Cell { ..cell, stub: low }, Cell { ..cell, stub: high }]
  }
}

fn Trial.ceiling_swr(self, cell: Cell) -> Swr { line.swr_of_reflection(@bounded(cell).ceiling) }

// The outcome lies in a cell whose ceiling is within the limit.
pub spec fn Trial.is_within(self, outcome: Outcome, limit: Swr) -> Bool {
  opaque
  any cell: Cell {
    cell.has(outcome) and @ceiling_swr(cell) returns _ and @ceiling_swr(cell) <= limit
  }
}

// The outcome is from `low` to `high` hertz, and neither piece is off by more than the tolerance.
pub spec fn Outcome.may_occur(self, asked: Job, cut: Design, low: Int, high: Int) -> Bool {
  low <= @hertz <= high
    and may_be_cut(cut.line, asked.goal.tolerance, @line)
    and may_be_cut(cut.stub, asked.goal.tolerance, @stub)
}

// The limit holds at each whole hertz from one point to the other, however both pieces are miscut.
pub spec fn Trial.stays_within(self, limit: Swr) -> Bool {
  opaque
  every outcome: Outcome {
    if outcome.may_occur(@job, @design, @from.frequency, @to.frequency) {
      @is_within(outcome, limit)
    }
  }
}

fn Trial.highest_ceiling(self, top: Bounded, others: [Bounded]) -> Swr {
  claim every outcome: Outcome {
    every limit: Swr {
      if result <= limit
          and (top.cell.has(outcome) or any other in others { other.cell.has(outcome) }) {
        @is_within(outcome, limit)
      }
    }
  }

  var highest = @ceiling_swr(top.cell)
  for other in others { highest = max(highest, @ceiling_swr(other.cell)) }
  highest
}

// Returns an SWR that isn't passed at any whole hertz, with any miscut in whole micrometers.
//
// It's the highest one that occurs, unless that misses the target, or it takes over `max_splits`
// to tell which hundredth a very flat peak is under. Then it may be higher. If it's `low_enough`,
// any SWR up to that may be returned, which is much quicker.
pub fn Trial.highest_swr(self, max_splits: Size = 100_000, low_enough: Swr = 1) -> Swr {
  claim every limit: Swr {
    if result <= limit { @stays_within(limit) }
  }

  whole = Cell {
    hertz: Range { low: @from.frequency, high: @to.frequency },
    line: Range.of_miscuts(@design.line, @job.goal.tolerance),
    stub: Range.of_miscuts(@design.stub, @job.goal.tolerance),
  }

  var top = @bounded(whole), others = Heap<Bounded>(), floor = 0.0
  for _ in 0..max_splits {
    // Halving a cell loses none of its outcomes.
    invariant every outcome: Outcome {
      if whole.has(outcome) {
        top.cell.has(outcome) or any other in others.items() { other.cell.has(outcome) }
      }
    }

    floor = max(floor, max(top.floor, @bounded(top.cell.middle()).floor))
    seen = line.swr_of_reflection(floor)
    if line.swr_of_reflection(top.ceiling) <= max(seen, low_enough) or seen > @job.goal.target {
      break
    }

    [low, high] = @halves(top.cell)
    others.push(@bounded(low), is_higher)
    others.push(@bounded(high), is_higher)
    prove every outcome: Outcome {
      if whole.has(outcome) {
        any other in others.items() { other.cell.has(outcome) }
      }
    }

    top = others.pop(is_higher) else panic("two were just added")
  }

  // The cells that are left make up the whole.
  @highest_ceiling(top, others.unordered())
}
