// Ranges of lengths, and the best that a whole range could do at one frequency.

import math { pi }
import ./antenna { Reading }
import ./bench { Bench, Role }
import ./bound { Disc }
import ./cable { Millimeters }
import ./design { Design, End, Piece }
import ./line { Swr }

// The lengths of one cable from `shortest` to `longest`, both included.
pub data Span { role: Role, cable: Size, shortest: Millimeters, longest: Millimeters }

const no_line = Span { role: :line, cable: 0, shortest: 0, longest: 0 }

fn Span.first_piece(self) -> Piece { Piece { cable: @cable, length: @shortest } }

fn Span.is_single(self) -> Bool { @shortest == @longest }

fn Span.middle(self) -> Millimeters { (@shortest + @longest) / 2 }

spec fn Span.has(self, role: Role, cable: Int, length: Int) -> Bool {
  @role == role and @cable == cable and @shortest <= length <= @longest
}

fn Span.halves(self) -> [Span; 2] {
  // No length is lost.
  claim every length in @shortest..@longest + 1 {
    any half in result { half.has(@role, @cable, length) }
  }

  [Span { ..self, longest: @middle() }, Span { ..self, shortest: @middle() + 1 }]
}

// One span for each cable that can give a piece. A piece is longer than the tolerance, so that
// something is left of it when it's cut short.
fn whole_spans(on: Bench, role: Role) -> List<Span> {
  // Every piece within her loss limit is tried, however long it is.
  claim every cable in 0..on.job.cables.size {
    every length in on.job.goal.tolerance + 1..on.job.longest_piece(cable) + 1 {
      any span in result { span.has(role, cable, length) }
    }
  }

  var spans = List<Span>()
  for cable, _ in on.job.cables {
    shortest = on.job.goal.tolerance + 1
    longest = on.job.longest_piece(cable)
    if shortest <= longest { spans.push(Span { role, cable, shortest, longest }) }
  }

  spans
}

// Every design whose line is in one span and whose stub is in another.
pub data Region { line: Span, stub: Span, end: End }

// Between them, these have every design with a stub.
pub fn whole_regions(on: Bench) -> List<Region> {
  var regions = List<Region>()
  for from_line in [no_line] + whole_spans(on, :line) {
    for end in End.all {
      for stub in whole_spans(on, :stub(end)) {
        regions.push(Region { line: from_line, stub, end })
      }
    }
  }

  regions
}

pub fn Region.shortest(self) -> Design {
  Design { line: @line.first_piece(), stub: @stub.first_piece(), end: @end }
}

pub fn Region.is_single(self) -> Bool { @line.is_single() and @stub.is_single() }

// Halves whichever span leaves the promise more in doubt.
pub fn Region.halves(self, line_spread: F64, stub_spread: F64) -> List<Region> {
  if @stub.is_single() or (not @line.is_single() and line_spread > stub_spread) {
    @line.halves().map(half => Region { ..self, line: half })
  } else {
    @stub.halves().map(half => Region { ..self, stub: half })
  }
}

// The miscuts that a promise allows for. Any few would be sound, but a promise that's far above
// what a design achieves has it judged for nothing. The two extremes are nearly always the worst,
// unless the tolerance is so wide that a resonance fits between them.
fn telling_errors(on: Bench, span: Span) -> List<Int> {
  slack = span.first_piece().slack(on.job.goal.tolerance)
  radians_per_mm = on.job.cables[span.cable].propagation(on.job.antenna.highest()).imaginary
  step = (pi / 6.0 / radians_per_mm).to_int_clamped(low: 1)
  var errors: List<Int> = [slack]
  for count in 0..6 {  // Admittances repeat after half a wave.
    if count * step < 2 * slack { errors.push(count * step - slack) }
  }

  errors
}

// For each point, a disc for each telling error, which holds the whole span's admittances when
// they're cut with that error.
pub fn Span.discs(self, on: Bench, points: [Reading]) -> List<List<Disc>> {
  coax = on.job.cables[@cable]
  lengths = telling_errors(on, self).map(error => @middle() + error)
  rows = on.admittances(@role, @cable, lengths, points)
  List.filled_by(rows.size, at => {
    propagation = coax.propagation(points[at].frequency)
    reach = @longest - @middle()
    rows[at].map(middle => Disc.around(middle.siemens, coax.ohms, propagation, reach))
  })
}

// Spans' discs at the bench's points. They're kept because many regions share each span.
pub type PointDiscs { max_rows: Size, pub readonly discs: Map<Span, List<List<Disc>>> = Map() }

pub fn PointDiscs.new(max_rows: Size) -> PointDiscs { PointDiscs { max_rows } }

// Makes sure that `discs` has the region's spans. If it's full, it forgets the others.
pub fn PointDiscs.recall(edit self, on: Bench, within: Region) {
  if @discs.size * on.points.size > @max_rows { @discs.clear() }
  for span in [within.line, within.stub] {
    if not @discs.has(span) { @discs[span] = span.discs(on, on.points) }
  }
}

// When it's miscut, none of a region's designs does better at the point that the discs are for.
pub fn least_swr(line_discs: [Disc], stub_discs: [Disc], radio_ohms: F64) -> Swr {
  var reflection = 0.0
  for a in line_discs {
    for b in stub_discs {
      reflection = max(reflection, bound.least_reflection(a, b, radio_ohms))
    }
  }

  line.swr_of_reflection(reflection)
}

// How much a span's lengths differ at one point. A disc that says nothing counts as a large one.
pub fn spread(discs: [Disc], radio_ohms: F64) -> F64 {
  discs.sum(disc => min(disc.radius * radio_ohms, 10.0)) / F64(discs.size)
}
