// Searches every design, to the millimeter, by branch and bound.
//
// A region is a range of line lengths with a range of stub lengths. Its promise is a match that
// none of its designs can beat. The most promising region is halved until it's one design, which is
// then judged in full, and a region is dropped once its promise wouldn't make the ranking.

import math { pi }
import ./bench { Bench, Role }
import ./bound { Disc }
import ./cable { Millimeters }
import ./design { Design, End, Piece, bare_antenna }
import ./line
import ./ranking { Match, Ranking }
import ./stretch { Stretch }

// The lengths of one cable from `shortest` to `longest`, both included.
data Span { role: Role, cable: Size, shortest: Millimeters, longest: Millimeters }

const no_line = Span { role: :line, cable: 0, shortest: 0, longest: 0 }

fn Span.first_piece(self) -> Piece { Piece { cable: @cable, length: @shortest } }

fn Span.is_single(self) -> Bool { @shortest == @longest }

fn Span.middle(self) -> Millimeters { (@shortest + @longest) / 2 }

spec fn Span.has(self, role: Role, cable: Int, length: Int) -> Bool {
  @role == role and @cable == cable and @shortest <= length <= @longest
}

fn Span.halves(self) -> [Span; 2] {
  // No length is lost.
  claim every length in @shortest..@longest + 1 {
    any half in result { half.has(@role, @cable, length) }
  }

  [Span { ..self, longest: @middle() }, Span { ..self, shortest: @middle() + 1 }]
}

// One span for each cable that can give a piece. A piece is longer than the tolerance, so that
// something is left of it when it's cut short.
fn whole_spans(on: Bench, role: Role) -> List<Span> {
  // Every piece within her loss limit is tried, however long it is.
  claim every cable in 0..on.job.cables.size {
    every length in on.job.goal.tolerance + 1..bench.longest_piece(on.job, cable) + 1 {
      any span in result { span.has(role, cable, length) }
    }
  }

  var spans = List<Span>()
  for cable, _ in on.job.cables {
    shortest = on.job.goal.tolerance + 1
    longest = bench.longest_piece(on.job, cable)
    if shortest <= longest { spans.push(Span { role, cable, shortest, longest }) }
  }

  spans
}

// The miscuts that a promise allows for. Any few would be sound, but a promise that's far above
// what a design achieves has it judged for nothing. The two extremes are nearly always the worst,
// unless the tolerance is so wide that a resonance fits between them.
fn telling_errors(on: Bench, span: Span) -> List<Int> {
  slack = span.first_piece().slack(on.job.goal.tolerance)
  radians_per_mm = on.job.cables[span.cable].propagation(on.job.antenna.highest()).imaginary
  step = (pi / 6.0 / radians_per_mm).to_int_clamped(low: 1)
  var errors: List<Int> = [slack]
  for count in 0..6 {  // Admittances repeat after half a wave.
    if count * step < 2 * slack { errors.push(count * step - slack) }
  }

  errors
}

// For each point of the band, a disc for each telling error, which holds the whole span's
// admittances when they're cut with that error.
fn discs_of(on: Bench, span: Span) -> List<List<Disc>> {
  coax = on.job.cables[span.cable]
  lengths = telling_errors(on, span).map(error => span.middle() + error)
  rows = on.admittances(span.role, span.cable, lengths)
  List.filled_by(rows.size, at => {
    propagation = coax.propagation(on.points[at].frequency)
    reach = span.longest - span.middle()
    rows[at].map(middle => Disc.around(middle.siemens, coax.ohms, propagation, reach))
  })
}

// The promise's design is the region's shortest.
data Region { line: Span, stub: Span, promise: Match }

fn is_before(a: Region, b: Region) -> Bool { a.promise.rank() < b.promise.rank() }

type Search {
  on: read Bench,
  max_rows: Size,
  regions: Heap<Region> = Heap(),
  discs: Map<Span, List<List<Disc>>> = Map(),  // Many regions share each span.
}

// Makes sure that `discs` has these spans. If it's full, it forgets the others.
fn Search.recall(edit self, spans: [Span]) {
  if @discs.size * @on.points.size > @max_rows { @discs.clear() }
  for span in spans {
    if not @discs.has(span) { @discs[span] = discs_of(@on, span) }
  }
}

// Queues a region, unless none of its designs can be cut or can make the ranking.
fn Search.consider(edit self, from_line: Span, from_stub: Span, end: End, best: Ranking) {
  goal = @on.job.goal
  shortest = Design { line: from_line.first_piece(), stub: from_stub.first_piece(), end }
  if not shortest.fits(@on.job.cables, goal.tolerance) { return }

  @recall([from_line, from_stub])
  line_discs = @discs[from_line]
  stub_discs = @discs[from_stub]
  least_swrs = List.filled_by(@on.points.size, at => {
    var reflection = 0.0
    for a in line_discs[at] {
      for b in stub_discs[at] {
        reflection = max(reflection, bound.least_reflection(a, b, goal.radio_ohms))
      }
    }

    line.swr_of_reflection(reflection)
  })

  // The way to a point includes that point, so it can't be any better.
  widest = stretch.widest(@on.points, least_swrs, least_swrs, goal.target) else return
  promise = Match { design: shortest, stretch: widest }
  if best.has_room_for(promise) {
    @regions.push(Region { line: from_line, stub: from_stub, promise }, is_before)
  }
}

// How much a span's lengths differ over the stretch. A disc that says nothing counts as a large
// one.
fn Search.spread(self, span: Span, over: Stretch) -> F64 {
  @discs[span][over.first..over.last + 1].sum(discs => {
    discs.sum(disc => min(disc.radius * @on.job.goal.radio_ohms, 10.0)) / F64(discs.size)
  })
}

// Halves whichever span leaves the promise more in doubt.
fn Search.split(edit self, region: Region, best: Ranking) {
  @recall([region.line, region.stub])
  over = region.promise.stretch
  end = region.promise.design.end
  splits_line = region.stub.is_single()
    or (not region.line.is_single() and @spread(region.line, over) > @spread(region.stub, over))
  if splits_line {
    for half in region.line.halves() { @consider(half, region.stub, end, best) }
  } else {
    for half in region.stub.halves() { @consider(region.line, half, end, best) }
  }
}

// Returns the winner and its runners-up, or nothing if no design meets the target anywhere.
// `max_rows` trades memory for time, at about 100 bytes a row, and doesn't change the answer.
pub fn best_matches(on: Bench, max_rows: Size = 10_000_000) -> List<Match> {
  // She has the cable for every design that's returned, even if both cuts run long.
  claim if succeeds {
    every found in result {
      design.has_enough(on.job.cables, found.design, on.job.goal.tolerance)
    }
  }

  // Each one keeps its promise, however it's miscut.
  claim if succeeds {
    every found in result { ranking.keeps_promise(on, found) }
  }

  var best = Ranking.new(on.points.size), search = Search { on, max_rows }
  if ranking.judge(on, bare_antenna) is some(bare) { best.offer(bare) }
  for from_line in [no_line] + whole_spans(on, :line) {
    for end in End.all {
      for from_stub in whole_spans(on, :stub(end)) {
        search.consider(from_line, from_stub, end, best)
      }
    }
  }

  while search.regions.pop(is_before) is some(region) {
    // Only a design that has been judged gets into the ranking.
    invariant every placed in best.matches { ranking.keeps_promise(on, placed) }

    if not best.has_room_for(region.promise) { continue }
    if not (region.line.is_single() and region.stub.is_single()) {
      search.split(region, best)
    } else if ranking.judge(on, region.promise.design) is some(found) {
      best.offer(found)
    }
  }

  best.matches
}
