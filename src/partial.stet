// Looks for the widest stretch that can be matched, when no design covers the whole band.
//
// A stretch can be narrower than a step between the bench's points, so its ends are chosen from far
// finer marks. There are too many to try them all for each region. So a lead has a window of marks,
// and tries a few. One that none of its designs can match cuts the window in two, and if there's no
// such mark, the region is halved. The widest window is always taken first.

import ./antenna { Reading }
import ./bench { Bench }
import ./bound { Disc }
import ./design { Design, bare_antenna }
import ./job { Goal }
import ./line { Swr }
import ./measure
import ./ranking { Match }
import ./region { PointDiscs, Region, Span }
import ./stretch { Stretch }

// A stretch loses up to a step at each end, so these keep it within a hundredth of its true width,
// or a 2,000th of the band.
const steps_per_stretch = 200
const max_steps_per_band = 4000

// The discs at a mark are mostly wanted again soon or never, so few need to be kept.
const max_mark_rows = 200_000

data Lead {
  within: Region,
  promise: Match,  // the region's shortest design, and the window
  stride: Int,     // how many marks from each end of the window to try, at most
}

fn is_before(a: Lead, b: Lead) -> Bool { a.promise.rank() < b.promise.rank() }

// A search among the stretches that are at least `least_hertz` wide.
type Round {
  on: read Bench,
  least_hertz: Int,
  marks: List<Reading>,
  point_marks: List<Size>,  // which of them are the bench's points
  at_points: PointDiscs,
  at_marks: Map<(Span, Size), List<Disc>> = Map(),
  leads: Heap<Lead> = Heap(),
  best: Match? = none,
}

fn Round.new(on: Bench, least_hertz: Int, max_rows: Size) -> Round {
  step = max(least_hertz / steps_per_stretch, on.job.antenna.width() / max_steps_per_band)
  var marks = on.points + on.job.antenna.sweep(max(step, 1))
  marks.sort_by(mark => mark.frequency)
  marks.dedup_by(mark => mark.frequency)
  point_marks: List<Size> =
    on.points.map(point => marks.partition_point(mark => mark.frequency < point.frequency))
  Round { on, least_hertz, marks, point_marks, at_points: PointDiscs(max_rows) }
}

fn Round.would_win(self, entry: Match) -> Bool {
  if @best is some(leader) {
    entry.rank() < leader.rank()
  } else {
    entry.stretch.hertz >= @least_hertz
  }
}

// Queues a window, unless it couldn't win or none of the region's designs can be cut.
fn Round.consider(edit self, within: Region, first: Int, last: Int, stride: Int, worst: Swr = 1) {
  if first > last { return }
  hertz = @marks[last].frequency - @marks[first].frequency
  promise = Match { design: within.shortest(), stretch: Stretch { first, last, hertz, worst } }
  if @would_win(promise) and promise.design.fits(@on.job.cables, @on.job.goal.tolerance) {
    @leads.push(Lead { within, promise, stride }, is_before)
  }
}

// What the marks that were tried say of a region.
type Findings {
  missed: List<Size> = [],  // where none of its designs meets the target
  worst: Swr = 1,
  line_spread: F64 = 0.0,
  stub_spread: F64 = 0.0,
}

fn Findings.add(edit self, mark: Size, line_discs: [Disc], stub_discs: [Disc], goal: Goal) {
  least = region.least_swr(line_discs, stub_discs, goal.radio_ohms)
  if least > goal.target { @missed.push(mark) }
  @worst = max(@worst, least)
  @line_spread += region.spread(line_discs, goal.radio_ohms)
  @stub_spread += region.spread(stub_discs, goal.radio_ohms)
}

// Makes sure that `at_marks` has the region's spans at these marks.
fn Round.recall(edit self, within: Region, wanted: [Size]) {
  if @at_marks.size > max_mark_rows { @at_marks.clear() }
  for span in [within.line, within.stub] {
    if wanted.all(mark => @at_marks.has((span, mark))) { continue }
    for at, row in span.discs(@on, wanted.map(mark => @marks[mark])) {
      @at_marks[(span, wanted[at])] = row
    }
  }
}

// Tries two marks, and if neither is missed, the bench's points between them.
fn Round.probe(edit self, within: Region, low: Size, high: Size) -> Findings {
  goal = @on.job.goal
  var found = Findings {}
  @recall(within, [low, high])
  for mark in [low, high] {
    found.add(mark, @at_marks[(within.line, mark)], @at_marks[(within.stub, mark)], goal)
  }

  from = @point_marks.partition_point(mark => mark <= low)
  to = @point_marks.partition_point(mark => mark < high)
  if found.missed.is_empty() and from < to {
    @at_points.recall(@on, within)
    line_discs = @at_points.discs[within.line]
    stub_discs = @at_points.discs[within.stub]
    for at in from..to {
      found.add(@point_marks[at], line_discs[at], stub_discs[at], goal)
    }
  }

  found
}

// A stride is a power of two, so that windows share marks. It grows while marks are missed, and
// shrinks while they aren't, which changes only how long the search takes.
fn Round.follow(edit self, lead: Lead) {
  (within, first, last) = (lead.within, lead.promise.stretch.first, lead.promise.stretch.last)
  var stride = lead.stride
  while stride > max((last - first + 1) / 2, 1) { stride /= 2 }

  found = @probe(within, first.round_up(stride), last / stride * stride)
  finer = max(stride / 4, 1)
  if not found.missed.is_empty() {
    var start = first
    for end in found.missed + [last + 1] {
      @consider(within, start, end - 1, stride * 2)
      start = end + 1
    }
  } else if not within.is_single() {
    for half in within.halves(found.line_spread, found.stub_spread) {
      @consider(half, first, last, finer, found.worst)
    }
  } else if stride > 1 {
    @consider(within, first, last, finer, found.worst)
  } else {
    @measure(within.shortest(), first, last)
  }
}

// Finds a design's widest stretch in a window, and keeps it if it's the best so far.
fn Round.measure(edit self, cut: Design, first: Size, last: Size) {
  marks = @marks[first..last + 1]
  run = measure.widest_run(@on, cut, marks) else return
  if @best is some(leader) and run.hertz < leader.stretch.hertz { return }

  worst = measure.worst_swr(@on, cut, marks[run.first..run.last + 1])
  found = Match {
    design: cut,
    stretch: Stretch { first: first + run.first, last: first + run.last, hertz: run.hertz, worst },
  }

  if @would_win(found) { @best = found }
}

// A design, and the ends of the stretch that it matches.
pub data Proposal { design: Design, low: Reading, high: Reading }

fn Round.run(edit self) -> Proposal? {
  last = @marks.size - 1
  @measure(bare_antenna, 0, last)
  for whole in region.whole_regions(@on) { @consider(whole, 0, last, stride: 1 << 12) }
  while @leads.pop(is_before) is some(lead) and @would_win(lead.promise) { @follow(lead) }

  best = try @best
  Proposal { design: best.design, low: @marks[best.stretch.first], high: @marks[best.stretch.last] }
}

// Returns none if no design meets the target at any of the finest marks.
pub fn widest(on: Bench, max_rows: Size) -> Proposal? {
  // Each round settles for half the width. With only one, slivers of windows would fill the queue.
  var least_hertz = on.job.antenna.width()
  while least_hertz > 0 {
    least_hertz /= 2
    if least_hertz < on.job.antenna.width() / max_steps_per_band { least_hertz = 0 }
    var round = Round.new(on, least_hertz, max_rows)
    if round.run() is some(found) { return found }
  }

  none
}
