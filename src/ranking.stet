// Judges designs, and keeps the best few in order.

import parallel
import ./bench { Bench }
import ./ceiling { Outcome, Trial }
import ./design { Design, End, bare_antenna }
import ./line { Swr }
import ./stretch { Stretch }

// A design and the widest stretch over which it meets the target, however it's miscut, and
// is within the heat limit. The stretch is either all of the bands, or inside one of them.
pub data Match { design: Design, stretch: Stretch }

// At each point of the stretch, and all the way from each to the next in its band, no miscut takes
// the design's SWR above the stretch's worst, which meets the target. No point of it is over her
// heat limit.
pub spec fn keeps_promise(on: Bench, found: Match) -> Bool {
  opaque
  (first, last, worst) = (found.stretch.first, found.stretch.last, found.stretch.worst)
  first <= last < on.points.size
    and worst <= on.job.goal.target
    and (every at in first..last + 1 {
      on.stays_within(found.design, on.job.goal.tolerance, at, worst)
    })
    and (every at in first..last + 1 { on.stays_cool(found.design, on.points[at]) })
    and (every at in first..last + 1 { trial(on, found.design, at, at).stays_within(worst) })
    and every at in first + 1..last + 1 {
      (found.stretch.is_whole(on.points.size) and on.enters_band(at))
        or trial(on, found.design, at - 1, at).stays_within(worst)
    }
}

// Between the two points that the outcome lies between, it has a ceiling within the limit.
spec fn is_within(on: Bench, cut: Design, outcome: Outcome, limit: Swr) -> Bool {
  any to in 0..on.points.size {
    any from in max(to - 1, 0)..to + 1 {
      on.points[from].frequency <= outcome.hertz <= on.points[to].frequency
        and trial(on, cut, from, to).is_within(outcome, limit)
    }
  }
}

// The limit holds at every whole hertz from `low` to `high`, however both pieces are miscut.
pub spec fn holds_across(on: Bench, cut: Design, low: Int, high: Int, limit: Swr) -> Bool {
  opaque
  every outcome: Outcome {
    if outcome.may_occur(on.job, cut, low, high) { is_within(on, cut, outcome, limit) }
  }
}

// The steps from point to point leave out no frequency of any band.
pub proof fn promise_has_no_gaps(on: Bench, found: Match, last: Size, band: Size) {
  require keeps_promise(on, found), found.stretch.first <= last <= found.stretch.last
  require band < on.job.bands.size
  claim holds_across(
    on,
    found.design,
    max(on.points[found.stretch.first].frequency, on.job.bands[band].lowest()),
    min(on.points[last].frequency, on.job.bands[band].highest()),
    found.stretch.worst,
  )
  decreases last

  if last > found.stretch.first { promise_has_no_gaps(on, found, last - 1, band) }
}

// Returns none if she can't cut the design, or if it matches nowhere.
//
// `known` saves placing each lower peak to the hundredth, so the worst SWR that's returned, and
// then promised to her, may be as high as it. Pass only an SWR that's within her target, and that
// the design is certain to reach somewhere in its stretch, such as a bound but never a hunch. A
// higher one still gives a promise that holds, but a needlessly high one, which can lose the design
// its place. If all that's known is about every band, use the result only if it covers them all.
pub fn judge(on: Bench, candidate: Design, known: Swr = 1) -> Match? {
  claim if succeeds and result is some(found) {
    found.design == candidate and candidate.fits(on.job.cables, on.job.goal.tolerance)
  }

  claim if succeeds and result is some(found) { keeps_promise(on, found) }

  goal = on.job.goal
  if not candidate.fits(on.job.cables, goal.tolerance) { return none }

  // Only what meets the target at the points, in whole millimeters, needs a closer look.
  sampled = on.worst_swrs(candidate, goal.tolerance)
  efficiencies = on.efficiencies(candidate, on.points)
  swrs = parallel.filled_by(sampled.size, at => {
    if not goal.is_cool(efficiencies[at]) { return goal.target + 1 }  // Too hot counts as a miss.
    if sampled[at] > goal.target { return sampled[at] }
    max(sampled[at], trial(on, candidate, at, at).highest_swr(low_enough: max(known, sampled[at])))
  })

  between = parallel.filled_by(swrs.size, at => {
    if at == 0 or swrs[at - 1] > goal.target or swrs[at] > goal.target { return line.off_scale }
    if on.enters_band(at) { return swrs[at] }
    trial(on, candidate, at - 1, at)
      .highest_swr(low_enough: max(known, max(swrs[at - 1], swrs[at])))
  })

  across = try stretch.widest(on.points, swrs, between, goal.target)
  if across.is_whole(on.points.size) { return Match { design: candidate, stretch: across } }

  // Short of that, a stretch ends where its band does.
  parted =
    List.filled_by(swrs.size, at => if on.enters_band(at) { goal.target + 1 } else { between[at] })
  Match { design: candidate, stretch: try stretch.widest(on.points, swrs, parted, goal.target) }
}

pub fn trial(on: Bench, cut: Design, from: Size, to: Size) -> Trial {
  Trial { job: on.job, design: cut, from: on.points[from], to: on.points[to] }
}

// Lower is better. If the matches are as good, the design that uses less cable wins. No two designs
// rank the same, so the advice doesn't depend on the order in which they're found.
pub fn Match.rank(self) -> ((Int, Swr), Int, (Int, Size, Size, Bool)) {
  (from_line, stub) = (@design.line, @design.stub)
  (
    @stretch.rank(),
    from_line.length + stub.length,
    (from_line.length, from_line.cable, stub.cable, @design.end == :shorted),
  )
}

// What's left of a design without its lengths: the line's cable, the stub's cable and the end.
fn layout(of: Design) -> (Size?, Size?, End) {
  (
    if of.line.length > 0 { of.line.cable } else { none },
    if of.stub.length > 0 { of.stub.cable } else { none },
    of.end,
  )
}

const places = 3

// The winner, and then runners-up that are worth her time: each covers every band, beats
// having no stub, and is more than a better design with slightly different lengths.
pub type Ranking { point_count: Size, pub readonly matches: List<Match> = [] }

pub fn Ranking.new(point_count: Size) -> Ranking { Ranking { point_count } }

// If this is false, it stays false, and it's also false for any worse match with the same layout.
pub fn Ranking.has_room_for(self, entry: Match) -> Bool {
  var ahead = 0
  for placed in @matches {
    if placed.rank() > entry.rank() { break }
    if placed.design == bare_antenna or layout(placed.design) == layout(entry.design) {
      return false
    }

    ahead += 1
  }

  ahead == 0 or (ahead < places and entry.stretch.is_whole(@point_count))
}

pub fn Ranking.offer(edit self, entry: Match) {
  claim every placed in @matches { placed == entry or (old @matches).has(placed) }

  // The winner is the best that has ever been offered.
  claim @matches.first() is some(winner)
    and winner.rank() <= entry.rank()
    and every earlier in old @matches { winner.rank() <= earlier.rank() }

  entries = (@matches + [entry]).sorted_by(each_entry => each_entry.rank())
  prove entries[0].rank() <= entry.rank()
  prove every earlier in @matches { entries[0].rank() <= earlier.rank() }
  @matches.clear()
  for at, each_entry in entries {
    invariant if at == 0 {
      @matches.is_empty()
    } else {
      @matches.size > 0 and @matches[0] == entries[0]
    }

    if @has_room_for(each_entry) { @matches.push(each_entry) }
  }
}
