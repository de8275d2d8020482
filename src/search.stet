// Searches every design, to the millimeter, by branch and bound.
//
// A region is a range of line lengths with a range of stub lengths. Its promise is a match that
// none of its designs can beat. The most promising region is halved until it's one design, which is
// then judged in full, and a region is dropped once its promise wouldn't make the ranking.

import ./bench { Bench }
import ./design { bare_antenna }
import ./job { Job }
import ./line { Swr }
import ./partial
import ./ranking { Match, Ranking }
import ./region { PointDiscs, Region, Span }
import ./stretch { Stretch }

// The promise's design is the region's shortest.
data Lead { within: Region, promise: Match }

fn is_before(a: Lead, b: Lead) -> Bool { a.promise.rank() < b.promise.rank() }

type Search { on: read Bench, at_points: PointDiscs, leads: Heap<Lead> = Heap() }

// Queues a region, unless none of its designs can be cut or can make the ranking.
fn Search.consider(edit self, within: Region, best: Ranking) {
  goal = @on.job.goal
  if not within.shortest().fits(@on.job.cables, goal.tolerance) { return }

  @at_points.recall(@on, within)
  line_discs = @at_points.discs[within.line]
  stub_discs = @at_points.discs[within.stub]
  var worst: Swr = 1
  for at in 0..@on.points.size {
    worst = max(worst, region.least_swr(line_discs[at], stub_discs[at], goal.radio_ohms))
    if worst > goal.target { return }
  }

  band = Stretch { first: 0, last: @on.points.size - 1, hertz: @on.job.antenna.width(), worst }
  promise = Match { design: within.shortest(), stretch: band }
  if best.has_room_for(promise) { @leads.push(Lead { within, promise }, is_before) }
}

fn Search.spread(self, span: Span) -> F64 {
  @at_points.discs[span].sum(discs => region.spread(discs, @on.job.goal.radio_ohms))
}

fn Search.split(edit self, within: Region, best: Ranking) {
  @at_points.recall(@on, within)
  for half in within.halves(@spread(within.line), @spread(within.stub)) { @consider(half, best) }
}

// Returns the winner and its runners-up, or nothing if no design meets the target across the band.
fn whole_band_matches(on: Bench, max_rows: Size) -> List<Match> {
  // She has the cable for every design that's returned, even if both cuts run long.
  claim if succeeds {
    every found in result {
      design.has_enough(on.job.cables, found.design, on.job.goal.tolerance)
    }
  }

  // Each one keeps its promise, however it's miscut.
  claim if succeeds {
    every found in result { ranking.keeps_promise(on, found) }
  }

  var best = Ranking.new(on.points.size), search = Search { on, at_points: PointDiscs(max_rows) }
  if ranking.judge(on, bare_antenna) is some(bare) { best.offer(bare) }
  for whole in region.whole_regions(on) { search.consider(whole, best) }
  while search.leads.pop(is_before) is some(lead) {
    // Only a design that has been judged gets into the ranking.
    invariant every placed in best.matches { ranking.keeps_promise(on, placed) }

    if not best.has_room_for(lead.promise) { continue }
    if not lead.within.is_single() {
      search.split(lead.within, best)
    } else if ranking.judge(on, lead.promise.design) is some(found) {
      best.offer(found)
    }
  }

  best.matches.filter(found => found.stretch.is_whole(on.points.size))
}

// The matches' stretches are positions in this bench's points.
pub data Answer { on: Bench, matches: List<Match> }

// Finds the best designs for the whole band, or else the one with the widest stretch, if any.
// `max_rows` trades memory for time, at about 100 bytes a row, and doesn't change the answer.
pub fn answer(asked: Job, max_rows: Size = 10_000_000) -> Answer {
  // The answer is for her job. She has the cable for each design, and each keeps its promise.
  claim if succeeds {
    identical(result.on.job, asked) and every found in result.matches {
      design.has_enough(asked.cables, found.design, asked.goal.tolerance)
        and ranking.keeps_promise(result.on, found)
    }
  }

  var on = Bench.new(asked)
  matches = whole_band_matches(on, max_rows)
  if not matches.is_empty() { return Answer { on, matches } }

  // What's proposed is judged like any other design, once the stretch's ends are points.
  proposal = partial.widest(on, max_rows) else return Answer { on, matches: [] }
  on.add_point(proposal.low)
  on.add_point(proposal.high)
  found = ranking.judge(on, proposal.design) else panic("it meets the target at both new points")
  Answer { on, matches: [found] }
}
