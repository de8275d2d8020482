// Searches every design, to the millimeter, by branch and bound.
//
// A region is a range of line lengths with a range of stub lengths. Its promise is a match that
// none of its designs can beat. The most promising region is halved until it's one design, which is
// then judged in full, and a region is dropped once its promise wouldn't make the ranking.

import ./bench { Bench }
import ./design { bare_antenna }
import ./ranking { Match, Ranking }
import ./region { PointDiscs, Region, Span }
import ./stretch { Stretch }

// The promise's design is the region's shortest.
data Lead { within: Region, promise: Match }

fn is_before(a: Lead, b: Lead) -> Bool { a.promise.rank() < b.promise.rank() }

type Search { on: read Bench, at_points: PointDiscs, leads: Heap<Lead> = Heap() }

// Queues a region, unless none of its designs can be cut or can make the ranking.
fn Search.consider(edit self, within: Region, best: Ranking) {
  goal = @on.job.goal
  if not within.shortest().fits(@on.job.cables, goal.tolerance) { return }

  @at_points.recall(@on, within)
  line_discs = @at_points.discs[within.line]
  stub_discs = @at_points.discs[within.stub]
  least_swrs = List.filled_by(@on.points.size, at => {
    region.least_swr(line_discs[at], stub_discs[at], goal.radio_ohms)
  })

  // The way to a point includes that point, so it can't be any better.
  widest = stretch.widest(@on.points, least_swrs, least_swrs, goal.target) else return
  promise = Match { design: within.shortest(), stretch: widest }
  if best.has_room_for(promise) { @leads.push(Lead { within, promise }, is_before) }
}

fn Search.spread(self, span: Span, over: Stretch) -> F64 {
  @at_points.discs[span][over.first..over.last + 1].sum(
    discs => region.spread(discs, @on.job.goal.radio_ohms)
  )
}

fn Search.split(edit self, lead: Lead, best: Ranking) {
  (within, over) = (lead.within, lead.promise.stretch)
  @at_points.recall(@on, within)
  for half in within.halves(@spread(within.line, over), @spread(within.stub, over)) {
    @consider(half, best)
  }
}

// Returns the winner and its runners-up, or nothing if no design meets the target anywhere.
// `max_rows` trades memory for time, at about 100 bytes a row, and doesn't change the answer.
pub fn best_matches(on: Bench, max_rows: Size = 10_000_000) -> List<Match> {
  // She has the cable for every design that's returned, even if both cuts run long.
  claim if succeeds {
    every found in result {
      design.has_enough(on.job.cables, found.design, on.job.goal.tolerance)
    }
  }

  // Each one keeps its promise, however it's miscut.
  claim if succeeds {
    every found in result { ranking.keeps_promise(on, found) }
  }

  var best = Ranking.new(on.points.size), search = Search { on, at_points: PointDiscs(max_rows) }
  if ranking.judge(on, bare_antenna) is some(bare) { best.offer(bare) }
  for whole in region.whole_regions(on) { search.consider(whole, best) }
  while search.leads.pop(is_before) is some(lead) {
    // Only a design that has been judged gets into the ranking.
    invariant every placed in best.matches { ranking.keeps_promise(on, placed) }

    if not best.has_room_for(lead.promise) { continue }
    if not lead.within.is_single() {
      search.split(lead, best)
    } else if ranking.judge(on, lead.promise.design) is some(found) {
      best.offer(found)
    }
  }

  best.matches
}
