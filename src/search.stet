// Searches every design, to the millimeter. What the frontier proposes is judged in full.

import ./bench { Bench }
import ./design { bare_antenna }
import ./frontier { Frontier }
import ./job { Job }
import ./partial
import ./ranking { Match, Ranking }
import ./sweep { Sweep }

// Returns the winner and its runners-up, or nothing if no design meets the target across the band.
fn whole_band_matches(on: Bench) -> List<Match> {
  // She has the cable for every design that's returned, even if both cuts run long.
  claim if succeeds {
    every found in result {
      design.has_enough(on.job.cables, found.design, on.job.goal.tolerance)
    }
  }

  // Each one keeps its promise, however it's miscut.
  claim if succeeds {
    every found in result { ranking.keeps_promise(on, found) }
  }

  swept = Sweep(on.job, on.points, anchor: on.job.width() / 2)
  var best = Ranking.new(on.points.size)
  var hunt = Frontier(on, swept, on.job.width())
  if ranking.judge(on, bare_antenna) is some(bare) { best.offer(bare) }
  while hunt.next(promise => best.has_room_for(promise)) is some(candidate) {
    // Only a design that has been judged gets into the ranking.
    invariant every placed in best.matches { ranking.keeps_promise(on, placed) }

    if ranking.judge(on, candidate.design) is some(found) { best.offer(found) }
  }

  best.matches.filter(found => found.stretch.is_whole(on.points.size))
}

// The matches' stretches are positions in this bench's points.
pub data Answer { on: Bench, matches: List<Match> }

// Finds the best designs for the whole band, or else the one with the widest stretch, if any.
pub fn answer(asked: Job) -> Answer {
  // The answer is for her job. She has the cable for each design, and each keeps its promise.
  claim if succeeds {
    identical(result.on.job, asked) and every found in result.matches {
      design.has_enough(asked.cables, found.design, asked.goal.tolerance)
        and ranking.keeps_promise(result.on, found)
    }
  }

  var on = Bench.new(asked)
  matches = whole_band_matches(on)
  if not matches.is_empty() { return Answer { on, matches } }

  // What's proposed is judged like any other design, once the stretch's ends are points.
  proposal = partial.widest(on) else return Answer { on, matches: [] }
  on.add_point(proposal.low)
  on.add_point(proposal.high)
  found = ranking.judge(on, proposal.design) else panic("it meets the target at both new points")
  Answer { on, matches: [found] }
}
