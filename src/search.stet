// Searches every design, to the millimeter. What the frontier proposes is judged in full.

import ./bench { Bench }
import ./design { bare_antenna }
import ./frontier { Frontier }
import ./job { Job }
import ./partial { Proposal }
import ./ranking { Match, Ranking }
import ./survey { Survey }

// Returns the winner and its runners-up, or nothing if no design meets the target across every
// band.
fn whole_band_matches(on: Bench) -> List<Match> {
  // She has the cable for every design that's returned, even if both cuts run long.
  claim if succeeds {
    every found in result {
      design.has_enough(on.job.cables, found.design, on.job.goal.tolerance)
    }
  }

  // Each one keeps its promise, however it's miscut.
  claim if succeeds {
    every found in result { ranking.keeps_promise(on, found) }
  }

  // Lags at the lowest band say something of the higher ones too, but not the other way round.
  survey = Survey(on.job, on.points, anchor: on.job.bands[0].antenna.width() / 2)
  var best = Ranking.new(on.points.size)
  var hunt = Frontier.idle(on, survey, on.job.width())
  hunt.begin(on)
  if ranking.judge(on, bare_antenna) is some(bare) { best.offer(bare) }
  while hunt.next(best_case => best.has_room_for(best_case)) is some(candidate) {
    // Only a design that has been judged gets into the ranking.
    invariant every placed in best.matches { ranking.keeps_promise(on, placed) }

    if ranking.judge(on, candidate.design, known: candidate.stretch.worst) is some(found) {
      best.offer(found)
    }
  }

  best.matches.filter(found => found.stretch.is_whole(on.points.size))
}

// The best stretch inside any one band, given that no design covers them all.
fn widest_in_one_band(asked: Job) -> Proposal? {
  var best: Proposal? = none

  // A wide stretch rules out much, so the widest band goes first.
  for wanted in asked.bands.sorted_by(one => -one.antenna.width()) {
    least_hertz = best?.found.stretch.hertz else 0
    if wanted.antenna.width() < least_hertz { break }

    alone = asked.only(wanted)
    on = Bench.new(alone)
    whole: List<Match> = if asked.bands.size > 1 { whole_band_matches(on) } else { [] }
    proposal = whole.first().map(found => Proposal(found, on.points))
      else partial.widest(on, least_hertz)
      else continue
    if best is some(so_far) and so_far.found.rank() <= proposal.found.rank() { continue }
    best = proposal
  }

  best
}

// The matches' stretches are positions in this bench's points.
pub data Answer { on: Bench, matches: List<Match> }

// Finds the best designs for all the bands, or else the one with the widest stretch, if any.
pub fn answer(asked: Job) -> Answer {
  // The answer is for her job. She has the cable for each design, and each keeps its promise.
  claim if succeeds {
    identical(result.on.job, asked) and every found in result.matches {
      design.has_enough(asked.cables, found.design, asked.goal.tolerance)
        and ranking.keeps_promise(result.on, found)
    }
  }

  var on = Bench.new(asked)
  matches = whole_band_matches(on)
  if not matches.is_empty() { return Answer { on, matches } }

  // What's proposed is judged like any other design, once the stretch's ends are points.
  proposal = widest_in_one_band(asked) else return Answer { on, matches: [] }
  on.add_point(proposal.low)
  on.add_point(proposal.high)
  found =
    ranking.judge(on, proposal.found.design) else panic("it meets the target at both new points")
  Answer { on, matches: [found] }
}
