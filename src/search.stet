// Searches every design, to the millimeter. The search only proposes designs, and ranking.stet
// judges each one in full before she's shown it.
//
// `answer` first has one frontier look for designs that cover every band. If there are none, it
// asks each band for its widest stretch. From the top down:
//
//   partial   looks for one band's widest stretch, in rounds with coarser and coarser marks.
//   crew      shares each round among the cores, and gives each a frontier.
//   frontier  keeps a queue of regions. It takes the first, and drops it, halves it or proposes it.
//   measure   finds how far a design that was proposed in a round really matches.
//
// A region is a range of designs, with a range of marks at which their stretch may start. The
// frontier asks two things about each, and keeps the answers apart.
//
// The bounds say whether it can be dropped. A slip in them can lose the best design.
//
//   survey    has what each cable does at each mark, worked out once.
//   window    has what the regions with the same starts share, and gives each its bounds.
//   region    works those out at a few frequencies, called probes, with arc, tee and heat.
//
// The hunches say which region to try next, how to halve it, and which probes to use. A slip in
// them only costs time, so long as each probe is inside the stretch.
//
//   hunch     makes those choices, from one likely place in the region.
//   spot      tries that place at one probe.
//   sketch    tries it at mark after mark, to find a bad one that the probes missed.
//   branch    has the rough arithmetic for both.
//   pins      remembers those bad marks, so that other regions are probed there too.
//   calm      moves the other probes away from noisy readings.

import ./bench { Bench }
import ./design { bare_antenna }
import ./frontier { Frontier }
import ./job { Job }
import ./partial { Proposal }
import ./ranking { Match, Ranking }
import ./survey { Survey }

// Returns the winner and its runners-up, or nothing if no design meets the target across every
// band.
fn whole_band_matches(on: Bench) -> List<Match> {
  // She has the cable for every design that's returned, even if both cuts run long.
  claim if succeeds {
    every found in result {
      design.has_enough(on.job.cables, found.design, on.job.goal.tolerance)
    }
  }

  // Each one keeps its promise, however it's miscut.
  claim if succeeds {
    every found in result { ranking.keeps_promise(on, found) }
  }

  // Lags at the lowest band say something of the higher ones too, but not the other way round.
  survey = Survey(on.job, on.points, anchor: on.job.bands[0].antenna.width() / 2)
  var best = Ranking.new(on.points.size)
  var hunt = Frontier.idle(on, survey, on.job.width())
  hunt.begin(on)
  if ranking.judge(on, bare_antenna) is some(bare) { best.offer(bare) }
  while hunt.next(best_case => best.has_room_for(best_case)) is some(candidate) {
    // Only a design that has been judged gets into the ranking.
    invariant every placed in best.matches { ranking.keeps_promise(on, placed) }

    // The candidate's worst is a bound that the design can't get below, across all the bands.
    if ranking.judge(on, candidate.design, known: candidate.stretch.worst) is some(found) {
      best.offer(found)
    }
  }

  best.matches.filter(found => found.stretch.is_whole(on.points.size))
}

// The best stretch inside any one band, given that no design covers them all.
fn widest_in_one_band(asked: Job) -> Proposal? {
  var best: Proposal? = none

  // A wide stretch rules out much, so the widest band goes first.
  for wanted in asked.bands.sorted_by(one => -one.antenna.width()) {
    least_hertz = best?.found.stretch.hertz else 0
    if wanted.antenna.width() < least_hertz { break }

    alone = asked.only(wanted)
    on = Bench.new(alone)
    whole: List<Match> = if asked.bands.size > 1 { whole_band_matches(on) } else { [] }
    proposal = whole.first().map(found => Proposal(found, on.points))
      else partial.widest(on, least_hertz)
      else continue
    if best is some(so_far) and so_far.found.rank() <= proposal.found.rank() { continue }
    best = proposal
  }

  best
}

// The matches' stretches are positions in this bench's points.
pub data Answer { on: Bench, matches: List<Match> }

// Finds the best designs for all the bands, or else the one with the widest stretch, if any.
pub fn answer(asked: Job) -> Answer {
  // The answer is for her job. She has the cable for each design, and each keeps its promise.
  claim if succeeds {
    identical(result.on.job, asked) and every found in result.matches {
      design.has_enough(asked.cables, found.design, asked.goal.tolerance)
        and ranking.keeps_promise(result.on, found)
    }
  }

  var on = Bench.new(asked)
  matches = whole_band_matches(on)
  if not matches.is_empty() { return Answer { on, matches } }

  // What's proposed is judged like any other design, once the stretch's ends are points.
  proposal = widest_in_one_band(asked) else return Answer { on, matches: [] }
  on.add_point(proposal.low)
  on.add_point(proposal.high)
  found =
    ranking.judge(on, proposal.found.design) else panic("it meets the target at both new points")
  Answer { on, matches: [found] }
}
