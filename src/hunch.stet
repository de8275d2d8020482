// A hunch about how a region would soonest be ruled out: at which probes, and by halving what.
//
// None of this changes the answer, only how long it takes. The constants come from timing realistic
// jobs.

import ./affine { Axis, Inputs }
import ./arc { Arc }
import ./branch
import ./complex { Complex, one }
import ./goal { Goal }
import ./line { Swr }
import ./pins { Pins }
import ./region { Pick, Picks, Probe, Probes, Region }
import ./sketch { Sketch }
import ./spot { Spot }
import ./survey { Passage, Survey, Wave }
import ./window { Bounds, Window }

// How far into each band's part of the stretch the first probes are. After its ends, they're places
// that a long piece's turns are unlikely to keep in step with.
const first_shares: List<F64> = [1.0, 0.0, 0.382, 0.764, 0.146, 0.59]

// How far into the whole stretch that puts them.
pub fn first_probes(survey: Survey) -> List<F64> {
  whole = F64(max(survey.hertz_between(0, survey.marks.size - 1), 1))
  first_shares.flat_map(share => {
    survey.bands.reversed()
      .map(((from, to)) => F64(from) / whole + share * (F64(to - from) / whole))
  })
}

pub const first_picks = Picks {
  swr: [Pick { probe: :share(0) }, Pick { probe: :share(1) }, Pick { probe: :share(2) }],
  heat: [:share(0), :share(1)],
}

const max_swr_picks = 4
const max_heat_picks = 2

// Fine detail doesn't matter to a place that's far from a match.
fn is_near(swr: F64, goal: Goal) -> Bool { swr <= 1.1 * F64(goal.target) }

// Nor is the heat worth trying where under half of what's allowed is lost, in decibels.
fn is_warm(tried: Spot, goal: Goal) -> Bool {
  tried.efficiency * tried.efficiency < goal.least_efficiency()
}

// A quick look at the first shares, the suspect and what was picked, and at the other shares too if
// the place is near.
fn quick_spots(
  within: Region,
  probes: Probes,
  before: Picks,
  suspect: Probe?,
  place: Inputs,
  goal: Goal,
) -> List<Spot> {
  var tried = List<Probe>(), spots = List<Spot>()
  while probes.has(:share(spots.size))
      and (spots.size != first_shares.size
        or spots.all(each_spot => is_near(each_spot.swr, goal))) {
    spots.push(Spot(within, probes, :share(spots.size), place, goal, stride: 4))
  }

  for pick in before.swr { tried.push(pick.probe) }
  tried.extend(before.heat)
  if suspect is some(probe) { tried.push(probe) }
  for probe in tried {
    if spots.any(each_spot => each_spot.pick.probe == probe) { continue }
    spots.push(Spot(within, probes, probe, place, goal, stride: 4))
  }

  spots
}

// The worst spot of all, and then the worst of those that were picked before.
fn repicked(
  spots: [Spot],
  count: Size,
  was_picked: fn(Probe) -> Bool,
  badness: fn(Spot) -> F64,
) -> List<Spot> {
  worst = spots.max_by(badness)?.pick.probe
  var kept = spots.filter(tried => tried.pick.probe == worst or was_picked(tried.pick.probe))
  kept.sort_by(tried => -badness(tried))
  kept.truncate(count)
  kept
}

// How much a change in a piece's lag or its nepers matters. `bend` is how soon that stops being a
// straight line.
data Weights { lag: F64, nepers: F64, bend: F64 = 1.0 }

// The reflection is a miscut piece's, and `scale` is its branch's.
fn swr_weights(reflection: Complex, scale: F64) -> Weights {
  admittance = reflection.flipped()
  slope = (one - admittance * admittance).magnitude() * scale
  Weights { lag: slope, nepers: slope, bend: admittance.magnitude() }
}

// Either piece's lag changes what the stub takes, but only the stub's loss is limited to that.
fn heat_weights(arc: Arc, reflection: Complex, stub_share: F64) -> Weights {
  share = if arc.span.role == :line { 1.0 } else { stub_share }
  Weights {
    lag: stub_share * (1.0 + reflection.flipped().magnitude()),
    nepers: 2.0 * share / (1.0 - reflection.magnitude_squared() + 1e-9),
  }
}

// How much each axis leaves the bounds on a piece in doubt.
fn doubts(arc: Arc, wave: Wave, passage: Passage, weights: Weights) -> Inputs {
  (echo, along) = (arc.echo(wave), arc.length_axis().unit)

  // A lag doesn't fit every length at every start. These small terms find that out in the end.
  drift = if arc.span.role == :line { passage.drift.width() } else { 0.0 }
  start_misfit = 0.01 * (passage.lag_per_mm.width() * F64(arc.span.longest) + drift)
  length_misfit = 1e-5 * passage.lag_per_mm.high * F64(arc.span.longest - arc.span.shortest)

  by_lag = arc.lags.width() / 2.0 * weights.lag
  by_length = echo.nepers.slopes.dot(along).abs() * weights.nepers
    + (echo.lag.slopes.dot(along).abs() + length_misfit) * weights.lag
  by_start = (echo.nepers.slopes.start.abs() + echo.nepers.error) * weights.nepers
    + (echo.lag.slopes.start.abs() + echo.lag.error + start_misfit) * weights.lag

  // One length has more than one lag only because it has more than one start.
  slopes = if arc.span.is_single() {
    Inputs { start: by_start + by_lag }
  } else {
    arc.lag_axis().unit * by_lag + along * by_length + Inputs { start: by_start }
  }

  // The bounds follow a straight line exactly, so what counts is how far it bends.
  reach = min((echo.lag.reach() + echo.nepers.reach()) / 2.0, 1.5)
  slopes * (0.02 + weights.bend * reach + reach * reach)
}

pub data Hunch {
  picks: Picks,
  in_doubt: Inputs,  // how much halving along each axis would help
  blurred_swr: F64,  // what it would seem to offer if the bounds saw through noise
  swr: F64,          // what it seems to offer, which is over the target if it seems too hot
}

// The suspect is a probe that may be worse than any of those that were picked before.
fn Hunch.from_spots(
  within: Region,
  seen: Window,
  before: Picks,
  suspect: Probe?,
  place: Inputs,
  goal: Goal,
) -> Hunch {
  probes = seen.probes
  spots = quick_spots(within, probes, before, suspect, place, goal)
  var highest = repicked(spots, max_swr_picks, at => before.has_for_swr(at), tried => tried.swr)
  has_skipped = probes[:share(0)].any(wave => wave.miscuts.size > 2)
  if has_skipped and is_near(highest[0].swr, goal) {
    for edit tried in highest { tried = Spot(within, probes, tried.pick.probe, place, goal) }
    highest.sort_by(tried => -tried.swr)
  }

  hottest = repicked(spots, max_heat_picks, at => before.heat.has(at), tried => -tried.efficiency)
  heat = branch.heat_as_swr(hottest[0].efficiency, goal)
  is_hot = heat > highest[0].swr
  worst = if is_hot { hottest[0] } else { highest[0] }
  var in_doubt = Inputs {}
  for (arc, error) in [(within.line, worst.pick.line_error), (within.stub, worst.pick.stub_error)] {
    wave = probes[worst.pick.probe][arc.span.cable]
    exact = spot.response_at(arc, wave, place, goal)
    weights = if is_hot {
      heat_weights(arc, exact.reflection, worst.stub_share)
    } else {
      swr_weights(exact.reflection * arc.miscut(wave, error).center, exact.scale)
    }

    in_doubt += doubts(arc, wave, seen.passages[arc.span.cable], weights)
  }

  // If it seems to match with room to spare, only a start that's worse can rule any of it out.
  swr = max(heat, highest[0].swr)
  in_doubt.start += 0.05 * max(F64(goal.target) / swr, 1.0).ln()
  Hunch {
    picks: Picks {
      swr: highest.map(tried => tried.pick),
      heat: hottest.filter(tried => is_warm(tried, goal)).map(tried => tried.pick.probe),
    },
    in_doubt,
    blurred_swr: spots.map(tried => tried.swr * (1.0 + tried.blur)).max()
      else panic("it has a share"),
    swr,
  }
}

// Takes in an SWR that only some of the region's stretches have, or that its probes can't be sure
// of. With fewer starts, they can.
fn Hunch.allow_for(edit self, hidden_swr: F64) {
  @in_doubt.start += 0.2 * max(max(hidden_swr, @blurred_swr) / @swr, 1.0).ln()
}

// The worst that a sketch does at the pins that only some of a window's stretches include.
fn hidden_swr(pinned: Pins, drawn: Sketch, seen: Window) -> F64 {
  below = pinned.between(drawn.first, min(seen.starts.last - 1, drawn.last))
  above = pinned.between(max(seen.first_end + 1, seen.starts.last), drawn.last)
  max(drawn.worst_of(below)?.swr else 1.0, drawn.worst_of(above)?.swr else 1.0)
}

// The place where the bounds are lowest is often a corner, where they're least sure. So the hunch
// is formed this share of the way there.
const toward_lowest = 0.7

// `before` has the picks that the bounds used. It may pin a mark, and give the window a probe.
pub fn Hunch.new(
  bounds: Bounds,
  edit seen: Window,
  edit pinned: Pins,
  survey: Survey,
  before: Picks,
  goal: Goal,
) -> Hunch {
  place = bounds.place * toward_lowest
  drawn = Sketch(bounds.within, survey, seen.hertz, place, goal)
  suspect = drawn.worst_of(pinned.between(seen.starts.last, seen.first_end))
    .map(snag => Probe.mark(snag.mark))
  if suspect is some(probe) { seen.prepare(survey, probe) }

  var formed = Hunch.from_spots(bounds.within, seen, before, suspect, place, goal)
  hoped = max(formed.swr, formed.blurred_swr)
  if is_near(hoped, goal) { pinned.look_along(drawn, hoped) }
  formed.allow_for(hidden_swr(pinned, drawn, seen))
  formed
}

// An SWR costs its logarithm, on a scale where her target's is 1. This keeps a target of 1 on it.
const min_cost_unit = 0.01

// A large region's hunch says little, and mustn't leave it behind all the near misses.
const max_hunch_cost = 1.3

// It pays to go where a match seems likely, and to finish what's begun.
const bonus_if_likely = 1.0
const bonus_per_halving = 0.006

// The region with the lowest cost is tried first. `least` is the SWR that its bounds give.
pub fn Hunch.cost(self, least: Swr, halvings: Size, goal: Goal) -> F64 {
  target = F64(goal.target)
  unit = max(target.ln(), min_cost_unit)
  bonus = if @swr <= target { bonus_if_likely } else { 0.0 }
  F64(least).ln() / unit
    + min(@swr.ln() / unit, max_hunch_cost)
    - bonus
    - bonus_per_halving * F64(halvings)
}

// What to halve the region along. It's none if it's one design with one start.
pub fn Hunch.axis(self, within: Region) -> Axis? {
  within.open_axes().max_by(axis => @in_doubt.dot(axis.unit))
}
