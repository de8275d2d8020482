// What all the regions with the same starts and width share, and the bounds that it gives each.
//
// A slip here can lose the best design, so no rough figure has a place in it.

import ./affine { Inputs }
import ./job { Job }
import ./line { Swr }
import ./ranking { Match }
import ./region { Picks, Probe, Probes, Region }
import ./stretch { Stretch }
import ./survey { Passage, Starts, Survey }

// All of these stretches include the marks from `starts.last` to `first_end`, if there are any.
pub data Window {
  starts: Starts,
  hertz: Int,
  first_end: Size,
  last_end: Size,
  passages: List<Passage>,
  probes: Probes,  // every share, and the marks that have been asked for
}

// It's none if no stretch from these starts can be so wide. `shares` has how far into the stretch
// each moving probe is.
pub fn Window.new(survey: Survey, rough: Starts, hertz: Int, shares: [F64]) -> Window? {
  starts = try survey.trimmed(rough, hertz)
  var probes = Probes()
  for at, share in shares {
    offset = (share * F64(hertz)).round().to_int() else panic("it's within the stretch")
    probes[:share(at)] = survey.calm_waves(starts, offset, hertz)
  }

  Window {
    starts,
    hertz,
    first_end: survey.mark_past(starts.first, hertz),
    last_end: survey.mark_past(starts.last, hertz),
    passages: survey.passages(starts, hertz),
    probes,
  }
}

// Makes sure that it has this probe.
pub fn Window.prepare(edit self, survey: Survey, probe: Probe) {
  :mark(mark) = probe else return
  if @probes.has(probe) { return }
  if not (@starts.last <= mark <= @first_end) { panic("only a mark in every stretch is picked") }
  @probes[probe] = survey.waves_at(@starts, mark)
}

// None of the region's designs can beat `best_case`, on a stretch of the window's width.
pub data Bounds {
  within: Region,    // the same designs, in ranges that fit them closely
  best_case: Match,  // its shortest design, with an SWR that none of them gets below
  place: Inputs,     // where in the region the bounds are lowest
}

// It's none if none of the region's designs can be cut, or can match a stretch that's so wide. None
// of them may do better than `known`. Any picks are sound, and good ones make the bounds tighter.
pub fn Window.bounds(
  edit self,
  asked: Job,
  survey: Survey,
  rough: Region,
  known: Swr,
  picks: Picks,
) -> Bounds? {
  within = try Region { ..rough, starts: @starts }.trimmed(@passages)
  shortest = within.shortest()
  if not shortest.fits(asked.cables, asked.goal.tolerance) { return none }

  for pick in picks.swr { @prepare(survey, pick.probe) }
  for probe in picks.heat { @prepare(survey, probe) }
  least = max(known, within.resonant_swr(@passages, asked.goal))
  outlook = try within.outlook(@probes, picks, least, asked.goal)
  reach = Stretch { first: @starts.first, last: @last_end, hertz: @hertz, worst: outlook.swr }
  Bounds { within, best_case: Match { design: shortest, stretch: reach }, place: outlook.place }
}
