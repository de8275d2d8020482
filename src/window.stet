// What all the regions with the same starts and width share.

import ./region { Probe, Probes }
import ./survey { Passage, Starts, Survey }

// All of these stretches include the marks from `starts.last` to `first_end`, if there are any.
pub data Window {
  starts: Starts,
  first_end: Size,
  last_end: Size,
  passages: List<Passage>,
  probes: Probes,  // every share, and the marks that have been asked for
}

// It's none if no stretch from these starts can be so wide. `shares` has how far into the stretch
// each moving probe is.
pub fn Window.new(survey: Survey, rough: Starts, hertz: Int, shares: [F64]) -> Window? {
  starts = try survey.trimmed(rough, hertz)
  var probes = Probes()
  for at, share in shares {
    offset = (share * F64(hertz)).round().to_int() else panic("it's within the stretch")
    probes[:share(at)] = survey.calm_waves(starts, offset, hertz)
  }

  Window {
    starts,
    first_end: survey.mark_past(starts.first, hertz),
    last_end: survey.mark_past(starts.last, hertz),
    passages: survey.passages(starts, hertz),
    probes,
  }
}

// Makes sure that it has this probe.
pub fn Window.prepare(edit self, survey: Survey, probe: Probe) {
  :mark(mark) = probe else return
  if @probes.has(probe) { return }
  if not (@starts.last <= mark <= @first_end) { panic("only a mark in every stretch is picked") }
  @probes[probe] = survey.waves_at(@starts, mark)
}
