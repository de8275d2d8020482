// Looks for the widest stretch that can be matched in one band, when no design covers all of it.
//
// A stretch can be narrower than a step between the bench's points, so its ends are chosen from far
// finer marks. The narrower it is, the finer they have to be. So the search starts with the finest,
// and starts again with coarser ones each time that its best stretch has doubled.

import ./antenna { Reading }
import ./bench { Bench }
import ./crew { Crew }
import ./design { Design, bare_antenna }
import ./measure
import ./pins { Pins }
import ./ranking { Match }
import ./stretch { Stretch }
import ./survey { Survey }

// A stretch loses up to a step at each end, so these keep it within a hundredth of its true width,
// or a 2,000th of the band.
const steps_per_stretch = 200
const max_steps_per_band = 4000

// No stretch is looked for that's narrower than one of so many parts of the band, since a near miss
// could be anywhere. That leaves room for a 500th of the band to lose a step at each end.
const narrowest_part = 700

fn marks_for(on: Bench, least_hertz: Int) -> List<Reading> {
  step = max(least_hertz / steps_per_stretch, on.job.width() / max_steps_per_band)
  var marks = on.points + on.job.bands[0].antenna.filled_in(max(step, 1))
  marks.sort_by(mark => mark.frequency)
  marks.dedup_by(mark => mark.frequency)
  marks
}

// A search with one set of marks.
type Round {
  on: read Bench,
  survey: read Survey,
  least_hertz: Int,
  best: Match? = none,
  pins: Pins = Pins(),
}

fn Round.best_hertz(self) -> Int { @best?.stretch.hertz else 0 }

fn Round.would_win(self, entry: Match) -> Bool {
  so_far = @best else return true
  entry.rank() < so_far.rank()
}

// Finds a design's widest stretch in a window, and keeps it if it's the best so far.
fn Round.measure(edit self, cut: Design, first: Size, last: Size) {
  marks = @survey.marks[first..last + 1]
  run = measure.widest_run(@on, cut, marks) else return
  if run.hertz < @best_hertz() { return }

  worst = measure.worst_swr(@on, cut, marks[run.first..run.last + 1])
  found = Match {
    design: cut,
    stretch: Stretch { first: first + run.first, last: first + run.last, hertz: run.hertz, worst },
  }

  if @would_win(found) { @best = found }
}

// The least width that's worth looking for, with so many percent added.
fn Round.aim(self, percent: Int) -> Int {
  hertz = max(@best_hertz(), max(@on.job.width() / narrowest_part, @least_hertz))
  hertz + hertz * percent / 100
}

// Searches until no design could win by so many percent, until its patience runs out, or until the
// best stretch is `enough` hertz wide.
fn Round.hunt(edit self, enough: Int, percent: Int, patience: Size?) {
  if @best_hertz() >= enough { return }

  var open = Crew(@on, @survey, @aim(percent), @pins)
  while @best_hertz() < enough {
    finds = open.next(best_case => @would_win(best_case), patience)
    if finds.is_empty() { break }
    for found in finds {
      @measure(found.design, found.stretch.first, found.stretch.last)
    }

    open.widen(@aim(percent))
  }

  @pins = open.pins()
}

// In a long sweep, each better design may gain only a row or two, and leave the search among its
// neighbors. So it first spends some time, for each reading, on those that gain far more.
const leap_percent = 10
const regions_per_reading = 6

// Searches until no design could win, or until the best stretch is `enough` hertz wide.
fn Round.run(edit self, enough: Int) {
  @hunt(enough, leap_percent, regions_per_reading * @on.job.bands[0].antenna.readings.size)
  @hunt(enough, 0, none)
}

// A match, and the ends of its stretch.
pub data Proposal { found: Match, low: Reading, high: Reading }

pub fn Proposal.new(found: Match, marks: [Reading]) -> Proposal {
  Proposal { found, low: marks[found.stretch.first], high: marks[found.stretch.last] }
}

// Returns none if no stretch was found. One that's narrower than `least_hertz` isn't looked for.
pub fn widest(on: Bench, least_hertz: Int) -> Proposal? {
  require on.job.bands.size == 1

  band = on.job.width()
  if band == 0 { return none }  // The only stretch is the whole band.

  var parts = 512, best_design = bare_antenna, known = least_hertz
  loop {
    while parts > 2 and max(2 * band / parts, 1) <= known { parts /= 2 }

    // These marks suit a stretch from one part of the band to two.
    part = band / parts
    enough = if parts == 2 { band + 1 } else { max(2 * band / parts, 1) }
    survey = Survey(on.job, marks_for(on, part), anchor: part * 7 / 10)
    var round = Round { on, survey, least_hertz }
    for cut in Set.of([bare_antenna, best_design]) { round.measure(cut, 0, survey.marks.size - 1) }
    round.run(enough)

    best = try round.best
    if best.stretch.hertz < enough { return Proposal(best, survey.marks) }
    (best_design, known) = (best.design, best.stretch.hertz)
  }
}
