// What each cable does to a wave along a stretch, for a whole range of places where that may start.
//
// A mark is a frequency at which a stretch may start or end. A reflection's lag is minus its angle,
// so it grows with the cable's length.
//
// With several bands, the only stretch is all of them. There are no marks between them, so
// nothing is demanded of a design there.

import math { tau }
import ./affine { Affine }
import ./antenna { Reading }
import ./bound { Disc }
import ./cable { Cable }
import ./calm { Calm }
import ./complex { Complex, one }
import ./echo { Echo }
import ./interval { Interval }
import ./job { Job }

// The most lag from one telling error to the next.
const error_step = 0.15

// The miscuts that the bounds choose from, in rising millimeters. Any few would be sound, but a
// bound that's far above what a design achieves has it judged for nothing.
fn telling_errors(asked: Job, coax: Cable) -> List<F64> {
  slack = F64(asked.goal.tolerance)
  lag_per_mm = 2.0 * coax.propagation(asked.highest()).imaginary
  steps = (2.0 * slack * lag_per_mm / error_step).ceil().to_int() else panic("it's under a million")
  errors = List.filled_by(steps, step => (2.0 * slack * F64(step) / F64(steps) - slack).round_to(3))

  // After a whole turn only the loss differs, and that's least and most at the extremes.
  errors.filter(error => (slack - error.abs()) * lag_per_mm <= tau) + [slack]
}

// The first mark at or above a frequency.
pub fn mark_from(marks: [Reading], hertz: Int) -> Size {
  marks.partition_point(mark => mark.frequency < hertz)
}

// One cable at one mark. The first two are nepers plus j times a lag.
pub data Sample {
  per_mm: Complex,       // along a millimeter and back
  antenna: Complex,      // of its reflection, with no jump of a whole turn from the mark before
  least_size: F64,       // of that reflection since then, or 0 if its lag may have skipped
  absorbed: F64,         // the share of a wave's power that the antenna takes
  longest_cut: Complex,  // what that multiplies a reflection by
}

// A reflection that's any smaller is lost in rounding.
const least_reflection = 1e-16

fn samples_of(asked: Job, coax: Cable, marks: [Reading]) -> List<Sample> {
  var samples = List<Sample>(), lag = 0.0
  for at, mark in marks {
    (back, forward) = (mark.impedance - one * coax.ohms, mark.impedance + one * coax.ohms)
    size = max(back.magnitude() / forward.magnitude(), least_reflection)
    wrapped = forward.angle() - back.angle()
    lag = wrapped + ((lag - wrapped) / tau).round() * tau

    starts_band = at == 0 or asked.is_between_bands(marks[at - 1].frequency, mark.frequency)
    before = if starts_band { mark } else { marks[at - 1] }
    step = (mark.impedance - before.impedance).magnitude()
    least_size = max(back.magnitude() - step, 0.0) / (forward.magnitude() + step)
    per_mm = coax.propagation(mark.frequency) * 2.0
    samples.push(Sample {
      per_mm,
      antenna: Complex { real: -size.ln(), imaginary: lag },

      // Nothing is promised between one hertz and the next.
      least_size: if mark.frequency == before.frequency + 1 { 0.0 } else { least_size },
      absorbed: 4.0 * mark.impedance.real * coax.ohms / forward.magnitude_squared(),
      longest_cut: (per_mm * -F64(asked.goal.tolerance)).exp(),
    })
  }

  samples
}

// For each start, how far the antenna's lag across the stretch has moved since the first start. Any
// figures would be sound. These go by its larger reflections, since a small one's lag is erratic,
// and go straight for many marks at a time, since any noise in them would blur every probe.
fn drifts_of(samples: [Sample], marks: [Reading], anchor: Int) -> List<F64> {
  (step, top) = (max(anchor / 4, 1), marks.size - 1)
  var drifts: List<F64> = [0.0]
  while drifts.size < marks.size {
    (hertz, drift) = (marks[drifts.size - 1].frequency, drifts[drifts.size - 1])
    var weighted = 0.0, total = 0.0
    for offset in [0, anchor, 2 * anchor] {
      to = min(mark_from(marks, hertz + offset + step), top)
      from = min(mark_from(marks, marks[to].frequency - step), to - 1)
      (low, high) = (samples[from].antenna, samples[to].antenna)
      weight = (-2.0 * (low.real + high.real)).exp()
      weighted += weight * (high - low).imaginary / F64(marks[to].frequency - marks[from].frequency)
      total += weight
    }

    for at in drifts.size..=min(mark_from(marks, hertz + step), top) {
      drifts.push(drift + weighted / total * F64(marks[at].frequency - hertz))
    }
  }

  drifts
}

const block = 64

fn least_size_in(samples: [Sample]) -> F64 {
  Interval.over(samples.size, at => samples[at].least_size).low
}

// One cable at every mark.
pub data Trace {
  ohms: F64,
  errors: List<F64>,
  samples: List<Sample>,
  drifts: List<F64>,
  least_sizes: List<F64>,  // for each block of samples
  to_anchor: F64,          // the lag that a millimeter gains from the start to the anchor
}

fn Trace.new(asked: Job, coax: Cable, marks: [Reading], anchor: Int) -> Trace {
  (samples, top) = (samples_of(asked, coax, marks), asked.highest())
  Trace {
    ohms: coax.ohms,
    errors: telling_errors(asked, coax),
    drifts: drifts_of(samples, marks, anchor),
    least_sizes: samples.chunks(block).map(part => least_size_in(part)),
    samples,
    to_anchor: 2.0 * coax.propagation(top).imaginary * F64(anchor) / F64(top),
  }
}

// The least of the samples' from `first` to `last`, going a block at a time where it can.
fn Trace.least_size(self, first: Size, last: Size) -> F64 {
  var least = F64.infinity(), at = first
  while at <= last {
    is_whole = at % block == 0 and at + block <= last
    least = min(least, if is_whole { @least_sizes[at / block] } else { @samples[at].least_size })
    at += if is_whole { block } else { 1 }
  }

  least
}

// The widest that a stretch from each mark can be, or -1. None includes a mark with no resistance,
// where all of the power is lost.
fn rooms_of(marks: [Reading]) -> List<Int> {
  var rooms = List.filled(marks.size, -1)
  for at, mark in reverse marks {
    if mark.impedance.real == 0.0 { continue }
    is_last = at + 1 == marks.size or rooms[at + 1] < 0
    rooms[at] = if is_last { 0 } else { rooms[at + 1] + marks[at + 1].frequency - mark.frequency }
  }

  rooms
}

pub type Survey {
  pub readonly marks: List<Reading>,
  pub readonly bands: List<(Int, Int)>,  // how many hertz each one's edges are above the lowest
  pub readonly traces: List<Trace>,
  rooms: List<Int>,
  calm: Calm,
}

// The marks are in rising order. Pieces are grouped by their lag at the anchor, which is so many
// hertz into the stretch. They drift apart on both sides of it, so the middle is best.
pub fn Survey.new(asked: Job, take marks: List<Reading>, anchor: Int) -> Survey {
  traces = asked.cables.map(coax => Trace(asked, coax, marks, anchor))
  bands = asked.bands.map(band => (band.lowest() - asked.lowest(), band.highest() - asked.lowest()))
  quiet = Calm(asked, marks, anchor)
  Survey { rooms: rooms_of(marks), calm: quiet, marks, bands, traces }
}

pub fn Survey.hertz_between(self, low: Size, high: Size) -> Int {
  @marks[high].frequency - @marks[low].frequency
}

// The first mark that's at least this far above the start.
pub fn Survey.mark_past(self, start: Size, hertz: Int) -> Size {
  mark_from(@marks, @marks[start].frequency + hertz)
}

// The marks from `first` to `last`, at any of which a stretch may start.
pub data Starts { first: Size, last: Size }

pub fn Starts.is_single(self) -> Bool { @first == @last }

pub fn Starts.halves(self) -> [Starts; 2] {
  middle = (@first + @last) / 2
  [Starts { ..self, last: middle }, Starts { ..self, first: middle + 1 }]
}

// Leaves out the starts at either end from which no stretch can be so wide.
pub fn Survey.trimmed(self, starts: Starts, hertz: Int) -> Starts? {
  rooms = @rooms[starts.first..starts.last + 1]
  Starts {
    first: starts.first + try rooms.find_where(room => room >= hertz),
    last: starts.first + try rooms.find_last_where(room => room >= hertz),
  }
}

// One cable, at some distance into the stretch. Its lags are what's added to an arc's own.
pub data Wave {
  ohms: F64,
  antenna: Echo,
  absorbed: Affine,  // the share of a wave's power that the antenna takes
  per_mm: Echo,
  miscuts: List<Disc>,  // what each telling error multiplies a reflection by
  miscut_blur: F64,     // how far any of their echoes can be from that of the disc's center
}

// `places` has each start's input, and `reached` the mark that it reaches, beginning with `first`.
fn Trace.wave(self, first: Size, places: [F64], reached: [Size]) -> Wave {
  (from, to) = (@samples[first..], reached.map(mark => @samples[mark]))
  nepers = Affine.fitted(places, at => to[at].per_mm.real)
  lag = Affine.fitted(places, at => to[at].per_mm.imaginary)
  gained = Affine.fitted(places, at => to[at].per_mm.imaginary - from[at].per_mm.imaginary)
  miscut_blur = (nepers.reach() + lag.reach()) * @errors[0].abs()
  Wave {
    ohms: @ohms,
    antenna: Echo {
      nepers: Affine.fitted(places, at => to[at].antenna.real),
      lag: Affine.fitted(places, at => to[at].antenna.imaginary - @drifts[first + at]),
    },
    absorbed: Affine.fitted(places, at => to[at].absorbed),
    per_mm: Echo { nepers, lag: gained.shifted(-@to_anchor) },
    miscuts: @errors.map(error => {
      center = (Complex { real: nepers.center, imaginary: lag.center } * -error).exp()
      Disc { center, radius: center.magnitude() * miscut_blur.expm1() }
    }),
    miscut_blur,
  }
}

// A wave for each cable, at the mark that each start reaches.
fn Survey.waves_by(self, starts: Starts, mark_for: fn(Size) -> Size) -> List<Wave> {
  (first, count) = (starts.first, starts.last - starts.first + 1)
  width = F64(max(@hertz_between(first, starts.last), 1))
  places = List.filled_by(count, at => 2.0 * F64(@hertz_between(first, first + at)) / width - 1.0)
  reached: List<Size> = List.filled_by(count, at => mark_for(first + at))
  @traces.map(each_trace => each_trace.wave(first, places, reached))
}

// A wave for each cable, at the first mark that's at least `hertz` into the stretch.
pub fn Survey.waves(self, starts: Starts, hertz: Int) -> List<Wave> {
  @waves_by(starts, start => @mark_past(start, hertz))
}

// A calm mark near the one that's `offset` into a stretch that's `hertz` wide, and inside it.
fn Survey.calm_mark(self, start: Size, offset: Int, hertz: Int) -> Size {
  mark = @mark_past(start, offset)
  if 2 * offset >= hertz { return max(@calm.at_or_below[mark], start) }
  above = @calm.at_or_above[mark]
  if @hertz_between(start, above) <= hertz { above } else { mark }
}

// A wave for each cable, about `offset` into a stretch that's `hertz` wide.
pub fn Survey.calm_waves(self, starts: Starts, offset: Int, hertz: Int) -> List<Wave> {
  if starts.is_single() { return @waves(starts, offset) }  // There's nothing to blur.
  @waves_by(starts, start => @calm_mark(start, offset, hertz))
}

// A wave for each cable, at the same mark wherever the stretch starts.
pub fn Survey.waves_at(self, starts: Starts, mark: Size) -> List<Wave> {
  @waves_by(starts, _ => mark)
}

// One cable, along the part of the stretch that's in one band.
pub data Leg {
  least_size: F64,  // of the antenna's reflection, or 0 if its lag may have skipped
  start: Wave,
  end: Wave,
}

// A leg for each cable, between these two distances into the stretch.
fn Survey.legs(self, starts: Starts, from: Int, to: Int) -> List<Leg> {
  (beginnings, ends) = (@waves(starts, from), @waves(starts, to))
  (first, last) = (@mark_past(starts.first, from), @mark_past(starts.last, to))
  List.filled_by(ends.size, cable => {
    Leg {
      least_size: @traces[cable].least_size(first, last),
      start: beginnings[cable],
      end: ends[cable],
    }
  })
}

// One cable, from one end of the stretch to the other.
pub data Passage {
  drift: Interval,       // what the antenna adds to a line's lag
  lag_per_mm: Interval,  // at the anchor
  legs: List<Leg>,
}

// A passage for each cable, through a stretch that's `hertz` wide.
pub fn Survey.passages(self, starts: Starts, hertz: Int) -> List<Passage> {
  require @bands.size == 1 or starts.last == 0

  count = starts.last - starts.first + 1
  var passages = @traces.map(traced => Passage {
    drift: Interval.over(count, at => traced.drifts[starts.first + at]),
    lag_per_mm: Interval.over(
      count,
      at => traced.samples[starts.first + at].per_mm.imaginary + traced.to_anchor,
    ),
    legs: [],
  })

  for (from, to) in @bands {
    if from > hertz { break }
    for cable, leg in take @legs(starts, from, min(to, hertz)) { passages[cable].legs.push(leg) }
  }

  passages
}
