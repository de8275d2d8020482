// What each cable does to a wave along a stretch, for a whole range of places where that may start.
//
// A mark is a frequency at which a stretch may start or end. A reflection's lag is minus its angle,
// so it grows with the cable's length.

import math { pi, tau }
import ./antenna { Reading }
import ./bound { Disc, Sector }
import ./cable { Cable }
import ./complex { one }
import ./interval { Interval }
import ./job { Job }

// The miscuts that a promise allows for. Any few would be sound, but a promise that's far above
// what a design achieves has it judged for nothing. The two extremes are nearly always the worst,
// unless the tolerance is so wide that a resonance fits between them.
fn telling_errors(asked: Job, coax: Cable) -> List<Int> {
  slack = asked.goal.tolerance
  radians_per_mm = coax.propagation(asked.antenna.highest()).imaginary
  step = (pi / 6.0 / radians_per_mm).to_int_clamped(low: 1)
  var errors: List<Int> = [slack]
  for count in 0..6 {  // Admittances repeat after half a wave.
    if count * step < 2 * slack { errors.push(count * step - slack) }
  }

  errors
}

// One cable at one mark.
data Sample {
  nepers: F64,      // lost along a millimeter and back
  radians: F64,     // turned on the same trip
  size: F64,        // of the antenna's reflection
  lag: F64,         // of the same, with no jump of a whole turn from the mark before
  least_size: F64,  // on the way from that mark, or 0 if `lag` may have missed a turn
}

fn samples_of(coax: Cable, marks: [Reading]) -> List<Sample> {
  var samples = List<Sample>(), lag = 0.0
  for at, mark in marks {
    round_trip = coax.propagation(mark.frequency) * 2.0
    (back, forward) = (mark.impedance - one * coax.ohms, mark.impedance + one * coax.ohms)
    wrapped = forward.angle() - back.angle()
    lag = wrapped + ((lag - wrapped) / tau).round() * tau
    step = (mark.impedance - marks[max(at - 1, 0)].impedance).magnitude()
    samples.push(Sample {
      nepers: round_trip.real,
      radians: round_trip.imaginary,
      size: back.magnitude() / forward.magnitude(),
      lag,
      least_size: max(back.magnitude() - step, 0.0) / (forward.magnitude() + step),
    })
  }

  samples
}

// One cable at every mark.
data Trace { ohms: F64, errors: List<Int>, samples: List<Sample> }

pub type Sweep { pub readonly marks: List<Reading>, traces: List<Trace> }

// The marks are in rising order.
pub fn Sweep.new(asked: Job, take marks: List<Reading>) -> Sweep {
  traces = asked.cables.map(coax => {
    Trace { ohms: coax.ohms, errors: telling_errors(asked, coax), samples: samples_of(coax, marks) }
  })

  Sweep { marks, traces }
}

pub fn Sweep.hertz_between(self, low: Size, high: Size) -> Int {
  @marks[high].frequency - @marks[low].frequency
}

// The first mark that's at least this far above the start.
pub fn Sweep.mark_past(self, start: Size, hertz: Int) -> Size {
  @marks.partition_point(mark => mark.frequency < @marks[start].frequency + hertz)
}

// The last mark at which so wide a stretch can start, or -1.
pub fn Sweep.last_start(self, hertz: Int) -> Int {
  top = @marks[@marks.size - 1].frequency
  @marks.partition_point(mark => mark.frequency + hertz <= top) - 1
}

// The marks from `first` to `last`, at any of which a stretch may start.
pub data Starts { first: Size, last: Size }

pub fn Starts.only(mark: Size) -> Starts { Starts { first: mark, last: mark } }

pub fn Starts.is_single(self) -> Bool { @first == @last }

pub fn Starts.up_to(self, limit: Int) -> Starts? {
  if @first <= limit { Starts { ..self, last: min(@last, limit) } } else { none }
}

pub fn Starts.halves(self) -> [Starts; 2] {
  middle = (@first + @last) / 2
  [Starts { ..self, last: middle }, Starts { ..self, first: middle + 1 }]
}

// A line's lag at the tee is the antenna's, plus so much for each millimeter.
pub data Lags { antenna: Interval, per_mm: Interval }

// One cable, at some distance into the stretch.
pub data Wave {
  ohms: F64,
  nepers: Interval,        // lost along a millimeter and back
  antenna_size: Interval,  // of its reflection
  gained: Lags,            // since the stretch's start
  miscuts: List<Disc>,     // what each telling error multiplies a reflection by
}

// `reached` has the mark that's reached from each start, beginning with `first`.
fn Trace.wave(self, first: Size, reached: [Size]) -> Wave {
  count = reached.size
  nepers = Interval.over(count, at => @samples[reached[at]].nepers)
  radians = Interval.over(count, at => @samples[reached[at]].radians)
  gained = Lags {
    antenna: Interval.over(count, at => @samples[reached[at]].lag - @samples[first + at].lag),
    per_mm: Interval.over(count, at => @samples[reached[at]].radians - @samples[first + at].radians),
  }

  miscuts = @errors.map(error => {
    (a, b) = ((-nepers.low * F64(error)).exp(), (-nepers.high * F64(error)).exp())
    half_angle = radians.width() / 2.0 * F64(error.abs())
    Sector { inner: min(a, b), outer: max(a, b), angle: -radians.middle() * F64(error), half_angle }
      .disc()
  })

  antenna_size = Interval.over(count, at => @samples[reached[at]].size)
  Wave { ohms: @ohms, nepers, antenna_size, gained, miscuts }
}

// A wave for each cable, at the first mark that's at least `hertz` into the stretch.
pub fn Sweep.waves(self, starts: Starts, hertz: Int) -> List<Wave> {
  reached: List<Size> =
    List.filled_by(starts.last - starts.first + 1, at => @mark_past(starts.first + at, hertz))
  @traces.map(each_trace => each_trace.wave(starts.first, reached))
}

// One cable, from one end of the stretch to the other.
pub data Passage {
  start: Lags,
  start_size: Interval,  // of the antenna's reflection
  least_size: F64,       // of the same, anywhere on the way, or 0 if its lag may have missed a turn
  end: Wave,
}

// A passage for each cable, through a stretch that's `hertz` wide.
pub fn Sweep.passages(self, starts: Starts, hertz: Int) -> List<Passage> {
  ends = @waves(starts, hertz)
  count = starts.last - starts.first + 1
  List.filled_by(ends.size, cable => {
    passed = @traces[cable].samples[starts.first..@mark_past(starts.last, hertz) + 1]
    Passage {
      start: Lags {
        antenna: Interval.over(count, at => passed[at].lag),
        per_mm: Interval.over(count, at => passed[at].radians),
      },
      start_size: Interval.over(count, at => passed[at].size),
      least_size: Interval.over(passed.size, at => passed[at].least_size).low,
      end: ends[cable],
    }
  })
}
