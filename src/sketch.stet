// How one place in a region does at mark after mark. That's far quicker than a spot for each.
//
// These figures are rough, and nothing is ruled out by them. They only say where to look next.

import ./affine { Affine, Inputs }
import ./arc { Arc }
import ./complex { Complex, one }
import ./job { Goal }
import ./region { Region }
import ./spot
import ./survey { Survey, Trace }

// One of the two pieces.
data Stroke {
  traced: read Trace,
  is_line: Bool,
  length: F64,
  lag: F64,    // what's added to the cable's own and the antenna's, to put it at this place
  scale: F64,  // its cable's admittance, as a multiple of the radio's
}

fn Stroke.new(arc: Arc, survey: Survey, start: Size, place: Inputs, goal: Goal) -> Stroke {
  traced = survey.traces[arc.span.cable]
  (is_line, length) = (arc.span.role == :line, arc.lengths().at(place))
  var lag = Affine.across(arc.lags, arc.lag_axis()).at(place)
  lag -= (traced.samples[start].per_mm.imaginary + traced.to_anchor) * length
  if is_line { lag -= traced.drifts[start] }
  Stroke { traced, is_line, length, lag, scale: goal.radio_ohms / traced.ohms }
}

// With an exact cut.
inline fn Stroke.reflection(self, mark: Size) -> Complex {
  sample = @traced.samples[mark]
  var echo = sample.per_mm * @length
  echo.imaginary += @lag
  if @is_line { echo += sample.antenna }
  (echo * -1.0).exp()
}

// Its admittances for the radio, with the longest cut and the shortest.
inline fn Stroke.extremes(self, reflection: Complex, mark: Size) -> [Complex; 2] {
  longer = if @length == 0.0 { one } else { @traced.samples[mark].longest_cut }
  shorter = longer.conjugate() / longer.magnitude_squared()
  [(reflection * longer).flipped() * @scale, (reflection * shorter).flipped() * @scale]
}

// Its stretch runs from the mark `first` to the mark `last`.
pub data Sketch { first: Size, last: Size, line: Stroke, stub: Stroke, goal: Goal }

pub fn Sketch.new(within: Region, survey: Survey, hertz: Int, place: Inputs, goal: Goal) -> Sketch {
  range = survey.hertz_between(within.starts.first, within.starts.last)
  offset = (F64(range) * (place.start + 1.0) / 2.0).to_int_clamped(0, range)
  first = survey.mark_past(within.starts.first, offset)
  Sketch {
    first,
    last: survey.mark_past(first, hertz),
    line: Stroke(within.line, survey, first, place, goal),
    stub: Stroke(within.stub, survey, first, place, goal),
    goal,
  }
}

// The squared reflection at the radio with the worst of the extreme cuts, and the efficiency with
// exact ones.
inline fn Sketch.at(self, mark: Size) -> (F64, F64) {
  (from_line, stub) = (@line.reflection(mark), @stub.reflection(mark))
  stubs = @stub.extremes(stub, mark)
  var squared = 0.0
  for a in @line.extremes(from_line, mark) {
    for b in stubs {
      squared = max(squared, (one - a - b).magnitude_squared() / (one + a + b).magnitude_squared())
    }
  }

  // Powers are for a wave of size 1 going into the line.
  sample = @line.traced.samples[mark]
  delivered = sample.absorbed * (-sample.per_mm.real * @line.length).exp() * @line.scale
  conductance = from_line.flipped().real * @line.scale + stub.flipped().real * @stub.scale
  (squared, delivered / (conductance * (one + from_line).magnitude_squared()))
}

// A mark, and what the place seems to offer there. That's over the target if it seems too hot.
pub data Snag { mark: Size, swr: F64 }

fn Sketch.worst(self, count: Size, mark_at: fn(Size) -> Size) -> Snag? {
  if count == 0 { return none }

  var highest = (0.0, mark_at(0)), hottest = (1.0, mark_at(0))
  for at in 0..count {
    mark = mark_at(at)
    (squared, efficiency) = @at(mark)
    if squared > highest.0 { highest = (squared, mark) }
    if efficiency < hottest.0 { hottest = (efficiency, mark) }
  }

  swr = spot.rough_swr(highest.0)
  heat = spot.heat_as_swr(hottest.0, @goal)
  if heat > swr { Snag { mark: hottest.1, swr: heat } } else { Snag { mark: highest.1, swr } }
}

// It's none if there are no marks.
pub fn Sketch.worst_of(self, marks: [Size]) -> Snag? { @worst(marks.size, at => marks[at]) }

pub fn Sketch.worst_in_stretch(self) -> Snag {
  @worst(@last - @first + 1, at => @first + at) else panic("a stretch has a mark")
}
