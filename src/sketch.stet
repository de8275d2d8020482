// How one place in a region does at mark after mark. That's far quicker than a spot for each.
//
// These figures are rough, and nothing is ruled out by them. They only say where to look next.

import ./affine { Inputs }
import ./arc { Arc }
import ./branch { Branch, Power, Response }
import ./complex { Complex, one }
import ./goal { Goal }
import ./region { Region }
import ./survey { Sample, Survey }

// An arc's lag is the one at the anchor, but the samples count theirs from nothing.
fn branch_from(start: Size, arc: Arc, survey: Survey, place: Inputs, goal: Goal) -> Branch {
  traced = survey.traces[arc.span.cable]
  var piece = Branch(arc, place, traced.ohms, goal)
  piece.lag -= (traced.samples[start].per_mm.imaginary + traced.to_anchor) * piece.length
  if piece.is_line { piece.lag -= traced.drifts[start] }
  piece
}

// A piece's admittances for the radio, with the longest cut and the shortest.
inline fn extremes(piece: Branch, exact: Response, sample: Sample) -> [Complex; 2] {
  longer = if piece.length == 0.0 { one } else { sample.longest_cut }
  [exact.admittance(longer), exact.admittance(longer.conjugate() / longer.magnitude_squared())]
}

// Its stretch runs from the mark `first` to the mark `last`.
pub data Sketch {
  first: Size,
  last: Size,
  line: Branch,
  stub: Branch,
  line_samples: [Sample],
  stub_samples: [Sample],
  goal: Goal,
}

pub fn Sketch.new(within: Region, survey: Survey, hertz: Int, place: Inputs, goal: Goal) -> Sketch {
  range = survey.hertz_between(within.starts.first, within.starts.last)
  offset = (F64(range) * (place.start + 1.0) / 2.0).to_int_clamped(0, range)
  first = survey.mark_past(within.starts.first, offset)
  Sketch {
    first,
    last: survey.mark_past(first, hertz),
    line: branch_from(first, within.line, survey, place, goal),
    stub: branch_from(first, within.stub, survey, place, goal),
    line_samples: survey.traces[within.line.span.cable].samples,
    stub_samples: survey.traces[within.stub.span.cable].samples,
    goal,
  }
}

// The squared reflection at the radio with the worst of the extreme cuts, and the efficiency with
// exact ones.
inline fn Sketch.at(self, mark: Size) -> (F64, F64) {
  (in_line, in_stub) = (@line_samples[mark], @stub_samples[mark])
  from_line = @line.response(in_line.per_mm, in_line.antenna)
  stub = @stub.response(in_stub.per_mm, in_stub.antenna)
  stubs = extremes(@stub, stub, in_stub)
  var squared = 0.0
  for a in extremes(@line, from_line, in_line) {
    for b in stubs {
      squared = max(squared, (one - a - b).magnitude_squared() / (one + a + b).magnitude_squared())
    }
  }

  (squared, Power(from_line, stub).efficiency)
}

// A mark, and what the place seems to offer there. That's over the target if it seems too hot.
pub data Snag { mark: Size, swr: F64 }

fn Sketch.worst(self, count: Size, mark_at: fn(Size) -> Size) -> Snag? {
  if count == 0 { return none }

  var highest = (0.0, mark_at(0)), hottest = (1.0, mark_at(0))
  for at in 0..count {
    mark = mark_at(at)
    (squared, efficiency) = @at(mark)
    if squared > highest.0 { highest = (squared, mark) }
    if efficiency < hottest.0 { hottest = (efficiency, mark) }
  }

  swr = branch.rough_swr(highest.0)
  heat = branch.heat_as_swr(hottest.0, @goal)
  if heat > swr { Snag { mark: hottest.1, swr: heat } } else { Snag { mark: highest.1, swr } }
}

// It's none if there are no marks.
pub fn Sketch.worst_of(self, marks: [Size]) -> Snag? { @worst(marks.size, at => marks[at]) }

pub fn Sketch.worst_in_stretch(self) -> Snag {
  @worst(@last - @first + 1, at => @first + at) else panic("a stretch has a mark")
}
