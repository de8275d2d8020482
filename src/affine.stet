// Real numbers that change almost in a straight line across a region of the search.

import ./interval { Interval }

// The five things that differ within a region. At any place in it, each is from -1 to 1.
pub data Inputs {
  line_lag: F64 = 0.0,
  line_length: F64 = 0.0,
  stub_lag: F64 = 0.0,
  stub_length: F64 = 0.0,
  start: F64 = 0.0,
}

pub Inputs is vector

pub table Axis | unit: Inputs {
  line_lag     | Inputs { line_lag: 1.0 }
  line_length  | Inputs { line_length: 1.0 }
  stub_lag     | Inputs { stub_lag: 1.0 }
  stub_length  | Inputs { stub_length: 1.0 }
  start        | Inputs { start: 1.0 }
}

pub fn Inputs.dot(self, other: Inputs) -> F64 {
  @line_lag * other.line_lag
    + @line_length * other.line_length
    + @stub_lag * other.stub_lag
    + @stub_length * other.stub_length
    + @start * other.start
}

// The most that these slopes add, at any place.
pub fn Inputs.reach(self) -> F64 {
  @line_lag.abs() + @line_length.abs() + @stub_lag.abs() + @stub_length.abs() + @start.abs()
}

// The number is within `error` of the center plus each input times its slope.
pub data Affine { center: F64 = 0.0, slopes: Inputs = Inputs {}, error: F64 = 0.0 }

// A number that runs through the range along one axis.
pub fn Affine.across(range: Interval, axis: Axis) -> Affine {
  Affine { center: range.middle(), slopes: axis.unit * (range.width() / 2.0) }
}

// A number that has a known value at each start. `places` has their inputs, in rising order.
pub fn Affine.fitted(places: [F64], value_at: fn(Size) -> F64) -> Affine {
  slope = (value_at(places.size - 1) - value_at(0)) / 2.0
  rest = Interval.over(places.size, at => value_at(at) - slope * places[at])
  Affine { center: rest.middle(), slopes: Inputs { start: slope }, error: rest.width() / 2.0 }
}

// The farthest that the number can be from the center.
pub fn Affine.reach(self) -> F64 { @slopes.reach() + @error }

pub fn Affine.least(self) -> F64 { @center - @reach() }

pub fn Affine.most(self) -> F64 { @center + @reach() }

// The number is within `error` of this.
pub fn Affine.at(self, place: Inputs) -> F64 { @center + @slopes.dot(place) }

pub inline fn Affine.added_to(self, other: Affine) -> Affine {
  Affine {
    center: @center + other.center,
    slopes: @slopes + other.slopes,
    error: @error + other.error,
  }
}

pub fn Affine.shifted(self, amount: F64) -> Affine { Affine { ..self, center: @center + amount } }

pub fn Affine.scaled(self, factor: F64) -> Affine { @mapped(@center * factor, factor, 0.0) }

pub inline fn Affine.multiplied_by(self, other: Affine) -> Affine {
  @mapped(@center * other.center, other.center, @reach() * other.reach())
    .added_to(other.mapped(0.0, @center, 0.0))
}

// Applies a function, given its value and its derivative at the center, and the most that it strays
// from that tangent.
inline fn Affine.mapped(self, value: F64, derivative: F64, strays: F64) -> Affine {
  Affine { center: value, slopes: @slopes * derivative, error: @error * derivative.abs() + strays }
}

pub fn Affine.exp(self) -> Affine {
  (value, reach) = (@center.exp(), @reach())

  // It's never below its tangent, so the tangent is raised by half of the gap.
  gap = (@center + reach).exp() - value * (1.0 + reach)
  @mapped(value + gap / 2.0, value, gap.abs() / 2.0)
}

pub fn Affine.cos(self) -> Affine {
  reach = @reach()
  if reach > 1.4 { return Affine { error: 1.0 } }
  value = @center.cos()
  @mapped(value, -@center.sin(), reach * reach * (value.abs() / 2.0 + reach / 6.0))
}
