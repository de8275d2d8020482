pub type Tenths = Int where -10 <= it <= 10

// A place in a region.
pub fn place_of(tenths: [Tenths; 5]) -> Inputs {
  var place = Inputs {}
  for at, axis in Axis.all { place += axis.unit * (F64(tenths[at]) / 10.0) }
  place
}

pub fn holds(number: Affine, place: Inputs, value: F64) -> Bool {
  (value - number.at(place)).abs() <= number.error + 1e-12
    and number.least() - 1e-12 <= value <= number.most() + 1e-12
}

// A number, and how much of its error it really has.
type Drawn { center: Tenths, slopes: [Tenths; 5], error: Tenths, strayed: Tenths }

fn Drawn.number(self) -> Affine {
  Affine {
    center: F64(@center) / 3.0,
    slopes: place_of(@slopes) * 0.4,
    error: F64(@error.abs()) / 50.0,
  }
}

fn Drawn.value(self, place: Inputs) -> F64 {
  @number().at(place) + @number().error * F64(@strayed) / 10.0
}

test "sums and products hold the true ones, at every place" (
  a: Drawn,
  b: Drawn,
  tenths: [Tenths; 5],
) {
  place = place_of(tenths)
  (x, y) = (a.value(place), b.value(place))
  expect holds(a.number().added_to(b.number()), place, x + y)
  expect holds(a.number().multiplied_by(b.number()), place, x * y)
  expect holds(a.number().scaled(-2.5).shifted(1.0), place, 1.0 - 2.5 * x)
}

test "a range runs from one end to the other along its axis" (axis: Axis) {
  number = Affine.across(Interval { low: 2.0, high: 5.0 }, axis)
  expect (number.at(axis.unit * -1.0), number.at(axis.unit), number.error) == (2.0, 5.0, 0.0)
}

test "a fit holds the value at each start, and is exact for a straight line" (values: [i8; 4]) {
  places = [-1.0, -0.5, 0.75, 1.0]
  fit = Affine.fitted(places, at => F64(values[at]))
  for at, start in places { expect holds(fit, Inputs { start }, F64(values[at])) }
  expect Affine.fitted(places, at => 3.0 + 2.0 * places[at])
    == Affine { center: 3.0, slopes: Inputs { start: 2.0 } }
}

test "exp and cos hold the true ones, at every place" (drawn: Drawn, tenths: [Tenths; 5]) {
  place = place_of(tenths)
  expect holds(drawn.number().exp(), place, drawn.value(place).exp())
  expect holds(drawn.number().cos(), place, drawn.value(place).cos())
}
