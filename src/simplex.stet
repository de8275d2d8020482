// Weighs several demands on a region together, by the dual simplex method.
//
// Each demand alone may be met somewhere in a region, though no place meets them all. A weighted
// sum of them shows that. The method only proposes the weights, and the bound is read from the sum,
// so rounding or stopping early can make it weak, but never wrong.

import ./affine { Axis, Inputs }

// A place in the region, and how far the demands are eased there.
pub data Point { place: Inputs = Inputs {}, easing: F64 = 0.0 }

Point is vector

// It's met where `excess + slopes . place <= relief * easing`. The relief isn't negative.
pub data Demand { excess: F64 = 0.0, slopes: Inputs = Inputs {}, relief: F64 = 0.0 }

pub Demand is vector

fn Demand.change_along(self, edge: Point) -> F64 { @slopes.dot(edge.place) - @relief * edge.easing }

// A shortfall that's smaller than this isn't worth another step.
const negligible = 1e-7

pub fn Demand.is_missed_at(self, point: Point) -> Bool {
  @excess + @change_along(point) > negligible
}

// No place meets the demand with less easing than this.
fn Demand.least_easing(self) -> F64 {
  least = @excess - @slopes.reach()
  if least > 0.0 { least / max(@relief, F64.smallest_normal()) } else { 0.0 }
}

// The side of the region that lies in this direction.
fn wall(direction: Inputs) -> Demand { Demand { excess: -1.0, slopes: direction } }

fn wall_passed(point: Point) -> Demand? {
  var passed: Demand? = none, farthest = 1.0 + negligible
  for axis in Axis.all {
    along = axis.unit.dot(point.place)
    if along.abs() > farthest {
      (passed, farthest) = (wall(axis.unit * along.sign()), along.abs())
    }
  }

  passed
}

// A demand that's only just met at a corner, and the way to go that leaves it but not the others.
data Side { demand: Demand, edge: Point }

const side_count = 6

// The point with the least easing that meets the demands on its sides. `tilt` gives each place a
// tiny cost too, or the method could go round in circles among those that need no easing.
type Corner { point: Point, sides: [Side; side_count], tilt: Inputs = Inputs {} }

fn Corner.best_for(demand: Demand) -> Corner {
  floor = Side { demand: Demand { relief: 1.0 }, edge: Point { easing: 1.0 } }
  var made = Corner { point: Point {}, sides: [floor; side_count] }
  for at, axis in Axis.all {
    uphill = axis.unit * 1.0.copysign(axis.unit.dot(demand.slopes))
    made.sides[at] = Side { demand: wall(uphill * -1.0), edge: Point { place: uphill } }
    made.point.place -= uphill
    made.tilt += uphill * (1e-9 * F64(at + 2).sqrt())
  }

  made
}

// Adds up the sides' demands. Whatever meets them all also meets the sum.
fn Corner.weighted(self, weight_of: fn(Side) -> F64) -> Demand {
  var total = Demand {}
  for side in @sides { total += side.demand * max(weight_of(side), 0.0) }
  total
}

// Goes along the cheapest edge until the demand is met. It returns false if no edge leads there.
fn Corner.meet(edit self, demand: Demand) -> Bool {
  var rates = [0.0; side_count], chosen: Size? = none, least_price = F64.infinity()
  for at, side in @sides {
    rates[at] = demand.change_along(side.edge)
    price = (side.edge.easing + @tilt.dot(side.edge.place)) / -rates[at]
    if rates[at] < -1e-12 and price < least_price { (chosen, least_price) = (at, price) }
  }

  left = chosen else return false
  edge = @sides[left].edge / -rates[left]
  @point += edge * (demand.excess + demand.change_along(@point))
  for at, edit side in @sides { side.edge += edge * rates[at] }
  @sides[left] = Side { demand, edge }
  true
}

const max_steps = 40

// Returns an easing that every place needs, with the place that seems to need the least. It stops
// once that's over `enough`. `hardest_at` gives the demand that's furthest from being met at a
// point.
pub fn ease(enough: F64, hardest_at: fn(Point) -> Demand) -> Point {
  first = hardest_at(Point {})
  if not first.is_missed_at(Point {}) { return Point {} }

  var corner = Corner.best_for(first)
  for _ in 0..max_steps {
    demand = wall_passed(corner.point) else hardest_at(corner.point)
    if not demand.is_missed_at(corner.point) or corner.point.easing > enough { break }
    if not corner.meet(demand) {
      clash = demand + corner.weighted(side => demand.change_along(side.edge))
      return Point { ..corner.point, easing: clash.least_easing() }
    }
  }

  Point { ..corner.point, easing: corner.weighted(side => side.edge.easing).least_easing() }
}
