import ./affine { Tenths, place_of }

fn least_easing(demands: [Demand]) -> Point {
  ease(100.0, point => {
    demands.max_by(demand => demand.excess + demand.change_along(point)) else Demand {}
  })
}

// The easing that this place needs.
fn needed(demands: [Demand], place: Inputs) -> F64 {
  var most = 0.0
  for demand in demands {
    most = max(most, (demand.excess + demand.slopes.dot(place)) / demand.relief)
  }

  most
}

test "no place needs less easing, and the one that's returned needs no more" (
  drawn: [(Tenths, [Tenths; 5]); 8],
  other: [Tenths; 5],
) {
  demands = drawn.map(((excess, slopes)) => {
    Demand { excess: F64(excess) / 10.0, slopes: place_of(slopes), relief: 2.0 }
  })

  found = least_easing(demands)
  expect found.easing <= needed(demands, place_of(other)) + 1e-12
  expect needed(demands, found.place).is_near(found.easing, 1e-6)
  expect Axis.all.all(axis => axis.unit.dot(found.place).abs() <= 1.0 + 1e-6)
}

// Each can be met alone: one needs an input of over 0.5, and the other one of under 0.25.
fn opposed(relief: F64) -> [Demand; 2] {
  [
    Demand { excess: 0.5, slopes: Inputs { stub_lag: -1.0 }, relief },
    Demand { excess: -0.25, slopes: Inputs { stub_lag: 1.0 }, relief },
  ]
}

test "demands that pull opposite ways are eased until they meet" {
  found = least_easing(opposed(1.0))
  expect found.easing.is_near(0.125, 1e-9) and found.place.stub_lag.is_near(0.375, 1e-9)
  expect least_easing([opposed(1.0)[each(0, 1)]]).easing == 0.0
}

test "no easing is enough for demands that clash, and that it doesn't relieve" {
  expect least_easing(opposed(0.0)).easing > 1e100
}
