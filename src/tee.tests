import ./affine { Tenths, place_of }
import ./complex { Complex }

type Drawn { real: Tenths, imaginary: Tenths, slopes: ([Tenths; 5], [Tenths; 5]) }

fn Drawn.patch(self) -> Patch {
  Patch {
    center: Complex { real: 0.7 + F64(@real) / 30.0, imaginary: F64(@imaginary) / 10.0 },
    real: place_of(@slopes.0) * 0.05,
    imaginary: place_of(@slopes.1) * 0.2,
    error: 0.0,
  }
}

fn swr_at(tees: [Tee], place: Inputs) -> F64 {
  var reflection = 0.0
  for tee in tees {
    for a in tee.lines {
      for b in tee.stubs {
        reflection = max(reflection, (a + b).at(place).flipped().magnitude())
      }
    }
  }

  (1.0 + reflection) / (1.0 - reflection)
}

test "no place does better than the floor, and its own place does almost as well" (
  drawn: [(Drawn, Drawn, Drawn); 2],
  other: [Tenths; 5],
) {
  tees = drawn.map(((a, b, c)) => Tee { lines: [a.patch(), b.patch()], stubs: [c.patch()] })
  found = floor(tees, [], 1.0, 100.0)
  expect found.swr <= swr_at(tees, place_of(other)) + 1e-9
  expect swr_at(tees, found.place) <= found.swr * 1.02
}

// The stub's susceptance follows its lag.
fn tunable(susceptance: F64) -> Tee {
  fixed = Patch { center: one, real: Inputs {}, imaginary: Inputs {}, error: 0.0 }
  center = Complex { real: 0.0, imaginary: susceptance }
  Tee { lines: [fixed], stubs: [Patch { ..fixed, center, imaginary: Inputs { stub_lag: 2.0 } }] }
}

test "a stub that can match either end of a stretch may not match both" {
  expect floor([tunable(each(-1.5, 1.5))], [], 1.0, 9.0).swr < 1.01

  // An admittance of 1 + j1.5 has an SWR of 4.
  expect 3.96 < floor([tunable(-1.5), tunable(1.5)], [], 1.0, 9.0).swr <= 4.0
}

test "only the places that meet the musts count" {
  at_most_zero = Demand { slopes: Inputs { stub_lag: 1.0 } }
  expect 3.96 < floor([tunable(-1.5)], [at_most_zero], 1.0, 9.0).swr <= 4.0
  expect floor([tunable(1.5)], [at_most_zero], 1.0, 9.0).swr < 1.01
}

test "the search for the floor doesn't go round in circles" {
  flat: [Tenths; 5] = [0; 5]
  drawn = [
    Drawn { real: -2, imaginary: -8, slopes: (flat, flat) },
    Drawn { real: -2, imaginary: -6, slopes: (flat, [-1, -8, 0, 0, 0]) },
    Drawn { real: -6, imaginary: 10, slopes: ([-1, 0, -2, 0, 0], [0, -6, -4, 0, 0]) },
    Drawn { real: -8, imaginary: -8, slopes: ([2, 3, 3, 0, 0], [2, 1, 2, 2, 1]) },
    Drawn { real: -8, imaginary: -6, slopes: ([-7, 1, 10, 0, 0], [-7, -9, 3, -4, -2]) },
    Drawn { real: -6, imaginary: 10, slopes: ([0, 0, -6, 6, 1], [1, -9, -3, 5, 3]) },
  ].map(one_drawn => one_drawn.patch())

  tees = [0, 3].map(at => Tee { lines: [drawn[at], drawn[at + 1]], stubs: [drawn[at + 2]] })
  expect floor(tees, [], 1.0, 100.0).swr > 1.11
}
