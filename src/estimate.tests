type Pair = (i8, i8)

// An estimate, and a choice of the error that it leaves open.
data Drawn { center: Pair, slopes: [Pair; 3], error: Pair }

fn complex(pair: Pair, scale: F64) -> Complex {
  Complex { real: F64(pair.0), imaginary: F64(pair.1) } / scale
}

fn Drawn.estimate(self) -> Estimate {
  Estimate {
    center: complex(@center, 64.0),
    slopes: [complex(@slopes[0], 512.0), complex(@slopes[1], 512.0), complex(@slopes[2], 512.0)],
    error: complex(@error, 2048.0).magnitude(),
  }
}

fn Estimate.at(self, inputs: [F64; 3]) -> Complex {
  @center + @slopes[0] * inputs[0] + @slopes[1] * inputs[1] + @slopes[2] * inputs[2]
}

fn Estimate.holds(self, inputs: [F64; 3], value: Complex) -> Bool {
  (value - @at(inputs)).magnitude() <= @error + 1e-12
}

fn Drawn.at(self, inputs: [F64; 3]) -> Complex { @estimate().at(inputs) + complex(@error, 2048.0) }

test "each operation's estimate holds its true result" (first: Drawn, second: Drawn) {
  (a, b) = (first.estimate(), second.estimate())
  var greatest = 0.0
  for at in 0..27 {
    inputs = [F64(at % 3 - 1), F64(at / 3 % 3 - 1), F64(at / 9 - 1)]
    (x, y) = (first.at(inputs), second.at(inputs))
    expect a.added_to(b).holds(inputs, x + y)
    expect a.scaled(-2.5).holds(inputs, x * -2.5)
    expect a.multiplied_by(b).holds(inputs, x * y)
    expect a.exp().holds(inputs, x.exp())
    if a.flipped() is some(flipped) {
      expect flipped.holds(
        inputs,
        (one - x) * (one + x).conjugate() / (one + x).magnitude_squared(),
      )
    }

    greatest = max(greatest, x.magnitude())
  }

  expect greatest.is_near(a.greatest_magnitude(), a.error + 1e-12)
}

test "a range that holds the pole can't be flipped" {
  expect Estimate.between(one * -1.5, one * each(-1.0, -0.5, 3.0), 0).flipped() is none
}
