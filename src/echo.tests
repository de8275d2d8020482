import ./affine { Tenths, place_of }
import ./bound

// An echo that changes along every axis. It's narrower for each halving.
type Drawn { nepers: u8, lag: u8, slopes: [Tenths; 5], halvings: Halvings }

type Halvings = Int where 0 <= it <= 6

fn Drawn.echo(self) -> Echo {
  slopes = place_of(@slopes) * 0.5.powi(@halvings)
  error = slopes.reach() / 50.0
  nepers = Affine { slopes: slopes * -0.1, error }
  Echo {
    nepers: nepers.shifted(nepers.reach() + F64(@nepers) / 100.0),
    lag: Affine { center: F64(@lag) / 40.0, slopes, error },
  }
}

test "a disc and a patch hold an echo's true admittance" (
  drawn: Drawn,
  tenths: [Tenths; 5],
  strayed: (Tenths, Tenths),
  blurred: Tenths,
) {
  (echo, place) = (drawn.echo(), place_of(tenths))
  errors = Complex {
    real: echo.nepers.error * F64(strayed.0),
    imaginary: echo.lag.error * F64(strayed.1),
  }

  reflection = ((echo.at(place) + errors / 10.0) * -1.0).exp()
  expect bound.holds(echo.disc(), reflection)

  // A miscut turns it by a radian, give or take the blur.
  blur = F64(blurred) / 1000.0
  patch = echo.patch(echo.middle_reflection() * Complex.at_angle(1.0), blur.abs()) else return
  admittance = (reflection * Complex.at_angle(1.0 + blur)).flipped()
  expect (admittance - patch.at(place)).magnitude() <= patch.error
}

fn patch_error(half_width: F64) -> F64? {
  echo = Echo { lag: Affine { center: 2.0, slopes: Inputs { stub_lag: half_width } } }
  echo.patch(echo.middle_reflection(), 0.0)?.error
}

test "halving an echo quarters its patch's error, and one that holds a resonance has none" {
  expect patch_error(0.1) is some(wide)
    and patch_error(0.05) is some(narrow)
    and narrow < wide / 4.0
  expect patch_error(1.2) is none
}
