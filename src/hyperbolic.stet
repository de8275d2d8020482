// The complex hyperbolic tangent, from the GNU C library. hyperbolic.c answers the port.
//
// Nothing is proved about C, so the rest of the program gets its values only through `tanh_each`.

import ./complex { Complex, one }

pub port Libm {
  // It takes a list because each call crosses into the library's own process.
  ctanh(arguments: [Complex]) readonly -> List<Complex>
}

pub table Flaw        | reason: Str {
  not_finite          | "isn't a finite number"
  negative_resistance | "would give a cable a negative resistance"
  wrong               | "isn't the hyperbolic tangent"
}

pub type BadAnswer =
  | wrong_count(asked: Int, answered: Int)
  | bad_value(argument: Complex, value: Complex, flaw: Flaw)

pub fn BadAnswer.explained(self) -> Text {
  match self {
    :wrong_count(asked, answered) => "ctanh was asked for {asked} values, and gave {answered}"
    :bad_value(argument, value, flaw) => {
      "ctanh({argument.written()}) gave {value.written()}, which {flaw.reason}"
    }
  }
}

// Far more than rounding explains, and far less than could move an SWR by a hundredth.
const max_residual = 1e-11

// Tests tanh(z) (1 + e^-2z) = 1 - e^-2z, which needs no division, and so holds beside a pole too.
fn fits_definition(argument: Complex, value: Complex) -> Bool {
  echo = (argument * -2.0).exp()
  residual = value * (one + echo) - (one - echo)
  residual.magnitude() / (1.0 + value.magnitude()) <= max_residual and value.magnitude().is_finite()
}

fn flaw_in(argument: Complex, value: Complex) -> Flaw? {
  if not value.is_finite() { return :not_finite }

  // A shorted cable's impedance is this value times the cable's own.
  if value.real < 0.0 { return :negative_resistance }
  if not fits_definition(argument, value) { return :wrong }
  none
}

pub spec fn passes_checks(argument: Complex, value: Complex) -> Bool {
  value.is_finite() and value.real >= 0.0 and fits_definition(argument, value)
}

// Each argument is a length of cable's loss in nepers, plus j times its phase in radians.
pub fn tanh_each(arguments: [Complex]) -> List<Complex> {
  claim if succeeds {
    result.size == arguments.size
      and every at, value in result { passes_checks(arguments[at], value) }
  }

  values = Libm.ctanh(arguments)
  if values.size != arguments.size { fail BadAnswer.wrong_count(arguments.size, values.size) }
  for at, value in values {
    if flaw_in(arguments[at], value) is some(flaw) {
      fail BadAnswer.bad_value(arguments[at], value, flaw)
    }
  }

  values
}
