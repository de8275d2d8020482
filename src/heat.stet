// What her heat limit demands of a region's designs.

import ./affine { Affine }
import ./echo { Echo }
import ./simplex { Demand }

// One frequency, with exact cuts.
pub data Circuit {
  line: Echo,
  stub: Echo,
  line_nepers: Affine,  // the cable's own part of the line's echo
  absorbed: Affine,     // the share of a wave's power that the antenna takes
  ohms_ratio: F64,      // of the line's cable to the stub's
}

fn one_minus(number: Affine) -> Affine { number.scaled(-1.0).shifted(1.0) }

// The square of the voltage at the tee, for a wave of size 1 going in: |1 + reflection|^2.
fn voltage_squared(size: Affine, lag: Affine) -> Affine {
  size.multiplied_by(size.added_to(lag.cos().scaled(2.0))).shifted(1.0)
}

const rounding_allowance = 1e-13

// A design that only just breaks her limit is judged for nothing, unless that looks large enough.
const emphasis = 1e3

fn at_most_zero(number: Affine) -> Demand {
  excess = number.center - number.error - rounding_allowance
  Demand { excess, slopes: number.slopes } * emphasis
}

// Each design that's within the limit meets both. The first is about the line alone, so it rules
// out a long one whatever the stub is.
pub fn Circuit.demands(self, least_efficiency: F64) -> [Demand; 2] {
  // Powers are for a wave of size 1 going into the line.
  arriving = @line_nepers.scaled(-1.0).exp()
  returning = arriving.multiplied_by(one_minus(@absorbed))
  allowed = @absorbed.scaled(1.0 / least_efficiency)
  overspent = one_minus(arriving.multiplied_by(returning.added_to(allowed)))

  // The stub shares the line's voltage. Both sides are multiplied by the square of its own.
  stub_size = @stub.nepers.scaled(-1.0).exp()
  into_stub = one_minus(stub_size.multiplied_by(stub_size))
    .multiplied_by(voltage_squared(@line.nepers.scaled(-1.0).exp(), @line.lag))
    .scaled(@ohms_ratio)
  in_all = overspent.multiplied_by(voltage_squared(stub_size, @stub.lag)).added_to(into_stub)
  [at_most_zero(overspent), at_most_zero(in_all)]
}
