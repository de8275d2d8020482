// The lossy line equations. Their `tanh` is that of a cable's propagation constant times its
// length.

import ./complex { Complex, one }

// What's on the far end of a cable. A voltage and a current can describe an open end, which an
// impedance can't.
pub data Load { voltage: Complex, current: Complex }

pub const open_circuit = Load { voltage: one, current: Complex { real: 0.0 } }
pub const short_circuit = Load { voltage: Complex { real: 0.0 }, current: one }

pub fn Load.of_impedance(ohms: Complex) -> Load { Load { voltage: ohms, current: one } }

fn Load.power(self) -> F64 { (@voltage * @current.conjugate()).real }

// The power that goes into the cable, on the same scale as the voltage and current in
// `admittance_through`. No term is negative, so rounding can't turn a tiny resistance negative.
fn Load.power_in(self, cable_ohms: F64, tanh: Complex) -> F64 {
  stored = @voltage.magnitude_squared() / cable_ohms + @current.magnitude_squared() * cable_ohms
  @power() * (1.0 + tanh.magnitude_squared()) + tanh.real * stored
}

// A computed admittance that has been checked. Its conductance has the sign of the resistance.
pub type Admittance { pub readonly siemens: Complex }
  claim @siemens.real >= 0.0

pub type ImpossibleAdmittance { pub siemens: Complex }

pub fn ImpossibleAdmittance.explained(self) -> Text {
  reason = if @siemens.is_finite() {
    "means a negative resistance"
  } else {
    "isn't a finite number"
  }

  "a computed admittance of {@siemens.written()} S {reason}"
}

fn Admittance.checked(siemens: Complex) -> Admittance {
  if not (siemens.is_finite() and siemens.real >= 0.0) { fail ImpossibleAdmittance { siemens } }
  Admittance { siemens }
}

// A dead short has no finite admittance, so this many siemens stand in for it.
const dead_short = 1e30

// What the near end of the cable looks like. With no cable, `tanh` is 0.
pub fn Load.admittance_through(self, cable_ohms: F64, tanh: Complex) -> Admittance {
  voltage = @voltage + @current * tanh * cable_ohms
  current = @current + @voltage * tanh / cable_ohms
  if voltage.magnitude() * dead_short < 1.0 { return Admittance.checked(one * dead_short) }

  power = Complex {
    real: @power_in(cable_ohms, tanh),
    imaginary: (current * voltage.conjugate()).imaginary,
  }

  Admittance.checked(power / voltage.magnitude_squared())
}

// The impedance at the far end, if the near end has `seen`. Going back along a cable negates its
// tanh. The result isn't finite for an open end, and its resistance may be negative.
pub fn impedance_beyond(seen: Complex, cable_ohms: F64, tanh: Complex) -> Complex {
  // A match looks the same through any cable, even one so lossy that its tanh rounds to 1.
  if seen == one * cable_ohms { return seen }

  voltage = seen - tanh * cable_ohms
  current = one - seen * tanh / cable_ohms
  voltage * current.conjugate() / current.magnitude_squared()
}

// The share of the power going into the cable that reaches the load.
pub fn Load.efficiency_through(self, cable_ohms: F64, tanh: Complex) -> F64 {
  if @power() == 0.0 { return 0.0 }
  @power() * (one - tanh * tanh).magnitude() / @power_in(cable_ohms, tanh)
}

// A standing wave ratio. It's always rounded up, so that a near miss never reads as the target.
pub type Swr = Decimal(2)

// This stands for itself and every higher ratio.
pub const off_scale: Swr = 1000

pub fn swr_of_reflection(reflection: F64) -> Swr {
  ratio = (1.0 + reflection) / (1.0 - reflection)
  if not (reflection < 1.0 and ratio < F64(off_scale)) { return off_scale }

  // Without the allowance for rounding, an exact 2:1 could read as 2.01.
  Swr.units((ratio * 100.0 - 1e-7).ceil().to_int() else panic("it's on the scale"))
}

pub fn swr(siemens: Complex, radio_ohms: F64) -> Swr {
  relative = siemens * radio_ohms
  swr_of_reflection(
    ((one - relative).magnitude_squared() / (one + relative).magnitude_squared()).sqrt()
  )
}
