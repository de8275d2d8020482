// The little complex arithmetic that the line equations need.

pub data Complex { real: F64, imaginary: F64 = 0.0 }

pub Complex is vector

pub const one = Complex { real: 1.0 }

pub fn Complex.times(self, other: Complex) -> Complex {
  Complex {
    real: @real * other.real - @imaginary * other.imaginary,
    imaginary: @real * other.imaginary + @imaginary * other.real,
  }
}

pub fn Complex.conjugate(self) -> Complex { Complex { real: @real, imaginary: -@imaginary } }

pub fn Complex.magnitude_squared(self) -> F64 { @real * @real + @imaginary * @imaginary }

pub fn Complex.magnitude(self) -> F64 { @magnitude_squared().sqrt() }

pub fn Complex.is_finite(self) -> Bool { @real.is_finite() and @imaginary.is_finite() }

pub fn Complex.angle(self) -> F64 { @imaginary.atan2(@real) }

pub fn Complex.at_angle(radians: F64) -> Complex {
  Complex { real: radians.cos(), imaginary: radians.sin() }
}

pub fn Complex.exp(self) -> Complex { Complex.at_angle(@imaginary) * @real.exp() }

// Returns (1 - z) / (1 + z), which turns a reflection into a relative admittance, and back.
pub fn Complex.flipped(self) -> Complex {
  shifted = one + self
  shifted.conjugate() * (2.0 / shifted.magnitude_squared()) - one
}

// Writes the number as an engineer does, as in "50 - j12.5".
pub fn Complex.written(self) -> Text {
  "{@real} {if @imaginary < 0.0 { "-" } else { "+" }} j{@imaginary.abs()}"
}

expect Complex { real: 1.0, imaginary: 2.0 } * Complex { real: 3.0, imaginary: -4.0 }
  == Complex { real: 11.0, imaginary: 2.0 }

expect Complex { real: 3.0, imaginary: -4.0 }.magnitude() == 5.0
expect Complex { real: 50.0, imaginary: -12.5 }.written() == "50 - j12.5"
