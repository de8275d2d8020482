// A length of coax that she owns, and what it does to a wave.

import math { tau }
import ./antenna { Hertz }
import ./complex { Complex }

// Lengths are whole millimeters, so that counting cable is exact.
pub type Millimeters = Int where 0 <= it <= 10_000_000

pub data Cable {
  name: Text,
  length: Millimeters,
  ohms: F64,  // its characteristic impedance
  velocity_factor: F64,
  loss_db_per_100m: F64,  // into a matched load, at `rated_at`
  rated_at: Hertz,
}

const light_mm_per_second = 299_792_458_000.0
const db_per_neper = 8.685889638065037

pub fn meters(length: Millimeters) -> Text { "{length / 1000}.{(length % 1000).zero_pad(3)} m" }

// Loss in coax is mostly the skin effect, which grows as the square root of the frequency.
fn Cable.db_per_mm(self, frequency: Hertz) -> F64 {
  @loss_db_per_100m / 100_000.0 * (F64(frequency) / F64(@rated_at)).sqrt()
}

// The propagation constant: the nepers lost in a millimeter, plus j times the radians turned.
pub fn Cable.propagation(self, frequency: Hertz) -> Complex {
  Complex {
    real: @db_per_mm(frequency) / db_per_neper,
    imaginary: tau * F64(frequency) / (light_mm_per_second * @velocity_factor),
  }
}

// The length of so many wavelengths, rounded down. Dividing floats could lose a whole millimeter.
pub fn Cable.millimeters_in(self, wavelengths: Int, frequency: Hertz) -> Int {
  at_one_hertz = F64(wavelengths) * light_mm_per_second * @velocity_factor
  (at_one_hertz.round().to_int() else panic("no cable is faster than light")) / frequency
}

// Several times the share of a loss that rounding can add, which would rule out a piece that's
// exactly at her limit.
const rounding_allowance = 1e-14

// The longest piece of this cable whose rated loss is within the limit.
pub fn Cable.longest_within(self, loss_limit_db: F64, frequency: Hertz) -> Millimeters {
  db_per_mm = @db_per_mm(frequency) * (1.0 - rounding_allowance)
  if db_per_mm * F64(@length) <= loss_limit_db { return @length }
  (loss_limit_db / db_per_mm).to_int(0, @length) else panic("it's less than the whole cable")
}
