// What she asks of a match.

import ./line { Swr }

pub type Tolerance = Int where 0 <= it <= 1000

pub data Goal {
  radio_ohms: F64 = 50.0,
  target: Swr = 2,
  tolerance: Tolerance = 10,  // how many millimeters long or short each cut may be
  loss_limit_db: F64 = 1.0,   // the most rated loss that one piece may have
  heat_limit_db: F64 = 3.0,   // the most power that a match may really lose
}

// The least share of her power that has to reach the antenna. It allows a billionth of a dB.
pub fn Goal.least_efficiency(self) -> F64 { 10.0.pow(-(@heat_limit_db + 1e-9) / 10.0) }

pub fn Goal.is_cool(self, efficiency: F64) -> Bool { efficiency >= @least_efficiency() }
