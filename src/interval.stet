// A range of real numbers, with both ends included.

pub data Interval { low: F64, high: F64 }

pub fn Interval.only(value: F64) -> Interval { Interval { low: value, high: value } }

// The narrowest one that has the value at each position below `count`.
pub fn Interval.over(count: Size, value_at: fn(Size) -> F64) -> Interval {
  require count > 0

  var found = Interval.only(value_at(0))
  for at in 1..count {
    value = value_at(at)
    found = Interval {
      low: if value < found.low { value } else { found.low },
      high: if value > found.high { value } else { found.high },
    }
  }

  found
}

pub fn Interval.width(self) -> F64 { @high - @low }

pub fn Interval.middle(self) -> F64 { (@low + @high) / 2.0 }

pub fn Interval.halves(self) -> [Interval; 2] {
  [Interval { ..self, high: @middle() }, Interval { ..self, low: @middle() }]
}
