// Screens the measured readings, and fills in the band between them.

import ./complex { Complex }

pub type Hertz = Int where 1_000 <= it <= 100_000_000_000

// The largest resistance or reactance that a reading may have.
pub const max_ohms = 1e6

pub data Reading { frequency: Hertz, impedance: Complex }

// Writes a frequency in MHz, to the nearest kHz or more finely if it needs that.
pub fn megahertz(frequency: Hertz) -> Text {
  fraction = (frequency % 1_000_000).zero_pad(6)
  "{frequency / 1_000_000}.{fraction[..3]}{fraction[3..].trim_end_chars("0")}"
}

// Rounds a computed resistance for showing.
pub fn three_digits(number: F64) -> F64 {
  (digits, exponent) = number.decimal_digits() else panic("it's finite")
  dropped = max("{digits.abs()}".size - 3, 0)
  kept = digits.mul_div(1, 10.pow(dropped), :half_up) else panic("it's no larger")
  F64.from_decimal(kept, exponent + dropped)
}

// A passive antenna can't give back more power than it gets, so its resistance isn't negative.
pub fn Reading.is_possible(self) -> Bool { @impedance.real >= 0.0 }

pub fn Reading.is_in_range(self) -> Bool {
  @impedance.real.abs() <= max_ohms and @impedance.imaginary.abs() <= max_ohms
}

pub type Unusable = no_readings | repeated(Hertz)

pub spec fn is_rising(points: [Reading]) -> Bool {
  every low in 0..points.size {
    every high in low..points.size { points[low].frequency <= points[high].frequency }
  }
}

// The readings that passed screening, from the lowest frequency to the highest.
pub type Antenna { pub readonly readings: List<Reading> }
  claim @readings.size > 0
  claim is_rising(@readings)
  claim every reading in @readings { reading.impedance.real >= 0.0 }

pub fn Antenna.screened(measured: [Reading]) -> Antenna {
  // What's kept depends only on the readings that have no negative resistance, and is all of them.
  claim if succeeds {
    identical(
      result.readings,
      measured.filter(reading => reading.impedance.real >= 0.0).sorted_by(kept => kept.frequency),
    )
  }

  readings = measured.filter(reading => reading.is_possible()).sorted_by(kept => kept.frequency)
  if readings.is_empty() { fail Unusable.no_readings }
  for at in 1..readings.size {
    frequency = readings[at].frequency
    if frequency == readings[at - 1].frequency { fail Unusable.repeated(frequency) }
  }

  Antenna { readings }
}

pub fn Antenna.lowest(self) -> Hertz { @readings[0].frequency }

pub fn Antenna.highest(self) -> Hertz { @readings[@readings.size - 1].frequency }

pub fn Antenna.width(self) -> Int { @highest() - @lowest() }

// A band uses a reading unless there's another that's nearer to it on the same side, or at its
// edge.
pub spec fn is_used(reading: Reading, all: [Reading], low: Int, high: Int) -> Bool {
  every other in all {
    not (reading.frequency < other.frequency <= low or high <= other.frequency < reading.frequency)
  }
}

// The readings from `low` to `high`, and the nearest outside each of those that has none.
pub fn Antenna.used_for(self, low: Hertz, high: Hertz) -> Antenna {
  require low < high
  claim identical(
    result.readings,
    @readings.filter(reading => is_used(reading, @readings, low, high)),
  )

  from = @readings.last_where(reading => reading.frequency <= low)?.frequency else low
  to = @readings.first_where(reading => reading.frequency >= high)?.frequency else high
  Antenna { readings: @readings.filter(reading => from <= reading.frequency <= to) }
}

// Resistance and reactance are taken to change in a straight line between two readings.
fn on_the_line(low: Reading, high: Reading, frequency: Hertz) -> Reading {
  share = F64(frequency - low.frequency) / F64(high.frequency - low.frequency)
  Reading { frequency, impedance: low.impedance * (1.0 - share) + high.impedance * share }
}

fn Antenna.at(self, frequency: Hertz) -> Reading {
  require @lowest() <= frequency <= @highest()

  above =
    @readings.find_where(reading => reading.frequency >= frequency) else panic("it's in range")
  if @readings[above].frequency == frequency { return @readings[above] }
  on_the_line(@readings[above - 1], @readings[above], frequency)
}

// The same antenna, but only from `low` to `high`.
pub fn Antenna.clipped(self, low: Hertz, high: Hertz) -> Antenna {
  require @lowest() <= low < high <= @highest()
  claim result.lowest() == low and result.highest() == high

  inside = @readings.filter(reading => low < reading.frequency < high)
  (first, last) = (@at(low), @at(high))
  if not (first.is_possible() and last.is_possible()) {
    panic("neither neighbor's resistance is negative")
  }

  Antenna { readings: [first] + inside + [last] }
}

// Returns every reading, with enough points between them that none is over `max_step` Hz from the
// next.
pub fn Antenna.filled_in(self, max_step: Int) -> List<Reading> {
  require max_step >= 1

  // The points run in order from one end of the band to the other.
  claim result.size > 0 and is_rising(result)
  claim result[0].frequency == @lowest() and result[result.size - 1].frequency == @highest()

  var points: List<Reading> = [@readings[0]]
  for at in 1..@readings.size {
    invariant points.size > 0 and is_rising(points) and points[0].frequency == @lowest()
    invariant points[points.size - 1].frequency == @readings[at - 1].frequency

    low = @readings[at - 1]
    high = @readings[at]
    gap = high.frequency - low.frequency
    steps = gap.ceil_div(max_step)
    for step in 1..steps + 1 {
      invariant steps == 0
        or points[points.size - 1].frequency == low.frequency + gap * (step - 1) / steps

      offset = gap.mul_div(step, steps, :down) else panic("it's no more than the gap")
      points.push(on_the_line(low, high, low.frequency + offset))
    }
  }

  points
}
