// The pieces of a span that look alike from the tee.
//
// Lengths that are half a wave apart act almost the same, and so does a slightly shorter piece at a
// slightly higher frequency. What they share is their lag at the start of the stretch. So the
// search divides pieces by that lag, and rules out all those lengths and frequencies at once.

import math { pi, tau }
import ./bound { Disc, Sector }
import ./interval { Interval }
import ./region { Span }
import ./sweep { Lags, Passage, Wave }

// The span's pieces whose lag at the stretch's start is in `lags`, give or take whole turns.
pub data Arc { span: Span, lags: Interval = Interval { low: 0.0, high: tau } }

// Several times the rounding in the lag of 100 wavelengths.
const lag_allowance = 1e-11

fn whole(length: F64) -> Int { length.to_int() else panic("it's within the span") }

// The same pieces, in ranges that fit them closely. It's none if no whole length has such a lag.
pub fn Arc.trimmed(self, start: Lags) -> Arc? {
  far_end = match @span.role {
    :line => start.antenna
    :stub(:open) => Interval.only(0.0)
    :stub(:shorted) => Interval.only(pi)
  }

  (far_low, far_high) = (far_end.low - lag_allowance, far_end.high + lag_allowance)
  (slow, fast) = (start.per_mm.low, start.per_mm.high)

  // The cable has to add from `low` to `high`, plus whole turns.
  (low, high) = (@lags.low - far_high, @lags.high - far_low)
  var shortest = F64(@span.shortest), longest = F64(@span.longest), turns = Interval.only(0.0)
  loop {
    turns.low = ((slow * shortest - high) / tau).ceil() * tau
    turns.high = ((fast * longest - low) / tau).floor() * tau
    (from, to) = (((low + turns.low) / fast).ceil(), ((high + turns.high) / slow).floor())
    if from <= shortest and longest <= to { break }
    (shortest, longest) = (max(shortest, from), min(longest, to))
    if shortest > longest { return none }
  }

  least = slow * shortest + far_low - turns.low
  most = fast * longest + far_high - turns.low
  lags = if most - least < tau <= @lags.width() {
    Interval { low: least, high: most }
  } else if turns.low == turns.high {
    Interval { low: max(@lags.low, least), high: min(@lags.high, most) }
  } else {
    @lags
  }

  Arc { span: Span { ..@span, shortest: whole(shortest), longest: whole(longest) }, lags }
}

// The reflections at the tee, if the pieces are cut exactly.
fn Arc.reflections(self, wave: Wave) -> Sector {
  (size, gained) = match @span.role {
    :line => (wave.antenna_size, wave.gained.antenna)
    :stub(_) => (Interval.only(1.0), Interval.only(0.0))
  }

  (shortest, longest) = (F64(@span.shortest), F64(@span.longest))
  low = @lags.low + gained.low + wave.gained.per_mm.low * shortest
  high = @lags.high + gained.high + wave.gained.per_mm.high * longest
  Sector {
    inner: size.low * (-wave.nepers.high * longest).exp(),
    outer: size.high * (-wave.nepers.low * shortest).exp(),
    angle: -(low + high) / 2.0,
    half_angle: (high - low) / 2.0,
  }
}

// What the tee sees of an arc's pieces, at some distance into the stretch.
pub data View {
  reflections: Disc,        // with exact cuts
  admittances: List<Disc>,  // in siemens, for each telling error
}

pub fn Arc.view(self, wave: Wave) -> View {
  reflections = @reflections(wave).disc()
  siemens = 1.0 / wave.ohms
  admittances: List<Disc> = if @span.longest == 0 {
    [reflections.flipped().scaled(siemens)]  // What isn't cut can't be miscut.
  } else {
    wave.miscuts.map(miscut => reflections.multiplied_by(miscut).flipped().scaled(siemens))
  }

  View { reflections, admittances }
}

// A piece nearly shorts the tee as its lag passes half a turn. If all of these do so somewhere in
// the stretch, this is the least conductance that they reach, and otherwise it's 0.
pub fn Arc.resonant_siemens(self, passage: Passage) -> F64 {
  end = passage.end
  (size, from_antenna) = match @span.role {
    :line => (passage.least_size, end.gained.antenna.low)
    :stub(_) => (1.0, 0.0)
  }

  gained = from_antenna + end.gained.per_mm.low * F64(@span.shortest)
  resonance = pi + ((@lags.high - pi) / tau).ceil() * tau
  if size == 0.0 or gained < min(resonance - @lags.low, tau) { return 0.0 }

  reflection = size * (-end.nepers.high * F64(@span.longest)).exp()
  (1.0 + reflection) / (1.0 - reflection) / end.ohms
}
