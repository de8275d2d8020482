// The pieces of a span that look alike from the tee.
//
// Lengths that are half a wave apart act almost the same, and so does a slightly shorter piece at a
// slightly higher frequency. What they share is their lag in the middle of the stretch. So the
// search divides pieces by that lag, and rules out all those lengths and frequencies at once.

import math { pi, tau }
import ./affine { Affine, Axis, Inputs }
import ./bound { Disc }
import ./complex { Complex, one }
import ./echo { Echo, Patch }
import ./interval { Interval }
import ./span { Span }
import ./survey { Leg, Passage, Wave }

// The span's pieces whose lag at the survey's anchor is in `lags`, give or take whole turns. That's
// the cable's lag, plus the antenna's drift for a line, or half a turn for a shorted stub.
pub data Arc { span: Span, lags: Interval = Interval { low: 0.0, high: tau } }

// Several times the rounding in the lag of 100 wavelengths.
const lag_allowance = 1e-11

fn whole(length: F64) -> Int { length.to_int() else panic("it's within the span") }

// The same pieces, in ranges that fit them closely. It's none if no whole length has such a lag.
pub fn Arc.trimmed(self, passage: Passage) -> Arc? {
  far_end = match @span.role {
    :line => passage.drift
    :stub(:open) => Interval.only(0.0)
    :stub(:shorted) => Interval.only(pi)
  }

  (far_low, far_high) = (far_end.low - lag_allowance, far_end.high + lag_allowance)
  (slow, fast) = (passage.lag_per_mm.low, passage.lag_per_mm.high)

  // The cable has to add from `low` to `high`, plus whole turns.
  (low, high) = (@lags.low - far_high, @lags.high - far_low)
  var shortest = F64(@span.shortest), longest = F64(@span.longest), turns = Interval.only(0.0)
  loop {
    turns.low = ((slow * shortest - high) / tau).ceil() * tau
    turns.high = ((fast * longest - low) / tau).floor() * tau
    (from, to) = (((low + turns.low) / fast).ceil(), ((high + turns.high) / slow).floor())
    if from <= shortest and longest <= to { break }
    (shortest, longest) = (max(shortest, from), min(longest, to))
    if shortest > longest { return none }
  }

  least = slow * shortest + far_low - turns.low
  most = fast * longest + far_high - turns.low
  lags = if most - least < tau <= @lags.width() {
    Interval { low: least, high: most }
  } else if turns.low == turns.high {
    Interval { low: max(@lags.low, least), high: min(@lags.high, most) }
  } else {
    @lags
  }

  Arc { span: Span { ..@span, shortest: whole(shortest), longest: whole(longest) }, lags }
}

pub fn Arc.lag_axis(self) -> Axis {
  if @span.role == :line { :line_lag } else { :stub_lag }
}

pub fn Arc.length_axis(self) -> Axis {
  if @span.role == :line { :line_length } else { :stub_length }
}

pub inline fn Arc.lengths(self) -> Affine {
  Affine.across(Interval { low: F64(@span.shortest), high: F64(@span.longest) }, @length_axis())
}

// What comes back to the tee, if the pieces are cut exactly.
pub inline fn Arc.echo(self, wave: Wave) -> Echo {
  own = Echo { lag: Affine.across(@lags, @lag_axis()) }
  in_cable = own.added_to(wave.per_mm.multiplied_by(@lengths()))
  if @span.role == :line { in_cable.added_to(wave.antenna) } else { in_cable }
}

// What the telling error at this position multiplies a reflection by.
pub fn Arc.miscut(self, wave: Wave, error: Size) -> Disc {
  if @span.longest == 0 { Disc { center: one, radius: 0.0 } } else { wave.miscuts[error] }
}

// The position of the longest cut's telling error. What isn't cut can't be miscut.
pub fn Arc.last_error(self, wave: Wave) -> Size {
  if @span.longest == 0 { 0 } else { wave.miscuts.size - 1 }
}

// An arc's admittances for a few miscuts, as multiples of the radio's. A patch is the tighter bound
// if the arc is narrow, and is left out if it's wide.
pub data View { discs: List<Disc> = [], patches: List<Patch> = [] }

// It has the shortest cut, the longest, and the one with the telling error at this position.
pub fn Arc.view(self, wave: Wave, telling: Size, radio_ohms: F64) -> View {
  exact = @echo(wave)
  (reflections, middle) = (exact.disc(), exact.middle_reflection())
  (scale, last) = (radio_ohms / wave.ohms, @last_error(wave))
  var found = View {}
  for error in [0, last, telling].first_items(1 + Int(last > 0) + Int(0 < telling < last)) {
    miscut = @miscut(wave, error)
    found.discs.push(reflections.multiplied_by(miscut).flipped().scaled(scale))
    if exact.patch(middle * miscut.center, wave.miscut_blur) is some(patch) {
      found.patches.push(patch * scale)
    }
  }

  found
}

// A piece nearly shorts the tee as its lag passes half a turn. If all of these do so somewhere in
// the leg, this is the least conductance that they reach, and otherwise it's 0.
pub fn Arc.resonant_siemens(self, leg: Leg) -> F64 {
  (start, end) = (leg.start, leg.end)
  (size, from_antenna) = match @span.role {
    :line => (leg.least_size, end.antenna.lag.least() - start.antenna.lag.most())
    :stub(_) => (1.0, 0.0)
  }

  gained = from_antenna + (end.per_mm.lag.least() - start.per_mm.lag.most()) * F64(@span.shortest)
  resonance = pi + ((@echo(start).lag.most() - pi) / tau).ceil() * tau
  if size == 0.0 or (gained < tau and @echo(end).lag.least() < resonance) { return 0.0 }

  reflection = size * (-end.per_mm.nepers.most() * F64(@span.longest)).exp()
  (1.0 + reflection) / (1.0 - reflection) / end.ohms
}
