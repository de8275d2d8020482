// A slow, plain model of a matched antenna, for tests. It shares no arithmetic with the program: it
// follows reflections by sines and cosines, and never uses a hyperbolic tangent.

import math { pi }
import ./antenna { Reading }
import ./cable { Cable }
import ./complex { Complex }
import ./design { Design }
import ./job { Job }

fn divide(top: (F64, F64), bottom: (F64, F64)) -> (F64, F64) {
  size = bottom.0 * bottom.0 + bottom.1 * bottom.1
  ((top.0 * bottom.0 + top.1 * bottom.1) / size, (top.1 * bottom.0 - top.0 * bottom.1) / size)
}

pub fn rated_db(coax: Cable, hertz: Int, mm: F64) -> F64 {
  coax.loss_db_per_100m * (F64(hertz) / F64(coax.rated_at)).sqrt() * mm / 100_000.0
}

// The admittance of a cable with the given reflection at its far end.
fn admittance(coax: Cable, hertz: Int, mm: F64, reflection: (F64, F64)) -> (F64, F64) {
  meters = mm / 1000.0
  db = rated_db(coax, hertz, mm)
  wavelength = 299_792_458.0 * coax.velocity_factor / F64(hertz)
  size = reflection.0.hypot(reflection.1) * 10.0.pow(-2.0 * db / 20.0)
  angle = reflection.1.atan2(reflection.0) - 4.0 * pi * meters / wavelength
  (x, y) = (size * angle.cos(), size * angle.sin())
  divide((1.0 - x, -y), (coax.ohms * (1.0 + x), coax.ohms * y))
}

// What her analyzer reads through the whole of this cable, if the antenna is at its far end.
pub fn read_through(coax: Cable, point: Reading) -> Reading {
  (r, x) = (point.impedance.real, point.impedance.imaginary)
  antenna = divide((r - coax.ohms, x), (r + coax.ohms, x))
  (real, imaginary) =
    divide((1.0, 0.0), admittance(coax, point.frequency, F64(coax.length), antenna))
  Reading { ..point, impedance: Complex { real, imaginary } }
}

// The SWR at one point, with the line and the stub off by these many millimeters.
pub fn swr(job: Job, design: Design, point: Reading, errors: (F64, F64)) -> F64 {
  line = job.cables[design.line.cable]
  (r, x) = (point.impedance.real, point.impedance.imaginary)
  antenna = divide((r - line.ohms, x), (r + line.ohms, x))
  end = (if design.end == :open { 1.0 } else { -1.0 }, 0.0)
  a = admittance(line, point.frequency, F64(design.line.length) + errors.0, antenna)
  b = admittance(
    job.cables[design.stub.cable],
    point.frequency,
    F64(design.stub.length) + errors.1,
    end,
  )
  (g, s) = ((a.0 + b.0) * job.goal.radio_ohms, (a.1 + b.1) * job.goal.radio_ohms)
  reflection = (1.0 - g).hypot(s) / (1.0 + g).hypot(s)
  if reflection < 1.0 { (1.0 + reflection) / (1.0 - reflection) } else { F64.infinity() }
}

// The decibels that are lost between the tee and the antenna, with the line and the stub off by
// these many millimeters.
pub fn loss_db(job: Job, design: Design, point: Reading, errors: (F64, F64) = (0.0, 0.0)) -> F64 {
  (line_mm, stub_mm) = (F64(design.line.length) + errors.0, F64(design.stub.length) + errors.1)
  line = job.cables[design.line.cable]
  (r, x) = (point.impedance.real, point.impedance.imaginary)
  antenna = divide((r - line.ohms, x), (r + line.ohms, x))
  end = (if design.end == :open { 1.0 } else { -1.0 }, 0.0)
  a = admittance(line, point.frequency, line_mm, antenna)
  b = admittance(job.cables[design.stub.cable], point.frequency, stub_mm, end)
  one_way = 10.0.pow(-rated_db(line, point.frequency, line_mm) / 10.0)
  reflected = antenna.0 * antenna.0 + antenna.1 * antenna.1
  through_line = one_way * (1.0 - reflected) / (1.0 - one_way * one_way * reflected)
  -10.0 * (through_line * a.0 / (a.0 + b.0)).log10()
}

// How far the line and the stub may be off, in so many parts of a millimeter. What isn't cut can't
// be.
fn slacks(job: Job, design: Design, per_mm: Int = 1) -> (Int, Int) {
  slack = job.goal.tolerance * per_mm
  (if design.line.length > 0 { slack } else { 0 }, if design.stub.length > 0 { slack } else { 0 })
}

// The most that's lost at any of these points, over every miscut in whole millimeters.
pub fn worst_loss_db(job: Job, design: Design, points: [Reading]) -> F64 {
  (line_slack, stub_slack) = slacks(job, design)
  var worst = 0.0
  for point in points {
    for line_error in -line_slack..=line_slack {
      for stub_error in -stub_slack..=stub_slack {
        worst = max(worst, loss_db(job, design, point, (F64(line_error), F64(stub_error))))
      }
    }
  }

  worst
}

// Whether the power that's lost is within her heat limit. With no resistance, all of it is lost.
pub fn is_cool(job: Job, design: Design, point: Reading) -> Bool {
  point.impedance.real > 0.0 and loss_db(job, design, point) <= job.goal.heat_limit_db + 1e-9
}

// The impedance that a design matches perfectly, found by going back down the line from the tee.
pub fn antenna_matched_by(job: Job, design: Design, hertz: Int) -> (F64, F64) {
  line = job.cables[design.line.cable]
  end = (if design.end == :open { 1.0 } else { -1.0 }, 0.0)
  stub = admittance(job.cables[design.stub.cable], hertz, F64(design.stub.length), end)
  (g, s) = ((1.0 / job.goal.radio_ohms - stub.0) * line.ohms, -stub.1 * line.ohms)
  at_tee = divide((1.0 - g, -s), (1.0 + g, s))
  divide((1.0, 0.0), admittance(line, hertz, -F64(design.line.length), at_tee))
}

// The worst SWR at one point over all miscuts, in hundredths, rounded up and at most 1000.00.
pub fn worst_hundredths(job: Job, design: Design, point: Reading) -> Int {
  (line_slack, stub_slack) = slacks(job, design)
  var worst = 1.0
  for line_error in -line_slack..=line_slack {
    for stub_error in -stub_slack..=stub_slack {
      worst = max(worst, swr(job, design, point, (F64(line_error), F64(stub_error))))
    }
  }

  hundredths(worst)
}

pub fn hundredths(swr: F64) -> Int { (swr * 100.0 - 1e-7).ceil().to_int_clamped(100, 100_000) }

// The position of the band that has this frequency.
pub fn band_of(job: Job, hertz: Int) -> Size {
  job.bands.find_where(band => band.lowest() <= hertz <= band.highest())
    else panic("it's in no band")
}

// The antenna at any frequency in a band, straight from its edges and her readings.
pub fn point_at(job: Job, hertz: Int) -> Reading {
  readings = job.bands[band_of(job, hertz)].antenna.readings
  above = readings.find_where(reading => reading.frequency >= hertz) else panic("it's in the band")
  if above == 0 { return readings[0] }
  (low, high) = (readings[above - 1], readings[above])
  share = F64(hertz - low.frequency) / F64(high.frequency - low.frequency)
  Reading { frequency: hertz, impedance: low.impedance + (high.impedance - low.impedance) * share }
}

// The highest SWR that's found from `low` to `high` hertz, with any miscut in micrometers. It
// climbs from each point of a grid, so it could miss a very narrow peak.
pub fn peak(job: Job, design: Design, low: Int, high: Int) -> F64 {
  (line_slack, stub_slack) = slacks(job, design, per_mm: 1000)
  limits = [(low, high), (-line_slack, line_slack), (-stub_slack, stub_slack)]
  var highest = 1.0
  for hertz in Set.of(List.filled_by(9, eighth => low + (high - low) * eighth / 8)) {
    for line_error in Set.of([-line_slack, line_slack]) {
      for stub_error in Set.of([-stub_slack, stub_slack]) {
        highest = max(highest, climb(job, design, [hertz, line_error, stub_error], limits))
      }
    }
  }

  highest
}

// A place is a frequency, and the line's and the stub's errors in micrometers.
fn swr_at(job: Job, design: Design, place: [Int; 3]) -> F64 {
  swr(job, design, point_at(job, place[0]), (F64(place[1]) / 1000.0, F64(place[2]) / 1000.0))
}

// Goes uphill in ever smaller steps, and returns the SWR at the top.
fn climb(job: Job, design: Design, start: [Int; 3], limits: [(Int, Int); 3]) -> F64 {
  var place = start, height = swr_at(job, design, start), divisor = 4
  while divisor < 1 << 30 {
    before = place
    for axis, (low, high) in limits {
      step = (high - low).ceil_div(divisor)
      for to in [place[axis] - step, place[axis] + step] {
        var next = place
        next[axis] = to.clamp(low, high)
        if next == place { continue }
        found = swr_at(job, design, next)
        if found > height { (place, height) = (next, found) }
      }
    }

    if place == before { divisor *= 4 }
  }

  height
}
