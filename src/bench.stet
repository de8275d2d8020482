// Works out how a design behaves across the bands, both as planned and when it's miscut.

import parallel
import ./antenna { Reading, is_rising }
import ./band { Band }
import ./cable { Cable }
import ./complex { Complex }
import ./design { Design, End }
import ./goal { Tolerance }
import ./hyperbolic
import ./job { Job }
import ./line { Admittance, Load, Swr }

// Each band is checked in at least this many steps, however few readings there are.
pub const min_steps = 60

// A long stub changes quickly with frequency, and could hide a bad match between two points. So no
// piece turns by more than this from one point to the next.
const max_degrees_per_step = 4.0

// What a piece of cable is used for.
pub type Role = line | stub(End)

pub type Bench {
  pub readonly job: read Job,
  pub readonly points: List<Reading>,  // where the bands are checked
}
  // The points run in order from the lowest edge to the highest.
  claim @points.size > 0 and is_rising(@points)
  claim @points[0].frequency == @job.lowest()
  claim @points[@points.size - 1].frequency == @job.highest()

fn max_step_in(job: Job, wanted: Band) -> Int {
  top = wanted.highest()
  var max_step = F64(top - wanted.lowest()) / F64(min_steps)
  for at, cable in job.cables {
    degrees = (cable.propagation(top).imaginary * F64(job.longest_piece(at))).to_degrees()
    if degrees > 0.0 {
      max_step = min(max_step, F64(top) * max_degrees_per_step / degrees)
    }
  }

  max(max_step.ceil().to_int() else panic("it's within the band"), 1)
}

pub fn Bench.new(job: Job) -> Bench {
  var points = List<Reading>()
  for at, wanted in job.bands {
    invariant is_rising(points) and (at == 0) == points.is_empty()
    invariant if at > 0 {
      points[0].frequency == job.lowest()
        and points[points.size - 1].frequency == job.bands[at - 1].highest()
    }

    points.append(wanted.antenna.filled_in(max_step_in(job, wanted)))
  }

  Bench { job, points }
}

// Whether the point before this one is in the band below.
pub fn Bench.enters_band(self, at: Size) -> Bool {
  at > 0 and @job.is_between_bands(@points[at - 1].frequency, @points[at].frequency)
}

// Has a band checked at one more point, if that's between two that it has.
pub fn Bench.add_point(edit self, added: Reading) {
  at = @points.find_where(point => point.frequency >= added.frequency) else return
  if at > 0 and @points[at].frequency > added.frequency { @points.insert(at, added) }
}

fn Role.load_at(self, point: Reading) -> Load {
  match self {
    :line => Load.of_impedance(point.impedance)
    :stub(:open) => line.open_circuit
    :stub(:shorted) => line.short_circuit
  }
}

spec fn tanh_argument(coax: Cable, point: Reading, length: Int) -> Complex {
  coax.propagation(point.frequency) * F64(length)
}

// A row for each point, with a column for each length, laid end to end.
fn tanh_arguments(coax: Cable, points: [Reading], lengths: [Int]) -> List<Complex> {
  claim result.size == points.size * lengths.size
  claim every at, point in points {
    every column, length in lengths {
      identical(result[at * lengths.size + column], tanh_argument(coax, point, length))
    }
  }

  points.flat_map(point => {
    propagation = coax.propagation(point.frequency)
    lengths.map(length => propagation * F64(length))
  })
}

// The line equations give this admittance for the piece at that point, from a tanh that was
// checked.
spec fn Bench.gives(
  self,
  role: Role,
  cable: Size,
  length: Int,
  point: Reading,
  seen: Admittance,
) -> Bool {
  opaque
  coax = @job.cables.get(cable) else return false
  any tanh: Complex {
    hyperbolic.passes_checks(tanh_argument(coax, point, length), tanh)
      and role.load_at(point).admittance_through(coax.ohms, tanh) returns through
      and identical(through, seen)
  }
}

// What the junction sees of one cable: a row for each point, with a column for each length.
pub fn Bench.admittances(
  self,
  role: Role,
  cable: Size,
  lengths: [Int],
  points: [Reading],
) -> List<List<Admittance>> {
  claim if succeeds {
    result.size == points.size and every at, row in result {
      row.size == lengths.size
        and every column, seen in row { @gives(role, cable, lengths[column], points[at], seen) }
    }
  }

  coax = @job.cables[cable]
  tanhs = hyperbolic.tanh_each(tanh_arguments(coax, points, lengths))

  List.filled_by(points.size, at => {
    load = role.load_at(points[at])
    tanhs[at * lengths.size..(at + 1) * lengths.size].map(
      tanh => load.admittance_through(coax.ohms, tanh)
    )
  })
}

fn joined_swr(from_line: Admittance, from_stub: Admittance, radio_ohms: F64) -> Swr {
  line.swr(from_line.siemens + from_stub.siemens, radio_ohms)
}

fn worst_pairing(lines: [Admittance], stubs: [Admittance], radio_ohms: F64) -> Swr {
  claim every from_line in lines {
    every from_stub in stubs {
      joined_swr(from_line, from_stub, radio_ohms) returns _
        and joined_swr(from_line, from_stub, radio_ohms) <= result
    }
  }

  var worst: Swr = 1
  for from_line in lines {
    for from_stub in stubs {
      worst = max(worst, joined_swr(from_line, from_stub, radio_ohms))
    }
  }

  worst
}

// The line equations give an SWR within the limit at that point, when the pieces have these
// lengths.
spec fn Bench.is_within(self, cut: Design, at: Size, lengths: (Int, Int), limit: Swr) -> Bool {
  point = @points.get(at) else return false
  any from_line: Admittance {
    any from_stub: Admittance {
      @gives(:line, cut.line.cable, lengths.0, point, from_line)
        and @gives(:stub(cut.end), cut.stub.cable, lengths.1, point, from_stub)
        and joined_swr(from_line, from_stub, @job.goal.radio_ohms) returns _
        and joined_swr(from_line, from_stub, @job.goal.radio_ohms) <= limit
    }
  }
}

// That's so for every pair of miscuts in whole millimeters.
pub spec fn Bench.stays_within(
  self,
  cut: Design,
  tolerance: Tolerance,
  at: Size,
  limit: Swr,
) -> Bool {
  opaque
  every line_mm in cut.line.miscuts(tolerance) {
    every stub_mm in cut.stub.miscuts(tolerance) { @is_within(cut, at, (line_mm, stub_mm), limit) }
  }
}

// The worst SWR at each point, over every way to miscut both pieces. Trying only the longest and
// shortest cuts would miss a resonance that lies between them.
pub fn Bench.worst_swrs(self, design: Design, tolerance: Tolerance) -> List<Swr> {
  claim if succeeds {
    result.size == @points.size and every at, worst in result {
      every limit: Swr {
        if worst <= limit { @stays_within(design, tolerance, at, limit) }
      }
    }
  }

  lines = @admittances(:line, design.line.cable, design.line.miscuts(tolerance), @points)
  stubs =
    @admittances(:stub(design.end), design.stub.cable, design.stub.miscuts(tolerance), @points)
  parallel.filled_by(@points.size, at => worst_pairing(lines[at], stubs[at], @job.goal.radio_ohms))
}

// The SWR at each point if both cuts are exact.
pub fn Bench.exact_swrs(self, design: Design) -> List<Swr> { @worst_swrs(design, 0) }

// The share of the power arriving at the junction that gets to the antenna. `tanh` is the line's.
fn efficiency_of(
  point: Reading,
  line_ohms: F64,
  tanh: Complex,
  from_line: Admittance,
  from_stub: Admittance,
) -> F64 {
  into_line = from_line.siemens.real
  if into_line == 0.0 { return 0.0 }
  Role.line.load_at(point).efficiency_through(line_ohms, tanh) * into_line
    / (into_line + from_stub.siemens.real)
}

// The line equations give this efficiency at that point, if both cuts are exact.
spec fn Bench.delivers(self, cut: Design, point: Reading, efficiency: F64) -> Bool {
  opaque
  coax = @job.cables.get(cut.line.cable) else return false
  any tanh: Complex {
    any from_line: Admittance {
      any from_stub: Admittance {
        hyperbolic.passes_checks(tanh_argument(coax, point, cut.line.length), tanh)
          and @gives(:line, cut.line.cable, cut.line.length, point, from_line)
          and @gives(:stub(cut.end), cut.stub.cable, cut.stub.length, point, from_stub)
          and identical(efficiency, efficiency_of(point, coax.ohms, tanh, from_line, from_stub))
      }
    }
  }
}

// The power that's lost at that point is within her heat limit.
pub spec fn Bench.stays_cool(self, cut: Design, point: Reading) -> Bool {
  opaque
  any efficiency: F64 {
    @delivers(cut, point, efficiency) and @job.goal.is_cool(efficiency)
  }
}

// The least efficiency with this stub. `tanhs` has one for each length that the line may have.
fn Bench.worst_of_lines(
  self,
  cut: Design,
  point: Reading,
  tanhs: [Complex],
  from_stub: Admittance,
) -> F64 {
  claim if succeeds
      and tanhs.size == 1
      and hyperbolic.passes_checks(
        tanh_argument(@job.cables[cut.line.cable], point, cut.line.length),
        tanhs[0],
      )
      and @gives(:stub(cut.end), cut.stub.cable, cut.stub.length, point, from_stub) {
    @delivers(cut, point, result)
  }

  ohms = @job.cables[cut.line.cable].ohms
  each_length = tanhs.map(tanh => {
    from_line = Role.line.load_at(point).admittance_through(ohms, tanh)
    efficiency_of(point, ohms, tanh, from_line, from_stub)
  })

  each_length.min() else panic("a piece has a length")
}

// The least efficiency at each of these points, over every way to miscut both pieces.
pub fn Bench.worst_efficiencies(
  self,
  design: Design,
  tolerance: Tolerance,
  points: [Reading],
) -> List<F64> {
  claim if succeeds { result.size == points.size }
  claim if succeeds and tolerance == 0 {
    every at, efficiency in result { @delivers(design, points[at], efficiency) }
  }

  // However the line is cut, the stub with the most conductance takes the most power.
  stubs = @admittances(:stub(design.end), design.stub.cable, design.stub.miscuts(tolerance), points)
    .map(row => row.max_by(seen => seen.siemens.real) else panic("a piece has a length"))

  (coax, lengths) = (@job.cables[design.line.cable], design.line.miscuts(tolerance))
  tanhs = hyperbolic.tanh_each(tanh_arguments(coax, points, lengths))
  List.filled_by(points.size, at => {
    row = tanhs[at * lengths.size..(at + 1) * lengths.size]
    @worst_of_lines(design, points[at], row, stubs[at])
  })
}

// The efficiency at each of these points, if both cuts are exact.
pub fn Bench.efficiencies(self, design: Design, points: [Reading]) -> List<F64> {
  claim if succeeds {
    result.size == points.size and every at, efficiency in result {
      if @job.goal.is_cool(efficiency) { @stays_cool(design, points[at]) }
    }
  }

  @worst_efficiencies(design, 0, points)
}
