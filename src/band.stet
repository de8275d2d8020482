// A band to match, and what her readings say of it.

import ./antenna { Antenna, Hertz, megahertz }

pub data Edges { low: Hertz, high: Hertz }

// As the report's heading has them.
pub fn Edges.written(self) -> Text {
  if @low == @high {
    "{megahertz(@low)} MHz"
  } else {
    "{megahertz(@low)} to {megahertz(@high)} MHz"
  }
}

// `antenna` has the band's edges and the readings between them. The search is given no others.
pub data Band { antenna: Antenna, readings_used: Size, wide_gaps: List<Edges>, is_named: Bool }

// How far apart two neighboring readings may be, as a share of the lower, before she's warned.
const spacing_percent = 5

// The neighbors that are so far apart that the line between them is only a guess.
fn wide_gaps_in(used: Antenna) -> List<Edges> {
  claim every at in 1..used.readings.size {
    (low, high) = (used.readings[at - 1].frequency, used.readings[at].frequency)
    if 20 * high > 21 * low { result.has(Edges { low, high }) }
  }

  readings = used.readings
  List
    .filled_by(readings.size - 1, at => Edges {
      low: readings[at].frequency,
      high: readings[at + 1].frequency,
    })
    .filter(gap => 100 * (gap.high - gap.low) > spacing_percent * gap.low)
}

// With no band named, it runs from her lowest reading to her highest.
pub fn Band.of_all(take screened: Antenna) -> Band {
  Band {
    readings_used: screened.readings.size,
    wide_gaps: wide_gaps_in(screened),
    antenna: screened,
    is_named: false,
  }
}

// How far outside an edge its reading may be, as a share of the edge's frequency.
const reach_percent = 5

// The band has no reading at this edge, or within reach outside it.
pub data Unmeasured { band: Edges, edge: Hertz }

pub fn Unmeasured.explained(self) -> Text {
  side = if @edge == @band.low { "below" } else { "above" }
  "there's no usable reading at {megahertz(@edge)} MHz, or up to {reach_percent}% {side} it, "
    + "for the band {@band.written()}"
}

pub fn Band.named(screened: Antenna, edges: Edges) -> Band {
  require edges.low < edges.high

  // It's never narrowed.
  claim if succeeds { result.edges() == edges }

  Band.of_used(screened.used_for(edges.low, edges.high), edges)
}

fn Band.of_used(used: Antenna, edges: Edges) -> Band {
  for (edge, outside) in [
    (edges.low, edges.low - used.lowest()),
    (edges.high, used.highest() - edges.high),
  ] {
    if not (0 <= 100 * outside <= reach_percent * edge) { fail Unmeasured { band: edges, edge } }
  }

  Band {
    antenna: used.clipped(edges.low, edges.high),
    readings_used: used.readings.size,
    wide_gaps: wide_gaps_in(used),
    is_named: true,
  }
}

// Readings that a band doesn't use make no difference to it.
pub proof fn unused_readings_are_ignored(a: Antenna, b: Antenna, edges: Edges) {
  require edges.low < edges.high
  require identical(
    a.readings.filter(reading => antenna.is_used(reading, a.readings, edges.low, edges.high)),
    b.readings.filter(reading => antenna.is_used(reading, b.readings, edges.low, edges.high)),
  )

  claim if Band.named(a, edges) returns one and Band.named(b, edges) returns other {
    identical(one, other)
  }
}

pub fn Band.lowest(self) -> Hertz { @antenna.lowest() }

pub fn Band.highest(self) -> Hertz { @antenna.highest() }

pub fn Band.edges(self) -> Edges { Edges { low: @lowest(), high: @highest() } }
