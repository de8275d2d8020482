import ./antenna { Reading }
import ./complex { Complex }

fn at(hertz: Int, real: F64 = 50.0, imaginary: F64 = 0.0) -> Reading {
  Reading { frequency: hertz, impedance: Complex { real, imaginary } }
}

const edges = Edges { low: 2000, high: 3000 }

fn band_from(readings: [Reading]) -> Band { Band.named(Antenna.screened(readings), edges) }

test "a band uses the readings in it, and the nearest outside each edge that has none" {
  (hertz, used, corners): (List<Int>, Int, List<Int>) = each(
    ([1990, 2000, 2500, 3000, 3010], 3, [2000, 2500, 3000]),
    ([1980, 1990, 2500, 3000, 3010], 3, [2000, 2500, 3000]),
    ([1990, 2000, 2999, 3010, 3020], 3, [2000, 2999, 3000]),
    ([1980, 1990, 3010, 3020], 2, [2000, 3000]),
  )

  found = band_from(hertz.map(frequency => at(frequency)))
  expect found.readings_used == used
  expect found.antenna.readings.map(reading => reading.frequency) == corners
}

test "an edge with no reading lies on the line between those on either side" {
  found = band_from([at(1900, 10.0, -8.0), at(2300, 30.0, 8.0), at(2900, 0.0), at(3100, 0.0, 4.0)])
  expect found.antenna.readings
    == [at(2000, 15.0, -4.0), at(2300, 30.0, 8.0), at(2900, 0.0), at(3000, 0.0, 2.0)]
}

test "a reading may be outside an edge by a 20th of the edge's frequency" {
  expect band_from([at(1900), at(3150)]).edges() == edges
  expect band_from([at(each(1899, 2001)), at(3150)]) fails Unmeasured { band: edges, edge: 2000 }
  expect band_from([at(1900), at(each(2999, 3151))]) fails Unmeasured { band: edges, edge: 3000 }
  expect band_from([at(1999)]) fails Unmeasured { band: edges, edge: 3000 }
  expect band_from([at(3001)]) fails Unmeasured { band: edges, edge: 2000 }
}

test "a rejected reading is no use to an edge" {
  expect band_from([at(2000), at(2900), at(3000, -1.0)]) fails Unmeasured {
    band: edges,
    edge: 3000,
  }

  expect band_from([at(2000), at(3000, -1.0), at(3100)]).antenna.readings[1].is_possible()
}

test "readings that a band doesn't use make no difference to it" (others: List<(u16, u8, i8)>) {
  own = [at(each(1950, 2000), 20.0, -9.0), at(2400, 25.0), at(each(3000, 3050), 31.0, 7.0)]
  var unused = others.map(((hertz, r, x)) => at(1000 + hertz % 3000, F64(r), F64(x)))
  unused.retain(other => not (own[0].frequency <= other.frequency <= own[2].frequency))
  unused.sort_by(other => other.frequency)
  unused.dedup_by(other => other.frequency)
  expect band_from(unused + own) == band_from(own)
}
