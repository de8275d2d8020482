// The least SWR that a region's designs can keep to, at several frequencies and miscuts at once.

import ./affine { Inputs }
import ./complex { one }
import ./echo { Patch }
import ./simplex { Demand, Point }

// What meets at the tee at one frequency, as multiples of the radio's admittance. Any miscut of the
// line may go with any miscut of the stub.
pub data Tee { lines: List<Patch>, stubs: List<Patch> }

// The admittances within an SWR fill a disc. Easing by e moves its center by e times its radius,
// and the other way round, and it then holds those within 1 + e times that SWR.
fn hardest_at(tees: [Tee], swr: F64, point: Point) -> Demand {
  (center, radius) = ((swr + 1.0 / swr) / 2.0, (swr - 1.0 / swr) / 2.0)
  aim = one * (center + radius * point.easing)
  var farthest: Patch? = none, most = 0.0
  for tee in tees {
    for a in tee.lines {
      from_line = a.at(point.place) - aim
      for b in tee.stubs {
        (squared, errors) = ((from_line + b.at(point.place)).magnitude_squared(), a.error + b.error)
        if squared > (most + errors) * (most + errors) {
          (farthest, most) = (a + b, squared.sqrt() - errors)
        }
      }
    }
  }

  // It mustn't pass the disc's tangent on that side.
  joined = farthest else return Demand {}
  away = joined.at(point.place) - aim
  outward = away / away.magnitude()
  Demand {
    excess: ((joined.center - one * center) * outward.conjugate()).real - joined.error - radius,
    slopes: joined.real * outward.real + joined.imaginary * outward.imaginary,
    relief: center + radius * outward.real,
  }
}

// No place does better than `swr`, and this one seems to do best.
pub data Floor { swr: F64, place: Inputs }

// Raises an SWR that no place beats, until it passes the target. Only places that meet the `musts`
// count.
pub fn floor(tees: [Tee], musts: [Demand], known: F64, target: F64) -> Floor {
  var swr = known
  loop {
    eased = simplex.ease(target / swr - 1.0 + 1e-6, point => {
      musts.first_where(must => must.is_missed_at(point)) else hardest_at(tees, swr, point)
    })

    // An eased disc is a close fit only while the easing is small.
    swr *= 1.0 + eased.easing
    if eased.easing < 0.1 or swr > target { return Floor { swr, place: eased.place } }
  }
}
