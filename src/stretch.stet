// Finds the widest part of the band that meets the target.

import ./antenna { Reading, is_rising }
import ./line { Swr }

// The points from `first` to `last`, both included.
pub data Stretch { first: Size, last: Size, hertz: Int, worst: Swr }

// A wider stretch comes first, and then a better worst match. Among designs that cover the whole
// band, that leaves only the worst match.
pub fn Stretch.rank(self) -> (Int, Swr) { (-@hertz, @worst) }

pub fn Stretch.is_whole(self, point_count: Size) -> Bool {
  @first == 0 and @last == point_count - 1
}

spec fn all_meet(swrs: [Swr], between: [Swr], low: Int, high: Int, target: Swr) -> Bool {
  (every at, swr in swrs {
    if low <= at <= high { swr <= target }
  })
    and every at, swr in between {
      if low < at <= high { swr <= target }
    }
}

// `swrs` has the SWR at each point, and `between` the highest on the way to it from the point
// before, which means nothing for the first. Of two stretches that rank the same, the lower one is
// returned.
pub fn widest(points: [Reading], swrs: [Swr], between: [Swr], target: Swr) -> Stretch? {
  require swrs.size == points.size, between.size == points.size

  // The stretch meets the target at and between its points, and is missing only if no point does.
  claim (result is none) == every swr in swrs { swr > target }
  claim if result is some(found) {
    found.first <= found.last < swrs.size
      and found.worst <= target
      and (every at in found.first..found.last + 1 { swrs[at] <= found.worst })
      and every at in found.first + 1..found.last + 1 { between[at] <= found.worst }
  }

  // No wider run of points meets the target.
  claim if result is some(found) {
    found.hertz == points[found.last].frequency - points[found.first].frequency
  }

  claim if is_rising(points) and result is some(found) {
    every low in 0..swrs.size {
      every high in low..swrs.size {
        if all_meet(swrs, between, low, high, target) {
          points[high].frequency - points[low].frequency <= found.hertz
        }
      }
    }
  }

  var best: Stretch? = none, first = 0, worst: Swr = 0
  for last, swr in swrs {
    invariant first == 0 or swrs[first - 1] > target or (first < last and between[first] > target)
    invariant if first < last {
      worst <= target
        and (every at in first..last { swrs[at] <= worst })
        and every at in first + 1..last { between[at] <= worst }
    }

    if swr > target {
      first = last + 1
      continue
    }

    if between[last] > target { first = last }
    worst = if last == first { swr } else { max(worst, max(between[last], swr)) }
    run = Stretch { first, last, hertz: points[last].frequency - points[first].frequency, worst }
    if best is some(so_far) and so_far.rank() <= run.rank() { continue }
    best = run
  }

  best
}
