// Finds the widest part of the band that meets the target.

import ./antenna { Reading }
import ./line { Swr }

// The points from `first` to `last`, both included.
pub data Stretch { first: Size, last: Size, hertz: Int, worst: Swr }

// A wider stretch comes first, and then a better worst match. Among designs that cover the whole
// band, that leaves only the worst match.
pub fn Stretch.rank(self) -> (Int, Swr) { (-@hertz, @worst) }

pub fn Stretch.is_whole(self, point_count: Size) -> Bool {
  @first == 0 and @last == point_count - 1
}

// `swrs` has an SWR for each point. Of two stretches that rank the same, the lower one is returned.
pub fn widest(points: [Reading], swrs: [Swr], target: Swr) -> Stretch? {
  require swrs.size == points.size

  // The stretch meets the target at each of its points, and is missing only if no point does.
  claim (result is none) == every swr in swrs { swr > target }
  claim if result is some(found) {
    found.first <= found.last < swrs.size
      and found.worst <= target
      and every at in found.first..found.last + 1 { swrs[at] <= found.worst }
  }

  var best: Stretch? = none, first = 0, worst: Swr = 0
  for last, swr in swrs {
    if swr > target {
      first = last + 1
      worst = 0
      continue
    }

    worst = max(worst, swr)
    run = Stretch { first, last, hertz: points[last].frequency - points[first].frequency, worst }
    if best is some(leader) and leader.rank() <= run.rank() { continue }
    best = run
  }

  best
}
