import ./fixtures { points_at }

// The widest stretch if there's no peak between two points.
fn widest_at_points(points: [Reading], swrs: [Swr], target: Swr) -> Stretch? {
  widest(points, swrs, swrs, target)
}

test "width is measured in hertz, and not in points" {
  expect widest_at_points(points_at([1, 2, 3, 4, 10, 20]), [1, 1, 1, 3, 2, 1.5], 2)
    == Stretch { first: 4, last: 5, hertz: 10_000, worst: 2 }
}

test "of two equally wide stretches, the better match wins" {
  expect widest_at_points(points_at([1, 2, 3, 4, 5]), [1.9, 1, 3, 1.2, 1.5], 2)
    == Stretch { first: 3, last: 4, hertz: 1000, worst: 1.5 }
}

test "one point is a stretch, and a near miss isn't" {
  expect widest_at_points(points_at([1, 2]), [2.01, 2], 2)
    == Stretch { first: 1, last: 1, hertz: 0, worst: 2 }
  expect widest_at_points(points_at([1, 2]), [2.01, 9], 2) is none
}

test "a peak between two points counts, and ends the stretch if it misses the target" {
  points = points_at([1, 2, 3, 5])
  expect widest(points, [1, 1, 1, 1], [9, 1, 2, 1], 2)
    == Stretch { first: 0, last: 3, hertz: 4000, worst: 2 }
  expect widest(points, [1, 1, 1, 1], [9, 1, 2.01, 1.5], 2)
    == Stretch { first: 2, last: 3, hertz: 2000, worst: 1.5 }
}

type Small = Int where 1 <= it <= 4

test "no run of matched points ranks above the widest" (steps: List<(Small, Small, Small)>) {
  points = points_at(List.filled_by(steps.size, at => steps[..at + 1].sum(step => step.0)))
  swrs = steps.map(step => Swr(step.1))
  between = steps.map(step => Swr(step.2))
  found = widest(points, swrs, between, 3)
  for first in 0..swrs.size {
    for last in first..swrs.size {
      worst =
        (swrs[first..last + 1] + between[first + 1..last + 1]).max() else panic("there's a point")
      if worst > 3 { break }
      expect found is some(best)
        and best.rank() <= (points[first].frequency - points[last].frequency, worst)
    }
  }
}
