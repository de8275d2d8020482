// Measures a design's stretch on marks, which are far finer than the bench's points.

import parallel
import ./antenna { Reading }
import ./bench { Bench }
import ./ceiling { Trial }
import ./design { Design }
import ./line { Swr }
import ./stretch { Stretch }
import ./survey { mark_from }

// Both ends of these marks, and the bench's points between them, as positions in the marks.
fn corners(on: Bench, marks: [Reading]) -> List<Size> {
  var found: List<Size> =
    on.points.map(point => min(mark_from(marks, point.frequency), marks.size - 1))
  found.dedup()
  found
}

// No point of the bench may lie inside these marks.
fn highest_swr(on: Bench, cut: Design, marks: [Reading], low_enough: Swr) -> Swr {
  Trial { job: on.job, design: cut, from: marks[0], to: marks[marks.size - 1] }.highest_swr(
    low_enough: low_enough
  )
}

// For each step from one mark to the next, an SWR that meets the target just if the step does. Most
// are settled all at once.
fn step_swrs(on: Bench, cut: Design, marks: [Reading]) -> List<Swr> {
  target = on.job.goal.target
  swr = highest_swr(on, cut, marks, target)
  if swr <= target or marks.size <= 2 { return List.filled(marks.size - 1, swr) }
  middle = marks.size / 2
  step_swrs(on, cut, marks[..middle + 1]) + step_swrs(on, cut, marks[middle..])
}

// A design's widest stretch in these marks. Its worst SWR is only known to meet the target.
pub fn widest_run(on: Bench, cut: Design, marks: [Reading]) -> Stretch? {
  goal = on.job.goal
  ends = corners(on, marks)
  var between: List<Swr> = [line.off_scale]
  parts =
    parallel.filled_by(ends.size - 1, at => step_swrs(on, cut, marks[ends[at]..ends[at + 1] + 1]))
  for part in parts { between.extend(part) }

  efficiencies = on.efficiencies(cut, marks)
  swrs = parallel.filled_by(marks.size, at => {
    if not goal.is_cool(efficiencies[at]) { return line.off_scale }
    if between[at] <= goal.target { return between[at] }
    highest_swr(on, cut, marks[at..at + 1], goal.target)
  })

  stretch.widest(marks, swrs, between, goal.target)
}

// The highest SWR from the first of these marks to the last, with any miscut.
pub fn worst_swr(on: Bench, cut: Design, marks: [Reading]) -> Swr {
  ends = corners(on, marks)
  var worst = highest_swr(on, cut, marks[marks.size - 1..], 1)
  for at in 1..ends.size {
    worst = max(worst, highest_swr(on, cut, marks[ends[at - 1]..ends[at] + 1], worst))
  }

  worst
}
