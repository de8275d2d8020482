// Finds the marks that lie nearest the smooth curve through noisy readings.
//
// A probe that moves with the start is blurred by the noise of every mark that it passes, so it
// steps from one calm mark to the next. Any marks in the stretch would be sound.

import ./antenna { Reading }
import ./complex { Complex }
import ./job { Job }
import ./survey { mark_from }

// For each mark, one to use in its place. On a smooth curve, that's the mark itself.
pub data Calm { at_or_above: List<Size>, at_or_below: List<Size> }

// The mean of the reflections within `reach` hertz of each mark.
fn smoothed(marks: [Reading], reflections: [Complex], reach: Int) -> List<Complex> {
  var sums: List<Complex> = [Complex { real: 0.0 }]
  for at, reflection in reflections { sums.push(sums[at] + reflection) }
  marks.map(mark => {
    from = mark_from(marks, mark.frequency - reach)
    to = mark_from(marks, mark.frequency + reach + 1)
    (sums[to] - sums[from]) / F64(to - from)
  })
}

// For each position, the one at or below it whose noise, with the steps to get there, is least.
fn calmest_below(noise: [F64], steps: [F64]) -> List<Size> {
  var found: List<Size> = [0], least = noise[0]
  for before, step in steps {
    found.push(if least + step < noise[before + 1] { found[before] } else { before + 1 })
    least = min(least + step, noise[before + 1])
  }

  found
}

// About how far a cable turns a reflection across half of a stretch.
const cable_turn = 0.02

// The anchor is about half of a stretch.
pub fn Calm.new(asked: Job, marks: [Reading], anchor: Int) -> Calm {
  reflections = marks.map(mark => (mark.impedance / asked.goal.radio_ohms).flipped())

  // With no other reading in reach, a sharp corner is the antenna's own, and isn't noise.
  spacing = asked.width() / asked.bands.sum(wanted => wanted.antenna.readings.size)
  curve = smoothed(marks, reflections, if anchor / 6 > spacing { anchor / 6 } else { 0 })
  noise = List.filled_by(marks.size, at => (reflections[at] - curve[at]).magnitude())
  steps = List.filled_by(marks.size - 1, at => {
    share = F64(marks[at + 1].frequency - marks[at].frequency) / F64(max(anchor, 1))
    (curve[at + 1] - curve[at]).magnitude() + cable_turn * share
  })

  from_top = calmest_below(noise.reversed(), steps.reversed())
  Calm {
    at_or_above: from_top.reversed().map(at => marks.size - 1 - at),
    at_or_below: calmest_below(noise, steps),
  }
}
