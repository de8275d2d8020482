// The marks where some design did worse than its probes showed.
//
// The cause is often one stray or noisy reading, which spoils other designs too. None of this
// changes the answer, only how long it takes.

import ./sketch { Sketch }

pub type Pins {
  marks: List<Size> = [],  // in rising order
  credit: Int = 0,         // how many marks may be sketched in looking for more
}

pub fn Pins.new() -> Pins { Pins {} }

pub fn Pins.add(edit self, mark: Size) {
  at = @marks.partition_point(pin => pin < mark)
  if @marks.get(at) != mark { @marks.insert(at, mark) }
}

pub fn Pins.add_all(edit self, other: Pins) {
  for mark in other.marks { @add(mark) }
}

// Those from `low` to `high`, both included.
pub fn Pins.between(self, low: Int, high: Int) -> [Size] {
  from_low = @marks[@marks.partition_point(pin => pin < low)..]
  from_low[..from_low.partition_point(pin => pin <= high)]
}

// On average, looking takes a fraction of the time that the region itself does.
const marks_per_look = 8

// A mark that's only a little worse than was thought isn't worth a pin.
const least_surprise = 1.002

// Pins the worst mark of a sketch's stretch, if it's worse than `hoped`. A long stretch is only
// looked at now and then.
pub fn Pins.look_along(edit self, drawn: Sketch, hoped: F64) {
  @credit += marks_per_look
  if @credit <= drawn.last - drawn.first { return }

  @credit -= drawn.last - drawn.first + 1
  snag = drawn.worst_in_stretch()
  if snag.swr > hoped * least_surprise { @add(snag.mark) }
}
