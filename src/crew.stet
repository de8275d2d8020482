// Shares one search for a stretch among several cores.
//
// Each hand has a frontier with some of the regions. They stop together to report, so what's found
// doesn't depend on how many cores there are, or which is quickest.

import ./bench { Bench }
import ./frontier { Frontier }
import ./pins { Pins }
import ./ranking { Match }
import ./survey { Survey }

data Hand { open: Frontier, found: Match? = none }

const hand_count = 4

// How many regions each tries before they stop together. A small search ends before it's shared.
const shift = 1000

pub type Crew { hands: List<Hand> }

// An earlier search of the same marks may hand on its pins.
pub fn Crew.new(on: Bench, survey: Survey, hertz: Int, take pinned: Pins) -> Crew {
  var hands = List.filled_by(hand_count, _ => Hand { open: Frontier.idle(on, survey, hertz) })
  hands[0].open.learn(pinned)
  hands[0].open.begin(on)
  Crew { hands }
}

// Gives up on the stretches that are narrower than this.
pub fn Crew.widen(edit self, hertz: Int) {
  for edit hand in @hands { hand.open.widen(hertz) }
}

pub fn Crew.pins(self) -> Pins {
  var pinned = Pins()
  for hand in @hands { pinned.add_all(hand.open.pins) }
  pinned
}

// Each hand that has run out takes half of the regions of the one with the most.
fn Crew.share_out(edit self) {
  for at in 0..@hands.size {
    busiest = @hands.find_max_by(hand => hand.open.waiting()) else panic("it has hands")
    if @hands[at].open.waiting() > 0 or @hands[busiest].open.waiting() < 2 { continue }
    @hands.edit_two(busiest, at, (busy, idle) => busy.open.hand_over(edit idle.open))
  }
}

// Returns some designs that are worth judging, as `Frontier.next` does one. There are none once the
// search is over, or if it has tried about `patience` regions in vain.
pub fn Crew.next(edit self, is_wanted: pure fn(Match) -> Bool, patience: Size?) -> List<Match> {
  var left = patience else Int.max_value()
  loop {
    busy = @hands.count(hand => hand.open.waiting() > 0)
    if busy == 0 or left <= 0 { return [] }

    regions = min(left, shift)
    @hands.parallel_each((_, edit hand) => { hand.found = hand.open.next(is_wanted, regions) })
    finds = @hands.filter_map(hand => hand.found)
    if not finds.is_empty() { return finds }

    left -= regions * busy
    @share_out()
  }
}
