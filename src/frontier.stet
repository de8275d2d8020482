// Finds the designs that may match a stretch of some width, by branch and bound.
//
// A region's promise is a match that none of its designs can beat. A region is dropped once its
// promise isn't wanted, and is otherwise halved until it's one design with one start.

import ./affine { Inputs }
import ./bench { Bench }
import ./design { Design }
import ./guess { Guess }
import ./job { Job }
import ./line { Swr, off_scale }
import ./ranking { Match }
import ./region { Picks, Region }
import ./spot { Spot }
import ./stretch { Stretch }
import ./sweep { Passage, Starts, Sweep, Wave }

data Lead {
  within: Region,
  promise: Match,  // the region's shortest design, with the least width that's still wanted
  guess: Guess,
  may_be_wider: Bool,  // than its promise. If not, it can only win by a better match.
  halvings: Size = 0,
}

data Queued { order: (Bool, F64, Int), lead: Box<Lead> }

fn is_before(a: Queued, b: Queued) -> Bool { a.order < b.order }

// What all the regions with the same starts and width share. `probes` has the waves at each share,
// and then at each pin. A pin has none unless every one of these stretches includes it.
data Window { starts: Starts, passages: List<Passage>, probes: List<List<Wave>> = [] }

pub type Frontier {
  job: read Job,
  swept: read Sweep,
  hertz: Int,             // the least width that's wanted
  shares: List<F64>,      // how far into the stretch each probe is
  pins: List<Size> = [],  // the marks where a design did worse than its probes showed
  windows: Map<(Starts, Int), Window?> = Map(),
  queue: Heap<Queued> = Heap(),
  offered: Set<(Design, Size)> = Set(),  // with the first mark of each one's stretch
}

pub fn Frontier.new(on: Bench, swept: Sweep, hertz: Int) -> Frontier {
  var made = Frontier { job: on.job, swept, hertz, shares: guess.first_probes(swept) }
  for whole in region.whole_regions(on, Starts { first: 0, last: swept.marks.size - 1 }) {
    if made.lead(whole, hertz, 1, guess.first_picks) is some(lead) { made.add(lead) }
  }

  made
}

// Gives up on the stretches that are narrower than this.
pub fn Frontier.widen(edit self, hertz: Int) {
  if hertz <= @hertz { return }
  @hertz = hertz
  @windows.clear()
}

fn Window.new(swept: Sweep, rough: Starts, hertz: Int) -> Window? {
  starts = try swept.trimmed(rough, hertz)
  Window { starts, passages: swept.passages(starts, hertz) }
}

// Makes sure that `windows` has this one, with a probe for each share and pin.
fn Frontier.recall(edit self, starts: Starts, hertz: Int) {
  edit found = @windows.get_or_insert_by((starts, hertz), () => Window.new(@swept, starts, hertz))
  edit window = found else return
  if window.probes.size == @shares.size + @pins.size { return }

  // All of these stretches include the marks from `low` to `high`.
  (first, low) = (window.starts.first, window.starts.last)
  high = @swept.mark_past(first, hertz)

  // Noisy readings blur a probe that moves with the start, so then only the two ends do.
  at_start = window.passages[0].legs[0].start.antenna.nepers
  is_fixed = low < high and at_start.error > at_start.slopes.reach()
  for share in @shares[min(window.probes.size, @shares.size)..] {
    offset = (share * F64(hertz)).round().to_int() else panic("it's within the stretch")
    window.probes.push(
      if is_fixed and 0.0 < share < 1.0 {
        @swept.waves_at(window.starts, @swept.mark_past((first + low) / 2, offset).clamp(low, high))
      } else {
        @swept.waves(window.starts, offset)
      }
    )
  }

  for mark in @pins[window.probes.size - @shares.size..] {
    window.probes.push(if low <= mark <= high { @swept.waves_at(window.starts, mark) } else { [] })
  }
}

// It's none if none of the region's designs can be cut, or can match a stretch that's so wide. None
// of them does better than `known`.
fn Frontier.lead(edit self, rough: Region, hertz: Int, known: Swr, picks: Picks) -> Lead? {
  goal = @job.goal
  @recall(rough.starts, hertz)
  window = try @windows[(rough.starts, hertz)]
  within = try Region { ..rough, starts: window.starts }.trimmed(window.passages)
  if not within.shortest().fits(@job.cables, goal.tolerance) { return none }

  least = max(known, within.resonant_swr(window.passages, goal))
  outlook = try within.outlook(window.probes, picks, least, goal)
  (first, last) = (window.starts.first, @swept.mark_past(window.starts.last, hertz))
  Lead {
    within,
    promise: Match {
      design: within.shortest(),
      stretch: Stretch { first, last, hertz, worst: outlook.swr },
    },
    guess: Guess(within, window.probes, window.passages, picks, outlook.place, goal),
    may_be_wider: hertz < @job.width(),
  }
}

// Any match rules out all that are narrower. So while a wider one may be found, it pays to go where
// one seems likely, and to finish what's begun. After that, the best promise comes first.
fn Frontier.add(edit self, take lead: Lead) {
  promised = F64(lead.promise.stretch.worst)
  cost = if lead.may_be_wider {
    (promised + lead.guess.swr) / F64(@job.goal.target) - 0.002 * F64(lead.halvings)
  } else {
    promised
  }

  order = (not lead.may_be_wider, cost, lead.promise.rank().1)
  @queue.push(Queued { order, lead: Box.of(lead) }, is_before)
}

// Queues a part of a lead's region, unless it can't make a match that's wanted.
fn Frontier.consider(edit self, within: Region, parent: Lead, is_wanted: fn(Match) -> Bool) {
  (promised, picks) = (parent.promise.stretch, parent.guess.picks)
  hertz = max(@hertz, promised.hertz)
  var lead = @lead(within, hertz, promised.worst, picks) else return
  if not is_wanted(lead.promise) {
    // Only a wider stretch could save it.
    lead = @lead(within, hertz + 1, promised.worst, picks) else return
  } else if not parent.may_be_wider {
    lead.may_be_wider = false
  } else if hertz == @hertz and lead.guess.swr <= F64(@job.goal.target) {
    lead.may_be_wider = @lead(within, hertz + 1, promised.worst, lead.guess.picks) is not none
  }

  lead.halvings = parent.halvings + 1
  @add(lead)
}

// A design's SWR at any mark is at least this. It's none if it can't match there.
fn Frontier.swr_at(self, single: Region, mark: Size) -> Swr? {
  probes = [@swept.waves_at(single.starts, mark)]
  picks = Picks { swr: [Spot(single, probes, 0, Inputs {}, @job.goal).pick], heat: [0] }
  single.outlook(probes, picks, 1, @job.goal)?.swr
}

// Tries a lead with one design and one start at a mark, and returns an SWR that it reaches.
fn Frontier.recheck(edit self, single: Lead, mark: Size) -> Swr {
  hoped = single.promise.stretch
  swr = @swr_at(single.within, mark) else off_scale

  // If the probes made it look better than it is, they'll do the same for its neighbors. The new
  // one stays at this mark wherever they start, since the cause is often one noisy reading.
  if swr > hoped.worst and hoped.first < mark < hoped.last { _ = @pins.push_unique(mark) }

  max(swr, hoped.worst)
}

// The design of such a lead, on the longest run of marks that it may match.
fn Frontier.candidate(edit self, single: Lead) -> Match? {
  var first = single.promise.stretch.first, last = single.promise.stretch.last
  spots = List.filled_by(last - first + 1, at => {
    Spot(
      single.within,
      [@swept.waves_at(single.within.starts, first + at)],
      0,
      Inputs {},
      @job.goal,
    )
  })

  highest = spots.find_max_by(spot => spot.swr) else panic("a stretch has a mark")
  hottest = spots.find_min_by(spot => spot.efficiency) else panic("a stretch has a mark")
  worst = max(@recheck(single, first + highest), @recheck(single, first + hottest))
  if worst > @job.goal.target { return none }

  while first > 0 and @swr_at(single.within, first - 1) is not none { first -= 1 }
  while last + 1 < @swept.marks.size and @swr_at(single.within, last + 1) is not none { last += 1 }
  Match {
    design: single.promise.design,
    stretch: Stretch { first, last, hertz: @swept.hertz_between(first, last), worst },
  }
}

// Returns a design that's worth judging, with the best stretch that it may have.
//
// Once `is_wanted` has refused a match, it has to refuse it again, and any worse one of its layout.
pub fn Frontier.next(edit self, is_wanted: fn(Match) -> Bool) -> Match? {
  while @queue.pop(is_before) is some(queued) {
    lead = queued.lead
    if lead.promise.stretch.hertz < @hertz or not is_wanted(lead.promise) {
      @consider(lead.within, lead, is_wanted)
    } else if lead.guess.axis is some(axis) {
      for half in lead.within.halves(axis) { @consider(half, lead, is_wanted) }
    } else if @candidate(lead) is some(found) and is_wanted(found) {
      // Several starts may lead to the same stretch.
      if @offered.add((found.design, found.stretch.first)) { return found }
    }
  }

  none
}
