// Finds the designs that may match a stretch of some width, by branch and bound.
//
// A region is dropped once its best case isn't wanted, and is otherwise halved until it's one
// design with one start. search.stet says how this fits with the rest.

import ./affine { Inputs }
import ./bench { Bench }
import ./design { Design }
import ./hunch { Hunch }
import ./job { Job }
import ./line { Swr, off_scale }
import ./pins { Pins }
import ./ranking { Match }
import ./region { Picks, Probe, Probes, Region }
import ./sketch { Sketch }
import ./spot { Spot }
import ./stretch { Stretch }
import ./survey { Starts, Survey }
import ./window { Window }

// A region that hasn't been ruled out.
data Prospect {
  within: Region,
  best_case: Match,  // as its bounds gave it

  // These only choose what's tried next.
  hunch: Hunch,
  may_be_wider: Bool,  // than its best case. If not, it can only win by a better match.
  halvings: Size = 0,
}

data Queued { order: (Bool, F64, Int), prospect: Box<Prospect> }

fn is_before(a: Queued, b: Queued) -> Bool { a.order < b.order }

pub type Frontier {
  job: read Job,
  survey: read Survey,
  hertz: Int,         // the least width that's wanted
  shares: List<F64>,  // how far into the stretch each probe is
  pub readonly pins: Pins = Pins(),
  windows: Map<(Starts, Int), Window?> = Map(),
  queue: Heap<Queued> = Heap(),
  offered: Set<(Design, Size)> = Set(),  // with the first mark of each one's stretch
}

// It has no regions yet.
pub fn Frontier.idle(on: Bench, survey: Survey, hertz: Int) -> Frontier {
  Frontier { job: on.job, survey, hertz, shares: hunch.first_probes(survey) }
}

// Takes on every design, with every start.
pub fn Frontier.begin(edit self, on: Bench) {
  for whole in region.whole_regions(on, Starts { first: 0, last: @survey.marks.size - 1 }) {
    if @assess(whole, @hertz, 1, hunch.first_picks) is some(prospect) { @add(prospect) }
  }
}

pub fn Frontier.learn(edit self, pinned: Pins) { @pins.add_all(pinned) }

// How many regions it has left.
pub fn Frontier.waiting(self) -> Size { @queue.size }

// Gives half of its regions to another. They're those with the higher starts, so that the two
// seldom need the same windows.
pub fn Frontier.hand_over(edit self, edit other: Frontier) {
  var all = List<Queued>()
  while @queue.pop(is_before) is some(queued) { all.push(queued) }
  all.sort_by(queued => queued.prospect.within.starts.first + queued.prospect.within.starts.last)
  kept = all.size / 2
  for at, queued in take all {
    if at < kept { @queue.push(queued, is_before) } else { other.queue.push(queued, is_before) }
  }

  other.learn(@pins)
}

// Gives up on the stretches that are narrower than this.
pub fn Frontier.widen(edit self, hertz: Int) {
  if hertz <= @hertz { return }
  @hertz = hertz
  @windows.clear()
}

// Room is counted in miscuts, and this much is about 60 MB of windows.
const max_miscuts = 200_000

// What a wave takes up, apart from its own miscuts.
const miscuts_per_wave = 20

// A window's even share of the marks is their number over how many windows fit. To be kept, its
// starts have to span this many shares. Those that do fill about an eighth of the room.
const least_shares_kept = 16

// A long sweep has tens of thousands of windows. Those with few starts are the quickest to make
// again, and leaving them out frees most of the room.
fn Frontier.make_room(edit self) {
  most = max_miscuts / @survey.traces.sum(traced => miscuts_per_wave + traced.errors.size)
  if @windows.size <= most { return }
  @windows.retain((key, _) => {
    (key.0.last - key.0.first) * most >= least_shares_kept * @survey.marks.size
  })
}

// The bounds alone say whether a region is kept, and it's none if they rule it out. The hunch is
// only formed afterward. None of the region's designs may do better than `known`.
fn Frontier.assess(edit self, rough: Region, hertz: Int, known: Swr, picks: Picks) -> Prospect? {
  @make_room()
  edit found = @windows.get_or_insert_by(
    (rough.starts, hertz),
    () => Window.new(@survey, rough.starts, hertz, @shares),
  )

  edit seen = found else return none
  bounds = try seen.bounds(@job, @survey, rough, known, picks)
  Prospect {
    within: bounds.within,
    best_case: bounds.best_case,
    hunch: Hunch(bounds, edit seen, edit @pins, @survey, picks, @job.goal),
    may_be_wider: hertz < @job.width(),
  }
}

// Any match rules out all that are narrower. So while a wider one may be found, the hunches choose
// what's tried next. After that, it's the lowest bound.
fn Frontier.add(edit self, take prospect: Prospect) {
  least = prospect.best_case.stretch.worst
  cost = if prospect.may_be_wider {
    prospect.hunch.cost(least, prospect.halvings, @job.goal)
  } else {
    F64(least)
  }

  order = (not prospect.may_be_wider, cost, prospect.best_case.rank().1)
  @queue.push(Queued { order, prospect: Box.of(prospect) }, is_before)
}

// Queues a part of a prospect's region, unless it can't make a match that's wanted.
fn Frontier.consider(edit self, within: Region, parent: Prospect, is_wanted: fn(Match) -> Bool) {
  (least, picks) = (parent.best_case.stretch, parent.hunch.picks)
  hertz = max(@hertz, least.hertz)
  var prospect = @assess(within, hertz, least.worst, picks) else return
  if not is_wanted(prospect.best_case) {
    // Only a wider stretch could save it.
    prospect = @assess(within, hertz + 1, least.worst, picks) else return
  } else if not parent.may_be_wider {
    prospect.may_be_wider = false
  } else if hertz == @hertz and prospect.hunch.swr <= F64(@job.goal.target) {
    prospect.may_be_wider =
      @assess(within, hertz + 1, least.worst, prospect.hunch.picks) is not none
  }

  prospect.halvings = parent.halvings + 1
  @add(prospect)
}

// A design's SWR at any mark is at least this. It's none if it can't match there.
fn Frontier.swr_at(self, single: Region, mark: Size) -> Swr? {
  probe = Probe.mark(mark)
  probes: Probes = Map.of_pairs([(probe, @survey.waves_at(single.starts, mark))])
  picks = Picks { swr: [Spot(single, probes, probe, Inputs {}, @job.goal).pick], heat: [probe] }
  single.outlook(probes, picks, 1, @job.goal)?.swr
}

// The design of a prospect with one design and one start, on the longest run of marks that it may
// match.
fn Frontier.candidate(edit self, single: Prospect) -> Match? {
  hoped = single.best_case.stretch

  // The sketch only chooses a mark of the stretch. It's a bound that says how bad that mark is.
  mark = Sketch(single.within, @survey, hoped.hertz, Inputs {}, @job.goal).worst_in_stretch().mark
  worst = max(hoped.worst, @swr_at(single.within, mark) else off_scale)

  // If the probes made it look better than it is, they'll do the same for its neighbors.
  if worst > hoped.worst { @pins.add(mark) }
  if worst > @job.goal.target { return none }

  var first = hoped.first, last = hoped.last
  while first > 0 and @swr_at(single.within, first - 1) is not none { first -= 1 }
  while last + 1 < @survey.marks.size and @swr_at(single.within, last + 1) is not none { last += 1 }
  Match {
    design: single.best_case.design,
    stretch: Stretch { first, last, hertz: @survey.hertz_between(first, last), worst },
  }
}

// Returns a design that's worth judging, with the best stretch that it may have.
//
// Once `is_wanted` has refused a match, it has to refuse it again, and any worse one of its layout.
// With a limit on its patience, it gives up after so many regions.
pub fn Frontier.next(edit self, is_wanted: fn(Match) -> Bool, patience: Size? = none) -> Match? {
  var tried = 0
  while tried != patience and @queue.pop(is_before) is some(queued) {
    tried += 1
    prospect = queued.prospect
    if prospect.best_case.stretch.hertz < @hertz or not is_wanted(prospect.best_case) {
      @consider(prospect.within, prospect, is_wanted)
    } else if prospect.hunch.axis(prospect.within) is some(axis) {
      for half in prospect.within.halves(axis) { @consider(half, prospect, is_wanted) }
    } else if @candidate(prospect) is some(found) and is_wanted(found) {
      if not prospect.may_be_wider and found.stretch.worst > prospect.best_case.stretch.worst {
        // Judging is slow, so it waits for any that may now be better.
        var later = copy prospect
        later.best_case.stretch.worst = found.stretch.worst
        @add(later)
      } else if @offered.add((found.design, found.stretch.first)) {
        return found  // Several starts may give the same stretch.
      }
    }
  }

  none
}
