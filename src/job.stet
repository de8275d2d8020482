// A job that has passed screening: her goal, her cables, and the bands to match.

import ./antenna { Hertz }
import ./band { Band, Edges }
import ./cable { Cable, Millimeters }
import ./goal { Goal }

pub type Job {
  pub goal: Goal,
  pub cables: List<Cable>,
  pub readonly bands: List<Band>,
  pub lead_length: Millimeters?,  // only for the report, since it's out of the readings already
  loss_limit_at: Hertz,           // the highest edge that she asked for
}
  // The bands run from the lowest up, and no two touch.
  claim @bands.size > 0
  claim every low in 0..@bands.size {
    every high in low + 1..@bands.size { @bands[low].highest() < @bands[high].lowest() }
  }

pub fn Job.new(
  goal: Goal,
  take cables: List<Cable>,
  take bands: List<Band>,
  lead_length: Millimeters?,
) -> Job {
  proved require bands.size > 0
  proved require every low in 0..bands.size {
    every high in low + 1..bands.size { bands[low].highest() < bands[high].lowest() }
  }

  Job { goal, cables, lead_length, loss_limit_at: bands[bands.size - 1].highest(), bands }
}

// The same choice of designs, for one of the bands alone.
pub fn Job.only(self, wanted: Band) -> Job { Job { ..self, bands: [wanted] } }

pub spec fn Job.without_lead(self) -> Job { Job { ..self, lead_length: none } }

pub fn Job.lowest(self) -> Hertz { @bands[0].lowest() }

pub fn Job.highest(self) -> Hertz { @bands[@bands.size - 1].highest() }

pub fn Job.width(self) -> Int { @highest() - @lowest() }

// Whether all that's between these two frequencies is outside every band.
pub fn Job.is_between_bands(self, low: Hertz, high: Hertz) -> Bool {
  low < high and @bands.all(wanted => high <= wanted.lowest() or wanted.highest() <= low)
}

// The widest gap in the readings that any band rests on, or the lowest of those that tie.
pub fn Job.widest_gap(self) -> Edges? {
  claim (result is none) == every wanted in @bands { wanted.wide_gaps.is_empty() }

  @bands.flat_map(wanted => wanted.wide_gaps).min_by(gap => (gap.low - gap.high, gap.low))
}

// The longest piece of a cable that's worth trying.
pub fn Job.longest_piece(self, cable: Size) -> Millimeters {
  @cables[cable].longest_within(@goal.loss_limit_db, @loss_limit_at)
}
