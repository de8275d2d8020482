// Draws the SWR before and after the stub, as text.

import ./antenna { Reading, megahertz }
import ./bench
import ./line { Swr }

// There's a column for each of the fewest points that a band is checked at.
const columns = bench.min_steps + 1
const top_row = 14

// The rows are evenly spaced in the logarithm of the SWR, and one of them is exactly the target.
type Scale { target: Swr, target_row: Int, log_per_row: F64 }

fn Scale.new(target: Swr, highest: Swr) -> Scale {
  // A very poor match goes off the top, so that there's room to see a good one.
  top = F64(highest).clamp(F64(target) * 1.1, F64(target) * 5.0).ln()
  if target == 1 {
    return Scale { target, target_row: 0, log_per_row: top / F64(top_row) }
  }

  target_row = (F64(top_row) * F64(target).ln() / top).to_int_clamped(1, top_row - 1)
  Scale { target, target_row, log_per_row: F64(target).ln() / F64(target_row) }
}

// An SWR goes in the lowest row whose label isn't below it. So it's above the target's line exactly
// when it misses the target. The row after the top one is for all that's higher.
fn Scale.row_of(self, swr: Swr) -> Int {
  rows_above = ((F64(swr) / F64(@target)).ln() / @log_per_row).ceil()
  (F64(@target_row) + rows_above).to_int_clamped(0, top_row + 1)
}

fn Scale.label(self, row: Int) -> Text {
  if row > top_row { "higher" } else { (F64(row) * @log_per_row).exp().to_fixed(2) }
}

// The row of each column's worst point, or none if no point falls in the column.
fn trace_rows(points: [Reading], swrs: [Swr], scale: Scale) -> List<Int?> {
  lowest = points[0].frequency
  width = max(points[points.size - 1].frequency - lowest, 1)
  var rows: List<Int?> = List.filled(columns, none)
  for at, swr in swrs {
    column = ((points[at].frequency - lowest) * (columns - 1) + width / 2) / width
    rows[column] = max(rows[column] else 0, scale.row_of(swr))
  }

  rows
}

table mark(is_before: Bool, is_after: Bool, is_target: Bool) -> Str {
  true  | true  | _     => "@"
  true  | false | _     => "o"
  false | true  | _     => "*"
  false | false | true  => "-"
  false | false | false => " "
}

const margin = 7

fn frequency_axis(points: [Reading]) -> Text {
  low = points[0].frequency
  high = points[points.size - 1].frequency
  indent = " ".repeat(margin + 1)
  if low == high {
    return "{indent}+{"-".repeat(columns)}\n{indent} {megahertz(low)} MHz\n"
  }

  half = "-".repeat(columns / 2 - 1)
  left = megahertz(low).pad_end(columns / 2 - 3) + megahertz((low + high) / 2)
  "{indent}++{half}+{half}+\n{indent} {left}{megahertz(high).pad_start(columns - left.size)} MHz\n"
}

// `before` has an SWR for each point. So does `after`, unless there's no stub and it's empty.
pub fn draw(points: [Reading], before: [Swr], after: [Swr], target: Swr) -> Text {
  require points.size > 0

  scale = Scale.new(target, max(before.max() else 1, after.max() else 1))
  before_rows = trace_rows(points, before, scale)
  after_rows = trace_rows(points, after, scale)
  keys = if after.is_empty() { "o no stub" } else { "o before   * after, if miscut   @ both" }
  var text = "{"SWR".pad_start(margin)}   {keys}   - target\n"
  for row in reverse 0..=top_row + 1 {
    marks = List
      .filled_by(columns, column => {
        mark(before_rows[column] == row, after_rows[column] == row, row == scale.target_row)
      })
      .join("")

    if row > top_row and marks.is_blank() { continue }
    text += "{scale.label(row).pad_start(margin)} |{marks.trim_end()}\n"
  }

  text + frequency_axis(points)
}
