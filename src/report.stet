// Words the results for the person with the wire cutters.

import unicode
import ./antenna { Hertz, Reading, megahertz, three_digits }
import ./band { Band, Edges }
import ./bench { Bench }
import ./cable { meters }
import ./chart
import ./design { Design, Piece, bare_antenna }
import ./goal { Tolerance }
import ./job { Job }
import ./line { Swr }
import ./ranking { Match, holds_across, keeps_promise }
import ./screening { Rejection }
import ./stretch { Stretch }

pub fn rejection(rejected: Rejection) -> Text {
  Reading { frequency, impedance } = rejected.reading
  (ohms, hint) = if rejected.is_worked_back {
    (three_digits(impedance.real), "That's with the lead taken out, so check its figures too.\n")
  } else {
    (impedance.real, "")
  }

  "Rejected the reading at {megahertz(frequency)} MHz: its resistance is negative "
    + "({ohms} ohm),\nwhich no passive antenna can have. "
    + "Calibrate the analyzer and measure it again.\n{hint}\n"
}

fn heading(asked: Job) -> Text {
  goal = asked.goal
  var text = ""
  for wanted in asked.bands {
    readings = wanted.readings_used.with_noun("reading", "readings")
    text += "Band:   {wanted.edges().written()}, from {readings}\n"
  }

  text += "Target: SWR {goal.target} on {goal.radio_ohms} ohm, "
  text += "with each cut off by up to {goal.tolerance} mm\n"
  if asked.lead_length is some(length) {
    text += "Lead:   {meters(length)}, taken out of the readings\n"
  }

  for at, coax in asked.cables {
    longest = asked.longest_piece(at)
    if longest < coax.length {
      text += "Limit:  no piece of {coax.name} over {meters(longest)}, "
      text += "which loses {goal.loss_limit_db} dB (loss-limit)\n"
    }
  }

  text
}

fn gap_warning(gap: Edges) -> Text {
  "WARNING: there's no usable reading between {megahertz(gap.low)} and {megahertz(gap.high)} MHz.\n"
    + "All that follows is a guess there. Add readings, or name narrower bands.\n"
}

fn ratio(swr: Swr) -> Text {
  if swr >= line.off_scale { "1000+" } else { swr.text() }
}

fn worst(swrs: [Swr]) -> Swr { swrs.max() else panic("a band has a point") }

// The ends are rounded inward, so that no unmatched frequency is included.
fn rounded_inward(low: Hertz, high: Hertz) -> (Hertz, Hertz) {
  claim if low <= high { low <= result.0 <= result.1 <= high }
  claim result.0 - low < 1000 and high - result.1 < 1000

  unit = if high - low >= 10_000 { 1000 } else { 1 }
  (low.round_up(unit), high / unit * unit)
}

fn stretch_span(on: Bench, matched: Stretch) -> Text {
  ends = Edges { low: on.points[matched.first].frequency, high: on.points[matched.last].frequency }
  if on.job.bands.any(wanted => wanted.edges() == ends) { return ends.written() }
  (low, high) = rounded_inward(ends.low, ends.high)
  Edges { low, high }.written()
}

pub fn is_target_met(on: Bench, matches: [Match]) -> Bool {
  proved require every found in matches { keeps_promise(on, found) }

  // It's met only if the winner is within the target from edge to edge of every band.
  claim if result {
    matches.first() is some(winner)
      and winner.stretch.worst <= on.job.goal.target
      and every wanted in on.job.bands {
        holds_across(on, winner.design, wanted.lowest(), wanted.highest(), winner.stretch.worst)
      }
  }

  // And a winner whose stretch has every point is never said to miss it.
  claim if matches.first() is some(winner)
      and winner.stretch.first == 0
      and winner.stretch.last + 1 == on.points.size {
    result
  }

  winner = matches.first() else return false
  if not winner.stretch.is_whole(on.points.size) { return false }
  prove every at, wanted in on.job.bands {
    holds_across(on, winner.design, wanted.lowest(), wanted.highest(), winner.stretch.worst)
  } by {
    ranking.promise_has_no_gaps(on, winner, winner.stretch.last, at)
  }

  true
}

fn verdict(on: Bench, matches: [Match]) -> Text {
  proved require every found in matches { keeps_promise(on, found) }
  claim if succeeds {
    if is_target_met(on, matches) {
      result.starts_with("TARGET MET. The SWR is at most {matches[0].stretch.worst}")
    } else {
      result.starts_with("TARGET NOT MET.")
    }
  }

  before = worst(on.exact_swrs(bare_antenna))
  goal = on.job.goal
  wanted = if on.job.bands.size == 1 { "the whole band" } else { "every band" }
  not_met = "TARGET NOT MET. No stub match within your limits covers {wanted}.\n"
    + "Those are loss-limit {goal.loss_limit_db} dB and heat-limit {goal.heat_limit_db} dB.\n"
  winner = matches.first()
    else return "{not_met}No part of it can be matched, so there's nothing to cut.\n"

  after = winner.stretch.worst
  if not is_target_met(on, matches) {
    return "{not_met}The widest stretch that can be matched is {stretch_span(on, winner.stretch)},\n"
      + "where the SWR is at most {after}.\n"
  }

  if winner.design == bare_antenna { return "TARGET MET. The SWR is at most {after}.\n" }
  optional = if before <= goal.target { ", which meets the target too" } else { "" }
  "TARGET MET. The SWR is at most {after}, even if the cuts are off.\n"
    + "With no stub it reaches {ratio(before)}{optional}.\n"
}

fn piece_text(asked: Job, piece: Piece) -> Text {
  if piece.length == 0 {
    "none"
  } else {
    "{meters(piece.length)} of {asked.cables[piece.cable].name}"
  }
}

// The least share of her power that reaches the antenna, anywhere in the stretch, if each cut is
// off by up to so much.
fn least_efficiency(on: Bench, found: Match, tolerance: Tolerance) -> F64 {
  offered = on.points[found.stretch.first..found.stretch.last + 1]
  on.worst_efficiencies(found.design, tolerance, offered).min() else panic("a stretch has a point")
}

// Rounding can leave a lossless match's efficiency just over 1.
fn decibels_lost(efficiency: F64) -> F64 { (10.0 * efficiency.log10()).abs() }

fn loss(efficiency: F64) -> Text {
  if efficiency == 0.0 { "100%" } else { "{decibels_lost(efficiency).to_fixed(2)} dB" }
}

// A badly mismatched cable loses far more than its rating, and an SWR meter can't show that.
fn loss_lines(efficiency: F64) -> Text {
  text = "  Power lost in the match: up to {loss(efficiency)}.\n"
  if efficiency >= 0.5 { return text }
  "{text}  WARNING: as little as {(efficiency * 100.0).to_fixed(1)}% of your power reaches the antenna.\n"
    + "  The rest heats the coax, which flatters the SWR.\n"
}

// How far past her heat limit a miscut may take the winner before she's warned.
const miscut_margin_db = 0.5

fn miscut_warning(efficiency: F64, heat_limit_db: F64) -> Text {
  if decibels_lost(efficiency) <= heat_limit_db + miscut_margin_db { return "" }
  "  WARNING: if the cuts are off, it can lose {loss(efficiency)}, over your heat limit.\n"
}

fn instructions(on: Bench, winner: Match) -> Text {
  chosen = winner.design
  if chosen == bare_antenna {
    return "  Cut nothing. No stub within your limits does better than the bare antenna.\n"
  }

  var text = if chosen.line.length == 0 {
    "  1. Put a tee right at the antenna.\n"
  } else {
    "  1. Run {piece_text(on.job, chosen.line)} from the antenna to a tee.\n"
  }

  text += "  2. Cut a stub, {piece_text(on.job, chosen.stub)}, and attach it to the tee.\n"
  text += match chosen.end {
    :open => "  3. Leave the stub's far end OPEN, and insulate it.\n"
    :shorted => "  3. Make the stub's far end SHORTED, center to shield.\n"
  }

  text += "  4. Run your {on.job.goal.radio_ohms} ohm feed line from the tee to the radio.\n\n"
  for at, coax in on.job.cables {
    taken = chosen.most_taken(at, on.job.goal.tolerance)
    if taken > 0 {
      text += "  It takes at most {meters(taken)} of your {meters(coax.length)} of {coax.name}.\n"
    }
  }

  if_miscut = least_efficiency(on, winner, on.job.goal.tolerance)
  text += loss_lines(least_efficiency(on, winner, tolerance: 0))
  text + miscut_warning(if_miscut, on.job.goal.heat_limit_db)
}

fn ranking_table(on: Bench, matches: [Match]) -> Text {
  var rows: List<List<Text>> = [["Rank", "Worst SWR", "Antenna to tee", "Stub", "End", "Loss"]]
  for at, found in matches {
    rows.push([
      "{at + 1}",
      ratio(found.stretch.worst),
      piece_text(on.job, found.design.line),
      piece_text(on.job, found.design.stub),
      if found.design == bare_antenna { "" } else { found.design.end.name },
      loss(least_efficiency(on, found, tolerance: 0)),
    ])
  }

  unicode.format_table(rows, [:right, :right])
}

const max_table_rows = 12

// The band's edges and the readings between them, which are thinned out if she named it.
fn table_frequencies(of: Band) -> Set<Hertz> {
  readings = of.antenna.readings
  last = readings.size - 1
  stride = if of.is_named { last.ceil_div(max_table_rows - 1) } else { 1 }
  Set.of(
    List.filled_by(last.ceil_div(stride) + 1, row => readings[min(row * stride, last)].frequency)
  )
}

// Each column has a title, and an SWR for each of the band's points.
fn readings_table(of: Band, points: [Reading], columns: [(Str, [Swr])]) -> Text {
  shown = table_frequencies(of)
  var rows: List<List<Text>> = [["MHz"] + columns.map(column => Text(column.0))]
  for at, point in points {
    if shown.has(point.frequency) {
      rows.push([megahertz(point.frequency)] + columns.map(column => ratio(column.1[at])))
    }
  }

  unicode.format_table(rows, [:left, :right, :right, :right])
}

// A chart and a table for each band in turn.
fn charts_and_tables(on: Bench, chosen: Design) -> List<Text> {
  goal = on.job.goal
  (before, after) = (on.exact_swrs(bare_antenna), on.exact_swrs(chosen))
  miscut = on.worst_swrs(chosen, goal.tolerance)
  on.job.bands.flat_map(wanted => {
    from = on.points.partition_point(point => point.frequency < wanted.lowest())
    to = on.points.partition_point(point => point.frequency <= wanted.highest())
    var columns: List<(Str, [Swr])> = [("Before", before[from..to])], drawn: [Swr] = []
    if chosen != bare_antenna {
      drawn = miscut[from..to]
      columns.extend([("After", after[from..to]), ("If miscut", drawn)])
    }

    points = on.points[from..to]
    [
      chart.draw(points, before[from..to], drawn, goal.target),
      readings_table(wanted, points, columns),
    ]
  })
}

// `matches` has the winner first.
pub fn advice(on: Bench, matches: [Match]) -> Text {
  // She's only ever shown designs that she has the cable for, and that keep their promise.
  proved require every found in matches {
    design.has_enough(on.job.cables, found.design, on.job.goal.tolerance)
      and keeps_promise(on, found)
  }

  var sections: List<Text> = [heading(on.job)]
  if on.job.widest_gap() is some(gap) { sections.push(gap_warning(gap)) }
  sections.push(verdict(on, matches))
  if matches.first() is some(winner) { sections.push(instructions(on, winner)) }
  if matches.size > 1 { sections.push(ranking_table(on, matches)) }
  sections.append(charts_and_tables(on, matches.first()?.design else bare_antenna))
  sections.join("\n")
}
