import math { tau }
import ./arc { lag_of }
import ./design { Piece }
import ./fixtures { design_of, job_of }
import ./model
import ./span { Span }
import ./survey { Survey }

fn has_piece(part: Arc, piece: Piece, survey: Survey, start: Size) -> Bool {
  if piece.cable != part.span.cable
      or not (part.span.shortest <= piece.length <= part.span.longest) {
    return false
  }

  lag = lag_of(Span { ..part.span, shortest: piece.length, longest: piece.length }, survey, start)
  (lag - part.lags.low + 1e-12).floor_mod(tau) <= part.lags.width() + 2e-12
}

fn Region.has(self, cut: Design, survey: Survey, start: Size) -> Bool {
  @end == cut.end
    and @starts.first <= start <= @starts.last
    and has_piece(@line, cut.line, survey, start)
    and has_piece(@stub, cut.stub, survey, start)
}

const four: List<Probe> = [:share(0), :share(1), :share(2), :share(3)]

fn probes_of(waves: [List<Wave>]) -> Probes {
  Map.of_pairs(List.filled_by(waves.size, at => (four[at], waves[at])))
}

type Length = Int where 11 <= it <= 9000
type Mark = Int where 0 <= it <= 30
type Error = Int where 0 <= it <= 3

// Follows one design down through the regions that hold it, halving along each axis in turn.
fn follow(
  on: Bench,
  survey: Survey,
  cut: Design,
  start: Size,
  hertz: Int,
  first_turn: u8,
  check: fn(Region, [Passage]),
) {
  all_starts = survey.trimmed(Starts { first: 0, last: survey.marks.size - 1 }, hertz)
    else panic("the band has room")
  var parts = whole_regions(on, all_starts), turn = Int(first_turn)
  loop {
    rough =
      parts.first_where(part => part.has(cut, survey, start)) else panic("the design was lost")
    passages = survey.passages(rough.starts, hertz)
    within = rough.trimmed(passages) else panic("the design was trimmed away")
    check(within, passages)

    axes = within.open_axes()
    if axes.is_empty() { break }
    parts = within.halves(axes[turn % axes.size])
    turn += 1
  }
}

test "no region's bounds rule out one of its designs, or are above its SWR by the plain model" (
  readings: ((u8, i8), (u8, i8)),
  line_mm: Length?,
  stub_mm: Length,
  end: End,
  marks: (Mark, Mark),
  errors: (Error, Error),
  first_turn: u8,
) {
  (low, high) = readings
  asked = job_of([
    "target 100",
    "loss-limit 100 dB",
    "cable a 9.01 m 50 ohm 0.66 vf 4.6 dB/100m at 10 MHz",
    "cable b 9.01 m 75.5 ohm 0.83 vf 0.5 dB/100m at 10 MHz",
    "reading 430 MHz {low.0} {low.1}",
    "reading 433 MHz {high.0} {high.1}",
  ])

  on = Bench.new(asked)
  cut = design_of(line_mm, stub_mm, end, cables: (1, 0))
  (start, hertz) = (marks.0, marks.1 * 50_000)
  from = on.points[start].frequency
  peak = model.hundredths(model.peak(asked, cut, from, from + hertz))
  reached = on.points[start..start + marks.1 + 1]
  if peak > 10_000 or reached.any(point => point.impedance.real == 0.0) { return }

  // The design only just keeps to this limit.
  lost = reached.map(point => model.loss_db(asked, cut, point)).max() else panic("it has a point")
  goal = Goal { ..asked.goal, heat_limit_db: lost }

  survey = Survey(asked, on.points, anchor: 400_000)
  picks = Picks {
    swr: four.map(probe => Pick { probe, line_error: errors.0, stub_error: errors.1 }),
    heat: four,
  }

  follow(on, survey, cut, start, hertz, first_turn, (within, passages) => {
    var waves = [0, hertz / 3, hertz].map(offset => survey.calm_waves(within.starts, offset, hertz))
    waves.push(survey.waves_at(within.starts, start + marks.1 / 2))
    probes = probes_of(waves)
    expect within.resonant_swr(passages, goal).units <= peak
    expect within.outlook(probes, picks, 1, goal) is some(found) and found.swr.units <= peak
  })
}

test "nor do they with two bands, whatever the design does between them" (
  readings: [(u8, i8); 4],
  line_mm: Length?,
  stub_mm: Length,
  end: End,
  first_turn: u8,
) {
  typed = List.filled_by(4, at => {
    "reading {[144, 146, 430, 433][at]} MHz {Int(readings[at].0) + 1} {readings[at].1}"
  })

  asked = job_of([
    "target 100",
    "loss-limit 100 dB",
    "cable a 9.01 m 50 ohm 0.66 vf 4.6 dB/100m at 10 MHz",
    "cable b 9.01 m 75.5 ohm 0.83 vf 0.5 dB/100m at 10 MHz",
    "band 144 to 146 MHz\nband 430 to 433 MHz",
    typed.join("\n"),
  ])

  on = Bench.new(asked)
  cut = design_of(line_mm, stub_mm, end, cables: (1, 0))
  peak = model.hundredths(
    max(
      model.peak(asked, cut, 144_000_000, 146_000_000),
      model.peak(asked, cut, 430_000_000, 433_000_000),
    )
  )

  if peak > 10_000 { return }
  lost = on.points.map(point => model.loss_db(asked, cut, point)).max() else panic("it has a point")
  goal = Goal { ..asked.goal, heat_limit_db: lost }

  survey = Survey(asked, on.points, anchor: 1_000_000)
  picks = Picks { swr: four.map(probe => Pick { probe }), heat: four }
  follow(on, survey, cut, 0, asked.width(), first_turn, (within, passages) => {
    probes = probes_of([0, 2, 286, 289].map(mhz => survey.waves(within.starts, mhz * 1_000_000)))
    expect within.resonant_swr(passages, goal).units <= peak
    expect within.outlook(probes, picks, 1, goal) is some(found) and found.swr.units <= peak
  })
}
