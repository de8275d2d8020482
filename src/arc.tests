import ./bench { Bench, Role }
import ./bound
import ./fixtures { job_of }
import ./survey { Starts, Survey }

type Mark = Int where 0 <= it <= 20
type Halvings = Int where 0 <= it <= 12

test "an arc keeps each piece that has its lag, and its discs hold that piece's admittances" (
  readings: ((u8, i8), (u8, i8)),
  loss: u8,
  role: Role,
  lengths: (u8, u8, u8),
  marks: (Mark, Mark, Mark),
  halvings: Halvings,
) {
  (low, high) = readings
  asked = job_of([
    "tolerance 3 mm",
    "cable a 1 m 75.5 ohm 0.9 vf {loss} dB/100m at 300 MHz",
    "reading 300 MHz {low.0} {low.1}",
    "reading 330 MHz {high.0} {high.1}",
  ])

  on = Bench.new(asked)
  length = 4 + Int(lengths.0) + 9 * Int(lengths.1)
  span = Span { role, cable: 0, shortest: 4 + Int(lengths.0), longest: length + 9 * Int(lengths.2) }
  (start, starts) = (marks.0, Starts { first: marks.0 / 2, last: marks.0 + marks.1 })
  rows = on.admittances(role, 0, [length - 3, length + 3], on.points)

  survey = Survey(asked, on.points, anchor: marks.2 * 250_000)
  hertz = marks.2 * 500_000
  passage = survey.passages(starts, hertz)[0]
  lag = lag_of(Span { ..span, shortest: length, longest: length }, survey, start)
  var lags = Interval { low: 0.0, high: tau }
  for _ in 0..halvings { lags = lags.halves()[Int(lag > lags.middle())] }

  kept = Arc { span, lags }.trimmed(passage) else panic("the piece was lost")
  expect kept.span.shortest <= length <= kept.span.longest
  view = kept.view(passage.legs[0].end, 0, 50.0)
  expect view.discs.size == 2
  for at, disc in view.discs {
    expect bound.holds(disc, rows[start + marks.2][at].siemens * 50.0)
  }
}

// The lag of one piece at one start, from 0 to a whole turn.
pub fn lag_of(piece: Span, survey: Survey, start: Size) -> F64 {
  passage = survey.passages(Starts { first: start, last: start }, 0)[piece.cable]
  (Arc { span: piece }.trimmed(passage)?.lags.middle() else panic("it has a lag")).floor_mod(tau)
}

test "a piece that resonates within the stretch reaches the conductance of its SWR" {
  asked = job_of([
    "cable a 9 m 50 ohm 1 vf 0 dB/100m at 300 MHz",
    "reading 300 MHz 10 0",
    "reading 330 MHz 10 0",
  ])

  // Across the band, each meter gains 1.26 radians, on top of the antenna's own half turn.
  leg = Survey(asked, asked.bands[0].antenna.readings, anchor: 0)
    .passages(Starts { first: 0, last: 0 }, 30_000_000)[0].legs[0]
  span = Span { role: :line, cable: 0, shortest: 1000, longest: 9000 }
  expect Arc { span, lags: Interval { low: -1.0, high: -0.1 } }.resonant_siemens(leg)
    .is_near(0.1, 1e-12)
  expect Arc { span: Span { ..span, shortest: 5000 } }.resonant_siemens(leg).is_near(0.1, 1e-12)
  (low, high) = each((-1.3, -0.1), (-1.0, 0.1), (0.0, tau))
  expect Arc { span, lags: Interval { low, high } }.resonant_siemens(leg) == 0.0
}
