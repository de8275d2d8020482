import ./bench { Bench, Role }
import ./bound
import ./complex { one }
import ./model { job_of }
import ./sweep { Starts, Sweep }

type Mark = Int where 0 <= it <= 20
type Halvings = Int where 0 <= it <= 12

test "an arc keeps each piece that has its lag, and its discs hold that piece's admittances" (
  readings: ((u8, i8), (u8, i8)),
  loss: u8,
  role: Role,
  lengths: (u8, u8, u8),
  marks: (Mark, Mark, Mark),
  halvings: Halvings,
) {
  (low, high) = readings
  asked = job_of([
    "tolerance 3 mm",
    "cable a 1 m 75.5 ohm 0.9 vf {loss} dB/100m at 300 MHz",
    "reading 300 MHz {low.0} {low.1}",
    "reading 330 MHz {high.0} {high.1}",
  ])

  on = Bench.new(asked)
  length = 4 + Int(lengths.0) + 9 * Int(lengths.1)
  span = Span { role, cable: 0, shortest: 4 + Int(lengths.0), longest: length + 9 * Int(lengths.2) }
  (start, starts) = (marks.0, Starts { first: marks.0 / 2, last: marks.0 + marks.1 })
  rows = on.admittances(role, 0, [length + 3, length - 3, length], on.points)

  relative = rows[start][2].siemens * 75.5
  lag = ((one + relative).angle() - (one - relative).angle()).floor_mod(tau)
  var lags = Interval { low: 0.0, high: tau }
  for _ in 0..halvings { lags = lags.halves()[Int(lag > lags.middle())] }

  swept = Sweep(asked, on.points)
  hertz = marks.2 * 500_000
  passage = swept.passages(starts, hertz)[0]
  kept = Arc { span, lags }.trimmed(passage.start) else panic("the piece was lost")
  expect kept.span.shortest <= length <= kept.span.longest
  for at, disc in kept.view(passage.end).admittances {
    expect bound.holds(disc, rows[start + marks.2][at].siemens)
  }
}

test "a piece that resonates within the stretch reaches the conductance of its SWR" {
  asked = job_of([
    "cable a 9 m 50 ohm 1 vf 0 dB/100m at 300 MHz",
    "reading 300 MHz 10 0",
    "reading 330 MHz 10 0",
  ])

  // Across the band, each meter gains 1.26 radians.
  passage = Sweep(asked, asked.antenna.readings).passages(Starts.only(0), 30_000_000)[0]
  span = Span { role: :line, cable: 0, shortest: 1000, longest: 9000 }
  expect Arc { span, lags: Interval { low: 2.0, high: 3.0 } }.resonant_siemens(passage)
    .is_near(0.1, 1e-12)
  expect Arc { span: Span { ..span, shortest: 5000 } }.resonant_siemens(passage).is_near(0.1, 1e-12)
  (low, high) = each((1.8, 3.0), (2.0, 3.2), (0.0, tau))
  expect Arc { span, lags: Interval { low, high } }.resonant_siemens(passage) == 0.0
}
