import ./bench { Bench }
import ./design { End }
import ./fixtures { design_of, job_of }
import ./model
import ./span { Span }
import ./survey { Starts }

type Length = Int where 11 <= it <= 9000

test "a sketch of one design has the plain model's SWR and loss at each mark" (
  readings: [(u8, i8); 2],
  lengths: (Length, Length),
  end: End,
  start: u8,
) {
  asked = job_of([
    "cable a 9 m 75 ohm 0.83 vf 2 dB/100m at 10 MHz",
    "cable b 9 m 50 ohm 0.66 vf 4.6 dB/100m at 10 MHz",
    "reading 28 MHz {Int(readings[0].0) + 1} {readings[0].1}",
    "reading 29.7 MHz {Int(readings[1].0) + 1} {readings[1].1}",
  ])

  survey = Survey(asked, Bench.new(asked).points, anchor: 300_000)
  starts = Starts { first: Int(start) % 30, last: Int(start) % 30 }
  rough = Region {
    line: Arc { span: Span { role: :line, cable: 0, shortest: lengths.0, longest: lengths.0 } },
    stub: Arc {
      span: Span { role: :stub(end), cable: 1, shortest: lengths.1, longest: lengths.1 },
    },
    end,
    starts,
  }

  single = rough.trimmed(survey.passages(starts, 600_000)) else panic("the design was trimmed away")
  drawn = Sketch(single, survey, 600_000, Inputs {}, asked.goal)
  cut = design_of(lengths.0, lengths.1, end, cables: (0, 1))
  for mark in drawn.first..=drawn.last {
    (squared, efficiency) = drawn.at(mark)
    point = survey.marks[mark]
    swrs = [(-10.0, -10.0), (-10.0, 10.0), (10.0, -10.0), (10.0, 10.0)].map(
      errors => model.swr(asked, cut, point, errors)
    )
    expect squared.sqrt().is_near(1.0 - 2.0 / ((swrs.max() else 1.0) + 1.0), 1e-6)
    expect (-10.0 * efficiency.log10()).is_near(model.loss_db(asked, cut, point), 1e-6)
  }
}
