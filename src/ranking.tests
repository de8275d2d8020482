import ./fixtures { design_of, job_of }

// A stub at the antenna, on a band of ten points.
fn stub(cable: Size, length: Int, worst: Swr, last: Size = 9) -> Match {
  Match {
    design: design_of(none, length, cables: (0, cable)),
    stretch: Stretch { first: 0, last, hertz: last * 1000, worst },
  }
}

fn ranked(entries: [Match]) -> List<Match> {
  var ranking = Ranking.new(10)
  for entry in entries { ranking.offer(entry) }
  ranking.matches
}

test "the best three are kept, by worst match and then by length" {
  (a, b, c, d) = (stub(0, 900, 1.2), stub(1, 100, 1.3), stub(2, 200, 1.3), stub(3, 50, 1.4))
  expect ranked(each([a, b, c, d], [d, c, b, a], [c, d, a, b])) == [a, b, c]
}

fn tied(from_line: (Size, Int), stub_cable: Size, end: End) -> Match {
  (line_cable, line_mm) = from_line
  cut = design_of(line_mm, 900 - line_mm, end, cables: (line_cable, stub_cable))
  Match { ..stub(0, 900, 1.2), design: cut }
}

test "a tie goes to the shorter line, the line's cable, the stub's cable, and then the open end" {
  (better, worse) = each(
    (tied((1, 100), 1, :shorted), tied((0, 101), 0, :open)),
    (tied((0, 100), 1, :shorted), tied((1, 100), 0, :open)),
    (tied((0, 100), 0, :shorted), tied((0, 100), 1, :open)),
    (tied((0, 100), 0, :open), tied((0, 100), 0, :shorted)),
  )

  expect ranked(each([better, worse], [worse, better])) == [better, worse]
}

test "a layout is listed once" {
  expect ranked([stub(0, 101, 1.3), stub(1, 500, 1.5), stub(0, 100, 1.2)])
    == [stub(0, 100, 1.2), stub(1, 500, 1.5)]
}

test "part of the band is shown only if nothing covers more" {
  expect ranked([stub(0, 100, 1.1, 7), stub(1, 100, 1.9, 8)]) == [stub(1, 100, 1.9, 8)]
  expect ranked([stub(1, 100, 1.1, 8), stub(2, 100, 2)]) == [stub(2, 100, 2)]
}

test "a stub has to beat the bare antenna" {
  bare = stub(0, 0, 1.5)
  expect ranked([stub(1, 100, 1.5), bare, stub(2, 100, 1.4)]) == [stub(2, 100, 1.4), bare]
}

test "a design is judged with its miscuts, and only if she has the cable" {
  shorted = design_of(none, 250, :shorted)
  reading = "reading 299.792458 MHz 50 0"
  enough = job_of([reading, "cable ideal 0.260 m 50 ohm 1 vf 0 dB/100m at 10 MHz"])
  expect judge(Bench.new(enough), shorted)?.stretch.worst == 1.07
  too_short = job_of([reading, "cable ideal 0.259 m 50 ohm 1 vf 0 dB/100m at 10 MHz"])
  expect judge(Bench.new(too_short), shorted) is none
}

test "a design is judged with the miscuts between whole millimeters" {
  // Half a wave is 1 mm, so only a fraction of a millimeter turns this stub into a short.
  asked = job_of([
    "tolerance 1 mm",
    "cable slow 0.2 m 50 ohm 0.5 vf 0 dB/100m at 10 MHz",
    "reading 74948.1145 MHz 50 0",
  ])

  expect judge(Bench.new(asked), stub(0, 5, 1).design) is none
}

test "a design covers every band whatever it does between them, or else a stretch of one" {
  // The stub is an odd number of quarter waves in each band, and shorts the tee between them.
  (top_ohms, expected) = each((50, (99, 501)), (500, (298, 302)))
  bands = [(99, 101, 50), (298, 302, 50), (499, 501, top_ohms)].map(((low, high, ohms)) => {
    "band {low} to {high} MHz\nreading {low} MHz 50 0\nreading {high} MHz {ohms} 0"
  })

  asked =
    job_of(["tolerance 0 mm", "cable ideal 1 m 50 ohm 1 vf 0 dB/100m at 10 MHz", bands.join("\n")])
  on = Bench.new(asked)
  expect on.points.size == 3 * 61
  shorted = design_of(none, 749, :shorted)
  found = judge(on, shorted)?.stretch else panic("it matches somewhere")
  (low, high) = (on.points[found.first].frequency, on.points[found.last].frequency)
  expect (low, high) == (expected.0 * 1_000_000, expected.1 * 1_000_000) and found.worst == 1.04
}

type Length = Int where 6 <= it <= 900

test "knowing an SWR that a design reaches doesn't change how it's judged" (
  readings: [(u8, i8); 2],
  lengths: (Length, Length),
  less: u8,
) {
  asked = job_of([
    "target 30",
    "tolerance 5 mm",
    "cable a 2 m 75 ohm 0.66 vf 4.6 dB/100m at 10 MHz",
    "reading 144 MHz {Int(readings[0].0) + 10} {readings[0].1}",
    "reading 148 MHz {Int(readings[1].0) + 10} {readings[1].1}",
  ])

  on = Bench.new(asked)
  cut = design_of(lengths.0, lengths.1)
  found = judge(on, cut) else return
  known = Swr.units(max(found.stretch.worst.units - Int(less) % 4, 100))
  if found.stretch.is_whole(on.points.size) { expect judge(on, cut, known) == found }
}
