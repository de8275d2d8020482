import ./fixtures { design_of, job_of }

type Length = Int where 4 <= it <= 900

test "a run and its worst SWR are those of trying each step alone" (
  readings: [(u8, i8); 3],
  lengths: (Length, Length),
  first: u8,
) {
  asked = job_of([
    "target 6",
    "tolerance 3 mm",
    "cable a 2 m 75 ohm 0.66 vf 4.6 dB/100m at 10 MHz",
    "reading 144 MHz {readings[0].0} {readings[0].1}",
    "reading 145.3 MHz {readings[1].0} {readings[1].1}",
    "reading 148 MHz {readings[2].0} {readings[2].1}",
  ])

  on = Bench.new(asked)
  cut = design_of(lengths.0, lengths.1)
  var all_marks = on.points + asked.bands[0].antenna.filled_in(15_000)
  all_marks.sort_by(mark => mark.frequency)
  all_marks.dedup_by(mark => mark.frequency)
  marks = all_marks[first..]
  swrs = marks.map(mark => highest_swr(on, cut, [mark], 1))
  between = List.filled_by(marks.size, at => highest_swr(on, cut, marks[max(at - 1, 0)..at + 1], 1))

  expected = stretch.widest(marks, swrs, between, 6)
  expect widest_run(on, cut, marks)?.hertz == expected?.hertz
  run = expected else return
  expect worst_swr(on, cut, marks[run.first..run.last + 1]) == run.worst
}
