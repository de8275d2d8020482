import ./fixtures { job_of }

// Its rows are a kHz apart, and scattered around 50 ohms.
fn noisy_survey(noise: [(i8, i8)], anchor: Int) -> Survey {
  rows = List.filled_by(noise.size, at => {
    "reading {14_000 + at}e-3 MHz {50 + noise[at].0 / 4} {noise[at].1 / 4}"
  })

  asked = job_of(["cable a 9 m 50 ohm 0.66 vf 4.6 dB/100m at 10 MHz", rows.join("\n")])
  Survey(asked, asked.bands[0].antenna.readings, anchor)
}

// A bound from any other mark could rule out the best design.
test "a calm mark is inside its stretch" (noise: [(i8, i8); 40], width: u16, anchor: u16) {
  (survey, hertz) = (noisy_survey(noise, anchor), Int(width) % 30_000)
  for start in 0..10 {
    for eighth in 0..=8 {
      expect start
        <= survey.calm_mark(start, hertz * eighth / 8, hertz)
        <= survey.mark_past(start, hertz)
    }
  }
}

test "a moving probe steps over a noisy mark, and no other" {
  var noise = List.filled(40, (i8(0), i8(0)))
  noise[20] = (8, 8)
  survey = noisy_survey(noise, anchor: 30_000)
  expect [19, 20, 21].map(start => survey.calm_mark(start, 0, 10_000)) == [19, 21, 21]
  expect [9, 10, 11].map(start => survey.calm_mark(start, 10_000, 10_000)) == [19, 19, 21]
}

test "the least size in a range of marks is that of trying each" (seed: u8, ends: (u8, u8)) {
  noise = List.filled_by(256, at => (i8((at * at + seed) % 199 - 99), i8(at * Int(seed) % 23 - 11)))
  traced = noisy_survey(noise, anchor: 0).traces[0]
  (first, last) = (Int(min(ends.0, ends.1)), Int(max(ends.0, ends.1)))
  expect traced.least_size(first, last) == least_size_in(traced.samples[first..last + 1])
}
