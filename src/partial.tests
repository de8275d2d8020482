// The widest stretch, as she's told of it.

import ./fixtures { advice_for, coax, design_of, job_of }
import ./job { Job }
import ./model
import ./printed { inside, number, read_instructions, read_span }
import ./report { advice }
import ./search { Answer }

test "with too little cable, the bare antenna has the widest stretch" {
  text =
    advice_for([coax.replace("8 m", "0.02 m"), "reading 14 MHz 50 0", "reading 14.6 MHz 170 0"])
  expect text.contains("TARGET NOT MET") and text.contains("14.000 to 14.250 MHz")
  expect text.contains("Cut nothing.")
}

test "a stretch that lies between two points is found" {
  // With no stub at all, this loop is within 2:1 for 3.7 kHz each side of 3.754167 MHz.
  text =
    advice_for([coax.replace("8 m", "0.02 m"), "reading 3.5 MHz 50 -2440", "reading 4 MHz 50 2360"])

  expect text.contains("The widest stretch")
  (low, high) = read_span(text)
  expect 3_750_484 <= low <= 3_750_610 and 3_757_724 <= high <= 3_757_849
}

test "a stretch doesn't stop at the last point that's matched" {
  // The bare antenna is within 2:1 until its resistance is 100 ohms, at 14.2586 MHz.
  text =
    advice_for([coax.replace("8 m", "0.02 m"), "reading 14 MHz 50 0", "reading 14.6 MHz 166 0"])
  expect read_span(text) == (14_000_000, 14_258_000)
}

// How far the design stays matched from this frequency, by the plain model, going in these steps.
fn matched_hertz(asked: Job, cut: Design, from: Int, step: Int) -> Int {
  band = asked.bands[model.band_of(asked, from)]
  var reached = from
  while band.lowest() <= reached + step <= band.highest()
      and model.peak(asked, cut, reached + step, reached + step) <= F64(asked.goal.target)
      and model.is_cool(asked, cut, model.point_at(asked, reached + step)) {
    reached += step
  }

  (reached - from).abs()
}

type Planted = Int where 100 <= it <= 3900
type Sharpness = Int where 0 <= it <= 3

// Starts from a design, and makes up a sharp antenna that it matches at any one frequency. It knows
// nothing of where the search looks.
fn expect_planted_stretch(
  lengths: (Planted, Planted),
  place: u16,
  sharpness: Sharpness,
  heat_db: F64,
  other_band: Str = "",
) {
  settings = "{coax}\ntolerance 2 mm\nheat-limit {heat_db} dB"
  planted = design_of(lengths.0, lengths.1)
  center = 3_500_000 + Int(place) * 7
  (r, x) = model.antenna_matched_by(job_of([settings, "reading 4 MHz 50 0"]), planted, center)
  readings = [3_500_000, 4_000_000].map(hertz => {
    "reading {hertz}e-6 MHz {r} {x + F64(hertz - center) * [0.001, 0.004, 0.02, 0.1][sharpness]}"
  })

  asked = job_of([settings, readings.join("\n"), other_band])
  known = matched_hertz(asked, planted, center, -50) + matched_hertz(asked, planted, center, 50)
  text = advice_for([settings, readings.join("\n"), other_band])
  may_be_missed = known < 1000  // That's a 500th of the band.
  if may_be_missed and text.contains("No part of it can be matched") { return }
  expect text.contains("SWR is at most")
  (low, high) = read_span(text)
  expect model.peak(asked, read_instructions(asked, text), low, high) <= 2.0 + 1e-9
  if may_be_missed { return }

  // It may be short by a hundredth, or by a 2,000th of the band, and its ends are printed inward.
  rounding = if low % 1000 == 0 and high % 1000 == 0 { 2000 } else { 0 }
  expect high - low >= known - max(known / 100, 250) - rounding
}

test "the stretch is as wide as a planted design's, wherever that lies" (
  lengths: (Planted, Planted),
  place: u16,
  sharpness: Sharpness,
  is_strict: Bool,
) {
  set_time_limit(120s)
  expect_planted_stretch(lengths, place, sharpness, if is_strict { 0.1 } else { 3.0 })
}

test "a planted stretch is found at the band's edge, and well inside it" {
  expect_planted_stretch(each((100, 100), (3100, 2400)), each(69, 41_000), each(0, 1, 2, 3), 100.0)
}

test "a planted stretch is found as accurately beside a far wider band" {
  // Only a few kHz of the wide band can be matched, and the planted stretches are wider than that.
  wide = "band 3.5 to 4 MHz\nband 2 to 3 MHz\nreading 2 MHz 50 -20000\nreading 3 MHz 50 20000"
  expect_planted_stretch(each((100, 100), (3100, 2400)), 41_000, each(0, 1), 3.0, wide)
}

test "a stretch ends where it gets too hot, and what's lost outside it doesn't count" {
  // The resistance falls to nothing, while this target is met almost all the way.
  readings = "reading 14 MHz 2 -90\nreading 14.35 MHz 0 -90"
  asked = job_of([coax, "target 30", "heat-limit {each(3, 4)} dB", readings])
  Answer { on, matches } = search.answer(asked)
  text = advice(on, matches)
  (cut, (low, high)) = (read_instructions(asked, text), read_span(text))
  expect text.contains("TARGET NOT MET") and low == 14_000_000
  expect model.is_cool(asked, cut, model.point_at(asked, high))
  expect not model.is_cool(asked, cut, model.point_at(asked, high + 3000))
  expect number(inside(text, "in the match: up to ", " dB")) <= asked.goal.heat_limit_db
}

test "no heat limit is high enough for a reading with no resistance" {
  readings = "reading 14 MHz 9 0\nreading 14.1 MHz 0 0\nreading 14.35 MHz 9 0"
  lossy = "cable RG-174 9 m 50 ohm 0.66 vf 10.8 dB/100m at 10 MHz"
  (low, high) = read_span(advice_for([lossy, "target 10", "heat-limit 100 dB", readings]))
  expect 14_100_000 < low <= 14_102_000 and high == 14_350_000
}

const two_bands = """
  band 7.0005 to 7.2995 MHz
  band 21 to 21.45 MHz
  reading 7 MHz 50 0
  reading 7.3 MHz 50 0
  reading 21 MHz 50 0
  """

test "a stretch that's a whole band isn't cut short, and a wider part of another band beats it" {
  // The bare antenna is within 2:1 until its resistance is 100 ohms.
  (ohms, stretch) = each((140, "7.0005 to 7.2995 MHz"), (110, "21.000 to 21.375 MHz"))
  text = advice_for([coax.replace("8 m", "0.02 m"), two_bands, "reading 21.45 MHz {ohms} 0"])
  expect text.contains("TARGET NOT MET. No stub match within your limits covers every band.\n")
  expect text.contains("The widest stretch that can be matched is {stretch},")
}

test "of two whole bands that are as wide, the better match wins, and then the lower" {
  (ohms, stretch) = each((55, "14.000 to 14.100 MHz"), (60, "7.000 to 7.100 MHz"))
  text = advice_for([
    coax.replace("8 m", "0.02 m"),
    "band 7 to 7.1 MHz\nreading 7 MHz 60 0\nreading 7.1 MHz 60 0",
    "band 14 to 14.1 MHz\nreading 14 MHz {ohms} 0\nreading 14.1 MHz {ohms} 0",
    "band 21 to 21.2 MHz\nreading 21 MHz 900 0\nreading 21.2 MHz 900 0",
  ])

  expect text.contains("The widest stretch that can be matched is {stretch},")
}
