// The report's wording. advice.tests checks its figures, and partial.tests the stretch that it
// gives.

import ./fixtures { advice_for, coax, job_of }
import ./mistake { Mistake }
import ./model
import ./search { Answer }

test "a matched antenna is left alone" {
  text = advice_for([coax, "reading 14 MHz 50 0", "reading 14.35 MHz 50 0"])
  expect text.contains("TARGET MET. The SWR is at most 1.00.\n\n  Cut nothing.")
}

test "she's told when the stub is optional" {
  expect advice_for([coax, "reading 14 MHz 30 0"])
    .contains("With no stub it reaches 1.67, which meets the target too.")
}

test "a stub can go right at the antenna" {
  // 25 + j25 ohms is 50 ohms in parallel with an inductor.
  text = advice_for([coax, "reading 14 MHz 25 25"])
  expect text.contains("Put a tee right at the antenna.") and text.contains("far end OPEN")
}

// A narrow band keeps this quick. test/run.sh tries a wide one.
test "an antenna with no resistance can't be matched anywhere" {
  lossless = coax.replace("2.0", "0")
  text = advice_for([lossless, "reading 14 MHz 0 0", "reading 14.00006 MHz 0 {each(0, 50)}"])
  expect text.contains("No part of it can be matched") and text.contains("14.000     1000+")
}

test "a loss limit that rules out some lengths is shown" {
  expect advice_for([coax, "loss-limit 0.1 dB", "reading 40 MHz 20 0"])
    .contains("Limit:  no piece of RG-213 over 2.500 m, which loses 0.1 dB (loss-limit)\n")
}

test "she's warned when a good SWR comes from heating the coax" {
  expect advice_for([coax.replace("8 m", "30 m"), "heat-limit 100 dB", "reading 7 MHz 2 -900"])
    .contains("WARNING")
  expect not advice_for([coax, "reading 14 MHz 20 -10"]).contains("WARNING")
}

test "the warning starts where half of her power is lost" {
  expect loss_lines(0.5) == "  Power lost in the match: up to 3.01 dB.\n"
  expect loss_lines(0.49).contains("WARNING: as little as 49.0% of your power reaches the antenna.")
}

test "the warning of a miscut starts 0.5 dB past her heat limit, before any rounding" {
  expect miscut_warning(0.1, 9.5) == ""
  expect miscut_warning(0.1, 9.499)
    == "  WARNING: if the cuts are off, it can lose 10.00 dB, over your heat limit.\n"
}

test "the warning of a miscut follows the warning that half of her power is lost" {
  expect advice_for([
    "target 3\nheat-limit 3.5 dB\ncable RG-6 10 m 75 ohm 0.83 vf 2.0 dB/100m at 10 MHz",
    "reading 1296 MHz 439 -135",
  ]).contains("which flatters the SWR.\n  WARNING: if the cuts are off, it can lose ")
}

test "her radio's impedance is used, and the bare antenna's worst is at either end" {
  text = advice_for([coax, "radio 75 ohm", "reading 14 MHz 30 0", "reading 14.35 MHz 25 0"])
  expect text.contains("With no stub it reaches 3.00.\n")
  expect text.contains("on 75 ohm,") and text.contains("Run your 75 ohm feed line")
}

test "a named band's table keeps every k-th row and the last, for the least k that leaves 12" {
  count = each(2..=60)
  readings = List.filled_by(count, at => "reading {7000 + at}e-3 MHz 50 0").join("\n")
  all = List.filled_by(count, at => (7000 + at) * 1000)
  expect table_frequencies(job_of([coax, readings]).bands[0]).keys() == all

  kept = List
    .filled_by(
      count,
      less => all.filter(at => (at / 1000 - 7000) % (less + 1) == 0 or at == all.last()),
    )
    .first_where(rows => rows.size <= 12)
  named = job_of([coax, readings, "band 7 to {6999 + count}e-3 MHz"])
  expect table_frequencies(named.bands[0]).keys() == kept
}

test "both ends of a stretch are rounded inward" {
  asked = job_of([
    "cable RG-58 9 m 50 ohm 0.66 vf 4.6 dB/100m at 10 MHz",
    "reading 7.0001 MHz 12 -150",
    "reading 7.3 MHz 17 140",
  ])

  on = Bench.new(asked)
  expect stretch_span(on, Stretch { first: 20, last: 40, hertz: 99_966, worst: 2 })
    == "7.101 to 7.200 MHz"

  // Under 10 kHz wide, rounding would take too much of it.
  expect stretch_span(on, Stretch { first: 20, last: 21, hertz: 4998, worst: 2 })
    == "7.100066 to 7.105065 MHz"
}

test "a missed target is only said of the designs that were tried" {
  lines = [
    "target 1.4",
    "cable RG-58 40 m 50 ohm 0.66 vf 4.6 dB/100m at 10 MHz",
    "reading 28 MHz 50 -45",
    "reading 29.7 MHz 50 45",
  ].join("\n")

  expect advice_for([lines, "loss-limit 1.5 dB"]).contains("TARGET MET")
  expect advice_for([lines]).contains("TARGET NOT MET. No stub match within your limits covers")
}

test "a missed target names both of her limits, whether or not a part can be matched" {
  (loss_limit, heat_limit) = each(("1", "3"), ("0.25", "100"), ("100", "0"))
  text = advice_for([
    coax.replace("8 m", "0.02 m"),
    "loss-limit {loss_limit} dB\nheat-limit {heat_limit} dB",
    "reading 14 MHz {each(50, 500)} 0\nreading 14.6 MHz 170 0",
  ])

  expect text.contains(
    "\nTARGET NOT MET. No stub match within your limits covers the whole band.\n"
      + "Those are loss-limit {loss_limit} dB and heat-limit {heat_limit} dB.\n"
  )
}

test "the bare antenna is only said to beat the designs that were tried" {
  lines = "{coax}\nreading 14 MHz 30 0"
  expect advice_for([lines]).contains("Cut a stub")
  expect advice_for([lines, each("loss-limit 0 dB", "heat-limit 0 dB")])
    .contains("  Cut nothing. No stub within your limits does better than the bare antenna.\n")
}

test "a dead short isn't matched by heating the coax" {
  rg58 = "cable RG-58 20 m 50 ohm 0.66 vf 4.6 dB/100m at 10 MHz"
  expect advice_for([rg58, "reading 14.000 MHz 0 0", "reading 14.350 MHz 0 0"])
    .contains("No part of it can be matched")
}

test "the bare antenna and a lossless cable lose nothing" {
  expect advice_for([coax, "heat-limit 0 dB", "reading 14 MHz 30 0", "reading 14.35 MHz 31 2"])
    .contains("TARGET MET. The SWR is at most 1.67.\n\n  Cut nothing.")
  lines = "{coax.replace("2.0", "0")}\nreading 14 MHz 19 -12\nreading 14.35 MHz 21 4"
  expect advice_for([lines, "heat-limit 0 dB"]) == advice_for([lines, "heat-limit 100 dB"])
}

test "a design that loses over 3 dB doesn't win by its better SWR" {
  text = advice_for([
    "target 3",
    "tolerance 5 mm",
    "cable RG-174 2.4 m 50 ohm 0.66 vf 10.8 dB/100m at 10 MHz",
    "reading 144 MHz 3 -2",
    "reading 146 MHz 3.5 2",
  ])

  expect text.contains("TARGET MET") and text.contains("Power lost in the match: up to 2.74 dB.")
}

// The lowest of the widest gaps, in kHz, worked out apart from the program. `usable` is rising.
fn plain_gap(usable: [Int], bands: [(Int, Int)]) -> (Int, Int)? {
  var found: (Int, Int)? = none
  for at in 1..usable.size {
    (low, high) = (usable[at - 1], usable[at])
    is_used = bands.any(((bottom, top)) => low < top and bottom < high)
    widest = if found is some((from, to)) { to - from } else { 0 }
    if is_used and 20 * (high - low) > low and high - low > widest { found = (low, high) }
  }

  found
}

// In tens of kHz. From 2 MHz up, these lie on both sides of 5%, and often tie.
type Step = Int where 8 <= it <= 15

test "she's warned just if a band rests on readings over 5% apart, of the widest such gap" (
  rows: [(Step, u8); 8],
  edges: [u8; 4],
  band_count: u8,
  is_matched: Bool,
) {
  var khz = 2000, usable: List<Int> = [2000], lines: List<Text> = [coax.replace("8 m", "0.02 m")]
  ohms = if is_matched { 50 } else { 500 }
  lines.push("reading 2 MHz {ohms} 0")
  for (step, luck) in rows {
    khz += 10 * step
    is_rejected = luck % 8 == 7
    lines.push("reading {khz}e-3 MHz {if is_rejected { -1 } else { ohms }} 0")
    if not is_rejected { usable.push(khz) }
  }

  ends = edges.map(edge => 2000 + 10 * (Int(edge) % 64)).sorted()
  named = [(ends[0], ends[1]), (ends[2] + 10, ends[3] + 20)].first_items(Int(band_count) % 3)
  for (low, high) in named { lines.push("band {low}e-3 to {high}e-3 MHz") }
  text = advice_for([lines.join("\n")]) catch Mistake(_) { return }

  (low, high) = plain_gap(usable, if named.is_empty() { [(2000, khz)] } else { copy named }) else {
    expect not text.contains("WARNING")
    return
  }

  expect text.count("WARNING") == 1
  expect text.contains(
    "\n\nWARNING: there's no usable reading between {megahertz(low * 1000)} and "
      + "{megahertz(high * 1000)} MHz.\n"
      + "All that follows is a guess there. Add readings, or name narrower bands.\n\nTARGET "
  )
}

type Slack = Int where 0 <= it <= 12

// On 23 cm a few millimeters are a large part of a wave, and a high target leaves room for heat.
test "she's warned just if a miscut takes the winner over 0.5 dB past her heat limit" (
  readings: [(u8, i8); 2],
  tolerance: Slack,
  limit_tenths: u8,
  target: u8,
) {
  limit = F64(limit_tenths % 40 + 1) / 10.0
  asked = job_of([
    "target {target % 4 + 3}",
    "tolerance {tolerance} mm",
    "heat-limit {limit} dB",
    "cable a 0.5 m 75 ohm 0.83 vf 20 dB/100m at 10 MHz",
    "reading 1296 MHz {300 + Int(readings[0].0)} {readings[0].1}",
    "reading 1297 MHz {300 + 4 * Int(readings[1].0)} {readings[1].1}",
  ])

  Answer { on, matches } = search.answer(asked)
  text = advice(on, matches)
  winner = matches.first() else return
  offered = on.points[winner.stretch.first..winner.stretch.last + 1]
  lost = model.worst_loss_db(asked, winner.design, offered)
  if lost <= limit + 0.5 {
    expect not text.contains("if the cuts are off, it can lose")
    return
  }

  before = if text.contains("as little as") { "flatters the SWR." } else { " dB." }
  expect text.contains(
    "{before}\n  WARNING: if the cuts are off, it can lose {lost.to_fixed(2)} dB, "
      + "over your heat limit.\n\n"
  )
}
