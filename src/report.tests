import ./design { End, no_piece }
import ./fixtures { design_of, job_of }
import ./mistake { Mistake }
import ./model
import ./search { Answer }

const coax = "cable RG-213 8 m 50 ohm 0.66 vf 2.0 dB/100m at 10 MHz"

fn advice_for(lines: [Str]) -> Text {
  asked = job_of(lines)
  Answer { on, matches } = search.answer(asked)
  advice(on, matches)
}

test "a matched antenna is left alone" {
  text = advice_for([coax, "reading 14 MHz 50 0", "reading 14.35 MHz 50 0"])
  expect text.contains("TARGET MET. The SWR is at most 1.00.\n\n  Cut nothing.")
}

test "she's told when the stub is optional" {
  expect advice_for([coax, "reading 14 MHz 30 0"])
    .contains("With no stub it reaches 1.67, which meets the target too.")
}

test "a stub can go right at the antenna" {
  // 25 + j25 ohms is 50 ohms in parallel with an inductor.
  text = advice_for([coax, "reading 14 MHz 25 25"])
  expect text.contains("Put a tee right at the antenna.") and text.contains("far end OPEN")
}

test "with too little cable, the bare antenna has the widest stretch" {
  text =
    advice_for([coax.replace("8 m", "0.02 m"), "reading 14 MHz 50 0", "reading 14.6 MHz 170 0"])
  expect text.contains("TARGET NOT MET") and text.contains("14.000 to 14.250 MHz")
  expect text.contains("Cut nothing.")
}

// A narrow band keeps this quick. test/run.sh tries a wide one.
test "an antenna with no resistance can't be matched anywhere" {
  lossless = coax.replace("2.0", "0")
  text = advice_for([lossless, "reading 14 MHz 0 0", "reading 14.00006 MHz 0 {each(0, 50)}"])
  expect text.contains("No part of it can be matched") and text.contains("14.000     1000+")
}

test "a loss limit that rules out some lengths is shown" {
  expect advice_for([coax, "loss-limit 0.1 dB", "reading 40 MHz 20 0"])
    .contains("Limit:  no piece of RG-213 over 2.500 m, which loses 0.1 dB (loss-limit)\n")
}

test "she's warned when a good SWR comes from heating the coax" {
  expect advice_for([coax.replace("8 m", "30 m"), "heat-limit 100 dB", "reading 7 MHz 2 -900"])
    .contains("WARNING")
  expect not advice_for([coax, "reading 14 MHz 20 -10"]).contains("WARNING")
}

test "the warning starts where half of her power is lost" {
  expect loss_lines(0.5) == "  Power lost in the match: up to 3.01 dB.\n"
  expect loss_lines(0.49).contains("WARNING: as little as 49.0% of your power reaches the antenna.")
}

test "the warning of a miscut starts 0.5 dB past her heat limit, before any rounding" {
  expect miscut_warning(0.1, 9.5) == ""
  expect miscut_warning(0.1, 9.499)
    == "  WARNING: if the cuts are off, it can lose 10.00 dB, over your heat limit.\n"
}

test "the warning of a miscut follows the warning that half of her power is lost" {
  expect advice_for([
    "target 3\nheat-limit 3.5 dB\ncable RG-6 10 m 75 ohm 0.83 vf 2.0 dB/100m at 10 MHz",
    "reading 1296 MHz 439 -135",
  ]).contains("which flatters the SWR.\n  WARNING: if the cuts are off, it can lose ")
}

test "her radio's impedance is used, and the bare antenna's worst is at either end" {
  text = advice_for([coax, "radio 75 ohm", "reading 14 MHz 30 0", "reading 14.35 MHz 25 0"])
  expect text.contains("With no stub it reaches 3.00.\n")
  expect text.contains("on 75 ohm,") and text.contains("Run your 75 ohm feed line")
}

// The tests below read the advice back as she would, and check it against the plain model.

const vertical: Str = embed "../samples/vertical-20m.txt"
const dipole: Str = embed "../samples/dipole-80m.txt"
const yagi: Str = embed "../samples/yagi-2m.txt"

// Both ends of its widest stretch are inside the band, and neither is on a whole kHz.
const narrow = """
  tolerance 40 mm
  cable RG-58 9 m 50 ohm 0.66 vf 4.6 dB/100m at 10 MHz
  reading 7.0001 MHz 12 -150
  reading 7.3 MHz 17 140
  """

// Its line and its stub come from one cable.
const one_cable = "{coax}\ntolerance 30 mm\nreading 14 MHz 19 -12\nreading 14.35 MHz 21 4"

// It needs no line.
const at_the_antenna = "{coax}\nreading 14 MHz 25 25"

// The words that come between these two.
fn inside(text: Str, before: Str, after: Str) -> Str? {
  (found, _) = (try text.cut_text(before).1).cut_text(after)
  found
}

fn number(word: Str?) -> F64 { word?.to_float() else panic("expected a number") }

fn whole(word: Str?, scale: F64) -> Int {
  (number(word) * scale).round().to_int() else panic("it's too large")
}

fn read_piece(asked: Job, words: Str?) -> Piece {
  (length, some(name)) = (words else "none").cut_text(" m of ") else return no_piece
  cable = asked.cables.find_where(owned => owned.name == name) else panic("she has no {name}")
  Piece { cable, length: whole(length, 1e3) }
}

fn read_instructions(asked: Job, text: Str) -> Design {
  Design {
    line: read_piece(asked, inside(text, "1. Run ", " from the antenna")),
    stub: read_piece(asked, inside(text, "2. Cut a stub, ", ",")),
    end: if text.contains("far end SHORTED") { :shorted } else { :open },
  }
}

// The frequencies that the promise is made for.
fn read_span(text: Str) -> (Int, Int) {
  words = inside(text, "can be matched is ", " MHz") else inside(text, "Band:   ", " MHz")
  (low, high) = (words else panic("there's no band")).cut_text(" to ")
  (whole(low, 1e6), whole(high else low, 1e6))
}

// The rows of the table that has this heading, as a map from each column's title to its cell.
fn read_table(text: Str, heading: Str) -> List<Map<Text, Text>> {
  table_text = text.split_text("\n\n").first_where(part => part.starts_with(heading)) else return []
  rows = table_text.lines().map(row => {
    row.split_text("  ").map(cell => Text(cell.trim())).filter(cell => not cell.is_empty())
  })

  rows[1..].map(row => Map.of_pairs(List.filled_by(row.size, at => (rows[0][at], row[at]))))
}

fn expect_promise(on: Bench, cut: Design, span: (Int, Int), promised: F64, loss_db: F64) {
  peak = model.peak(on.job, cut, span.0, span.1)
  expect peak <= promised + 1e-9 and promised <= F64(on.job.goal.target)

  // Rounding the stretch's ends inward can leave out its worst point.
  points = on.points.filter(point => span.0 - 1000 < point.frequency < span.1 + 1000)
  unrounded = model.peak(on.job, cut, points[0].frequency, points[points.size - 1].frequency)
  expect promised < unrounded + 0.01
  losses = points.map(point => model.loss_db(on.job, cut, point))
  expect losses.all(db => db <= loss_db + 0.005) and losses.any(db => db >= loss_db - 0.005)
}

fn with_advice(check: fn(Bench, Text)) {
  asked = job_of([each(vertical, dipole, yagi, narrow, one_cable, at_the_antenna)])
  Answer { on, matches } = search.answer(asked)
  check(on, advice(on, matches))
}

test "following the instructions gives the SWR and the loss that she's told" {
  with_advice((on, text) => {
    promised = number(inside(text, "SWR is at most ", "\n")?.first_bytes(4))
    lost = number(inside(text, "Power lost in the match: up to ", " dB"))
    expect_promise(on, read_instructions(on.job, text), read_span(text), promised, lost)
  })
}

test "she's told how much of each cable it takes if both cuts run long" {
  with_advice((on, text) => {
    cut = read_instructions(on.job, text)
    var expected = List<Text>()
    for cable, owned in on.job.cables {
      pieces = [cut.line, cut.stub].filter(piece => piece.cable == cable and piece.length > 0)
      taken = pieces.sum(piece => piece.length + on.job.goal.tolerance)
      expect taken <= owned.length
      if taken == 0 { continue }
      expected.push("{meters(taken)} of your {meters(owned.length)} of {owned.name}.")
    }

    expect text.lines().filter_map(row => row.strip_prefix("  It takes at most ")).join("\n")
      == expected.join("\n")
  })
}

test "each row of the ranking is a design with that SWR and that loss" {
  with_advice((on, text) => {
    rows = read_table(text, "Rank")
    expect rows.is_empty() == text.contains("NOT MET")
    for at, row in rows {
      cut = Design {
        line: read_piece(on.job, row["Antenna to tee"]),
        stub: read_piece(on.job, row["Stub"]),
        end: End.from_name(row["End"]) else panic("it's no kind of end"),
      }

      expect row["Rank"] == "{at + 1}"
      expect (cut == read_instructions(on.job, text)) == (at == 0)
      lost = number(row["Loss"].strip_suffix(" dB"))
      expect_promise(on, cut, read_span(text), number(row["Worst SWR"]), lost)
    }
  })
}

test "the table has the SWR at each reading: before, after and if miscut" {
  with_advice((on, text) => {
    cut = read_instructions(on.job, text)
    rows = read_table(text, "MHz")
    expect rows.size == on.job.bands[0].antenna.readings.size
    for at, reading in on.job.bands[0].antenna.readings {
      expect whole(rows[at]["MHz"], 1e6) == reading.frequency
      expect ["Before", "After", "If miscut"].map(title => whole(rows[at][title], 100.0)) == [
        model.worst_hundredths(on.job, bare_antenna, reading),
        model.hundredths(model.swr(on.job, cut, reading, (0.0, 0.0))),
        model.worst_hundredths(on.job, cut, reading),
      ]
    }
  })
}

test "a named band's table keeps every k-th row and the last, for the least k that leaves 12" {
  count = each(2..=60)
  readings = List.filled_by(count, at => "reading {7000 + at}e-3 MHz 50 0").join("\n")
  all = List.filled_by(count, at => (7000 + at) * 1000)
  expect table_frequencies(job_of([coax, readings]).bands[0]).keys() == all

  kept = List
    .filled_by(
      count,
      less => all.filter(at => (at / 1000 - 7000) % (less + 1) == 0 or at == all.last()),
    )
    .first_where(rows => rows.size <= 12)
  named = job_of([coax, readings, "band 7 to {6999 + count}e-3 MHz"])
  expect table_frequencies(named.bands[0]).keys() == kept
}

fn plain_swrs(on: Bench, cut: Design) -> List<Swr> {
  on.points.map(point => Swr.units(model.worst_hundredths(on.job, cut, point)))
}

test "the chart has the bare antenna's SWR, and the design's if it's miscut" {
  with_advice((on, text) => {
    before = plain_swrs(on, bare_antenna)
    after = plain_swrs(on, read_instructions(on.job, text))
    expect text.contains(chart.draw(on.points, before, after, on.job.goal.target))
  })
}

test "both ends of a stretch are rounded inward" {
  asked = job_of([narrow])
  on = Bench.new(asked)
  expect stretch_span(on, Stretch { first: 20, last: 40, hertz: 99_966, worst: 2 })
    == "7.101 to 7.200 MHz"

  // Under 10 kHz wide, rounding would take too much of it.
  expect stretch_span(on, Stretch { first: 20, last: 21, hertz: 4998, worst: 2 })
    == "7.100066 to 7.105065 MHz"
}

test "a stretch that lies between two points is found" {
  // With no stub at all, this loop is within 2:1 for 3.7 kHz each side of 3.754167 MHz.
  text =
    advice_for([coax.replace("8 m", "0.02 m"), "reading 3.5 MHz 50 -2440", "reading 4 MHz 50 2360"])

  expect text.contains("The widest stretch")
  (low, high) = read_span(text)
  expect 3_750_484 <= low <= 3_750_610 and 3_757_724 <= high <= 3_757_849
}

test "a stretch doesn't stop at the last point that's matched" {
  // The bare antenna is within 2:1 until its resistance is 100 ohms, at 14.2586 MHz.
  text =
    advice_for([coax.replace("8 m", "0.02 m"), "reading 14 MHz 50 0", "reading 14.6 MHz 166 0"])
  expect read_span(text) == (14_000_000, 14_258_000)
}

// How far the design stays matched from this frequency, by the plain model, going in these steps.
fn matched_hertz(asked: Job, cut: Design, from: Int, step: Int) -> Int {
  band = asked.bands[model.band_of(asked, from)]
  var reached = from
  while band.lowest() <= reached + step <= band.highest()
      and model.peak(asked, cut, reached + step, reached + step) <= F64(asked.goal.target)
      and model.is_cool(asked, cut, model.point_at(asked, reached + step)) {
    reached += step
  }

  (reached - from).abs()
}

type Planted = Int where 100 <= it <= 3900
type Sharpness = Int where 0 <= it <= 3

// Starts from a design, and makes up a sharp antenna that it matches at any one frequency. It knows
// nothing of where the search looks.
fn expect_planted_stretch(
  lengths: (Planted, Planted),
  place: u16,
  sharpness: Sharpness,
  heat_db: F64,
  other_band: Str = "",
) {
  settings = "{coax}\ntolerance 2 mm\nheat-limit {heat_db} dB"
  planted = design_of(lengths.0, lengths.1)
  center = 3_500_000 + Int(place) * 7
  (r, x) = model.antenna_matched_by(job_of([settings, "reading 4 MHz 50 0"]), planted, center)
  readings = [3_500_000, 4_000_000].map(hertz => {
    "reading {hertz}e-6 MHz {r} {x + F64(hertz - center) * [0.001, 0.004, 0.02, 0.1][sharpness]}"
  })

  asked = job_of([settings, readings.join("\n"), other_band])
  known = matched_hertz(asked, planted, center, -50) + matched_hertz(asked, planted, center, 50)
  text = advice_for([settings, readings.join("\n"), other_band])
  may_be_missed = known < 1000  // That's a 500th of the band.
  if may_be_missed and text.contains("No part of it can be matched") { return }
  expect text.contains("SWR is at most")
  (low, high) = read_span(text)
  expect model.peak(asked, read_instructions(asked, text), low, high) <= 2.0 + 1e-9
  if may_be_missed { return }

  // It may be short by a hundredth, or by a 2,000th of the band, and its ends are printed inward.
  rounding = if low % 1000 == 0 and high % 1000 == 0 { 2000 } else { 0 }
  expect high - low >= known - max(known / 100, 250) - rounding
}

test "the stretch is as wide as a planted design's, wherever that lies" (
  lengths: (Planted, Planted),
  place: u16,
  sharpness: Sharpness,
  is_strict: Bool,
) {
  set_time_limit(120s)
  expect_planted_stretch(lengths, place, sharpness, if is_strict { 0.1 } else { 3.0 })
}

test "a planted stretch is found at the band's edge, and well inside it" {
  expect_planted_stretch(each((100, 100), (3100, 2400)), each(69, 41_000), each(0, 1, 2, 3), 100.0)
}

test "a planted stretch is found as accurately beside a far wider band" {
  // Only a few kHz of the wide band can be matched, and the planted stretches are wider than that.
  wide = "band 3.5 to 4 MHz\nband 2 to 3 MHz\nreading 2 MHz 50 -20000\nreading 3 MHz 50 20000"
  expect_planted_stretch(each((100, 100), (3100, 2400)), 41_000, each(0, 1), 3.0, wide)
}

const readme: Str = embed "../README.md"

test "the README shows what's really printed" {
  indented = advice_for([vertical]).lines().map(row => Text("    {row}".trim_end()))
  expect readme.contains(indented.join("\n"))
}

test "a missed target is only said of the designs that were tried" {
  lines = [
    "target 1.4",
    "cable RG-58 40 m 50 ohm 0.66 vf 4.6 dB/100m at 10 MHz",
    "reading 28 MHz 50 -45",
    "reading 29.7 MHz 50 45",
  ].join("\n")

  expect advice_for([lines, "loss-limit 1.5 dB"]).contains("TARGET MET")
  expect advice_for([lines]).contains("TARGET NOT MET. No stub match within your limits covers")
}

test "a missed target names both of her limits, whether or not a part can be matched" {
  (loss_limit, heat_limit) = each(("1", "3"), ("0.25", "100"), ("100", "0"))
  text = advice_for([
    coax.replace("8 m", "0.02 m"),
    "loss-limit {loss_limit} dB\nheat-limit {heat_limit} dB",
    "reading 14 MHz {each(50, 500)} 0\nreading 14.6 MHz 170 0",
  ])

  expect text.contains(
    "\nTARGET NOT MET. No stub match within your limits covers the whole band.\n"
      + "Those are loss-limit {loss_limit} dB and heat-limit {heat_limit} dB.\n"
  )
}

test "the bare antenna is only said to beat the designs that were tried" {
  lines = "{coax}\nreading 14 MHz 30 0"
  expect advice_for([lines]).contains("Cut a stub")
  expect advice_for([lines, each("loss-limit 0 dB", "heat-limit 0 dB")])
    .contains("  Cut nothing. No stub within your limits does better than the bare antenna.\n")
}

test "a dead short isn't matched by heating the coax" {
  rg58 = "cable RG-58 20 m 50 ohm 0.66 vf 4.6 dB/100m at 10 MHz"
  expect advice_for([rg58, "reading 14.000 MHz 0 0", "reading 14.350 MHz 0 0"])
    .contains("No part of it can be matched")
}

test "a stretch ends where it gets too hot, and what's lost outside it doesn't count" {
  // The resistance falls to nothing, while this target is met almost all the way.
  readings = "reading 14 MHz 2 -90\nreading 14.35 MHz 0 -90"
  asked = job_of([coax, "target 30", "heat-limit {each(3, 4)} dB", readings])
  Answer { on, matches } = search.answer(asked)
  text = advice(on, matches)
  (cut, (low, high)) = (read_instructions(asked, text), read_span(text))
  expect text.contains("TARGET NOT MET") and low == 14_000_000
  expect model.is_cool(asked, cut, model.point_at(asked, high))
  expect not model.is_cool(asked, cut, model.point_at(asked, high + 3000))
  expect number(inside(text, "in the match: up to ", " dB")) <= asked.goal.heat_limit_db
}

test "the bare antenna and a lossless cable lose nothing" {
  expect advice_for([coax, "heat-limit 0 dB", "reading 14 MHz 30 0", "reading 14.35 MHz 31 2"])
    .contains("TARGET MET. The SWR is at most 1.67.\n\n  Cut nothing.")
  lines = "{coax.replace("2.0", "0")}\nreading 14 MHz 19 -12\nreading 14.35 MHz 21 4"
  expect advice_for([lines, "heat-limit 0 dB"]) == advice_for([lines, "heat-limit 100 dB"])
}

test "no heat limit is high enough for a reading with no resistance" {
  readings = "reading 14 MHz 9 0\nreading 14.1 MHz 0 0\nreading 14.35 MHz 9 0"
  lossy = "cable RG-174 9 m 50 ohm 0.66 vf 10.8 dB/100m at 10 MHz"
  (low, high) = read_span(advice_for([lossy, "target 10", "heat-limit 100 dB", readings]))
  expect 14_100_000 < low <= 14_102_000 and high == 14_350_000
}

test "a design that loses over 3 dB doesn't win by its better SWR" {
  text = advice_for([
    "target 3",
    "tolerance 5 mm",
    "cable RG-174 2.4 m 50 ohm 0.66 vf 10.8 dB/100m at 10 MHz",
    "reading 144 MHz 3 -2",
    "reading 146 MHz 3.5 2",
  ])

  expect text.contains("TARGET MET") and text.contains("Power lost in the match: up to 2.74 dB.")
}

const two_bands = """
  band 7.0005 to 7.2995 MHz
  band 21 to 21.45 MHz
  reading 7 MHz 50 0
  reading 7.3 MHz 50 0
  reading 21 MHz 50 0
  """

test "a stretch that's a whole band isn't cut short, and a wider part of another band beats it" {
  // The bare antenna is within 2:1 until its resistance is 100 ohms.
  (ohms, stretch) = each((140, "7.0005 to 7.2995 MHz"), (110, "21.000 to 21.375 MHz"))
  text = advice_for([coax.replace("8 m", "0.02 m"), two_bands, "reading 21.45 MHz {ohms} 0"])
  expect text.contains("TARGET NOT MET. No stub match within your limits covers every band.\n")
  expect text.contains("The widest stretch that can be matched is {stretch},")
}

test "of two whole bands that are as wide, the better match wins, and then the lower" {
  (ohms, stretch) = each((55, "14.000 to 14.100 MHz"), (60, "7.000 to 7.100 MHz"))
  text = advice_for([
    coax.replace("8 m", "0.02 m"),
    "band 7 to 7.1 MHz\nreading 7 MHz 60 0\nreading 7.1 MHz 60 0",
    "band 14 to 14.1 MHz\nreading 14 MHz {ohms} 0\nreading 14.1 MHz {ohms} 0",
    "band 21 to 21.2 MHz\nreading 21 MHz 900 0\nreading 21.2 MHz 900 0",
  ])

  expect text.contains("The widest stretch that can be matched is {stretch},")
}

// The lowest of the widest gaps, in kHz, by the ticket's words. `usable` is in rising order.
fn plain_gap(usable: [Int], bands: [(Int, Int)]) -> (Int, Int)? {
  var found: (Int, Int)? = none
  for at in 1..usable.size {
    (low, high) = (usable[at - 1], usable[at])
    is_used = bands.any(((bottom, top)) => low < top and bottom < high)
    widest = if found is some((from, to)) { to - from } else { 0 }
    if is_used and 20 * (high - low) > low and high - low > widest { found = (low, high) }
  }

  found
}

// In tens of kHz. From 2 MHz up, these lie on both sides of 5%, and often tie.
type Step = Int where 8 <= it <= 15

test "she's warned just if a band rests on readings over 5% apart, of the widest such gap" (
  rows: [(Step, u8); 8],
  edges: [u8; 4],
  band_count: u8,
  is_matched: Bool,
) {
  var khz = 2000, usable: List<Int> = [2000], lines: List<Text> = [coax.replace("8 m", "0.02 m")]
  ohms = if is_matched { 50 } else { 500 }
  lines.push("reading 2 MHz {ohms} 0")
  for (step, luck) in rows {
    khz += 10 * step
    is_rejected = luck % 8 == 7
    lines.push("reading {khz}e-3 MHz {if is_rejected { -1 } else { ohms }} 0")
    if not is_rejected { usable.push(khz) }
  }

  ends = edges.map(edge => 2000 + 10 * (Int(edge) % 64)).sorted()
  named = [(ends[0], ends[1]), (ends[2] + 10, ends[3] + 20)].first_items(Int(band_count) % 3)
  for (low, high) in named { lines.push("band {low}e-3 to {high}e-3 MHz") }
  text = advice_for([lines.join("\n")]) catch Mistake(_) { return }

  (low, high) = plain_gap(usable, if named.is_empty() { [(2000, khz)] } else { copy named }) else {
    expect not text.contains("WARNING")
    return
  }

  expect text.count("WARNING") == 1
  expect text.contains(
    "\n\nWARNING: there's no usable reading between {megahertz(low * 1000)} and "
      + "{megahertz(high * 1000)} MHz.\n"
      + "All that follows is a guess there. Add readings, or name narrower bands.\n\nTARGET "
  )
}

type Slack = Int where 0 <= it <= 12

// On 23 cm a few millimeters are a large part of a wave, and a high target leaves room for heat.
test "she's warned just if a miscut takes the winner over 0.5 dB past her heat limit" (
  readings: [(u8, i8); 2],
  tolerance: Slack,
  limit_tenths: u8,
  target: u8,
) {
  limit = F64(limit_tenths % 40 + 1) / 10.0
  asked = job_of([
    "target {target % 4 + 3}",
    "tolerance {tolerance} mm",
    "heat-limit {limit} dB",
    "cable a 0.5 m 75 ohm 0.83 vf 20 dB/100m at 10 MHz",
    "reading 1296 MHz {300 + Int(readings[0].0)} {readings[0].1}",
    "reading 1297 MHz {300 + 4 * Int(readings[1].0)} {readings[1].1}",
  ])

  Answer { on, matches } = search.answer(asked)
  text = advice(on, matches)
  winner = matches.first() else return
  offered = on.points[winner.stretch.first..winner.stretch.last + 1]
  lost = model.worst_loss_db(asked, winner.design, offered)
  if lost <= limit + 0.5 {
    expect not text.contains("if the cuts are off, it can lose")
    return
  }

  before = if text.contains("as little as") { "flatters the SWR." } else { " dB." }
  expect text.contains(
    "{before}\n  WARNING: if the cuts are off, it can lose {lost.to_fixed(2)} dB, "
      + "over your heat limit.\n\n"
  )
}
