import ./bench { Bench }
import ./goal { Goal }
import ./mistake { Mistake }
import ./model { job_file }

const a_cable = "cable RG-58 12.5 m 50 ohm 0.66 vf 4.6 dB/100m at 10 MHz"
const a_reading = "reading 7.1 MHz 32.5 -41"

fn mistake_in(text: Str) -> Text {
  _ = job_file(text).screened() catch Mistake(e) { return e.message }
  "none"
}

test "every kind of line is read" {
  settings = "radio 75 ohm\r\ntarget 1.5  # a comment\n\ntolerance 3 mm\n\tloss-limit 0.5 dB"
  job = job_file("{settings}\nheat-limit 6 dB\n{a_cable}\n{a_reading}").screened()
  expect job.goal
    == Goal { radio_ohms: 75.0, target: 1.5, tolerance: 3, loss_limit_db: 0.5, heat_limit_db: 6.0 }

  expect job.bands[0].antenna.readings
    == [Reading { frequency: 7_100_000, impedance: Complex { real: 32.5, imaginary: -41.0 } }]
  expect job.cables == [
    Cable {
      name: "RG-58",
      length: 12_500,
      ohms: 50.0,
      velocity_factor: 0.66,
      loss_db_per_100m: 4.6,
      rated_at: 10_000_000,
    },
  ]
}

test "a sweep's name is the rest of its line, less any comment" {
  (line, name) =
    each(("sweep a.s1p", "a.s1p"), (" sweep \t2  m sweep!.s1p\t# new", "2  m sweep!.s1p"))
  expect JobFile.read(line, _ => fail Mistake { message: "it's gone" }) fails Mistake {
    message: "line 1: {name}: it's gone",
  }

  expect mistake_in("sweep # a.s1p") == "line 1: expected a line like: sweep vertical.s1p"
}

test "a sweep's rows count as if they were typed at its line" {
  (before, after) = ("reading 7.4 MHz -1 0", "reading 7.1 MHz -2 0")
  expect job_file("{before}\nsweep a\n{after}").measured
    == job_file("{before}\nreading 7.2 MHz 50 0\nreading 7.3 MHz -100 0\n{after}").measured
  expect mistake_in("{a_cable}\nsweep a\n{each("sweep b", "reading 7.2 MHz 9 9")}")
    == "there are two readings at 7.200 MHz"
}

test "the goal has defaults" {
  expect job_file("{a_cable}\n{a_reading}").screened().goal
    == Goal { radio_ohms: 50.0, target: 2, tolerance: 10, loss_limit_db: 1.0, heat_limit_db: 3.0 }
}

test "a heat limit is given once, and is from 0 to 100" {
  expect mistake_in("{a_cable}\n{a_reading}\nheat-limit {each(0, 100)} dB") == "none"
  expect mistake_in("heat-limit 3 dB\nheat-limit 3 dB") == "line 2: heat-limit was already given"
  db = each("-0.1", "100.1", "nan")
  expect mistake_in("heat-limit {db} dB")
    == "line 1: the heat limit must be a number from 0 to 100, but is {db}"
}

test "a mistake is named, with its line" {
  expect mistake_in("\nswr 2")
    == "line 2: swr isn't one of reading, sweep, band, cable, radio, target, tolerance, loss-limit, heat-limit, lead"
  expect mistake_in("tolerance 1 cm") == "line 1: expected a line like: tolerance 10 mm"
  expect mistake_in("target 2\ntarget 3") == "line 2: target was already given"
  expect mistake_in("{a_cable}\n{a_cable}").starts_with("line 2: there's already a cable named")
  expect mistake_in(a_cable.replace("RG", "\u{1b}[2J")).ends_with("can't have control characters")
  expect mistake_in(a_cable) == "there's no usable reading"
  expect mistake_in(a_reading) == "there's no cable to cut"
  expect mistake_in("{a_cable}\n{a_reading}\n{a_reading}") == "there are two readings at 7.100 MHz"
}

test "a number that's out of range is refused" {
  expect mistake_in("target 0.9")
    == "line 1: the target must be a number with up to 2 decimals from 1 to 100, but is 0.9"
  expect mistake_in("tolerance -1 mm")
    == "line 1: the tolerance must be a whole number from 0 to 1000, but is -1"
  expect mistake_in(a_cable.replace("0.66", "66"))
    == "line 1: a velocity factor must be a number from 0.1 to 1, but is 66"
  expect mistake_in(a_cable.replace("4.6", "-4.6")).starts_with("line 1: a loss must")
  expect mistake_in(a_cable.replace("50", "-50")).starts_with("line 1: an impedance must")
  expect mistake_in(a_cable.replace("12.5", "-1")).starts_with("line 1: a length must")
  expect mistake_in("reading 0 MHz 50 0").starts_with("line 1: a frequency must")
  expect mistake_in("reading 7 MHz {each("nan", "inf", "1e999")} 0")
    .starts_with("line 1: a resistance must")
}

test "a band's top must be above its bottom" {
  top = each("7.000", "7.100")
  expect mistake_in("band 7.1 to {top} MHz")
    == "line 1: a band's top must be above its bottom, but this is 7.100 to {top} MHz"
  expect mistake_in("band 0 to 7 MHz").starts_with("line 1: a frequency must")
}

test "there may be eight bands, in any order" {
  lines =
    [9, 2, 7, 3, 8, 5, 4, 6].map(mhz => "band {mhz} to {mhz}.999999 MHz\nreading {mhz} MHz 50 0")
  eight = "{a_cable}\nreading 10 MHz 50 0\n{lines.join("\n")}"
  expect job_file(eight).screened().bands.map(one => one.lowest() / 1_000_000)
    == [2, 3, 4, 5, 6, 7, 8, 9]
  expect mistake_in("{eight}\nband 1 to 1.5 MHz")
    == "line 19: there may be only 8 bands, and 1.000 to 1.500 MHz is one more"
}

test "bands that overlap or touch are refused" {
  edges =
    each("3.400 to 3.500", "3.600 to 3.800", "3.500 to 3.600", "3.000 to 4.000", "3.510 to 3.520")
  expect mistake_in("band 3.5 to 3.6 MHz\nband 7 to 7.3 MHz\nband {edges} MHz")
    == "line 3: the band {edges} MHz overlaps or touches 3.500 to 3.600 MHz"
}

test "with several bands, the limits apply at the highest edge and the lowest" {
  bands = [2, 39, 40].map(
    mhz => "band {mhz} to {mhz}.5 MHz\nreading {mhz} MHz 50 0\nreading {mhz}.5 MHz 50 0"
  )
  expect mistake_in("{a_cable}\n{bands[2]}\n{bands[0]}")
    == "the bands span 2.000 to 40.500 MHz, but their top can't be over 20 times their bottom"
  expect mistake_in("{reel}\n{bands[1]}\n{bands[0]}").contains("wavelengths long at 39.500 MHz")
  job = job_file("{a_cable}\n{bands[1]}\n{bands[0]}").screened()
  expect job.longest_piece(0) == 10_938 and job.only(job.bands[0]).longest_piece(0) == 10_938
}

test "a band with no reading for an edge is refused, and never narrowed" {
  lines = "{a_cable}\nband 7 to 7.3005 MHz"
  expect mistake_in("{lines}\n{each("", "reading 7 MHz -1 0", a_reading)}")
    == "there's no usable reading at 7.000 MHz, or up to 5% below it, for the band 7.000 to 7.3005 MHz"
  expect mistake_in("{lines}\nreading 7 MHz 50 0\nreading {each(7.3, 7.7)} MHz 50 0")
    .starts_with("there's no usable reading at 7.3005 MHz, or up to 5% above it")
}

test "the limits apply at a named band's edges, and not at its readings" {
  readings =
    "reading 0.01 MHz 5 0\nreading 0.96 MHz 50 0\nreading 20.9 MHz 50 0\nreading 9000 MHz 5 0"
  expect mistake_in("{a_cable}\n{readings}\nband 1 to 20 MHz") == "none"
  expect mistake_in("{a_cable}\n{readings}\nband 1 to 20.001 MHz")
    .starts_with("the band is 1.000 to 20.001 MHz")
  expect mistake_in("{reel}\n{readings}\nband 1 to 20 MHz")
    .contains("wavelengths long at 20.000 MHz")
}

test "each line's example is valid" (keyword: Keyword) { _ = job_file(keyword.example) }

test "a damaged file is read or refused, with no panic" (position: u16, new_byte: u8?) {
  var bytes = copy Keyword.all.map(keyword => keyword.example).join("\n").bytes
  index = Int(position) % bytes.size
  if new_byte is some(byte) { bytes[index] = byte } else { bytes.truncate(index) }
  _ = mistake_in(bytes.utf8_lossy())
}

const reel = "cable X 10000 m 50 ohm 0.66 vf 0 dB/100m at 10 MHz"

test "a band with a slipped decimal point is refused, before its cables are" {
  expect mistake_in("{each(a_cable, reel)}\nreading 14 MHz 19 -12\nreading 14350 MHz 21 4")
    == "the band is 14.000 to 14350.000 MHz, but its top can't be over 20 times its bottom"
}

test "a cable of too many wavelengths is refused, with the most that she may list" {
  expect mistake_in("{reel}\nreading 14 MHz 19 -12\nreading 14.35 MHz 21 4")
    == "cable X is over 100 wavelengths long at 14.350 MHz, so list at most 1378.836 m of it"
}

test "a band's top may be 20 times its bottom, and a rejected reading is no part of it" {
  expect mistake_in("{a_cable}\nreading 1 MHz 50 0\nreading 20 MHz 50 0") == "none"
  expect mistake_in("{a_cable}\nreading 1 MHz 50 0\nreading 20.000001 MHz 50 0")
    .starts_with("the band is 1.000 to 20.000001 MHz")
  expect mistake_in("{a_cable}\nreading 1 MHz 50 0\nreading 9000 MHz -1 0") == "none"
}

test "exactly 100 wavelengths may be listed, and the first cable with more is named" {
  percent = each(10..=99)
  coax = "cable first {percent} m 50 ohm 0.{percent} vf 0 dB/100m at 10 MHz"
  one_meter = "reading 299.792458 MHz 50 0"
  expect mistake_in("{coax}\n{one_meter}") == "none"
  message = mistake_in("{a_cable}\n{coax.replace(" m ", ".001 m ")}\n{reel}\n{one_meter}")
  expect message.starts_with("cable first ") and message.ends_with("at most {percent}.000 m of it")
}

type Digit = Int where 1 <= it <= 9
type Power = Int where 0 <= it <= 3

test "a job is refused just if it's too large, and any other has few enough points" (
  low: (Digit, Power),
  times: Digit,
  length: (Digit, Power),
  loss: Power,
) {
  bottom = low.0 * 10.pow(low.1)
  top = bottom * 4 * times
  coax = "cable X {length.0}e{length.1} m 50 ohm 0.8 vf {loss}e-1 dB/100m at 10 MHz"
  file = job_file("{coax}\nreading {bottom}e-1 MHz 50 0\nreading {top}e-1 MHz 50 0")
  usable_mm =
    min(F64(file.cables[0].length), 1.0 / model.rated_db(file.cables[0], top * 100_000, 1.0))
  wavelengths = usable_mm / (2_997_924.58 * 0.8 / F64(top))
  if top > 20 * bottom or wavelengths > 100.0 {
    expect file.screened() fails Mistake { .. }
  } else {
    // A hundred wavelengths make 9,000 steps of 4 degrees.
    accepted = file.screened()
    expect Bench.new(accepted).points.size <= 9001
  }
}

test "a reading that no band uses is no part of the job" (mhz: u16, resistance: u8, reactance: i8) {
  lines = [
    a_cable,
    "band 144 to 146 MHz\nreading 143 MHz 21 -16\nreading 147 MHz 23 -6",
    "band 430 to 440 MHz\nreading 430 MHz 88 22\nreading 440 MHz 101 37",
  ].join("\n")

  at = each(1 + mhz % 142, 148 + mhz % 282, 441 + Int(mhz))
  expect model.job_of([lines, "reading {at} MHz {resistance} {reactance}"]) == model.job_of([lines])
}

const a_lead = "lead 12.5 m 50 ohm 0.66 vf 4.6 dB/100m at 10 MHz"

test "a lead's numbers are read and refused as a cable's are" {
  (good, other) = each(
    ("12.5", each("0", "10000", "10000.001", "-1", "1.0001")),
    ("50", each("1", "0.9", "10001")),
    ("0.66", each("1", "66", "0.09")),
    ("4.6", each("0", "-4.6", "nan")),
    ("10 M", each("0.001 M", "0 M", "100001 M")),
  )

  (as_cable, as_lead) = (a_cable.replace(good, other), a_lead.replace(good, other))
  owned = job_file(as_cable).cables[0] catch Mistake(e) {
    expect mistake_in(as_lead) == e.message
    return
  }

  expect job_file(as_lead).lead == Cable { ..owned, name: "lead" }
}

test "a lead has no name, and is given once" {
  expect mistake_in(each("lead", "lead 2.4 m", a_cable.replace("cable", "lead"), "{a_lead} x"))
    == "line 1: expected a line like: lead 2.4 m 50 ohm 0.66 vf 4.6 dB/100m at 10 MHz"
  expect mistake_in("{a_lead}\n{a_cable}\n{a_lead}") == "line 3: lead was already given"
}

test "a lead is no cable to cut, and a cable named lead is no lead" {
  expect mistake_in("{a_lead}\n{a_reading}") == "there's no cable to cut"
  lines = "{a_cable.replace("RG-58", "lead")}\n{a_reading}"
  without = job_file(lines).screened()
  expect without.lead_length is none
  expect job_file("{a_lead}\n{lines}").screened().cables == without.cables
}

test "no limit applies to a lead" {
  lines = "loss-limit 0.1 dB\nheat-limit 0 dB\n{a_cable}\nreading 435 MHz 50 0"
  expect job_file("{lines}\n{a_lead.replace("12.5", "10000")}").screened()
    == Job { ..job_file(lines).screened(), lead_length: 10_000_000 }
}

test "wherever the lead stands, the job is the one that she'd get at the feed point" {
  others = [a_cable, "reading 7.1 MHz 62 -9", "sweep a", "band 7.15 to 7.18 MHz"]
  at = each(0..=others.size)
  job = model.job_of(others[..at] + [a_lead] + others[at..])

  // The model confirms what they work back to, and the band's edges lie on the line between those.
  file = job_file("{a_lead}\n{others.join("\n")}")
  var typed: List<Text> = [a_cable, others[3]]
  for row, found in file.at_feed_point[..2] {
    seen = model.read_through(job.cables[0], found)
    expect (seen.impedance - file.measured[row].impedance).magnitude() < 1e-9
    (real, imaginary) = (found.impedance.real, found.impedance.imaginary)
    typed.push("reading {megahertz(found.frequency)} MHz {real} {imaginary}")
  }

  expect job == Job { ..job_file(typed.join("\n")).screened(), lead_length: 12_500 }
}

test "a reading that works back out of range is refused, even where no band uses it" {
  lines = "lead 0.25 m 50 ohm 1 vf 0 dB/100m at 10 MHz\n{a_cable}\nband 7 to 7.2 MHz\n"
    + "reading 7 MHz 50 0\nreading 7.2 MHz 50 0"
  expect mistake_in(lines) == "none"
  expect mistake_in("{lines}\nreading 299.792458 MHz 0.001 0").contains(" at 299.792458 MHz ")
}

type Hundreds = Int where 1 <= it <= 400

// The frequencies are squares, so that the rated loss of `mm` is a decimal that she can type.
test "every piece within the loss limit is allowed, however much of the cable she owns" (
  mm: Hundreds,
  rated_tenths: Hundreds,
  spare_mm: u16,
) {
  (root, rated_root) = each((12, 12), (6, 2), (3, 10), (7, 5))
  trillionths = rated_tenths * mm * 1_000_000 * root / rated_root
  for owned in [mm - 1, mm, mm + 1, mm + 1 + spare_mm] {
    for (less, allowed) in [(0, mm), (1, mm - 1)] {
      asked = job_file(
        "loss-limit {trillionths - less}e-12 dB\nreading {root * root} MHz 50 0\n"
          + "cable a {owned}e-3 m 50 ohm 0.66 vf {rated_tenths}e-1 dB/100m "
          + "at {rated_root * rated_root} MHz"
      ).screened()

      expect asked.longest_piece(0) == min(owned, allowed)
    }
  }
}
