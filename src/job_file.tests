import ./fixtures { a_cable, a_lead, a_reading, file_of, job_of, mistake_in }

test "every kind of line is read" {
  settings = "radio 75 ohm\r\ntarget 1.5  # a comment\n\ntolerance 3 mm\n\tloss-limit 0.5 dB"
  job = job_of(["{settings}\nheat-limit 6 dB\n{a_cable}\n{a_reading}"])
  expect job.goal
    == Goal { radio_ohms: 75.0, target: 1.5, tolerance: 3, loss_limit_db: 0.5, heat_limit_db: 6.0 }
  expect job.bands[0].antenna.readings
    == [Reading { frequency: 7_100_000, impedance: Complex { real: 32.5, imaginary: -41.0 } }]
  expect job.cables == [
    Cable {
      name: "RG-58",
      length: 12_500,
      ohms: 50.0,
      velocity_factor: 0.66,
      loss_db_per_100m: 4.6,
      rated_at: 10_000_000,
    },
  ]
}

test "a sweep's name is the rest of its line, less any comment" {
  (line, name) =
    each(("sweep a.s1p", "a.s1p"), (" sweep \t2  m sweep!.s1p\t# new", "2  m sweep!.s1p"))
  expect JobFile.read(line, _ => fail Mistake { message: "it's gone" }) fails Mistake {
    message: "line 1: {name}: it's gone",
  }

  expect mistake_in("sweep # a.s1p") == "line 1: expected a line like: sweep vertical.s1p"
}

test "a sweep's rows count as if they were typed at its line" {
  (before, after) = ("reading 7.4 MHz -1 0", "reading 7.1 MHz -2 0")
  expect file_of("{before}\nsweep a\n{after}").measured
    == file_of("{before}\nreading 7.2 MHz 50 0\nreading 7.3 MHz -100 0\n{after}").measured
  expect mistake_in("{a_cable}\nsweep a\n{each("sweep b", "reading 7.2 MHz 9 9")}")
    == "there are two readings at 7.200 MHz"
}

test "the goal has defaults" {
  expect job_of(["{a_cable}\n{a_reading}"]).goal
    == Goal { radio_ohms: 50.0, target: 2, tolerance: 10, loss_limit_db: 1.0, heat_limit_db: 3.0 }
}

test "a heat limit is given once, and is from 0 to 100" {
  expect mistake_in("{a_cable}\n{a_reading}\nheat-limit {each(0, 100)} dB") == "none"
  expect mistake_in("heat-limit 3 dB\nheat-limit 3 dB") == "line 2: heat-limit was already given"
  db = each("-0.1", "100.1", "nan")
  expect mistake_in("heat-limit {db} dB")
    == "line 1: the heat limit must be a number from 0 to 100, but is {db}"
}

test "a mistake is named, with its line" {
  expect mistake_in("\nswr 2")
    == "line 2: swr isn't one of reading, sweep, band, cable, radio, target, tolerance, loss-limit, heat-limit, lead"
  expect mistake_in("tolerance 1 cm") == "line 1: expected a line like: tolerance 10 mm"
  expect mistake_in("target 2\ntarget 3") == "line 2: target was already given"
  expect mistake_in("{a_cable}\n{a_cable}").starts_with("line 2: there's already a cable named")
  expect mistake_in(a_cable.replace("RG", "\u{1b}[2J")).ends_with("can't have control characters")
  expect mistake_in(a_cable) == "there's no usable reading"
  expect mistake_in(a_reading) == "there's no cable to cut"
  expect mistake_in("{a_cable}\n{a_reading}\n{a_reading}") == "there are two readings at 7.100 MHz"
}

test "a number that's out of range is refused" {
  expect mistake_in("target 0.9")
    == "line 1: the target must be a number with up to 2 decimals from 1 to 100, but is 0.9"
  expect mistake_in("tolerance -1 mm")
    == "line 1: the tolerance must be a whole number from 0 to 1000, but is -1"
  expect mistake_in(a_cable.replace("0.66", "66"))
    == "line 1: a velocity factor must be a number from 0.1 to 1, but is 66"
  expect mistake_in(a_cable.replace("4.6", "-4.6")).starts_with("line 1: a loss must")
  expect mistake_in(a_cable.replace("50", "-50")).starts_with("line 1: an impedance must")
  expect mistake_in(a_cable.replace("12.5", "-1")).starts_with("line 1: a length must")
  expect mistake_in("reading 0 MHz 50 0").starts_with("line 1: a frequency must")
  expect mistake_in("reading 7 MHz {each("nan", "inf", "1e999")} 0")
    .starts_with("line 1: a resistance must")
}

test "a band's top must be above its bottom" {
  top = each("7.000", "7.100")
  expect mistake_in("band 7.1 to {top} MHz")
    == "line 1: a band's top must be above its bottom, but this is 7.100 to {top} MHz"
  expect mistake_in("band 0 to 7 MHz").starts_with("line 1: a frequency must")
}

test "there may be eight bands, in any order" {
  lines =
    [9, 2, 7, 3, 8, 5, 4, 6].map(mhz => "band {mhz} to {mhz}.999999 MHz\nreading {mhz} MHz 50 0")
  eight = "{a_cable}\nreading 10 MHz 50 0\n{lines.join("\n")}"
  expect job_of([eight]).bands.map(one => one.lowest() / 1_000_000) == [2, 3, 4, 5, 6, 7, 8, 9]
  expect mistake_in("{eight}\nband 1 to 1.5 MHz")
    == "line 19: there may be only 8 bands, and 1.000 to 1.500 MHz is one more"
}

test "bands that overlap or touch are refused" {
  edges =
    each("3.400 to 3.500", "3.600 to 3.800", "3.500 to 3.600", "3.000 to 4.000", "3.510 to 3.520")
  expect mistake_in("band 3.5 to 3.6 MHz\nband 7 to 7.3 MHz\nband {edges} MHz")
    == "line 3: the band {edges} MHz overlaps or touches 3.500 to 3.600 MHz"
}

test "each line's example is valid" (keyword: Keyword) { _ = file_of(keyword.example) }

test "a damaged file is read or refused, with no panic" (position: u16, new_byte: u8?) {
  var bytes = copy Keyword.all.map(keyword => keyword.example).join("\n").bytes
  index = Int(position) % bytes.size
  if new_byte is some(byte) { bytes[index] = byte } else { bytes.truncate(index) }
  _ = mistake_in(bytes.utf8_lossy())
}

test "a lead's numbers are read and refused as a cable's are" {
  (good, other) = each(
    ("12.5", each("0", "10000", "10000.001", "-1", "1.0001")),
    ("50", each("1", "0.9", "10001")),
    ("0.66", each("1", "66", "0.09")),
    ("4.6", each("0", "-4.6", "nan")),
    ("10 M", each("0.001 M", "0 M", "100001 M")),
  )

  (as_cable, as_lead) = (a_cable.replace(good, other), a_lead.replace(good, other))
  owned = file_of(as_cable).cables[0] catch Mistake(e) {
    expect mistake_in(as_lead) == e.message
    return
  }

  expect file_of(as_lead).lead == Cable { ..owned, name: "lead" }
}

test "a lead has no name, and is given once" {
  expect mistake_in(each("lead", "lead 2.4 m", a_cable.replace("cable", "lead"), "{a_lead} x"))
    == "line 1: expected a line like: lead 2.4 m 50 ohm 0.66 vf 4.6 dB/100m at 10 MHz"
  expect mistake_in("{a_lead}\n{a_cable}\n{a_lead}") == "line 3: lead was already given"
}

test "a reading that works back out of range is refused, even where no band uses it" {
  lines = "lead 0.25 m 50 ohm 1 vf 0 dB/100m at 10 MHz\n{a_cable}\nband 7 to 7.2 MHz\n"
    + "reading 7 MHz 50 0\nreading 7.2 MHz 50 0"
  expect mistake_in(lines) == "none"
  expect mistake_in("{lines}\nreading 299.792458 MHz 0.001 0").contains(" at 299.792458 MHz ")
}
