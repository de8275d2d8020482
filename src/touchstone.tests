fn only_reading(text: Str) -> Reading {
  [found] = readings(text) else panic("expected one row")
  found
}

fn mistake_in(text: Str) -> Text {
  _ = readings(text) catch e { return e.message }
  "none"
}

fn is_near(found: Complex, real: F64, imaginary: F64) -> Bool {
  (found - Complex { real, imaginary }).magnitude() <= 1e-9 * (1.0 + real.hypot(imaginary))
}

test "each unit and form is read, in any order and case" {
  found = only_reading(
    each(
      "# Hz S RI R 50\n14e6 0 0.5",
      "#ri KHZ\n14000 +0.0 5E-1",
      "  # r 50 ma s mhz\n14\t.5\t90",
      "#\n0.014 0.5 -270",
      "# DB\n1.4e-2 -6.020599913279624 90",
    )
  )

  expect found.frequency == 14_000_000 and is_near(found.impedance, 30.0, 40.0)
}

test "a row is relative to the file's own ohms" {
  expect is_near(only_reading("# R 75\n1 0.2 180").impedance, 50.0, 0.0)
}

test "comments, blank lines and a byte-order mark are skipped, and the rows keep their order" {
  bytes =
    concat(["\u{feff}! 20 ", [0xb0], "C\r\n\r\n# MHz ! # Hz\r\n \t\r\n9 0 0!x\r\n! 8 0 0\n7 0 0"])
  expect readings(bytes).map(found => found.frequency) == [9_000_000, 7_000_000]
}

test "a frequency is rounded to the nearest hertz, and a half goes up" (hertz: u32) {
  whole = Int(hertz) + 1000
  (fraction, added) = each(("4999", 0), ("5", 1))
  expect only_reading("#\n{whole}.{fraction}e-9 0 0").frequency == whole + added
}

test "a row gives back the impedance that was measured" (resistance: u16, reactance: i16) {
  (r, x) = (F64(resistance) / 16.0 + 0.1, F64(reactance) / 16.0)
  below = (r + 75.0) * (r + 75.0) + x * x
  s = Complex { real: (r * r - 75.0 * 75.0 + x * x) / below, imaginary: 150.0 * x / below }
  row = each(
    "RI\n1 {s.real} {s.imaginary}",
    "MA\n1 {s.magnitude()} {s.angle().to_degrees()}",
    "DB\n1 {20.0 * s.magnitude().log10()} {s.angle().to_degrees()}",
  )

  expect is_near(only_reading("# R 75 {row}").impedance, r, x)
}

test "a size of exactly 1 has no resistance, at any angle" {
  degrees = each(1..360)
  expect only_reading(each("# MA\n1 1.000 {degrees}", "# DB\n1 -0.0 {degrees}")).impedance.real
    == 0.0
}

test "real and imaginary parts whose size is exactly 1 have no resistance" {
  // Each power of 0.6 + j0.8 has a size of 1, and one more decimal place.
  var real = 1, imaginary = 0
  for places in 1..=15 {
    (real, imaginary) = (6 * real - 8 * imaginary, 8 * real + 6 * imaginary)
    expect only_reading("# RI\n1 {real}e-{places} {imaginary}e-{places}").impedance.real == 0.0
  }

  expect only_reading("# RI\n1 {each("-1 0", "0 1", "0 -1")}").impedance.real == 0.0
}

test "a size that's barely over 1 has a negative resistance" {
  row = each(
    "RI\n1 -1 1e-9",
    "RI\n1 -1 1e-30",
    "RI\n1 1e-30 1",
    "MA\n1 1.000000001 9",
    "DB\n1 1e-9 9",
  )
  expect not only_reading("# {row}").is_possible()
}

test "only a negative resistance is rounded to three digits" {
  (row, shown) =
    each(("1.08 -140", -2.18), ("3 0", -100.0), ("1.0081 0", -12_400.0), ("1.00001 180", -0.00025))
  expect only_reading("#\n1 {row}").impedance.real == shown
  expect is_near(only_reading("#\n1 0.3 0").impedance, 650.0 / 7.0, 0.0)
}

test "a faulty option line is refused" {
  expect mistake_in("! by hand\n7 0 0\n# MHz")
    == "line 2: expected an option line like: # MHz S RI R 50"
  expect mistake_in("#\n1 0 0\n#") == "line 3: there's already an option line"
  expect mistake_in("# MHz Z") == "line 1: Z isn't one of Hz, kHz, MHz, GHz, S, RI, MA, DB, R"
  expect mistake_in("# {each("Hz MHz", "RI ri", "S S", "R 50 R 50")}")
    .ends_with("was already given")
  expect mistake_in("# R {each("", "0", "-50", "RI", "inf")}")
    == "line 1: R must be followed by its ohms, which are above 0"
}

test "a faulty row is refused" {
  expect mistake_in(
    "#\n\n{each("1 0", "1 0 0 0", "1 0 x", "1 nan 0", "1,0,0", "[End]", "1 0 0 # a")}"
  ) == "line 3: a row must be three numbers"
  expect mistake_in("#\n1 -0.5 0") == "line 2: a size can't be negative, but is -0.5"
}

test "a row is held to the ranges of a typed reading" {
  expect mistake_in("# Hz\n{each("999.5", "1e11")} 0 0") == "none"
  expect mistake_in("# Hz\n{each("0", "-7e6", "999.4", "100000000001", "1e300")} 0 0")
    == "line 2: a frequency must be from 1 kHz to 100 GHz"
  row = each("RI\n1 1 0", "MA\n1 1 360", "MA\n1 0.99999 0", "MA\n1 1.00001 0", "MA\n1 1 0.001")
  expect mistake_in("# {row}")
    == "line 2: a resistance and a reactance must be from -1000000 to 1000000"
}

test "a file with no rows is refused" {
  expect mistake_in(each("", "! nothing\n", "# MHz\n\n")) == "it has no rows"
}

test "any row is read or refused, with no panic" (form: Form, ohms: F64, row: (F64, F64)) {
  _ = mistake_in("# {form.name} R {ohms}\n1 {row.0} {row.1}")
}

test "a damaged file is read or refused, with no panic" (position: u16, new_byte: u8?) {
  var bytes = copy "! a\n# MHz S RI R 50\n7.0 0.2 -0.28\n7.1e0 1.4 -0.12\n".bytes
  index = Int(position) % bytes.size
  if new_byte is some(byte) { bytes[index] = byte } else { bytes.truncate(index) }
  _ = readings(bytes) catch _ { return }
}
