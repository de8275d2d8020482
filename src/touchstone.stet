// Reads an analyzer's sweep, which is a one-port Touchstone file. README.md describes the format.

import ./antenna { Hertz, Reading, max_ohms, three_digits }
import ./complex { Complex }
import ./mistake { Mistake }

table Unit | power_of_ten: Int {
  hz       | 0
  khz      | 3
  mhz      | 6
  ghz      | 9
}

type Form = ri | ma | db

data Options { unit: Unit = :ghz, form: Form = :ma, ohms: F64 = 50.0 }

// `text` is what follows the `#`.
fn Options.read(text: Str) -> Options {
  var options = Options {}, seen = Set<Text>(), words = text.words()
  while words.next() is some(word) {
    name = word.lower_ascii()
    kind = if Unit.from_name(name) is some(unit) {
      options.unit = unit
      "the unit"
    } else if Form.from_name(name) is some(form) {
      options.form = form
      "the form"
    } else if name == "r" {
      options.ohms = reference_ohms(words.next())
      "R"
    } else if name == "s" {
      "S"
    } else {
      fail Mistake { message: "{word} isn't one of Hz, kHz, MHz, GHz, S, RI, MA, DB, R" }
    }

    if not seen.add(kind) { fail Mistake { message: "{kind} was already given" } }
  }

  options
}

fn reference_ohms(word: Str?) -> F64 {
  if word?.to_float() is some(ohms) and ohms > 0.0 { return ohms }
  fail Mistake { message: "R must be followed by its ohms, which are above 0" }
}

fn Unit.frequency(self, number: F64) -> Hertz? {
  // Moving the decimal point is exact, where multiplying could move a half to the wrong side.
  (digits, exponent) = try number.decimal_digits()
  Hertz.of(try F64.from_decimal(digits, exponent + @power_of_ten).round().to_int())
}

// `absorbed` is 1 - |S|^2, and has the sign of the resistance. It's worked out from the row's own
// numbers, so that rounding can't give a size of exactly 1 a negative resistance.
data Reflection { value: Complex, absorbed: F64 }

type Part = Decimal(18)

fn Reflection.of_parts(value: Complex) -> Reflection {
  (x, y) = (value.real.abs(), value.imaginary.abs())
  (larger, smaller) = (max(x, y), min(x, y))
  if Part.read("{larger}") is some(a) and Part.read("{smaller}") is some(b) {
    exact = square(Part(1)) - square(a) - square(b)
    return Reflection { value, absorbed: F64(exact) / 1e36 }
  }

  Reflection { value, absorbed: (1.0 - larger) * (1.0 + larger) - smaller * smaller }
}

fn square(part: Part) -> i128 { i128(part.units) * i128(part.units) }

fn Reflection.of_size(size: F64, degrees: F64) -> Reflection {
  if size < 0.0 {
    fail Mistake { message: "a size can't be negative, but is {size}" }
  }

  Reflection {
    value: Complex.at_angle(degrees.to_radians()) * size,
    absorbed: (1.0 - size) * (1.0 + size),
  }
}

// Returns R (1 + S) / (1 - S).
fn Reflection.impedance(self, ohms: F64) -> Complex {
  Complex { real: @absorbed, imaginary: 2.0 * @value.imaginary } * ohms
    / (complex.one - @value).magnitude_squared()
}

fn Options.reading(self, row: Str) -> Reading {
  [some(at), some(first), some(second)] = row.words().map(word => word.to_float())
    else fail Mistake { message: "a row must be three numbers" }

  frequency = @unit.frequency(at)
    else fail Mistake { message: "a frequency must be from 1 kHz to 100 GHz" }

  reflection = match @form {
    :ri => Reflection.of_parts(Complex { real: first, imaginary: second })
    :ma => Reflection.of_size(first, second)
    :db => Reflection.of_size(10.0.pow(first / 20.0), second)
  }

  var found = Reading { frequency, impedance: reflection.impedance(@ohms) }
  if not found.is_in_range() {
    fail Mistake { message: "a resistance and a reactance must be from {-max_ohms} to {max_ohms}" }
  }

  // All that's done with a rejected reading is to show it.
  if not found.is_possible() { found.impedance.real = three_digits(found.impedance.real) }
  found
}

type File { options: Options? = none, readings: List<Reading> = [] }

fn File.add_line(edit self, content: Str) {
  if content.is_empty() { return }
  if content.strip_prefix("#") is some(rest) {
    if @options is not none { fail Mistake { message: "there's already an option line" } }
    @options = Options.read(rest)
  } else {
    options = @options
      else fail Mistake { message: "expected an option line like: # MHz S RI R 50" }
    @readings.push(options.reading(content))
  }
}

// Returns a reading for each row, in the file's order. A comment needn't be UTF-8.
pub fn readings(bytes: [u8]) -> List<Reading> {
  var file = File {}
  for index, whole_line in bytes.utf8_lossy().trim_prefix("\u{feff}").lines() {
    (content, _) = whole_line.cut('!')
    file.add_line(content.trim()) catch e {
      fail Mistake { message: "line {index + 1}: {e.message}" }
    }
  }

  if file.readings.is_empty() { fail Mistake { message: "it has no rows" } }
  file.readings
}
