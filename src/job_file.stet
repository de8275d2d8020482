// Reads a job file: her goal, her cables and her readings. README.md describes the format.

import ./antenna { Hertz, Reading, max_ohms, megahertz }
import ./band { Edges }
import ./cable { Cable }
import ./complex { Complex }
import ./goal { Goal }
import ./lead
import ./line { Swr }
import ./mistake { Mistake }
import ./touchstone

fn number(word: Str, what: Str, low: F64, high: F64) -> F64 {
  if word.to_float() is some(value) and low <= value <= high { return value }
  fail Mistake { message: "{what} must be a number from {low} to {high}, but is {word}" }
}

// Reads a number exactly, and returns it in units of its last decimal place.
fn exact_units<D: Decimal>(word: Str, what: Str, low: D, high: D) -> Int {
  if D.read(word) is some(value) and low <= value <= high { return value.units }
  range = "from {low.text().without_trailing_zeros()} to {high.text().without_trailing_zeros()}"
  places = if D.places == 0 { "whole number" } else { "number with up to {D.places} decimals" }
  fail Mistake { message: "{what} must be a {places} {range}, but is {word}" }
}

type Megahertz = Decimal(6)
type Meters = Decimal(3)
type Whole = Decimal(0)

fn frequency(word: Str) -> Hertz { exact_units<Megahertz>(word, "a frequency", 0.001, 100_000) }

fn impedance(word: Str) -> F64 { number(word, "an impedance", 1.0, 10_000.0) }

// Reads the numbers of a cable or a lead. It's none if the words have another shape.
fn read_coax(name: Str, words: [Str]) -> Cable? {
  [length, "m", ohms, "ohm", factor, "vf", loss, "dB/100m", "at", at, "MHz"] =
    words else return none
  Cable {
    name,
    length: exact_units<Meters>(length, "a length", 0, 10_000),
    ohms: impedance(ohms),
    velocity_factor: number(factor, "a velocity factor", 0.1, 1.0),
    loss_db_per_100m: number(loss, "a loss", 0.0, 10_000.0),
    rated_at: frequency(at),
  }
}

table Keyword | word: Str    | example: Str {
  reading     | "reading"    | "reading 7.100 MHz 32.5 -41"
  sweep       | "sweep"      | "sweep vertical.s1p"
  band        | "band"       | "band 14.000 to 14.350 MHz"
  cable       | "cable"      | "cable RG-58 12.5 m 50 ohm 0.66 vf 4.6 dB/100m at 10 MHz"
  radio       | "radio"      | "radio 50 ohm"
  target      | "target"     | "target 2.0"
  tolerance   | "tolerance"  | "tolerance 10 mm"
  loss_limit  | "loss-limit" | "loss-limit 1 dB"
  heat_limit  | "heat-limit" | "heat-limit 3 dB"
  lead        | "lead"       | "lead 2.4 m 50 ohm 0.66 vf 4.6 dB/100m at 10 MHz"
}

// What the file says, before its readings are screened.
pub type JobFile {
  pub readonly goal: Goal = Goal {},
  pub readonly cables: List<Cable> = [],
  pub readonly lead: Cable? = none,
  pub readonly measured: List<Reading> = [],
  pub readonly at_feed_point: List<Reading> = [],  // the same readings, with any lead taken out
  pub readonly named: List<Edges> = [],
  seen: Set<Keyword> = Set(),
}
  // The bands run from the lowest up, and no two touch.
  claim every edges in @named { edges.low < edges.high }
  claim every low in 0..@named.size {
    every high in low + 1..@named.size { @named[low].high < @named[high].low }
  }

spec fn is_cable_line(content: Str) -> Bool { content.words().list().first() == "cable" }

fn JobFile.add_line(edit self, content: Str, load: fn(Str) -> List<u8> fails Mistake) {
  // Only a cable line gives her anything to cut.
  claim is_cable_line(content) or identical(@cables, old @cables)
  claim if succeeds and is_cable_line(content) { @cables.size == (old @cables).size + 1 }

  words = content.words().list()
  first = words.first() else return
  keyword = Keyword.all.first_where(each_one => each_one.word == first) else {
    known = Keyword.all.map(each_one => each_one.word).join(", ")
    fail Mistake { message: "{first} isn't one of {known}" }
  }

  if @seen.has(keyword) and keyword is not (:reading | :sweep | :band | :cable) {
    fail Mistake { message: "{first} was already given" }
  }

  @seen.add(keyword)
  match words {
    ["reading", at, "MHz", resistance, reactance] => @measured.push(Reading {
      frequency: frequency(at),
      impedance: Complex {
        real: number(resistance, "a resistance", -max_ohms, max_ohms),
        imaginary: number(reactance, "a reactance", -max_ohms, max_ohms),
      },
    })
    ["sweep", _, ..] => {
      name = content.trim().trim_prefix("sweep").trim()
      @measured.append(touchstone.readings(load(name)) catch e {
        fail Mistake { message: "{name}: {e.message}" }
      })
    }
    ["band", low, "to", high, "MHz"] =>
      @add_band(Edges { low: frequency(low), high: frequency(high) })
    ["cable", name, ..] if read_coax(name, words[2..]) is some(coax) => @add_cable(coax)
    ["lead", ..] if read_coax("lead", words[1..]) is some(coax) => @lead = coax
    ["radio", ohms, "ohm"] => @goal.radio_ohms = impedance(ohms)
    ["target", swr] => @goal.target = Swr.units(exact_units<Swr>(swr, "the target", 1, 100))
    ["tolerance", mm, "mm"] => @goal.tolerance = exact_units<Whole>(mm, "the tolerance", 0, 1000)
    ["loss-limit", db, "dB"] => @goal.loss_limit_db = number(db, "the loss limit", 0.0, 100.0)
    ["heat-limit", db, "dB"] => @goal.heat_limit_db = number(db, "the heat limit", 0.0, 100.0)
    else => fail Mistake { message: "expected a line like: {keyword.example}" }
  }
}

const max_bands = 8

fn JobFile.add_band(edit self, added: Edges) {
  if added.high <= added.low {
    fail Mistake {
      message: "a band's top must be above its bottom, "
        + "but this is {megahertz(added.low)} to {megahertz(added.high)} MHz",
    }
  }

  if @named.size == max_bands {
    fail Mistake {
      message: "there may be only {max_bands} bands, and {added.written()} is one more",
    }
  }

  if @named.first_where(other => other.low <= added.high and added.low <= other.high)
      is some(other) {
    fail Mistake { message: "the band {added.written()} overlaps or touches {other.written()}" }
  }

  @named.insert(@named.find_where(other => other.low > added.high) else @named.size, added)
}

fn JobFile.add_cable(edit self, take added: Cable) {
  if added.name.chars.any(c => c.is_unsafe_to_print()) {
    fail Mistake { message: "a cable's name can't have control characters" }
  }

  if @cables.any(other => other.name == added.name) {
    fail Mistake {
      message: "there's already a cable named {added.name}, and each needs its own name",
    }
  }

  @cables.push(added)
}

spec fn cable_count(lines: [Str]) -> Int {
  lines.count(whole_line => is_cable_line(whole_line.cut('#').0))
}

// `load` gives the contents of the sweep with that name.
pub fn JobFile.read(text: Str, load: fn(Str) -> List<u8> fails Mistake) -> JobFile {
  // Any lead is taken out of all her readings, wherever its line stands.
  claim if succeeds {
    if result.lead is some(coax) {
      lead.is_taken_out(coax, result.measured, result.at_feed_point)
    } else {
      identical(result.at_feed_point, result.measured)
    }
  }

  // There's a cable for each cable line, and so none for the lead.
  claim if succeeds { result.cables.size == cable_count(text.lines()) }

  var file = JobFile {}
  for index, whole_line in text.lines() {
    invariant file.cables.size == cable_count(text.lines()[..index])

    (content, _) = whole_line.cut('#')
    file.add_line(content, load) catch e {
      fail Mistake { message: "line {index + 1}: {e.message}" }
    }
  }

  file.at_feed_point = if file.lead is some(coax) {
    lead.taken_out(coax, file.measured)
  } else {
    file.measured
  }

  file
}

// The file that she'd have written if she had measured at the feed point itself.
pub spec fn JobFile.without_lead(self) -> JobFile {
  JobFile { ..self, lead: none, measured: @at_feed_point }
}
