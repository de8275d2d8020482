// Follows the printed advice, and checks each of its figures against the plain model.

import ./bench { Bench }
import ./cable { meters }
import ./chart
import ./design { Design, End, bare_antenna }
import ./fixtures { advice_for, coax, job_of }
import ./line { Swr }
import ./model
import ./printed { inside, number, read_instructions, read_piece, read_span, read_table, whole }
import ./report { advice }
import ./search { Answer }

const vertical: Str = embed "../samples/vertical-20m.txt"
const dipole: Str = embed "../samples/dipole-80m.txt"
const yagi: Str = embed "../samples/yagi-2m.txt"

// Both ends of its widest stretch are inside the band, and neither is on a whole kHz.
const narrow = """
  tolerance 40 mm
  cable RG-58 9 m 50 ohm 0.66 vf 4.6 dB/100m at 10 MHz
  reading 7.0001 MHz 12 -150
  reading 7.3 MHz 17 140
  """

// Its line and its stub come from one cable.
const one_cable = "{coax}\ntolerance 30 mm\nreading 14 MHz 19 -12\nreading 14.35 MHz 21 4"

// It needs no line.
const at_the_antenna = "{coax}\nreading 14 MHz 25 25"

fn expect_promise(on: Bench, cut: Design, span: (Int, Int), promised: F64, loss_db: F64) {
  peak = model.peak(on.job, cut, span.0, span.1)
  expect peak <= promised + 1e-9 and promised <= F64(on.job.goal.target)

  // Rounding the stretch's ends inward can leave out its worst point.
  points = on.points.filter(point => span.0 - 1000 < point.frequency < span.1 + 1000)
  unrounded = model.peak(on.job, cut, points[0].frequency, points[points.size - 1].frequency)
  expect promised < unrounded + 0.01
  losses = points.map(point => model.loss_db(on.job, cut, point))
  expect losses.all(db => db <= loss_db + 0.005) and losses.any(db => db >= loss_db - 0.005)
}

fn with_advice(check: fn(Bench, Text)) {
  asked = job_of([each(vertical, dipole, yagi, narrow, one_cable, at_the_antenna)])
  Answer { on, matches } = search.answer(asked)
  check(on, advice(on, matches))
}

test "following the instructions gives the SWR and the loss that she's told" {
  with_advice((on, text) => {
    promised = number(inside(text, "SWR is at most ", "\n")?.first_bytes(4))
    lost = number(inside(text, "Power lost in the match: up to ", " dB"))
    expect_promise(on, read_instructions(on.job, text), read_span(text), promised, lost)
  })
}

test "she's told how much of each cable it takes if both cuts run long" {
  with_advice((on, text) => {
    cut = read_instructions(on.job, text)
    var expected = List<Text>()
    for cable, owned in on.job.cables {
      pieces = [cut.line, cut.stub].filter(piece => piece.cable == cable and piece.length > 0)
      taken = pieces.sum(piece => piece.length + on.job.goal.tolerance)
      expect taken <= owned.length
      if taken == 0 { continue }
      expected.push("{meters(taken)} of your {meters(owned.length)} of {owned.name}.")
    }

    expect text.lines().filter_map(row => row.strip_prefix("  It takes at most ")).join("\n")
      == expected.join("\n")
  })
}

test "each row of the ranking is a design with that SWR and that loss" {
  with_advice((on, text) => {
    rows = read_table(text, "Rank")
    expect rows.is_empty() == text.contains("NOT MET")
    for at, row in rows {
      cut = Design {
        line: read_piece(on.job, row["Antenna to tee"]),
        stub: read_piece(on.job, row["Stub"]),
        end: End.from_name(row["End"]) else panic("it's no kind of end"),
      }

      expect row["Rank"] == "{at + 1}"
      expect (cut == read_instructions(on.job, text)) == (at == 0)
      lost = number(row["Loss"].strip_suffix(" dB"))
      expect_promise(on, cut, read_span(text), number(row["Worst SWR"]), lost)
    }
  })
}

test "the table has the SWR at each reading: before, after and if miscut" {
  with_advice((on, text) => {
    cut = read_instructions(on.job, text)
    rows = read_table(text, "MHz")
    expect rows.size == on.job.bands[0].antenna.readings.size
    for at, reading in on.job.bands[0].antenna.readings {
      expect whole(rows[at]["MHz"], 1e6) == reading.frequency
      expect ["Before", "After", "If miscut"].map(title => whole(rows[at][title], 100.0)) == [
        model.worst_hundredths(on.job, bare_antenna, reading),
        model.hundredths(model.swr(on.job, cut, reading, (0.0, 0.0))),
        model.worst_hundredths(on.job, cut, reading),
      ]
    }
  })
}

fn plain_swrs(on: Bench, cut: Design) -> List<Swr> {
  on.points.map(point => Swr.units(model.worst_hundredths(on.job, cut, point)))
}

test "the chart has the bare antenna's SWR, and the design's if it's miscut" {
  with_advice((on, text) => {
    before = plain_swrs(on, bare_antenna)
    after = plain_swrs(on, read_instructions(on.job, text))
    expect text.contains(chart.draw(on.points, before, after, on.job.goal.target))
  })
}

const readme: Str = embed "../README.md"

test "the README shows what's really printed" {
  indented = advice_for([vertical]).lines().map(row => Text("    {row}".trim_end()))
  expect readme.contains(indented.join("\n"))
}
