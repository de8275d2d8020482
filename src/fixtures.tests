// What several modules' tests start from: jobs, their advice, points and designs.

import ./antenna { Reading }
import ./cable { Millimeters }
import ./complex
import ./design { Design, End, Piece }
import ./job { Job }
import ./job_file { JobFile }
import ./mistake { Mistake }
import ./report
import ./screening
import ./search { Answer }

pub const coax = "cable RG-213 8 m 50 ohm 0.66 vf 2.0 dB/100m at 10 MHz"
pub const a_cable = "cable RG-58 12.5 m 50 ohm 0.66 vf 4.6 dB/100m at 10 MHz"
pub const a_lead = "lead 12.5 m 50 ohm 0.66 vf 4.6 dB/100m at 10 MHz"
pub const a_reading = "reading 7.1 MHz 32.5 -41"

// Every sweep that it names has the same two rows.
pub fn file_of(text: Str) -> JobFile {
  JobFile.read(text, _ => copy "# MHz RI\n7.2 0 0\n7.3 3 0".bytes)
}

pub fn job_of(lines: [Str]) -> Job { screening.screened(file_of(lines.join("\n"))) }

pub fn advice_for(lines: [Str]) -> Text {
  asked = job_of(lines)
  Answer { on, matches } = search.answer(asked)
  report.advice(on, matches)
}

pub fn mistake_in(text: Str) -> Text {
  _ = job_of([text]) catch Mistake(e) { return e.message }
  "none"
}

// Points at these frequencies, for tests in which the impedance doesn't matter.
pub fn points_at(khz: [Int]) -> List<Reading> {
  khz.map(each_khz => Reading { frequency: each_khz * 1000, impedance: complex.one })
}

// A length of the cable at this position in the job, or else no piece at all.
fn piece_of(cable: Size, length: Millimeters?) -> Piece {
  Piece { cable, length: length else return design.no_piece }
}

// The cables are positions in the job, for the line and then the stub.
pub fn design_of(
  line_mm: Millimeters?,
  stub_mm: Millimeters,
  end: End = :open,
  cables: (Size, Size) = (0, 0),
) -> Design {
  Design { line: piece_of(cables.0, line_mm), stub: piece_of(cables.1, stub_mm), end }
}
