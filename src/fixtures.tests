// Builds the values that tests start from.

import ./job { Job }
import ./job_file { JobFile }
import ./mistake { Mistake }
import ./screening

pub const a_cable = "cable RG-58 12.5 m 50 ohm 0.66 vf 4.6 dB/100m at 10 MHz"
pub const a_lead = "lead 12.5 m 50 ohm 0.66 vf 4.6 dB/100m at 10 MHz"
pub const a_reading = "reading 7.1 MHz 32.5 -41"

// Every sweep that it names has the same two rows.
pub fn file_of(text: Str) -> JobFile {
  JobFile.read(text, _ => copy "# MHz RI\n7.2 0 0\n7.3 3 0".bytes)
}

pub fn job_of(lines: [Str]) -> Job { screening.screened(file_of(lines.join("\n"))) }

pub fn mistake_in(text: Str) -> Text {
  _ = job_of([text]) catch Mistake(e) { return e.message }
  "none"
}
