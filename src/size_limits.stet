// Refuses a job that's too large to search.

import ./antenna { megahertz }
import ./cable { meters }
import ./job { Job }
import ./mistake { Mistake }

// The search's time and memory grow with both of these, and a slip of the pen can make them huge.
const max_band_ratio = 20
const max_wavelengths = 100

pub fn refuse_if_too_large(asked: Job) {
  (bottom, top) = (asked.lowest(), asked.highest())
  if top > max_band_ratio * bottom {
    (subject, its) = if asked.bands.size == 1 {
      ("the band is", "its")
    } else {
      ("the bands span", "their")
    }

    fail Mistake {
      message: "{subject} {megahertz(bottom)} to {megahertz(top)} MHz, "
        + "but {its} top can't be over {max_band_ratio} times {its} bottom",
    }
  }

  for at, coax in asked.cables {
    most = coax.millimeters_in(max_wavelengths, top)
    if asked.longest_piece(at) > most {
      fail Mistake {
        message: "cable {coax.name} is over {max_wavelengths} wavelengths long "
          + "at {megahertz(top)} MHz, so list at most {meters(most)} of it",
      }
    }
  }
}
