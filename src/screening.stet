// Turns what her file says into a job, leaving out the readings that no antenna could give.

import ./antenna { Antenna, Reading, Unusable, megahertz }
import ./band { Band, Unmeasured }
import ./job { Job }
import ./job_file { JobFile }
import ./mistake { Mistake }
import ./size_limits

// It's worked back if its resistance only turned negative when the lead was taken out.
pub data Rejection { reading: Reading, is_worked_back: Bool }

pub fn rejected(file: JobFile) -> List<Rejection> {
  // She's told of each reading that screening leaves out, and no other.
  claim identical(
    result.map(rejection => rejection.reading),
    file.at_feed_point.filter(reading => not (reading.impedance.real >= 0.0)),
  )

  var found = List<Rejection>()
  for at, reading in file.at_feed_point {
    if not reading.is_possible() {
      found.push(Rejection { reading, is_worked_back: file.measured[at].is_possible() })
    }
  }

  found
}

fn bands_of(file: JobFile) -> List<Band> {
  usable = Antenna.screened(file.at_feed_point) catch :no_readings {
    lowest = file.named.first() else fail Unusable.no_readings
    fail Unmeasured { band: lowest, edge: lowest.low }
  }

  if file.named.is_empty() {
    [Band.of_all(usable)]
  } else {
    file.named.map(edges => Band.named(usable, edges))
  }
}

pub fn screened(file: JobFile) -> Job {
  // Every band that she named is in the job, from edge to edge.
  claim if succeeds {
    every edges in file.named {
      any wanted in result.bands { wanted.edges() == edges }
    }
  }

  // The search may cut her cables, and nothing else.
  claim if succeeds { identical(result.cables, file.cables) }

  if file.cables.is_empty() { fail Mistake { message: "there's no cable to cut" } }
  bands = bands_of(file) catch e {
    fail Mistake {
      message: match e {
        Unusable(:no_readings) => "there's no usable reading"
        Unusable(:repeated(at)) => "there are two readings at {megahertz(at)} MHz"
        Unmeasured(lack) => lack.explained()
      },
    }
  }

  asked = Job(file.goal, file.cables, bands, file.lead?.length)
  size_limits.refuse_if_too_large(asked)
  asked
}

// A lead, and what she read through it, only matter by what that says of the feed point.
pub proof fn only_the_feed_point_matters(through: JobFile, direct: JobFile) {
  require identical(direct, through.without_lead())

  claim (screened(through) returns _) == (screened(direct) returns _)
  claim if screened(through) returns one and screened(direct) returns other {
    identical(one.without_lead(), other)
  }
}
