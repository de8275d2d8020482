import ./bench { Bench }
import ./fixtures { a_cable, a_lead, file_of, job_of, mistake_in }
import ./model
import ./screening

const reel = "cable X 10000 m 50 ohm 0.66 vf 0 dB/100m at 10 MHz"

test "with several bands, the limits apply at the highest edge and the lowest" {
  bands = [2, 39, 40].map(
    mhz => "band {mhz} to {mhz}.5 MHz\nreading {mhz} MHz 50 0\nreading {mhz}.5 MHz 50 0"
  )
  expect mistake_in("{a_cable}\n{bands[2]}\n{bands[0]}")
    == "the bands span 2.000 to 40.500 MHz, but their top can't be over 20 times their bottom"
  expect mistake_in("{reel}\n{bands[1]}\n{bands[0]}").contains("wavelengths long at 39.500 MHz")
  job = job_of(["{a_cable}\n{bands[1]}\n{bands[0]}"])
  expect job.longest_piece(0) == 10_938 and job.only(job.bands[0]).longest_piece(0) == 10_938
}

test "the limits apply at a named band's edges, and not at its readings" {
  readings =
    "reading 0.01 MHz 5 0\nreading 0.96 MHz 50 0\nreading 20.9 MHz 50 0\nreading 9000 MHz 5 0"
  expect mistake_in("{a_cable}\n{readings}\nband 1 to 20 MHz") == "none"
  expect mistake_in("{a_cable}\n{readings}\nband 1 to 20.001 MHz")
    .starts_with("the band is 1.000 to 20.001 MHz")
  expect mistake_in("{reel}\n{readings}\nband 1 to 20 MHz")
    .contains("wavelengths long at 20.000 MHz")
}

test "a band with a slipped decimal point is refused, before its cables are" {
  expect mistake_in("{each(a_cable, reel)}\nreading 14 MHz 19 -12\nreading 14350 MHz 21 4")
    == "the band is 14.000 to 14350.000 MHz, but its top can't be over 20 times its bottom"
}

test "a cable of too many wavelengths is refused, with the most that she may list" {
  expect mistake_in("{reel}\nreading 14 MHz 19 -12\nreading 14.35 MHz 21 4")
    == "cable X is over 100 wavelengths long at 14.350 MHz, so list at most 1378.836 m of it"
}

test "a band's top may be 20 times its bottom, and a rejected reading is no part of it" {
  expect mistake_in("{a_cable}\nreading 1 MHz 50 0\nreading 20 MHz 50 0") == "none"
  expect mistake_in("{a_cable}\nreading 1 MHz 50 0\nreading 20.000001 MHz 50 0")
    .starts_with("the band is 1.000 to 20.000001 MHz")
  expect mistake_in("{a_cable}\nreading 1 MHz 50 0\nreading 9000 MHz -1 0") == "none"
}

test "exactly 100 wavelengths may be listed, and the first cable with more is named" {
  percent = each(10..=99)
  coax = "cable first {percent} m 50 ohm 0.{percent} vf 0 dB/100m at 10 MHz"
  one_meter = "reading 299.792458 MHz 50 0"
  expect mistake_in("{coax}\n{one_meter}") == "none"
  message = mistake_in("{a_cable}\n{coax.replace(" m ", ".001 m ")}\n{reel}\n{one_meter}")
  expect message.starts_with("cable first ") and message.ends_with("at most {percent}.000 m of it")
}

type Digit = Int where 1 <= it <= 9
type Power = Int where 0 <= it <= 3

test "a job is refused just if it's too large, and any other has few enough points" (
  low: (Digit, Power),
  times: Digit,
  length: (Digit, Power),
  loss: Power,
) {
  bottom = low.0 * 10.pow(low.1)
  top = bottom * 4 * times
  coax = "cable X {length.0}e{length.1} m 50 ohm 0.8 vf {loss}e-1 dB/100m at 10 MHz"
  file = file_of("{coax}\nreading {bottom}e-1 MHz 50 0\nreading {top}e-1 MHz 50 0")
  usable_mm =
    min(F64(file.cables[0].length), 1.0 / model.rated_db(file.cables[0], top * 100_000, 1.0))
  wavelengths = usable_mm / (2_997_924.58 * 0.8 / F64(top))
  if top > 20 * bottom or wavelengths > 100.0 {
    expect screening.screened(file) fails Mistake { .. }
  } else {
    // A hundred wavelengths make 9,000 steps of 4 degrees.
    accepted = screening.screened(file)
    expect Bench.new(accepted).points.size <= 9001
  }
}

test "no limit applies to a lead" {
  lines = "loss-limit 0.1 dB\nheat-limit 0 dB\n{a_cable}\nreading 435 MHz 50 0"
  var without = job_of([lines])
  without.lead_length = 10_000_000
  expect job_of([lines, a_lead.replace("12.5", "10000")]) == without
}
