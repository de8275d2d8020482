import ./model { job_of }
import ./search

const coax = "cable RG-213 8 m 50 ohm 0.66 vf 2.0 dB/100m at 10 MHz"

fn advice_for(lines: [Str]) -> Text {
  asked = job_of(lines)
  on = Bench.new(asked)
  advice(on, search.best_matches(on))
}

test "a matched antenna is left alone" {
  text = advice_for([coax, "reading 14 MHz 50 0", "reading 14.35 MHz 50 0"])
  expect text.contains("TARGET MET. The SWR is at most 1.00.\n\n  Cut nothing.")
}

test "she's told when the stub is optional" {
  expect advice_for([coax, "reading 14 MHz 30 0"])
    .contains("With no stub it reaches 1.67, which meets the target too.")
}

test "a stub can go right at the antenna" {
  // 25 + j25 ohms is 50 ohms in parallel with an inductor.
  text = advice_for([coax, "reading 14 MHz 25 25"])
  expect text.contains("Put a tee right at the antenna.") and text.contains("far end OPEN")
}

test "with too little cable, the bare antenna has the widest stretch" {
  text =
    advice_for([coax.replace("8 m", "0.02 m"), "reading 14 MHz 50 0", "reading 14.6 MHz 170 0"])
  expect text.contains("TARGET NOT MET") and text.contains("14.000 to 14.250 MHz")
  expect text.contains("Cut nothing.")
}

test "an antenna with no resistance can't be matched anywhere" {
  lossless = coax.replace("2.0", "0")
  text = advice_for([lossless, "reading 14 MHz 0 0", "reading 14.35 MHz 0 {each(0, 50)}"])
  expect text.contains("No part of it can be matched") and text.contains("14.000   1000+")
}

test "a loss limit that rules out some lengths is shown" {
  expect advice_for([coax, "loss-limit 0.1 dB", "reading 40 MHz 20 0"])
    .contains("Limit:  no piece of RG-213 over 2.500 m, which loses 0.1 dB (loss-limit)\n")
}

test "she's warned when a good SWR comes from heating the coax" {
  expect advice_for([coax.replace("8 m", "30 m"), "reading 7 MHz 2 -900"]).contains("WARNING")
  expect not advice_for([coax, "reading 14 MHz 20 -10"]).contains("WARNING")
}
