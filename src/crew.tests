import ./design { Design }
import ./fixtures { job_of }

// Every design that's offered, with the first mark of its stretch.
fn all_offers(edit search: Crew) -> Set<(Design, Size)> {
  var offers = Set<(Design, Size)>()
  loop {
    finds = search.next(_ => true, none)
    if finds.is_empty() { return offers }
    for found in finds { offers.add((found.design, found.stretch.first)) }
  }
}

test "hands that work at the same time offer just what one frontier would" (rows: [(i8, i8); 6]) {
  readings = List.filled_by(6, at => {
    "reading {3400 + 10 * at} MHz {50 + rows[at].0 / 4} {rows[at].1 / 4}"
  })

  asked = job_of([
    "tolerance 0 mm",
    "heat-limit 100 dB",
    "cable a 0.02 m 50 ohm 0.66 vf 200 dB/100m at 3400 MHz",
    readings.join("\n"),
  ])

  on = Bench.new(asked)
  survey = Survey(asked, asked.bands[0].antenna.readings, anchor: 10_000_000)
  var shared_out = Crew(on, survey, 20_000_000, Pins())
  regions = shared_out.hands[0].open.waiting()
  shared_out.share_out()
  expect shared_out.hands.count(hand => hand.open.waiting() > 0) == min(regions, hand_count)

  var alone = Frontier.idle(on, survey, 20_000_000)
  alone.begin(on)
  var by_one = Crew { hands: [Hand { open: alone }] }
  expect all_offers(edit shared_out) == all_offers(edit by_one)
}
