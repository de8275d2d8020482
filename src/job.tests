import ./fixtures { job_of }

type Hundreds = Int where 1 <= it <= 400

// The frequencies are squares, so that the rated loss of `mm` is a decimal that she can type.
test "every piece within the loss limit is allowed, however much of the cable she owns" (
  mm: Hundreds,
  rated_tenths: Hundreds,
  spare_mm: u16,
) {
  (root, rated_root) = each((12, 12), (6, 2), (3, 10), (7, 5))
  trillionths = rated_tenths * mm * 1_000_000 * root / rated_root
  for owned in [mm - 1, mm, mm + 1, mm + 1 + spare_mm] {
    for (less, allowed) in [(0, mm), (1, mm - 1)] {
      asked = job_of([
        "loss-limit {trillionths - less}e-12 dB\nreading {root * root} MHz 50 0\n"
          + "cable a {owned}e-3 m 50 ohm 0.66 vf {rated_tenths}e-1 dB/100m "
          + "at {rated_root * rated_root} MHz",
      ])

      expect asked.longest_piece(0) == min(owned, allowed)
    }
  }
}
