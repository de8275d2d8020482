# Notes

## Open questions about the spec
- **May a match come from wasting power?** Ranked by SWR alone, a long run of lossy coax wins, since
  it acts as a dummy load. So no piece may be so long that its rated loss passes `loss-limit`, which
  is 1 dB unless she sets it. Is that the right default?
- **Should one bad computed value end the run?** It does. Skipping the designs that it touches could
  change the winner, and the spec says that it never shapes a recommendation.

## Rules that must always hold
1. I'm never told to cut more cable than I own, even if both of my cuts run long.
2. The SWR that I'm promised still holds when my cuts are off by up to my tolerance.
3. A negative resistance, measured or computed, is rejected with a reason, and never shapes my advice.
4. No value from the C library is used before it's checked.
5. I'm told that my target is met only if it's met across the whole band. Otherwise I'm told that it
   isn't, and shown the widest stretch that can be matched.
6. No design that I could have cut has a better worst match than the winner.
