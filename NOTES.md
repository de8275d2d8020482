# Notes

## Open questions about the spec
None.

## Rules that must always hold
1. I'm never told to cut more cable than I own, even if both of my cuts run long. The lead is never
   counted as cable that I can cut.
2. The SWR that I'm promised still holds when my cuts are off by up to my tolerance.
3. A negative resistance, measured or computed, is rejected with a reason, and never shapes my
   advice.
4. No value from the C library is used before it's checked.
5. I'm told that my target is met only if it's met at every frequency of every band, however I
   miscut. Otherwise I'm told that it isn't, and shown the widest stretch inside any one band.
6. No design that I could have cut, within both limits, has a better worst match than the winner. A
   piece within my loss limit counts, however much more of that cable I own.
7. No design that I'm shown loses more than my heat limit, over the bands or stretch that it's
   offered for. I'm warned whenever a miscut takes the winner over 0.5 dB past that limit.
8. A band that I name is never narrowed.
9. A reading that no band uses never changes which design I'm advised to cut.
10. If I measure through a lead, my advice is what I'd get by measuring at the feed point itself.
11. I'm warned whenever a band rests on neighboring readings that are over 5% apart.

## Other rules that a user would notice
These are the ones that neither SPEC.md nor README.md gives.

### What's refused or rejected
- Frequencies run from 1 kHz to 100 GHz, a cable up to 10 km, the tolerance up to 1 m, and the
  target from 1 to 100. A number outside its range is refused, with the range and the line.
- Two usable readings at one frequency, or a number that's out of range, have the job refused even
  where no band uses them. So two sweeps can't share an end frequency. With a lead, a reading has to
  be in range as it was measured too.
- A sweep's option line gives nothing twice. Its R is above 0, and no size is negative. A frequency
  that ends in half a hertz is rounded up. A row whose S is exactly 1 is refused, since its
  reactance is out of range.
- A resistance of exactly 0 is accepted, unless it was read through a lead with any loss.
- A rejected reading is treated as if it weren't in the file, so one at the edge narrows a band that
  isn't named. It's reported even if no band would have used it.
- A rejected resistance that was computed, from a sweep's row or through a lead, is shown to three
  digits with no trailing zeros, as in -3.5 ohm. If it only turned negative at the feed point,
  that's the figure that's shown, and she's told to check the lead.
- A ninth band, one that's upside down, bands that overlap or touch, a faulty sweep and a reading
  that works back out of range, even to a negative resistance, are refused before any rejections are
  printed. Missing readings and a job that's too large come after them.

### The designs that are tried
- The line and the stub are each one piece, with no splices. They may come from the same cable. Her
  feed line isn't taken from the listed cables, and the SWR is the one at the tee.
- A tee right at the antenna needs no line, so only the stub can be miscut. A line with no stub
  isn't offered, even if it would meet the target.
- Rated loss is scaled by the square root of the frequency. The loss limit applies at the highest
  edge, even to a design that's only offered for a lower band.
- Both limits apply to unrounded figures. The loss limit allows one part in 10^14 for rounding, and
  the heat limit a billionth of a dB.
- A band's points are its edges, the readings in it, steps between, and the ends of the widest
  stretch. There are at least 60 steps, and more if the longest piece would turn by over 4 degrees
  in one.

### The ranking
- An SWR is rounded up to a hundredth, and shown as 1000+ from there on. If a peak is too flat to
  place within a hundredth, the promise errs on the high side.
- Designs that tie go to the one with less cable, so a stub that's no better than the bare antenna
  is never advised. If that ties too, the shorter line wins, then the line's cable that's listed
  first, then the stub's, and then open before shorted.
- If nothing covers every band, the widest stretch in hertz wins, and then the better worst match.
  If one design does as well in two bands, the lower is shown.
- Up to two runners-up are listed. Each meets the target across every band, and differs from those
  above it in its cables or its end. None is listed below the bare antenna.

### The report
- A stretch's ends are printed inward to a kHz, unless it's under 10 kHz wide. One that's a whole
  band doesn't fall short, and is printed as the heading has it.
- The chart and the table show the points, with miscuts in whole millimeters, so the promise can be
  above all that they show. A chart column shows its worst point, so it can hide a stretch.
- The power lost is the most at any point of the stretch. If under half of her power arrives, she's
  warned.
