target 3
heat-limit 3.5 dB
cable RG-6 10 m 75 ohm 0.83 vf 2.0 dB/100m at 10 MHz
reading 1296 MHz 439 -135
=====
Band:   1296.000 MHz, from 1 reading
Target: SWR 3.00 on 50 ohm, with each cut off by up to 10 mm
Limit:  no piece of RG-6 over 4.392 m, which loses 1 dB (loss-limit)

TARGET MET. The SWR is at most 2.55, even if the cuts are off.
With no stub it reaches 9.63.

  1. Run 4.352 m of RG-6 from the antenna to a tee.
  2. Cut a stub, 4.391 m of RG-6, and attach it to the tee.
  3. Leave the stub's far end OPEN, and insulate it.
  4. Run your 50 ohm feed line from the tee to the radio.

  It takes at most 8.763 m of your 10.000 m of RG-6.
  Power lost in the match: up to 3.44 dB.
  WARNING: as little as 45.3% of your power reaches the antenna.
  The rest heats the coax, which flatters the SWR.
  WARNING: if the cuts are off, it can lose 6.11 dB, over your heat limit.

Rank  Worst SWR  Antenna to tee   Stub             End      Loss
   1       2.55  4.352 m of RG-6  4.391 m of RG-6  open     3.44 dB
   2       2.56  4.380 m of RG-6  4.008 m of RG-6  shorted  3.28 dB

    SWR   o before   * after, if miscut   @ both   - target
  12.98 |
  10.81 |o
   9.00 |
   7.49 |
   6.24 |
   5.20 |
   4.33 |
   3.60 |
   3.00 |*------------------------------------------------------------
   2.50 |
   2.08 |
   1.73 |
   1.44 |
   1.20 |
   1.00 |
        +-------------------------------------------------------------
         1296.000 MHz

MHz       Before  After  If miscut
1296.000    9.63   1.42       2.55
