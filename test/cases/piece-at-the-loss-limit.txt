target 1.6
tolerance 0 mm
loss-limit 0.02 dB
cable A 10 m 50 ohm 0.66 vf 8 dB/100m at 144 MHz
cable B 0.2 m 50 ohm 0.66 vf 1 dB/100m at 144 MHz
reading 144 MHz 300 116
=====
Band:   144.000 MHz, from 1 reading
Target: SWR 1.60 on 50 ohm, with each cut off by up to 0 mm
Limit:  no piece of A over 0.250 m, which loses 0.02 dB (loss-limit)

TARGET MET. The SWR is at most 1.59, even if the cuts are off.
With no stub it reaches 6.92.

  1. Run 0.250 m of A from the antenna to a tee.
  2. Cut a stub, 0.113 m of A, and attach it to the tee.
  3. Make the stub's far end SHORTED, center to shield.
  4. Run your 50 ohm feed line from the tee to the radio.

  It takes at most 0.363 m of your 10.000 m of A.
  Power lost in the match: up to 0.10 dB.

Rank  Worst SWR  Antenna to tee  Stub          End      Loss
   1       1.59  0.250 m of A    0.113 m of A  shorted  0.10 dB
   2       1.60  0.250 m of A    0.113 m of B  shorted  0.07 dB

    SWR   o before   * after, if miscut   @ both   - target
   8.97 |
   7.67 |o
   6.55 |
   5.60 |
   4.79 |
   4.10 |
   3.50 |
   2.99 |
   2.56 |
   2.19 |
   1.87 |
   1.60 |*------------------------------------------------------------
   1.37 |
   1.17 |
   1.00 |
        +-------------------------------------------------------------
         144.000 MHz

MHz      Before  After  If miscut
144.000    6.92   1.59       1.59
