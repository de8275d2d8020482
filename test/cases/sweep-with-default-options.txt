radio 75 ohm
target 1.5
tolerance 2 mm
cable RG-6 0.9 m 75 ohm 0.83 vf 2.0 dB/100m at 10 MHz
sweep beam.s1p
=====
Band:   144.000 to 148.000 MHz, from 3 readings
Target: SWR 1.50 on 75 ohm, with each cut off by up to 2 mm

TARGET MET. The SWR is at most 1.33, even if the cuts are off.
With no stub it reaches 2.78.

  1. Run 0.165 m of RG-6 from the antenna to a tee.
  2. Cut a stub, 0.205 m of RG-6, and attach it to the tee.
  3. Leave the stub's far end OPEN, and insulate it.
  4. Run your 75 ohm feed line from the tee to the radio.

  It takes at most 0.374 m of your 0.900 m of RG-6.
  Power lost in the match: up to 0.04 dB.

Rank  Worst SWR  Antenna to tee   Stub             End      Loss
   1       1.33  0.165 m of RG-6  0.205 m of RG-6  open     0.04 dB
   2       1.36  0.167 m of RG-6  0.630 m of RG-6  shorted  0.08 dB

    SWR   o before   * after, if miscut   @ both   - target
   3.11 |
   2.87 |ooooooooooooooooooooooooooooooooooooooooooooooooooooooooooooo
   2.65 |
   2.44 |
   2.25 |
   2.07 |
   1.91 |
   1.76 |
   1.63 |
   1.50 |-------------------------------------------------------------
   1.38 |*******                                                ******
   1.28 |       ************                          **********
   1.18 |                   **************************
   1.08 |
   1.00 |
        ++-----------------------------+-----------------------------+
         144.000                    146.000                    148.000 MHz

MHz      Before  After  If miscut
144.000    2.78   1.30       1.33
146.000    2.72   1.09       1.11
148.000    2.78   1.31       1.33
