target 3
tolerance 5 mm
cable RG-174 2.4 m 50 ohm 0.66 vf 10.8 dB/100m at 10 MHz
reading 144 MHz 3 -2
reading 146 MHz 3.5 2
=====
Band:   144.000 to 146.000 MHz, from 2 readings
Target: SWR 3.00 on 50 ohm, with each cut off by up to 5 mm

TARGET MET. The SWR is at most 2.35, even if the cuts are off.
With no stub it reaches 16.70.

  1. Run 0.601 m of RG-174 from the antenna to a tee.
  2. Cut a stub, 0.432 m of RG-174, and attach it to the tee.
  3. Leave the stub's far end OPEN, and insulate it.
  4. Run your 50 ohm feed line from the tee to the radio.

  It takes at most 1.043 m of your 2.400 m of RG-174.
  Power lost in the match: up to 2.74 dB.

Rank  Worst SWR  Antenna to tee     Stub               End      Loss
   1       2.35  0.601 m of RG-174  0.432 m of RG-174  open     2.74 dB
   2       2.39  0.782 m of RG-174  0.572 m of RG-174  shorted  3.00 dB

    SWR   o before   * after, if miscut   @ both   - target
  21.67 |
  17.40 |ooooooooooooooooooooooooooooooooooooooooooooooooooooooooooooo
  13.97 |
  11.21 |
   9.00 |
   7.22 |
   5.80 |
   4.66 |
   3.74 |
   3.00 |-------------------------------------------------------------
   2.41 |************                                 ****************
   1.93 |            ************* *******************
   1.55 |                         *
   1.25 |
   1.00 |
        ++-----------------------------+-----------------------------+
         144.000                    145.000                    146.000 MHz

MHz      Before  After  If miscut
144.000   16.70   1.80       2.35
146.000   14.31   1.83       2.35
