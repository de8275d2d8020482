target 1.7
tolerance 5 mm
cable RG-213 2 m 50 ohm 0.66 vf 2.0 dB/100m at 10 MHz
cable RG-6 1.5 m 75 ohm 0.83 vf 2.0 dB/100m at 10 MHz
band 14.000 to 14.350 MHz
sweep from the shack.s1p
lead 31.5 m 50 ohm 0.66 vf 4.6 dB/100m at 10 MHz  # the feed line
=====
Band:   14.000 to 14.350 MHz, from 6 readings
Target: SWR 1.70 on 50 ohm, with each cut off by up to 5 mm
Lead:   31.500 m, taken out of the readings

TARGET MET. The SWR is at most 1.25, even if the cuts are off.
With no stub it reaches 2.54.

  1. Run 1.060 m of RG-6 from the antenna to a tee.
  2. Cut a stub, 1.797 m of RG-213, and attach it to the tee.
  3. Leave the stub's far end OPEN, and insulate it.
  4. Run your 50 ohm feed line from the tee to the radio.

  It takes at most 1.802 m of your 2.000 m of RG-213.
  It takes at most 1.065 m of your 1.500 m of RG-6.
  Power lost in the match: up to 0.11 dB.

    SWR   o before   * after, if miscut   @ both   - target
   2.89 |
   2.68 |ooooooooooooooooooooooooooooooooooooooooooooooooooooooooooooo
   2.48 |
   2.30 |
   2.13 |
   1.98 |
   1.83 |
   1.70 |-------------------------------------------------------------
   1.58 |
   1.46 |
   1.35 |
   1.26 |***********                                      ************
   1.16 |           **************           *************
   1.08 |                         ***********
   1.00 |
        ++-----------------------------+-----------------------------+
         14.000                     14.175                      14.350 MHz

MHz     Before  After  If miscut
14.000    2.54   1.25       1.25
14.060    2.53   1.16       1.17
14.140    2.51   1.07       1.08
14.220    2.51   1.08       1.09
14.300    2.51   1.18       1.18
14.350    2.51   1.25       1.25
