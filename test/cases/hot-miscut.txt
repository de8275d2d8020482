target 3
cable RG-6 10 m 75 ohm 0.83 vf 2.0 dB/100m at 10 MHz
reading 1296 MHz 339 -135
reading 1297 MHz 339 -135
=====
Band:   1296.000 to 1297.000 MHz, from 2 readings
Target: SWR 3.00 on 50 ohm, with each cut off by up to 10 mm
Limit:  no piece of RG-6 over 4.390 m, which loses 1 dB (loss-limit)

TARGET MET. The SWR is at most 2.50, even if the cuts are off.
With no stub it reaches 7.88.

  1. Run 4.090 m of RG-6 from the antenna to a tee.
  2. Cut a stub, 4.388 m of RG-6, and attach it to the tee.
  3. Make the stub's far end SHORTED, center to shield.
  4. Run your 50 ohm feed line from the tee to the radio.

  It takes at most 8.498 m of your 10.000 m of RG-6.
  Power lost in the match: up to 2.97 dB.
  WARNING: if the cuts are off, it can lose 5.22 dB, over your heat limit.

Rank  Worst SWR  Antenna to tee   Stub             End      Loss
   1       2.50  4.090 m of RG-6  4.388 m of RG-6  shorted  2.97 dB
   2       2.50  4.254 m of RG-6  4.297 m of RG-6  open     2.98 dB

    SWR   o before   * after, if miscut   @ both   - target
   9.00 |ooooooooooooooooooooooooooooooooooooooooooooooooooooooooooooo
   7.69 |
   6.58 |
   5.62 |
   4.80 |
   4.11 |
   3.51 |
   3.00 |-------------------------------------------------------------
   2.56 |*************************************************************
   2.19 |
   1.87 |
   1.60 |
   1.37 |
   1.17 |
   1.00 |
        ++-----------------------------+-----------------------------+
         1296.000                   1296.500                  1297.000 MHz

MHz       Before  After  If miscut
1296.000    7.88   1.61       2.50
1297.000    7.88   1.43       2.50
