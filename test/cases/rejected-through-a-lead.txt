target 1.5
tolerance 2 mm
cable RG-58 0.8 m 50 ohm 0.66 vf 4.6 dB/100m at 10 MHz
lead 2.4 m 50 ohm 0.66 vf 4.6 dB/100m at 10 MHz
reading 144 MHz 95 21
reading 145 MHz 1 20
reading 146 MHz 101 8
=====
Rejected the reading at 145.000 MHz: its resistance is negative (-15.1 ohm),
which no passive antenna can have. Calibrate the analyzer and measure it again.
That's with the lead taken out, so check its figures too.

Band:   144.000 to 146.000 MHz, from 2 readings
Target: SWR 1.50 on 50 ohm, with each cut off by up to 2 mm
Lead:   2.400 m, taken out of the readings

TARGET MET. The SWR is at most 1.04, even if the cuts are off.
With no stub it reaches 2.21.

  1. Run 0.585 m of RG-58 from the antenna to a tee.
  2. Cut a stub, 0.196 m of RG-58, and attach it to the tee.
  3. Make the stub's far end SHORTED, center to shield.
  4. Run your 50 ohm feed line from the tee to the radio.

  It takes at most 0.785 m of your 0.800 m of RG-58.
  Power lost in the match: up to 0.16 dB.

Rank  Worst SWR  Antenna to tee    Stub              End      Loss
   1       1.04  0.585 m of RG-58  0.196 m of RG-58  shorted  0.16 dB
   2       1.07  0.164 m of RG-58  0.144 m of RG-58  open     0.06 dB

    SWR   o before   * after, if miscut   @ both   - target
   2.25 |ooooooooooooooooooooooooooooooooooooooooooooooooooooooooooooo
   2.12 |
   2.00 |
   1.89 |
   1.78 |
   1.68 |
   1.59 |
   1.50 |-------------------------------------------------------------
   1.42 |
   1.34 |
   1.26 |
   1.19 |
   1.12 |
   1.06 |*************************************************************
   1.00 |
        ++-----------------------------+-----------------------------+
         144.000                    145.000                    146.000 MHz

MHz      Before  After  If miscut
144.000    2.20   1.03       1.04
146.000    2.21   1.02       1.04
