target 1.5
tolerance 2 mm
cable RG-58 0.8 m 50 ohm 0.66 vf 4.6 dB/100m at 10 MHz
band 144 to 148 MHz
sweep 2 m yagi.s1p
reading 148 MHz 24.2 -7
=====
Rejected the reading at 144.000 MHz: its resistance is negative (-3.27 ohm),
which no passive antenna can have. Calibrate the analyzer and measure it again.

Band:   144.000 to 148.000 MHz, from 4 readings
Target: SWR 1.50 on 50 ohm, with each cut off by up to 2 mm

TARGET MET. The SWR is at most 1.32, even if the cuts are off.
With no stub it reaches 2.29.

  1. Run 0.203 m of RG-58 from the antenna to a tee.
  2. Cut a stub, 0.133 m of RG-58, and attach it to the tee.
  3. Leave the stub's far end OPEN, and insulate it.
  4. Run your 50 ohm feed line from the tee to the radio.

  It takes at most 0.340 m of your 0.800 m of RG-58.
  Power lost in the match: up to 0.07 dB.

Rank  Worst SWR  Antenna to tee    Stub              End      Loss
   1       1.32  0.203 m of RG-58  0.133 m of RG-58  open     0.07 dB
   2       1.34  0.204 m of RG-58  0.473 m of RG-58  shorted  0.13 dB

    SWR   o before   * after, if miscut   @ both   - target
   2.58 |
   2.41 |oooooooooo
   2.25 |          ooooooooooooooooooooooooooooooooooooooooooooooooooo
   2.10 |
   1.97 |
   1.84 |
   1.72 |
   1.60 |
   1.50 |-------------------------------------------------------------
   1.40 |*                                                           *
   1.31 | *********                                        **********
   1.22 |          **********                    **********
   1.14 |                    ********************
   1.07 |
   1.00 |
        ++-----------------------------+-----------------------------+
         144.000                    146.000                    148.000 MHz

MHz      Before  After  If miscut
144.000    2.29   1.30       1.32
145.000    2.24   1.15       1.18
146.500    2.17   1.12       1.13
148.000    2.12   1.29       1.32
