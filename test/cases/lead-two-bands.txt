target 1.8
tolerance 2 mm
loss-limit 0.25 dB
cable RG-58 1.2 m 50 ohm 0.66 vf 4.6 dB/100m at 10 MHz
band 430 to 440 MHz
band 144 to 146 MHz
sweep uhf.s1p
lead 0.9 m 50 ohm 0.66 vf 2.0 dB/100m at 10 MHz
reading 143 MHz 25.7 26.5
reading 145 MHz 33.7 32.7
reading 147 MHz 45.1 37.7
=====
Band:   144.000 to 146.000 MHz, from 3 readings
Band:   430.000 to 440.000 MHz, from 3 readings
Target: SWR 1.80 on 50 ohm, with each cut off by up to 2 mm
Lead:   0.900 m, taken out of the readings
Limit:  no piece of RG-58 over 0.819 m, which loses 0.25 dB (loss-limit)

TARGET MET. The SWR is at most 1.34, even if the cuts are off.
With no stub it reaches 2.54.

  1. Run 0.623 m of RG-58 from the antenna to a tee.
  2. Cut a stub, 0.163 m of RG-58, and attach it to the tee.
  3. Make the stub's far end SHORTED, center to shield.
  4. Run your 50 ohm feed line from the tee to the radio.

  It takes at most 0.790 m of your 1.200 m of RG-58.
  Power lost in the match: up to 0.31 dB.

Rank  Worst SWR  Antenna to tee    Stub              End      Loss
   1       1.34  0.623 m of RG-58  0.163 m of RG-58  shorted  0.31 dB
   2       1.34  0.622 m of RG-58  0.503 m of RG-58  open     0.41 dB

    SWR   o before   * after, if miscut   @ both   - target
   2.80 |
   2.60 |oooooooooooooooooooooooooooooo
   2.41 |                              ooooooooooooooooooooooooooooooo
   2.24 |
   2.08 |
   1.94 |
   1.80 |-------------------------------------------------------------
   1.67 |
   1.55 |
   1.44 |
   1.34 |********                               **********************
   1.25 |        *******************************
   1.16 |
   1.08 |
   1.00 |
        ++-----------------------------+-----------------------------+
         144.000                    145.000                    146.000 MHz

MHz      Before  After  If miscut
144.000    2.54   1.23       1.27
145.000    2.41   1.20       1.22
146.000    2.31   1.31       1.34

    SWR   o before   * after, if miscut   @ both   - target
   2.50 |                                                        ooooo
   2.34 |                                    oooooooooooooooooooo
   2.19 |                   ooooooooooooooooo
   2.05 |ooooooooooooooooooo
   1.92 |
   1.80 |-------------------------------------------------------------
   1.69 |
   1.58 |
   1.48 |
   1.39 |*********
   1.30 |         **************                                   ***
   1.22 |                       *************         *************
   1.14 |                                    *********
   1.07 |
   1.00 |
        ++-----------------------------+-----------------------------+
         430.000                    435.000                    440.000 MHz

MHz      Before  After  If miscut
430.000    1.93   1.27       1.34
435.000    2.14   1.11       1.17
440.000    2.37   1.14       1.24
