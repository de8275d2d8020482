target 1.8
tolerance 2 mm
cable RG-58 1.2 m 50 ohm 0.66 vf 4.6 dB/100m at 10 MHz
cable RG-6 0.6 m 75 ohm 0.83 vf 2.0 dB/100m at 10 MHz
band 430 to 440 MHz
band 144 to 146 MHz
reading 143 MHz 21 -16
reading 145 MHz 22 -11
reading 147 MHz 23 -6
reading 290 MHz 900 400
reading 430 MHz 88 22
reading 435 MHz 94 30
reading 440 MHz 101 37
=====
Band:   144.000 to 146.000 MHz, from 3 readings
Band:   430.000 to 440.000 MHz, from 3 readings
Target: SWR 1.80 on 50 ohm, with each cut off by up to 2 mm

TARGET MET. The SWR is at most 1.26, even if the cuts are off.
With no stub it reaches 2.53.

  1. Run 0.149 m of RG-6 from the antenna to a tee.
  2. Cut a stub, 0.262 m of RG-6, and attach it to the tee.
  3. Leave the stub's far end OPEN, and insulate it.
  4. Run your 50 ohm feed line from the tee to the radio.

  It takes at most 0.415 m of your 0.600 m of RG-6.
  Power lost in the match: up to 0.05 dB.

Rank  Worst SWR  Antenna to tee    Stub              End      Loss
   1       1.26  0.149 m of RG-6   0.262 m of RG-6   open     0.05 dB
   2       1.34  0.623 m of RG-58  0.163 m of RG-58  shorted  0.31 dB
   3       1.34  0.622 m of RG-58  0.503 m of RG-58  open     0.41 dB

    SWR   o before   * after, if miscut   @ both   - target
   2.80 |
   2.60 |oooooooooooooooooooooooooooooo
   2.41 |                              ooooooooooooooooooooooooooooooo
   2.24 |
   2.08 |
   1.94 |
   1.80 |-------------------------------------------------------------
   1.67 |
   1.55 |
   1.44 |
   1.34 |                                                         ****
   1.25 |****                            *************************
   1.16 |    ****************************
   1.08 |
   1.00 |
        ++-----------------------------+-----------------------------+
         144.000                    145.000                    146.000 MHz

MHz      Before  After  If miscut
144.000    2.53   1.14       1.17
145.000    2.41   1.13       1.15
146.000    2.31   1.23       1.26

    SWR   o before   * after, if miscut   @ both   - target
   2.50 |                                                        ooooo
   2.34 |                                    oooooooooooooooooooo
   2.19 |                   ooooooooooooooooo
   2.05 | oooooooooooooooooo
   1.92 |o
   1.80 |-------------------------------------------------------------
   1.69 |
   1.58 |
   1.48 |
   1.39 |
   1.30 |****************
   1.22 |                *********************************************
   1.14 |
   1.07 |
   1.00 |
        ++-----------------------------+-----------------------------+
         430.000                    435.000                    440.000 MHz

MHz      Before  After  If miscut
430.000    1.92   1.25       1.26
435.000    2.14   1.16       1.19
440.000    2.37   1.15       1.19
