target 1.2
tolerance 2 mm
cable RG-58 1.2 m 50 ohm 0.66 vf 4.6 dB/100m at 10 MHz
cable RG-6 0.6 m 75 ohm 0.83 vf 2.0 dB/100m at 10 MHz
band 430 to 440 MHz
band 144 to 146 MHz
reading 143 MHz 21 -16
reading 145 MHz 22 -11
reading 147 MHz 23 -6
reading 290 MHz 900 400
reading 430 MHz 88 22
reading 435 MHz 94 30
reading 440 MHz 101 37
=====
Band:   144.000 to 146.000 MHz, from 3 readings
Band:   430.000 to 440.000 MHz, from 3 readings
Target: SWR 1.20 on 50 ohm, with each cut off by up to 2 mm

TARGET NOT MET. No stub match within your limits covers every band.
Those are loss-limit 1 dB and heat-limit 3 dB.
The widest stretch that can be matched is 430.000 to 440.000 MHz,
where the SWR is at most 1.09.

  1. Run 0.478 m of RG-6 from the antenna to a tee.
  2. Cut a stub, 0.691 m of RG-58, and attach it to the tee.
  3. Leave the stub's far end OPEN, and insulate it.
  4. Run your 50 ohm feed line from the tee to the radio.

  It takes at most 0.693 m of your 1.200 m of RG-58.
  It takes at most 0.480 m of your 0.600 m of RG-6.
  Power lost in the match: up to 0.18 dB.

    SWR   o before   * after, if miscut   @ both   - target
  12.84 |
  10.70 |
   8.92 |
   7.43 |
   6.19 |
   5.16 |*************************************************************
   4.30 |
   3.58 |
   2.99 |oooooooooooo
   2.49 |            ooooooooooooooooooooooooooooooooooooooooooooooooo
   2.07 |
   1.73 |
   1.44 |
   1.20 |-------------------------------------------------------------
   1.00 |
        ++-----------------------------+-----------------------------+
         144.000                    145.000                    146.000 MHz

MHz      Before  After  If miscut
144.000    2.53   4.98       4.98
145.000    2.41   4.83       4.84
146.000    2.31   4.72       4.72

    SWR   o before   * after, if miscut   @ both   - target
   3.58 |
   3.27 |
   2.99 |
   2.73 |
   2.49 |                                                ooooooooooooo
   2.27 |                      oooooooooooooooooooooooooo
   2.07 |oooooooooooooooooooooo
   1.89 |
   1.73 |
   1.58 |
   1.44 |
   1.31 |
   1.20 |-------------------------------------------------------------
   1.10 |*************************************************************
   1.00 |
        ++-----------------------------+-----------------------------+
         430.000                    435.000                    440.000 MHz

MHz      Before  After  If miscut
430.000    1.92   1.08       1.09
435.000    2.14   1.03       1.07
440.000    2.37   1.05       1.08
