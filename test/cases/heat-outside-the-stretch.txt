target 1.5
tolerance 2 mm
cable RG-58 0.8 m 50 ohm 0.66 vf 4.6 dB/100m at 10 MHz
band 144 to 146 MHz
band 432 to 433 MHz
reading 144 MHz 21 -6
reading 146 MHz 22 1
reading 432 MHz 0.2 3
reading 433 MHz 0.2 4
=====
Band:   144.000 to 146.000 MHz, from 2 readings
Band:   432.000 to 433.000 MHz, from 2 readings
Target: SWR 1.50 on 50 ohm, with each cut off by up to 2 mm

TARGET NOT MET. No stub match within your limits covers every band.
Those are loss-limit 1 dB and heat-limit 3 dB.
The widest stretch that can be matched is 144.000 to 146.000 MHz,
where the SWR is at most 1.23.

  1. Run 0.143 m of RG-58 from the antenna to a tee.
  2. Cut a stub, 0.149 m of RG-58, and attach it to the tee.
  3. Leave the stub's far end OPEN, and insulate it.
  4. Run your 50 ohm feed line from the tee to the radio.

  It takes at most 0.296 m of your 0.800 m of RG-58.
  Power lost in the match: up to 0.06 dB.

    SWR   o before   * after, if miscut   @ both   - target
   2.58 |ooooooo
   2.41 |       oooooooooooooooooooooooooooooooooooooooooooooooooooooo
   2.25 |
   2.10 |
   1.97 |
   1.84 |
   1.72 |
   1.60 |
   1.50 |-------------------------------------------------------------
   1.40 |
   1.31 |**
   1.22 |  ************                                   ************
   1.14 |              ***********************************
   1.07 |
   1.00 |
        ++-----------------------------+-----------------------------+
         144.000                    145.000                    146.000 MHz

MHz      Before  After  If miscut
144.000    2.43   1.20       1.23
146.000    2.28   1.19       1.22

    SWR   o before   * after, if miscut   @ both   - target
 higher |@@@@@@@@@@@@@@@@@@@@@@@@@@@@@@@@@@@@@@@@@@@@@@@@@@@@@@@@@@@@@
  17.09 |
  13.95 |
  11.39 |
   9.30 |
   7.59 |
   6.20 |
   5.06 |
   4.13 |
   3.38 |
   2.76 |
   2.25 |
   1.84 |
   1.50 |-------------------------------------------------------------
   1.22 |
   1.00 |
        ++-----------------------------+-----------------------------+
         432.000                    432.500                    433.000 MHz

MHz      Before  After  If miscut
432.000  250.91  87.66      96.71
433.000  251.61  83.77      92.74
