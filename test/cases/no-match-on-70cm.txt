tolerance 5 mm
heat-limit 100 dB
cable LMR-400 3.359 m 50 ohm 0.85 vf 1.3 dB/100m at 10 MHz
reading 430.000 MHz 2275.1 715.3
reading 433.333 MHz 2426.4 422.6
reading 436.667 MHz 2496.9 87.4
reading 440.000 MHz 2473.7 -255.0
=====
Band:   430.000 to 440.000 MHz, from 4 readings
Target: SWR 2.00 on 50 ohm, with each cut off by up to 5 mm

TARGET NOT MET. No stub match within your limits covers the whole band.
Those are loss-limit 1 dB and heat-limit 100 dB.
No part of it can be matched, so there's nothing to cut.

    SWR   o no stub   - target
 higher |ooooooooooooooooooooooooooooooooooooooooooooooooooooooooooooo
  11.31 |
   9.51 |
   8.00 |
   6.73 |
   5.66 |
   4.76 |
   4.00 |
   3.36 |
   2.83 |
   2.38 |
   2.00 |-------------------------------------------------------------
   1.68 |
   1.41 |
   1.19 |
   1.00 |
        ++-----------------------------+-----------------------------+
         430.000                    435.000                    440.000 MHz

MHz      Before
430.000   50.01
433.333   50.01
436.667   50.00
440.000   50.00
