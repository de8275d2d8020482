target 1.5
cable RG-213 0.015 m 50 ohm 0.66 vf 2.0 dB/100m at 10 MHz
reading 40 MHz 12 -20
reading 41 MHz -3 -10
reading 42.001 MHz 13 -4
reading 44 MHz 14 11
reading 46.2 MHz 15 28
=====
Rejected the reading at 41.000 MHz: its resistance is negative (-3 ohm),
which no passive antenna can have. Calibrate the analyzer and measure it again.

Band:   40.000 to 46.200 MHz, from 4 readings
Target: SWR 1.50 on 50 ohm, with each cut off by up to 10 mm

WARNING: there's no usable reading between 40.000 and 42.001 MHz.
All that follows is a guess there. Add readings, or name narrower bands.

TARGET NOT MET. No stub match within your limits covers the whole band.
Those are loss-limit 1 dB and heat-limit 3 dB.
No part of it can be matched, so there's nothing to cut.

    SWR   o no stub   - target
   6.63 |
   5.80 |
   5.06 |ooooooo                                                     o
   4.42 |       ooooooooooooo                         ooooooooooooooo
   3.86 |                    ooooooooooooooooooooooooo
   3.38 |
   2.95 |
   2.58 |
   2.25 |
   1.97 |
   1.72 |
   1.50 |-------------------------------------------------------------
   1.31 |
   1.14 |
   1.00 |
        ++-----------------------------+-----------------------------+
         40.000                     43.100                      46.200 MHz

MHz     Before
40.000    4.87
42.001    3.88
44.000    3.76
46.200    4.46
