target 1
cable RG-213 0.015 m 50 ohm 0.66 vf 2.0 dB/100m at 10 MHz
reading 14 MHz 60 0
reading 14.35 MHz 80 10
=====
Band:   14.000 to 14.350 MHz, from 2 readings
Target: SWR 1.00 on 50 ohm, with each cut off by up to 10 mm

TARGET NOT MET. No stub match within your limits covers the whole band.
Those are loss-limit 1 dB and heat-limit 3 dB.
No part of it can be matched, so there's nothing to cut.

    SWR   o no stub   - target
 higher |                                                            o
   1.65 |                                                      oooooo
   1.59 |                                              oooooooo
   1.54 |                                       ooooooo
   1.48 |                                 oooooo
   1.43 |                        ooooooooo
   1.38 |                   ooooo
   1.33 |            ooooooo
   1.28 |     ooooooo
   1.24 |ooooo
   1.20 |
   1.15 |
   1.11 |
   1.07 |
   1.04 |
   1.00 |-------------------------------------------------------------
        ++-----------------------------+-----------------------------+
         14.000                     14.175                      14.350 MHz

MHz     Before
14.000    1.20
14.350    1.65
