target 1.5
cable RG-213 0.015 m 50 ohm 0.66 vf 2.0 dB/100m at 10 MHz
lead 8 m 50 ohm 0.66 vf 2.0 dB/100m at 10 MHz
reading 14 MHz 19.1 6.2
reading 14.35 MHz 29.3 25.5
=====
Band:   14.000 to 14.350 MHz, from 2 readings
Target: SWR 1.50 on 50 ohm, with each cut off by up to 10 mm
Lead:   8.000 m, taken out of the readings

TARGET NOT MET. No stub match within your limits covers the whole band.
Those are loss-limit 1 dB and heat-limit 3 dB.
No part of it can be matched, so there's nothing to cut.

    SWR   o no stub   - target
   3.11 |
   2.87 |oooooooooooooooo
   2.65 |                oooooooooooooooooooooooooooooo
   2.44 |                                              ooooooooooooooo
   2.25 |
   2.07 |
   1.91 |
   1.76 |
   1.63 |
   1.50 |-------------------------------------------------------------
   1.38 |
   1.28 |
   1.18 |
   1.08 |
   1.00 |
        ++-----------------------------+-----------------------------+
         14.000                     14.175                      14.350 MHz

MHz     Before
14.000    2.81
14.350    2.41
