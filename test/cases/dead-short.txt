cable RG-58 20 m 50 ohm 0.66 vf 4.6 dB/100m at 10 MHz
reading 14.000 MHz 0 0
reading 14.350 MHz 0 0
=====
Band:   14.000 to 14.350 MHz, from 2 readings
Target: SWR 2.00 on 50 ohm, with each cut off by up to 10 mm
Limit:  no piece of RG-58 over 18.147 m, which loses 1 dB (loss-limit)

TARGET NOT MET. No stub match within your limits covers the whole band.
Those are loss-limit 1 dB and heat-limit 3 dB.
No part of it can be matched, so there's nothing to cut.

    SWR   o no stub   - target
 higher |ooooooooooooooooooooooooooooooooooooooooooooooooooooooooooooo
  11.31 |
   9.51 |
   8.00 |
   6.73 |
   5.66 |
   4.76 |
   4.00 |
   3.36 |
   2.83 |
   2.38 |
   2.00 |-------------------------------------------------------------
   1.68 |
   1.41 |
   1.19 |
   1.00 |
        ++-----------------------------+-----------------------------+
         14.000                     14.175                      14.350 MHz

MHz     Before
14.000   1000+
14.350   1000+
