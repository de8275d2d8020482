tolerance 50 mm
radio 75 ohm
heat-limit 100 dB
cable RG-59 7.462 m 75 ohm 0.66 vf 3.6 dB/100m at 10 MHz
cable LMR-400 0.520 m 50 ohm 0.85 vf 1.3 dB/100m at 10 MHz
reading 28.000 MHz 1069.4 1236.9
reading 28.567 MHz 2262.9 732.5
reading 29.133 MHz 2011.6 -991.2
reading 29.700 MHz 935.1 -1209.7
=====
Band:   28.000 to 29.700 MHz, from 4 readings
Target: SWR 2.00 on 75 ohm, with each cut off by up to 50 mm

TARGET NOT MET. No stub match within your limits covers the whole band.
Those are loss-limit 1 dB and heat-limit 100 dB.
No part of it can be matched, so there's nothing to cut.

    SWR   o no stub   - target
 higher |ooooooooooooooooooooooooooooooooooooooooooooooooooooooooooooo
  11.31 |
   9.51 |
   8.00 |
   6.73 |
   5.66 |
   4.76 |
   4.00 |
   3.36 |
   2.83 |
   2.38 |
   2.00 |-------------------------------------------------------------
   1.68 |
   1.41 |
   1.19 |
   1.00 |
        ++-----------------------------+-----------------------------+
         28.000                     28.850                      29.700 MHz

MHz     Before
28.000   33.38
28.567   33.34
29.133   33.35
29.700   33.39
