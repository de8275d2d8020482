cable RG-213 0.4 m 50 ohm 0.66 vf 2.0 dB/100m at 10 MHz
band 50 to 54 MHz
reading 47 MHz 30 -40
reading 49.5 MHz 48 -3
reading 52 MHz 50 0
reading 54.7 MHz 52 3
reading 60 MHz 80 60
=====
Band:   50.000 to 54.000 MHz, from 3 readings
Target: SWR 2.00 on 50 ohm, with each cut off by up to 10 mm

WARNING: there's no usable reading between 52.000 and 54.700 MHz.
All that follows is a guess there. Add readings, or name narrower bands.

TARGET MET. The SWR is at most 1.07.

  Cut nothing. No stub within your limits does better than the bare antenna.

    SWR   o no stub   - target
   2.24 |
   2.12 |
   2.00 |-------------------------------------------------------------
   1.89 |
   1.78 |
   1.68 |
   1.59 |
   1.50 |
   1.41 |
   1.33 |
   1.26 |
   1.19 |
   1.12 |ooooo                                                     ooo
   1.06 |     ooooooooooooooooooooooooo ooooooooooooooooooooooooooo
   1.00 |                              o
        ++-----------------------------+-----------------------------+
         50.000                     52.000                      54.000 MHz

MHz     Before
50.000    1.07
52.000    1.00
54.000    1.06
