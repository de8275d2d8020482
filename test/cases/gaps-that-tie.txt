cable RG-213 0.015 m 50 ohm 0.66 vf 2.0 dB/100m at 10 MHz
reading 7.0 MHz 45 -8
reading 7.4 MHz 48 -2
reading 7.5 MHz 50 0
reading 7.9 MHz 54 7
=====
Band:   7.000 to 7.900 MHz, from 4 readings
Target: SWR 2.00 on 50 ohm, with each cut off by up to 10 mm

WARNING: there's no usable reading between 7.000 and 7.400 MHz.
All that follows is a guess there. Add readings, or name narrower bands.

TARGET MET. The SWR is at most 1.22.

  Cut nothing. No stub within your limits does better than the bare antenna.

    SWR   o no stub   - target
   2.24 |
   2.12 |
   2.00 |-------------------------------------------------------------
   1.89 |
   1.78 |
   1.68 |
   1.59 |
   1.50 |
   1.41 |
   1.33 |
   1.26 |ooooooo
   1.19 |       oooooooooo                                    oooooooo
   1.12 |                 oooooooooooo             ooooooooooo
   1.06 |                             oooo oooooooo
   1.00 |                                 o
        ++-----------------------------+-----------------------------+
         7.000                      7.450                        7.900 MHz

MHz    Before
7.000    1.22
7.400    1.06
7.500    1.00
7.900    1.17
