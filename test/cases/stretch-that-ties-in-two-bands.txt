cable RG-213 0.015 m 50 ohm 0.66 vf 2.0 dB/100m at 10 MHz
band 14 to 14.1 MHz
band 7 to 7.1 MHz
reading 14 MHz 50 0
reading 14.1 MHz 164.5 0
reading 7 MHz 50 0
reading 7.1 MHz 164.5 0
=====
Band:   7.000 to 7.100 MHz, from 2 readings
Band:   14.000 to 14.100 MHz, from 2 readings
Target: SWR 2.00 on 50 ohm, with each cut off by up to 10 mm

TARGET NOT MET. No stub match within your limits covers every band.
Those are loss-limit 1 dB and heat-limit 3 dB.
The widest stretch that can be matched is 7.000 to 7.043 MHz,
where the SWR is at most 2.00.

  Cut nothing. No stub within your limits does better than the bare antenna.

    SWR   o no stub   - target
   3.36 |                                                       oooooo
   3.08 |                                                ooooooo
   2.83 |                                          oooooo
   2.59 |                                    oooooo
   2.38 |                               ooooo
   2.18 |                           oooo
   2.00 |----------------------ooooo----------------------------------
   1.83 |                  oooo
   1.68 |               ooo
   1.54 |           oooo
   1.41 |        ooo
   1.30 |     ooo
   1.19 |   oo
   1.09 | oo
   1.00 |o
        ++-----------------------------+-----------------------------+
         7.000                      7.050                        7.100 MHz

MHz    Before
7.000    1.00
7.100    3.29

    SWR   o no stub   - target
   3.36 |                                                       oooooo
   3.08 |                                                ooooooo
   2.83 |                                          oooooo
   2.59 |                                    oooooo
   2.38 |                               ooooo
   2.18 |                           oooo
   2.00 |----------------------ooooo----------------------------------
   1.83 |                  oooo
   1.68 |               ooo
   1.54 |           oooo
   1.41 |        ooo
   1.30 |     ooo
   1.19 |   oo
   1.09 | oo
   1.00 |o
        ++-----------------------------+-----------------------------+
         14.000                     14.050                      14.100 MHz

MHz     Before
14.000    1.00
14.100    3.29
