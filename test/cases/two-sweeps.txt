target 1.5
cable RG-58 0.2 m 50 ohm 0.66 vf 4.6 dB/100m at 10 MHz
sweep low.s1p
sweep high.s1p
=====
Band:   144.000 to 148.000 MHz, from 4 readings
Target: SWR 1.50 on 50 ohm, with each cut off by up to 10 mm

TARGET MET. The SWR is at most 1.21.

  Cut nothing. No stub within your limits does better than the bare antenna.

    SWR   o no stub   - target
   1.68 |
   1.61 |
   1.56 |
   1.50 |-------------------------------------------------------------
   1.45 |
   1.39 |
   1.34 |
   1.29 |
   1.25 |oo
   1.20 |  ooooooo                                             ooooooo
   1.16 |         oooooo                                 oooooo
   1.12 |               ooooo                      oooooo
   1.08 |                    oooooo          oooooo
   1.04 |                          oooooooooo
   1.00 |
        ++-----------------------------+-----------------------------+
         144.000                    146.000                    148.000 MHz

MHz      Before
144.000    1.21
145.000    1.11
147.000    1.10
148.000    1.20
