lead 3.7 m 75 ohm 0.83 vf 2.0 dB/100m at 10 MHz
target 1.5
cable RG-58 0.2 m 50 ohm 0.66 vf 4.6 dB/100m at 10 MHz
reading 14 MHz 94.9 32.9
reading 14.175 MHz 104.1 20.1
reading 14.35 MHz 108.7 4.6
=====
Band:   14.000 to 14.350 MHz, from 3 readings
Target: SWR 1.50 on 50 ohm, with each cut off by up to 10 mm
Lead:   3.700 m, taken out of the readings

TARGET MET. The SWR is at most 1.17.

  Cut nothing. No stub within your limits does better than the bare antenna.

    SWR   o no stub   - target
   1.68 |
   1.61 |
   1.56 |
   1.50 |-------------------------------------------------------------
   1.45 |
   1.39 |
   1.34 |
   1.29 |
   1.25 |
   1.20 |oo                                                          o
   1.16 |  ooooooo                                           oooooooo
   1.12 |         oooooooo                            ooooooo
   1.08 |                 ooooooo             oooooooo
   1.04 |                        ooooooooooooo
   1.00 |
        ++-----------------------------+-----------------------------+
         14.000                     14.175                      14.350 MHz

MHz     Before
14.000    1.17
14.175    1.01
14.350    1.16
