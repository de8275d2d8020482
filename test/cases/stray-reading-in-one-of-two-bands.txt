target 1.5
cable RG-58 25 m 50 ohm 0.66 vf 4.6 dB/100m at 10 MHz
reading 14.000 MHz 36 0
reading 14.210 MHz 36 0
reading 14.245 MHz 200 0
reading 14.280 MHz 36 0
reading 14.350 MHz 36 0
band 14 to 14.35 MHz
band 7 to 7.3 MHz
reading 7 MHz 50 0
reading 7.3 MHz 50 0
=====
Band:   7.000 to 7.300 MHz, from 2 readings
Band:   14.000 to 14.350 MHz, from 5 readings
Target: SWR 1.50 on 50 ohm, with each cut off by up to 10 mm
Limit:  no piece of RG-58 over 18.147 m, which loses 1 dB (loss-limit)

TARGET NOT MET. No stub match within your limits covers every band.
Those are loss-limit 1 dB and heat-limit 3 dB.
The widest stretch that can be matched is 7.000 to 7.300 MHz,
where the SWR is at most 1.00.

  Cut nothing. No stub within your limits does better than the bare antenna.

    SWR   o no stub   - target
   1.68 |
   1.61 |
   1.56 |
   1.50 |-------------------------------------------------------------
   1.45 |
   1.39 |
   1.34 |
   1.29 |
   1.25 |
   1.20 |
   1.16 |
   1.12 |
   1.08 |
   1.04 |
   1.00 |ooooooooooooooooooooooooooooooooooooooooooooooooooooooooooooo
        ++-----------------------------+-----------------------------+
         7.000                      7.150                        7.300 MHz

MHz    Before
7.000    1.00
7.300    1.00

    SWR   o no stub   - target
   4.13 |                                          o
   3.74 |                                         o o
   3.38 |
   3.05 |                                        o   o
   2.76 |
   2.49 |                                       o     o
   2.25 |
   2.03 |
   1.84 |                                      o       o
   1.66 |
   1.50 |ooooooooooooooooooooooooooooooooooooo-----------ooooooooooooo
   1.36 |                                     o         o
   1.22 |
   1.11 |
   1.00 |
        ++-----------------------------+-----------------------------+
         14.000                     14.175                      14.350 MHz

MHz     Before
14.000    1.39
14.210    1.39
14.245    4.00
14.280    1.39
14.350    1.39
