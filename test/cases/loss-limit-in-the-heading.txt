cable A 30 m 50 ohm 0.66 vf 4 dB/100m at 30 MHz
reading 120 MHz 50 0
=====
Band:   120.000 MHz, from 1 reading
Target: SWR 2.00 on 50 ohm, with each cut off by up to 10 mm
Limit:  no piece of A over 12.500 m, which loses 1 dB (loss-limit)

TARGET MET. The SWR is at most 1.00.

  Cut nothing. No stub within your limits does better than the bare antenna.

    SWR   o no stub   - target
   2.24 |
   2.12 |
   2.00 |-------------------------------------------------------------
   1.89 |
   1.78 |
   1.68 |
   1.59 |
   1.50 |
   1.41 |
   1.33 |
   1.26 |
   1.19 |
   1.12 |
   1.06 |
   1.00 |o
        +-------------------------------------------------------------
         120.000 MHz

MHz      Before
120.000    1.00
