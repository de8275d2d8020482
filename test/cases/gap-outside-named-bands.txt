target 1.6
tolerance 5 mm
cable RG-213 0.9 m 50 ohm 0.66 vf 2.0 dB/100m at 10 MHz
reading 14 MHz 42 12
reading 14.35 MHz 45 18
reading 21 MHz 52 16
reading 21.45 MHz 55 24
band 14 to 14.35 MHz
band 21 to 21.45 MHz
=====
Band:   14.000 to 14.350 MHz, from 2 readings
Band:   21.000 to 21.450 MHz, from 2 readings
Target: SWR 1.60 on 50 ohm, with each cut off by up to 5 mm

TARGET MET. The SWR is at most 1.31, even if the cuts are off.
With no stub it reaches 1.59, which meets the target too.

  1. Put a tee right at the antenna.
  2. Cut a stub, 0.435 m of RG-213, and attach it to the tee.
  3. Leave the stub's far end OPEN, and insulate it.
  4. Run your 50 ohm feed line from the tee to the radio.

  It takes at most 0.440 m of your 0.900 m of RG-213.
  Power lost in the match: up to 0.01 dB.

Rank  Worst SWR  Antenna to tee     Stub               End   Loss
   1       1.31  none               0.435 m of RG-213  open  0.01 dB
   2       1.32  0.006 m of RG-213  0.411 m of RG-213  open  0.01 dB
   3       1.59  none               none                     0.00 dB

    SWR   o before   * after, if miscut   @ both   - target
   1.82 |
   1.74 |
   1.67 |
   1.60 |-------------------------------------------------------------
   1.53 |                                                    ooooooooo
   1.47 |                     ooooooooooooooooooooooooooooooo
   1.41 |ooooooooooooooooooooo
   1.35 |
   1.29 |
   1.24 |                                      ***********************
   1.19 |**************************************
   1.14 |
   1.09 |
   1.04 |
   1.00 |
        ++-----------------------------+-----------------------------+
         14.000                     14.175                      14.350 MHz

MHz     Before  After  If miscut
14.000    1.37   1.17       1.17
14.350    1.48   1.21       1.22

    SWR   o before   * after, if miscut   @ both   - target
   1.82 |
   1.74 |
   1.67 |
   1.60 |---------------------------------------------oooooooooooooooo
   1.53 |                          ooooooooooooooooooo
   1.47 |         ooooooooooooooooo
   1.41 |ooooooooo
   1.35 |                                                      *******
   1.29 |                                   *******************
   1.24 |                 ******************
   1.19 |*****************
   1.14 |
   1.09 |
   1.04 |
   1.00 |
        ++-----------------------------+-----------------------------+
         21.000                     21.225                      21.450 MHz

MHz     Before  After  If miscut
21.000    1.38   1.15       1.15
21.450    1.59   1.31       1.31
