target 1.7
cable RG-213 2 m 50 ohm 0.66 vf 2.0 dB/100m at 10 MHz
cable RG-6 1.5 m 75 ohm 0.83 vf 2.0 dB/100m at 10 MHz
sweep vertical.s1p
band 14.000 to 14.350 MHz
=====
Band:   14.000 to 14.350 MHz, from 19 readings
Target: SWR 1.70 on 50 ohm, with each cut off by up to 10 mm

TARGET MET. The SWR is at most 1.53, even if the cuts are off.
With no stub it reaches 2.81.

  1. Run 1.204 m of RG-6 from the antenna to a tee.
  2. Cut a stub, 1.688 m of RG-213, and attach it to the tee.
  3. Leave the stub's far end OPEN, and insulate it.
  4. Run your 50 ohm feed line from the tee to the radio.

  It takes at most 1.698 m of your 2.000 m of RG-213.
  It takes at most 1.214 m of your 1.500 m of RG-6.
  Power lost in the match: up to 0.11 dB.

    SWR   o before   * after, if miscut   @ both   - target
   2.89 |oooooooooooo
   2.68 |            oooooooooooooooooooooooo
   2.48 |                                    ooooooooooooooooooooooooo
   2.30 |
   2.13 |
   1.98 |
   1.83 |
   1.70 |-------------------------------------------------------------
   1.58 |****                                                     ****
   1.46 |    *******                                       *******
   1.35 |           *******                        ********
   1.26 |                  ************************
   1.16 |
   1.08 |
   1.00 |
        ++-----------------------------+-----------------------------+
         14.000                     14.175                      14.350 MHz

MHz     Before  After  If miscut
14.000    2.81   1.51       1.53
14.040    2.73   1.39       1.41
14.080    2.66   1.29       1.31
14.120    2.59   1.21       1.23
14.160    2.54   1.17       1.18
14.200    2.49   1.18       1.19
14.240    2.45   1.24       1.25
14.280    2.42   1.33       1.34
14.320    2.40   1.43       1.45
14.350    2.39   1.51       1.53
