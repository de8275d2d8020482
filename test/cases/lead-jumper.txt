target 1.5
tolerance 2 mm
cable RG-58 0.8 m 50 ohm 0.66 vf 4.6 dB/100m at 10 MHz
lead 2.4 m 50 ohm 0.66 vf 4.6 dB/100m at 10 MHz
reading 144 MHz 81.8 41.6
reading 146 MHz 101.6 -0.9
reading 148 MHz 74.0 -31.8
=====
Band:   144.000 to 148.000 MHz, from 3 readings
Target: SWR 1.50 on 50 ohm, with each cut off by up to 2 mm
Lead:   2.400 m, taken out of the readings

TARGET MET. The SWR is at most 1.42, even if the cuts are off.
With no stub it reaches 2.44.

  1. Run 0.165 m of RG-58 from the antenna to a tee.
  2. Cut a stub, 0.132 m of RG-58, and attach it to the tee.
  3. Leave the stub's far end OPEN, and insulate it.
  4. Run your 50 ohm feed line from the tee to the radio.

  It takes at most 0.301 m of your 0.800 m of RG-58.
  Power lost in the match: up to 0.06 dB.

Rank  Worst SWR  Antenna to tee    Stub              End      Loss
   1       1.42  0.165 m of RG-58  0.132 m of RG-58  open     0.06 dB
   2       1.44  0.166 m of RG-58  0.472 m of RG-58  shorted  0.12 dB

    SWR   o before   * after, if miscut   @ both   - target
   2.58 |oooo
   2.41 |    ooooooooooooooooooo
   2.25 |                       oooooooooooooooooooooooo
   2.10 |                                               oooooooooooooo
   1.97 |
   1.84 |
   1.72 |
   1.60 |
   1.50 |**----------------------------------------------------------*
   1.40 |  *******                                            *******
   1.31 |         *******                             ********
   1.22 |                *********            ********
   1.14 |                         ************
   1.07 |
   1.00 |
        ++-----------------------------+-----------------------------+
         144.000                    146.000                    148.000 MHz

MHz      Before  After  If miscut
144.000    2.44   1.39       1.42
146.000    2.21   1.11       1.13
148.000    2.05   1.38       1.41
