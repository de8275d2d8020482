heat-limit 0.5 dB
tolerance 2 mm
cable RG-174 3 m 50 ohm 0.66 vf 10.8 dB/100m at 10 MHz
reading 144 MHz 6 -2
reading 146 MHz 6.5 2
=====
Band:   144.000 to 146.000 MHz, from 2 readings
Target: SWR 2.00 on 50 ohm, with each cut off by up to 2 mm
Limit:  no piece of RG-174 over 2.423 m, which loses 1 dB (loss-limit)

TARGET MET. The SWR is at most 1.68, even if the cuts are off.
With no stub it reaches 8.35.

  1. Run 0.086 m of RG-174 from the antenna to a tee.
  2. Cut a stub, 0.241 m of RG-174, and attach it to the tee.
  3. Leave the stub's far end OPEN, and insulate it.
  4. Run your 50 ohm feed line from the tee to the radio.

  It takes at most 0.331 m of your 3.000 m of RG-174.
  Power lost in the match: up to 0.50 dB.

    SWR   o before   * after, if miscut   @ both   - target
  11.31 |
   9.51 |oooooooooooooooooooooooooooooo
   8.00 |                              ooooooooooooooooooooooooooooooo
   6.73 |
   5.66 |
   4.76 |
   4.00 |
   3.36 |
   2.83 |
   2.38 |
   2.00 |-------------------------------------------------------------
   1.68 |*********************                                 *******
   1.41 |                     *********************************
   1.19 |
   1.00 |
        ++-----------------------------+-----------------------------+
         144.000                    145.000                    146.000 MHz

MHz      Before  After  If miscut
144.000    8.35   1.54       1.68
146.000    7.71   1.39       1.50
