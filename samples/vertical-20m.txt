# A ground-mounted vertical for 20 m, with a low feed point resistance.
target 1.7
tolerance 10 mm

cable RG-213  8 m    50 ohm  0.66 vf  2.0 dB/100m at 10 MHz
cable RG-6    4.5 m  75 ohm  0.83 vf  2.0 dB/100m at 10 MHz

#       frequency    R     X
reading 14.000 MHz   19.0  -12.0
reading 14.100 MHz   19.6   -7.4
reading 14.200 MHz   20.2   -2.9
reading 14.350 MHz   21.1    4.0
