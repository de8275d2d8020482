# A close-spaced Yagi for 2 m. The analyzer's plug was loose for one reading.
target 1.8
tolerance 3 mm

cable LMR-400  3 m    50 ohm  0.85 vf  5.0 dB/100m at 150 MHz
cable RG-59    1.2 m  75 ohm  0.66 vf  11 dB/100m at 100 MHz
cable RG-174   15 m   50 ohm  0.66 vf  28 dB/100m at 100 MHz

#       frequency   R     X
reading 144 MHz     24.0  -21
reading 145 MHz     23.1  -16
reading 146 MHz     -4.2   37
reading 147 MHz     20.8   -6
reading 148 MHz     19.5   -1
