# A wire dipole for 80 m. The band is so wide that no single stub covers it with this much cable.
target 2.0
tolerance 25 mm

cable RG-8X  18 m  50 ohm  0.78 vf  3.0 dB/100m at 10 MHz
cable RG-11  14 m  75 ohm  0.66 vf  2.1 dB/100m at 10 MHz

#       frequency   R    X
reading 3.500 MHz   47  -112
reading 3.600 MHz   52   -67
reading 3.700 MHz   57   -22
reading 3.800 MHz   63    22
reading 3.900 MHz   69    66
reading 4.000 MHz   76   110
