#
0.147 0.046 72
0.148 0.09 72.5
