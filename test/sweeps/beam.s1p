#
0.144 0.31 -152
0.146 0.29 -171
0.148 0.30 168
