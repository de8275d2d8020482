# DB
0.144 -20.5 -97
0.1450000004 -26.1 -100
