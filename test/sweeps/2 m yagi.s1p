!Made on 75 ohm
#mhz ma s r 75

1 1 -20 ! no resistance, so it's usable
142	0.51215	-140.194
143.5	0.51402	-146.596
144	1.08000	-140.000
145	0.51624	-154.770
146.5	0.51629	-161.403
149	0.51631	-173.202
9e2 0.93 12
