# MHz S RI R 50
13.820 0.141793 0.266248
13.900 0.198689 0.221131
13.980 0.243266 0.164562
14.060 0.273329 0.099678
14.140 0.287457 0.030011
14.220 0.285064 -0.040694
14.300 0.266424 -0.108677
14.380 0.232644 -0.170358
14.460 0.185595 -0.222519
14.540 0.127810 -0.262459
