! 20 m vertical
# Hz S RI R 50
13200000 0.006838 -0.748739
13220000 -0.006201 -0.742918
13240000 -0.019264 -0.736768
13260000 -0.032342 -0.730283
13280000 -0.045425 -0.723457
13300000 -0.058501 -0.716285
13320000 -0.071561 -0.708762
13340000 -0.084592 -0.700883
13360000 -0.097583 -0.692643
13380000 -0.110521 -0.684039
13400000 -0.123393 -0.675066
13420000 -0.136186 -0.665723
13440000 -0.148886 -0.656006
13460000 -0.161480 -0.645914
13480000 -0.173953 -0.635446
13500000 -0.186290 -0.624600
13520000 -0.198477 -0.613377
13540000 -0.210499 -0.601777
13560000 -0.222340 -0.589803
13580000 -0.233985 -0.577456
13600000 -0.245419 -0.564739
13620000 -0.256624 -0.551657
13640000 -0.267587 -0.538213
13660000 -0.278291 -0.524413
13680000 -0.288721 -0.510263
13700000 -0.298861 -0.495771
13720000 -0.308696 -0.480944
13740000 -0.318212 -0.465792
13760000 -0.327392 -0.450323
13780000 -0.336223 -0.434549
13800000 -0.344691 -0.418481
13820000 -0.352783 -0.402130
13840000 -0.360484 -0.385511
13860000 -0.367784 -0.368635
13880000 -0.374670 -0.351519
13900000 -0.381131 -0.334177
13920000 -0.387157 -0.316625
13940000 -0.392738 -0.298879
13960000 -0.397865 -0.280955
13980000 -0.402531 -0.262873
14000000 -0.406728 -0.244648
14020000 -0.410450 -0.226301
14040000 -0.413693 -0.207848
14060000 -0.416452 -0.189310
14080000 -0.418724 -0.170704
14100000 -0.420506 -0.152051
14120000 -0.421798 -0.133370
14140000 -0.422600 -0.114680
14160000 -0.422911 -0.096000
14180000 -0.422735 -0.077349
14200000 -0.422075 -0.058747
14220000 -0.420933 -0.040211
14240000 -0.419314 -0.021761
14260000 -0.417225 -0.003415
14280000 -0.414672 0.014811
14300000 -0.411663 0.032899
14320000 -0.408205 0.050832
14340000 -0.404307 0.068594
14360000 -0.399980 0.086171
14380000 -0.395233 0.103546
14400000 -0.390079 0.120707
14420000 -0.384527 0.137640
14440000 -0.378591 0.154331
14460000 -0.372283 0.170770
14480000 -0.365616 0.186946
14500000 -0.358603 0.202847
14520000 -0.351258 0.218465
14540000 -0.343594 0.233790
14560000 -0.335627 0.248815
14580000 -0.327370 0.263533
14600000 -0.318837 0.277937
14620000 -0.310043 0.292021
14640000 -0.301002 0.305782
14660000 -0.291729 0.319214
14680000 -0.282238 0.332315
14700000 -0.272543 0.345082
14720000 -0.262658 0.357512
14740000 -0.252596 0.369605
14760000 -0.242372 0.381359
14780000 -0.231999 0.392775
14800000 -0.221490 0.403853
14820000 -0.210858 0.414594
14840000 -0.200115 0.425000
14860000 -0.189273 0.435072
14880000 -0.178344 0.444814
14900000 -0.167340 0.454227
14920000 -0.156272 0.463316
14940000 -0.145150 0.472083
14960000 -0.133985 0.480533
14980000 -0.122786 0.488670
15000000 -0.111564 0.496499
15020000 -0.100327 0.504024
15040000 -0.089084 0.511250
15060000 -0.077843 0.518183
15080000 -0.066612 0.524828
15100000 -0.055400 0.531190
15120000 -0.044212 0.537276
15140000 -0.033056 0.543090
15160000 -0.021939 0.548640
15180000 -0.010866 0.553930
15200000 0.000157 0.558967
