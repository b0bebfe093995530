- - - - 749.91 598.92 823.62 3097.53 - - - 124.03
1434.99 1531.15 1016.25 2467.23 - 335.15 727.13 - 1144.96 548.43 - 1261.23
574.36 - 290.46 476.81 1399.87 2051.49 - 1756.56 - 223.41 916.22 975.44
- - 664.89 - 232.23 - 776.29 1425.51 - - 791.47 149.66
1226.26 303.66 - 483.73 434.72 1531.13 465.00 1177.91 - 1009.20 670.82 223.58
- 1295.71 - - - 144.55 - - - - 688.43 -
- 175.05 - - 2031.06 811.29 - 1692.87 187.70 718.24 506.82 1175.93
872.06 - - 1992.11 - - - - - - 1618.43 682.67
567.61 308.62 416.76 1530.46 1020.34 878.65 - - 1525.14 - - -
68.38 717.52 - 592.02 224.51 - - - 738.61 620.96 526.52 200.45
464.99 1827.79 - 914.70 210.36 537.66 - 1460.08 666.48 2437.71 942.32 1415.64
1425.02 - 792.12 917.30 - - 906.68 - - 1898.68 - -
- - - 335.54 - - 323.84 177.68 619.09 925.62 380.77 -
1214.53 112.17 457.33 218.27 287.01 - - 433.50 - 288.97 1490.81 487.15
- 1400.76 653.23 73.18 637.41 - 205.34 168.52 642.38 - 176.81 1517.16
717.71 172.47 843.05 1540.86 381.47 266.34 119.08 370.80 - - 116.28 -
477.19 69.04 1054.12 - 193.46 - - - 190.19 - - 622.59
- - - 743.71 - 552.71 - 490.57 807.42 429.71 521.42 -
- - 2500.99 1494.67 - 572.86 - 236.43 69.03 - - 366.89
518.15 184.41 - - 134.40 - 971.84 - - 702.87 959.63 -
529.41 - 1075.30 - 1151.47 190.29 - - 217.11 - - -
2337.80 - 283.78 191.45 128.72 882.49 - - 287.25 1310.63 343.51 313.55
- 1319.84 383.37 400.31 - - 509.67 - 585.72 - 565.48 0.00
1248.83 - - - 1164.27 - 202.78 - 1110.14 925.11 817.67 -
- 87.74 596.72 380.61 - 537.04 - - 208.03 330.76 - 1015.44
2269.85 1695.14 715.13 562.77 405.14 827.88 - - - - 1271.51 -
511.23 628.40 692.91 26.33 1872.42 102.96 610.88 176.88 - - 308.87 1694.13
207.02 362.49 981.73 - 1144.34 - - 631.21 916.64 771.23 - -
443.65 1089.23 312.29 996.13 959.21 - - - 1342.06 1167.77 - 1046.72
54.58 982.81 - 957.88 1594.05 - 1278.09 248.92 - - 914.26 1065.52
1050.21 - 1518.17 286.78 107.51 869.55 433.47 1782.63 312.17 270.42 450.06 -
1796.35 1192.74 957.90 552.86 1488.60 1222.99 - - - - 684.92 1054.13
- - 989.40 - 960.39 - 446.78 389.90 502.14 589.30 1458.31 -
272.52 1950.93 333.37 1097.55 - - 232.43 - 264.10 - - 1067.33
720.75 1606.09 2526.29 - - - - - - - 1511.01 1487.51
1111.40 691.59 722.86 - 976.09 766.39 556.70 88.78 - 705.46 1186.23 1199.06
103.48 885.99 258.52 346.06 - - 1279.37 625.04 411.08 - - 634.04
1021.56 1596.62 1046.09 764.97 - 417.18 1491.44 - 986.54 - - 76.31
1537.38 - - 696.17 691.14 - - - 1028.64 - - 1326.77
- 689.82 700.52 1073.15 348.75 203.43 672.29 - - 257.34 836.24 0.00
- - - - 495.37 1673.86 145.17 - - - 1870.43 1011.26
619.84 331.02 1168.65 734.54 - - - - 1118.48 711.71 - 528.60
- - 284.34 - - - - - 338.13 - - 1908.41
- - 241.91 - 361.94 11.86 1161.21 86.11 - 1078.93 - -
- 767.58 648.30 479.42 - 177.48 414.36 690.26 300.81 154.42 - 653.96
352.95 11.00 597.53 55.50 161.66 84.93 258.23 413.43 - - - 536.73
- - 1326.42 5.41 381.35 - - 852.07 - - 1347.10 258.95
536.59 - 701.95 - 567.30 680.94 376.06 - - 233.17 73.31 -
541.42 - 275.14 141.46 - 244.34 944.74 546.29 - 352.49 909.12 -
41.38 - 194.96 309.45 70.81 - 128.87 - - 220.97 27.37 427.66
1329.63 185.09 - 619.19 - 150.13 189.27 125.70 - - 936.74 508.96
- 453.51 - 301.36 - - 465.21 - - 918.21 140.83 -
408.59 630.34 325.02 948.44 - 787.04 2970.73 615.58 663.00 - - -
- 913.65 1009.82 - 398.63 1312.45 - - - 205.18 1651.80 243.26
518.23 - 1688.13 79.79 - - 397.12 437.32 708.40 70.56 180.42 701.08
- 53.30 - - 440.19 - 305.58 - - 869.32 - 1786.99
1087.07 24.65 14.85 71.43 283.20 - 168.69 - 1003.72 903.60 565.90 588.06
212.96 - - 327.08 - 391.60 2.86 - 178.27 97.19 753.90 250.90
1016.41 611.09 733.29 1005.34 763.96 203.47 610.03 - 262.98 85.51 - -
- 188.16 689.88 2573.72 - 1149.93 - - 98.94 - 861.45 130.03
686.05 159.48 669.08 11.65 - 485.86 - - 651.82 345.40 240.79 2049.59
594.11 112.83 - - - - - 438.94 316.09 637.78 793.16 180.19
- - - 373.91 - 60.24 - 323.62 - - 559.95 330.38
- 474.58 - 310.58 99.71 398.76 1093.38 - - 908.00 674.04 141.54
- - 113.55 - - 527.55 1395.38 961.81 - - 212.82 -
593.90 751.65 - 1869.64 - 2131.03 - - 492.24 - 1502.07 771.22
1184.92 236.89 849.41 888.59 2193.63 - - 685.34 2726.91 - 2895.00 2267.89
641.29 639.79 1575.72 725.86 - - 1277.19 1681.70 2090.99 - 1545.55 2157.51
- 962.02 2393.09 947.57 3218.95 - - 538.99 1473.09 2682.90 - 2003.83
1429.02 - - 1240.89 3819.67 1531.64 - - 1141.06 1012.65 2683.07 -
1894.17 977.47 - - 1202.84 - 477.14 - - - 2111.95 -
- 732.54 833.88 - 2141.50 1677.15 - 1501.67 635.40 2879.83 663.88 -
- 1002.61 1172.43 1159.45 - 1985.12 1856.84 - - 2190.86 1284.55 1374.98
1151.21 - 1267.87 1634.54 - - 1001.61 927.26 2081.55 - 2083.83 924.48
1020.61 1888.98 - 2608.14 1625.99 1858.01 1755.10 1938.40 1437.99 1372.78 1759.69 345.80
