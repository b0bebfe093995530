Recommended         1 x Flat 1.5 + Tank 200
Price               810.00 EUR
Weight when full    312.0 kg (the roof takes 400.0 kg)
Lukewarm showers    10 of 1805 a year (the target is at most 10)
Backup electricity  1369 kWh a year
Backup timer        01:00-02:00, 10:00-20:00, 23:00-00:00
Overheating         5 hours a year above 85 °C (the peak is 86 °C)

Month  Sun kWh  Backup kWh  Lukewarm  Overheated h  Peak °C
Jan         81         233         5             0       65
Feb         92         198         3             0       67
Mar         93         206         1             0       68
Apr        107         148         0             0       68
May        130          82         0             0       69
Jun        134          31         0             0       72
Jul        133          13         0             0       74
Aug        109           2         0             5       86
Sep        135          20         0             0       74
Oct        122          74         0             0       70
Nov         84         151         0             0       67
Dec         79         212         1             0       65

Heat over the year           kWh
Gained from the sun       1301.6
Gained from the backup    1369.3
Used in showers           2181.3
Lost to the air            489.7
Lost by the relief valve     0.0
Stored in the tank           0.0
Unaccounted for              0.0

System                            EUR     kg  Lukewarm  Backup kWh  Overheated h  Verdict      Backup timer
1 x Flat 1.5 + Tank 120        610.00  205.0       254        1342           163  too cool     00:00-01:00, 02:00-11:00, 18:00-22:00
1 x Flat 1.5 + Tank 160        700.00  258.0        68        1433            57  too cool     13:00-20:00, 21:00-22:00, 23:00-10:00
1 x Selective 2.0 + Tank 120   730.00  213.0       148         912          2844  too cool     00:00-10:00, 15:00-16:00, 18:00-22:00
2 x Flat 1.5 + Tank 120        800.00  235.0       150         949          2239  too cool     06:00-10:00, 17:00-05:00
1 x Flat 1.5 + Tank 200        810.00  312.0        10        1369             5  RECOMMENDED  01:00-02:00, 10:00-20:00, 23:00-00:00
1 x Selective 2.0 + Tank 160   820.00  266.0        45         940          2364  too cool     08:00-18:00, 19:00-21:00, 22:00-06:00
2 x Flat 1.5 + Tank 160        890.00  288.0        41         969          1830  too cool     01:00-03:00, 04:00-20:00, 23:00-00:00
1 x Selective 2.0 + Tank 200   930.00  320.0        10         780          2019  suitable     15:00-20:00, 21:00-22:00, 23:00-00:00
1 x Tubes 2.2 + Tank 120       940.00  237.5       127         779          3859  too cool     10:00-11:00, 17:00-21:00, 22:00-09:00
3 x Flat 1.5 + Tank 120        990.00  265.0       126         702          3382  too cool     08:00-09:00, 10:00-21:00, 22:00-07:00
2 x Flat 1.5 + Tank 200       1000.00  342.0        10         691          1477  suitable     16:00-17:00, 18:00-20:00, 21:00-23:00
1 x Tubes 2.2 + Tank 160      1030.00  290.5        36         802          3392  too cool     00:00-06:00, 08:00-09:00, 10:00-20:00
2 x Selective 2.0 + Tank 120  1040.00  251.0        87         475          4713  too cool     06:00-07:00, 09:00-20:00, 21:00-05:00
3 x Flat 1.5 + Tank 160       1080.00  318.0        25         673          3310  too cool     08:00-09:00, 11:00-20:00, 22:00-00:00
1 x Flat 1.5 + Tank 300       1080.00  445.0         0        1347             0  too heavy    18:00-21:00
2 x Selective 2.0 + Tank 160  1130.00  304.0        14         503          5011  too cool     05:00-08:00, 10:00-11:00, 12:00-20:00
1 x Tubes 2.2 + Tank 200      1140.00  344.5        10         717          2912  suitable     15:00-16:00, 18:00-20:00, 21:00-23:00
3 x Flat 1.5 + Tank 200       1190.00  372.0        10         445          3102  suitable     17:00-21:00
1 x Selective 2.0 + Tank 300  1200.00  453.0         0         868          1059  too heavy    18:00-21:00
2 x Selective 2.0 + Tank 200  1240.00  358.0         7         300          4583  suitable     18:00-21:00
2 x Flat 1.5 + Tank 300       1270.00  475.0         0         779           604  too heavy    18:00-21:00
1 x Tubes 2.2 + Tank 300      1410.00  477.5         0         805          2441  too heavy    18:00-21:00
3 x Flat 1.5 + Tank 300       1460.00  505.0        10         473          2580  too heavy    18:00-20:00
2 x Selective 2.0 + Tank 300  1510.00  491.0         8         312          4319  too heavy    18:00-20:00
