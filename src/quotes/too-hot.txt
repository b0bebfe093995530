Recommended         1 x Selective + Tank 200
Price               930.00 EUR
Weight when full    320.0 kg (the roof takes 350.0 kg)
Lukewarm showers    0 of 730 a year (the target is at most 0)
Backup electricity  140 kWh a year
Backup timer        18:00-19:00
Overheating         0 hours a year above 85 °C (the peak is 79 °C)
Overheating limit   500 hours a year (met)

Month  Sun kWh  Backup kWh  Lukewarm  Overheated h  Peak °C
Jan         19          72         0             0       70
Feb         18          68         0             0       60
Mar        136           0         0             0       79
Apr        130           0         0             0       79
May        134           0         0             0       79
Jun        130           0         0             0       79
Jul        134           0         0             0       79
Aug        134           0         0             0       79
Sep        130           0         0             0       79
Oct        134           0         0             0       79
Nov        130           0         0             0       79
Dec        134           0         0             0       79

Heat over the year           kWh
Gained from the sun       1361.1
Gained from the backup     139.6
Used in showers            840.3
Lost to the air            660.3
Lost by the relief valve     0.0
Stored in the tank           0.0
Unaccounted for              0.0

System                        EUR     kg  Lukewarm  Backup kWh  Overheated h  Verdict      Backup timer
1 x Selective + Tank 60    610.00  133.0        59          57          3047  too cool     14:00-15:00
1 x Selective + Tank 120   730.00  213.0         0         106          1813  too hot      18:00-19:00
2 x Selective + Tank 60    920.00  171.0        59           0          3975  too cool     off
1 x Selective + Tank 200   930.00  320.0         0         140             0  RECOMMENDED  18:00-19:00
2 x Selective + Tank 120  1040.00  251.0         0          87          5493  too hot      14:00-15:00
2 x Selective + Tank 200  1240.00  358.0         0         123          6391  too heavy    14:00-15:00
