Recommended         1 x Flat + Tank 200
Price               810.00 EUR
Weight when full    312.0 kg (the roof takes 350.0 kg)
Lukewarm showers    0 of 730 a year (the target is at most 0)
Backup electricity  628 kWh a year
Backup timer        14:00-15:00
Overheating         0 hours a year above 85 °C (the peak is 60 °C)
Electricity bill    188.35 EUR a year
Total cost          998.35 EUR over 1 year

Month  Sun kWh  Backup kWh  Bill EUR  Lukewarm  Overheated h  Peak °C
Jan         11          82        25         0             0       60
Feb         11          75        22         0             0       60
Mar         55          48        14         0             0       60
Apr         53          46        14         0             0       60
May         55          48        14         0             0       60
Jun         53          46        14         0             0       60
Jul         55          48        14         0             0       60
Aug         55          48        14         0             0       60
Sep         53          46        14         0             0       60
Oct         55          48        14         0             0       60
Nov         53          46        14         0             0       60
Dec         55          48        14         0             0       60

Heat over the year          kWh
Gained from the sun       564.9
Gained from the backup    627.8
Used in showers           840.3
Lost to the air           352.4
Lost by the relief valve    0.0
Stored in the tank          0.0
Unaccounted for             0.0

System                   EUR     kg  Lukewarm  Backup kWh  Bill EUR  Total EUR  Overheated h  Verdict      Backup timer
1 x Flat + Tank 200   810.00  312.0         0         628    188.35     998.35             0  RECOMMENDED  14:00-15:00
2 x Flat + Tank 200  1000.00  342.0         0         379    113.59    1113.59             0  suitable     14:00-15:00
3 x Flat + Tank 200  1190.00  372.0         0         226     67.86    1257.86             0  too heavy    14:00-15:00
