Recommended         2 x Flat + Tank 120
Price               800.00 EUR
Weight when full    235.0 kg (the roof takes 350.0 kg)
Lukewarm showers    0 of 730 a year (the target is at most 0)
Backup electricity  112 kWh a year
Backup timer        18:00-19:00
Overheating         0 hours a year above 85 °C (the peak is 80 °C)
Overheating limit   0 hours a year (met)
Electricity bill    33.74 EUR a year
Total cost          1812.20 EUR over 30 years
Cheapest to buy     1 x Flat + Tank 120 at 610.00 EUR
Payback             15.3 years

Month  Sun kWh  Backup kWh  Bill EUR  Lukewarm  Overheated h  Peak °C
Jan         22          58        17         0             0       71
Feb         21          54        16         0             0       60
Mar        119           0         0         0             0       80
Apr        113           0         0         0             0       80
May        117           0         0         0             0       80
Jun        113           0         0         0             0       80
Jul        117           0         0         0             0       80
Aug        117           0         0         0             0       80
Sep        113           0         0         0             0       80
Oct        117           0         0         0             0       80
Nov        113           0         0         0             0       80
Dec        117           0         0         0             0       80

Heat over the year           kWh
Gained from the sun       1196.9
Gained from the backup     112.5
Used in showers            840.3
Lost to the air            469.0
Lost by the relief valve     0.0
Stored in the tank           0.0
Unaccounted for              0.0

System                       EUR     kg  Lukewarm  Backup kWh  Bill EUR  Total EUR  Overheated h  Verdict      Backup timer
1 x Selective + Tank 120  590.00  213.0         0         105     31.65    1539.50          2114  too hot      18:00-19:00
2 x Flat + Tank 120       800.00  235.0         0         112     33.74    1812.20             0  RECOMMENDED  18:00-19:00
1 x Flat + Tank 120       610.00  205.0         0         154     46.21    1996.30             0  suitable     14:00-15:00
