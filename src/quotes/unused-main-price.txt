Recommended         2 x Flat + Tank 200
Price               1000.00 EUR
Weight when full    342.0 kg (the roof takes 400.0 kg)
Lukewarm showers    0 of 730 a year (the target is at most 0)
Backup electricity  197 kWh a year
Backup timer        04:00-06:00
Overheating         0 hours a year above 85 °C (the peak is 76 °C)
Overheating limit   100 hours a year (met)
Electricity bill    31.59 EUR a year
Total cost          1947.70 EUR over 30 years
Cheapest to buy     1 x Flat + Tank 200 at 810.00 EUR
Payback             4.7 years

Month  Sun kWh  Backup kWh  Bill EUR  Lukewarm  Overheated h  Peak °C
Jan         11          95        15         0             0       70
Feb         14          97        16         0             0       60
Mar        137           6         1         0             0       76
Apr        123           0         0         0             0       76
May        127           0         0         0             0       76
Jun        123           0         0         0             0       76
Jul        127           0         0         0             0       76
Aug        127           0         0         0             0       76
Sep        123           0         0         0             0       76
Oct        127           0         0         0             0       76
Nov        123           0         0         0             0       76
Dec        127           0         0         0             0       76

Heat over the year           kWh
Gained from the sun       1292.1
Gained from the backup     197.4
Used in showers            813.3
Lost to the air            676.2
Lost by the relief valve     0.0
Stored in the tank           0.0
Unaccounted for              0.0

System                   EUR     kg  Lukewarm  Backup kWh  Bill EUR  Total EUR  Overheated h  Verdict      Backup timer
2 x Flat + Tank 200  1000.00  342.0         0         197     31.59    1947.70             0  RECOMMENDED  04:00-06:00
1 x Flat + Tank 200   810.00  312.0         0         451     72.20    2976.00             0  suitable     22:00-00:00
