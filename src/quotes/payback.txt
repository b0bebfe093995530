Recommended         2 x Flat + Tank 200
Price               1000.00 EUR
Weight when full    342.0 kg (the roof takes 350.0 kg)
Lukewarm showers    0 of 730 a year (the target is at most 0)
Backup electricity  379 kWh a year
Backup timer        14:00-15:00
Overheating         0 hours a year above 85 °C (the peak is 60 °C)
Electricity bill    113.59 EUR a year
Total cost          2135.90 EUR over 10 years
Cheapest to buy     1 x Flat + Tank 200 at 810.00 EUR
Payback             2.6 years

Month  Sun kWh  Backup kWh  Bill EUR  Lukewarm  Overheated h  Peak °C
Jan         18          77        23         0             0       60
Feb         17          71        21         0             0       60
Mar         88          24         7         0             0       60
Apr         84          23         7         0             0       60
May         87          23         7         0             0       60
Jun         84          23         7         0             0       60
Jul         87          23         7         0             0       60
Aug         87          23         7         0             0       60
Sep         84          23         7         0             0       60
Oct         87          23         7         0             0       60
Nov         84          23         7         0             0       60
Dec         87          23         7         0             0       60

Heat over the year          kWh
Gained from the sun       892.3
Gained from the backup    378.6
Used in showers           840.3
Lost to the air           430.6
Lost by the relief valve    0.0
Stored in the tank          0.0
Unaccounted for             0.0

System                   EUR     kg  Lukewarm  Backup kWh  Bill EUR  Total EUR  Overheated h  Verdict      Backup timer
3 x Flat + Tank 200  1190.00  372.0         0         226     67.86    1868.60             0  too heavy    14:00-15:00
2 x Flat + Tank 200  1000.00  342.0         0         379    113.59    2135.90             0  RECOMMENDED  14:00-15:00
1 x Flat + Tank 200   810.00  312.0         0         628    188.35    2693.50             0  suitable     14:00-15:00
