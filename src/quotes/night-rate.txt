Recommended         2 x Flat + Tank 200
Price               1000.00 EUR
Weight when full    342.0 kg (the roof takes 350.0 kg)
Lukewarm showers    0 of 730 a year (the target is at most 0)
Backup electricity  565 kWh a year
Backup timer        23:00-00:00
Overheating         0 hours a year above 85 °C (the peak is 60 °C)
Electricity bill    103.06 EUR a year
Total cost          2030.60 EUR over 10 years
Cheapest to buy     1 x Flat + Tank 200 at 810.00 EUR
Payback             4.6 years

Month  Sun kWh  Backup kWh  Bill EUR  Lukewarm  Overheated h  Peak °C
Jan         14          87        16         0             0       60
Feb         13          79        14         0             0       60
Mar         74          41         7         0             0       60
Apr         71          39         7         0             0       60
May         74          40         7         0             0       60
Jun         71          39         7         0             0       60
Jul         74          40         7         0             0       60
Aug         74          40         7         0             0       60
Sep         71          39         7         0             0       60
Oct         74          40         7         0             0       60
Nov         71          39         7         0             0       60
Dec         74          40         7         0             0       60

Heat over the year          kWh
Gained from the sun       756.8
Gained from the backup    564.7
Used in showers           840.3
Lost to the air           481.1
Lost by the relief valve    0.0
Stored in the tank          0.0
Unaccounted for             0.0

System                   EUR     kg  Lukewarm  Backup kWh  Bill EUR  Total EUR  Overheated h  Verdict      Backup timer
3 x Flat + Tank 200  1190.00  372.0         0         226     67.86    1868.60             0  too heavy    14:00-15:00
2 x Flat + Tank 200  1000.00  342.0         0         565    103.06    2030.60             0  RECOMMENDED  23:00-00:00
1 x Flat + Tank 200   810.00  312.0         0         796    145.23    2262.30             0  suitable     23:00-00:00
