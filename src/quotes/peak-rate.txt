Recommended         3 x Flat + Tank 200
Price               1190.00 EUR
Weight when full    372.0 kg (the roof takes 400.0 kg)
Lukewarm showers    0 of 1460 a year (the target is at most 0)
Backup electricity  986 kWh a year
Backup timer        06:00-07:00, 14:00-15:00
Overheating         0 hours a year above 85 °C (the peak is 60 °C)
Electricity bill    191.41 EUR a year
Total cost          4061.15 EUR over 15 years
Cheapest to buy     1 x Flat + Tank 200 at 810.00 EUR
Payback             2.6 years

Month  Sun kWh  Backup kWh  Bill EUR  Lukewarm  Overheated h  Peak °C
Jan         33         157        33         0             0       60
Feb         30         143        30         0             0       60
Mar        135          71        13         0             0       60
Apr        130          67        13         0             0       60
May        135          69        13         0             0       60
Jun        130          67        13         0             0       60
Jul        135          69        13         0             0       60
Aug        135          69        13         0             0       60
Sep        130          67        13         0             0       60
Oct        135          69        13         0             0       60
Nov        130          67        13         0             0       60
Dec        135          69        13         0             0       60

Heat over the year           kWh
Gained from the sun       1391.6
Gained from the backup     985.7
Used in showers           1960.8
Lost to the air            416.5
Lost by the relief valve     0.0
Stored in the tank           0.0
Unaccounted for              0.0

System                   EUR     kg  Lukewarm  Backup kWh  Bill EUR  Total EUR  Overheated h  Verdict      Backup timer
3 x Flat + Tank 200  1190.00  372.0         0         986    191.41    4061.15             0  RECOMMENDED  06:00-07:00, 14:00-15:00
2 x Flat + Tank 200  1000.00  342.0         0        1261    253.03    4795.45             0  suitable     06:00-07:00, 14:00-15:00
1 x Flat + Tank 200   810.00  312.0         0        1657    339.52    5902.80             0  suitable     05:00-07:00, 14:00-15:00
