Recommended         1 x Flat + White 160
Price               700.00 EUR
Weight when full    258.0 kg (the roof takes 400.0 kg)
Lukewarm showers    0 of 730 a year (the target is at most 0)
Backup electricity  218 kWh a year
Backup timer        14:00-15:00
Overheating         0 hours a year above 85 °C (the peak is 61 °C)

Month  Sun kWh  Backup kWh  Lukewarm  Overheated h  Peak °C
Jan         10          86         0             0       60
Feb         13          84         0             0       60
Mar         99          10         0             0       61
Apr         90           4         0             0       61
May         93           4         0             0       61
Jun         90           4         0             0       61
Jul         93           4         0             0       61
Aug         93           4         0             0       61
Sep         90           4         0             0       61
Oct         93           4         0             0       61
Nov         90           4         0             0       61
Dec         93           4         0             0       61

Heat over the year          kWh
Gained from the sun       944.8
Gained from the backup    218.2
Used in showers           813.3
Lost to the air           349.7
Lost by the relief valve    0.0
Stored in the tank          0.0
Unaccounted for             0.0

System                   EUR     kg  Lukewarm  Backup kWh  Overheated h  Verdict      Backup timer
1 x Flat + White 160  700.00  258.0         0         218             0  RECOMMENDED  14:00-15:00
1 x Flat + Grey 160   700.00  258.0         0         218             0  suitable     14:00-15:00
1 x Flat + Thin 160   700.00  258.0         0         289             0  suitable     14:00-15:00
