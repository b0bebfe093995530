Recommended         1 x Flat + Tank 160
Price               700.00 EUR
Weight when full    258.0 kg (the roof takes 400.0 kg)
Lukewarm showers    0 of 730 a year (the target is at most 0)
Backup electricity  1021 kWh a year
Backup timer        18:00-19:00
Overheating         0 hours a year above 85 °C (the peak is 60 °C)

Month  Sun kWh  Backup kWh  Lukewarm  Overheated h  Peak °C
Jan          3          87         0             0       60
Feb          3          78         0             0       60
Mar          3          87         0             0       60
Apr          3          84         0             0       60
May          3          87         0             0       60
Jun          3          84         0             0       60
Jul          3          87         0             0       60
Aug          3          87         0             0       60
Sep          3          84         0             0       60
Oct          3          87         0             0       60
Nov          3          84         0             0       60
Dec          3          87         0             0       60

Heat over the year           kWh
Gained from the sun         41.0
Gained from the backup    1020.8
Used in showers            933.7
Lost to the air            128.1
Lost by the relief valve     0.0
Stored in the tank           0.0
Unaccounted for              0.0

System                  EUR     kg  Lukewarm  Backup kWh  Overheated h  Verdict      Backup timer
1 x Flat + Tank 160  700.00  258.0         0        1021             0  RECOMMENDED  18:00-19:00
