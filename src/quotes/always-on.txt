Recommended         1 x Flat + Tank 200
Price               810.00 EUR
Weight when full    312.0 kg (the roof takes 400.0 kg)
Lukewarm showers    0 of 730 a year (the target is at most 0)
Backup electricity  1095 kWh a year
Backup timer        always on
Overheating         0 hours a year above 85 °C (the peak is 45 °C)

Month  Sun kWh  Backup kWh  Lukewarm  Overheated h  Peak °C
Jan          6          93         0             0       45
Feb          6          84         0             0       45
Mar          6          93         0             0       45
Apr          6          90         0             0       45
May          6          93         0             0       45
Jun          6          90         0             0       45
Jul          6          93         0             0       45
Aug          6          93         0             0       45
Sep          6          90         0             0       45
Oct          6          93         0             0       45
Nov          6          90         0             0       45
Dec          6          93         0             0       45

Heat over the year           kWh
Gained from the sun         72.8
Gained from the backup    1095.0
Used in showers            939.2
Lost to the air            228.6
Lost by the relief valve     0.0
Stored in the tank           0.0
Unaccounted for              0.0

System                  EUR     kg  Lukewarm  Backup kWh  Overheated h  Verdict      Backup timer
1 x Flat + Tank 200  810.00  312.0         0        1095             0  RECOMMENDED  always on
