Recommended         1 x Flat + Tank 160
Price               700.00 EUR
Weight when full    258.0 kg (the roof takes 400.0 kg)
Lukewarm showers    0 of 304 a year (the target is at most 0)
Backup electricity  0 kWh a year
Backup timer        off
Overheating         0 hours a year above 85 °C (the peak is 67 °C)

Month  Sun kWh  Backup kWh  Lukewarm  Overheated h  Peak °C
Jan         60           0         0             0       67
Feb         54           0         0             0       67
Mar         60           0         0             0       67
Apr         58           0         0             0       67
May         60           0         0             0       67
Jun         58           0         0             0       67
Jul        100           0         0             0       67
Aug        102           0         0             0       59
Sep        100           0         0             0       54
Oct        103           0         0             0       54
Nov        100           0         0             0       54
Dec         63           0         0             0       67

Heat over the year          kWh
Gained from the sun       913.5
Gained from the backup      0.0
Used in showers           388.8
Lost to the air           524.7
Lost by the relief valve    0.0
Stored in the tank          0.0
Unaccounted for             0.0

System                  EUR     kg  Lukewarm  Backup kWh  Overheated h  Verdict      Backup timer
1 x Flat + Tank 160  700.00  258.0         0           0             0  RECOMMENDED  off
