Recommended         1 x Selective + Tank 120
Price               730.00 EUR
Weight when full    213.0 kg (the roof takes 213.0 kg)
Lukewarm showers    20 of 435 a year (the target is at most 20)
Backup electricity  114 kWh a year
Backup timer        19:00-20:00, 23:00-00:00
Overheating         5,792 hours a year above 85 °C (the peak is 95 °C)

Month  Sun kWh  Backup kWh  Lukewarm  Overheated h  Peak °C
Jan         12          53         8             4       88
Feb         17          61        12             0       55
Mar        133           0         0           509       95
Apr        121           0         0           571       95
May        123           0         0           596       95
Jun        120           0         0           575       95
Jul        124           0         0           591       95
Aug        116           0         0           608       95
Sep        121           0         0           571       95
Oct        124           0         0           595       95
Nov        119           0         0           576       95
Dec        121           0         0           596       95

Heat over the year           kWh
Gained from the sun       1251.3
Gained from the backup     113.5
Used in showers            498.1
Lost to the air            681.9
Lost by the relief valve   184.8
Stored in the tank           0.0
Unaccounted for              0.0

System                       EUR     kg  Lukewarm  Backup kWh  Overheated h  Verdict      Backup timer
1 x Selective + Tank 120  730.00  213.0        20         114          5792  RECOMMENDED  19:00-20:00, 23:00-00:00
