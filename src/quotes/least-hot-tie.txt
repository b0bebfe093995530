Recommended         1 x Wide + Tank 120
Price               990.00 EUR
Weight when full    265.0 kg (the roof takes 350.0 kg)
Lukewarm showers    0 of 730 a year (the target is at most 0)
Backup electricity  107 kWh a year
Backup timer        14:00-15:00
Overheating         1,215 hours a year above 85 °C (the peak is 87 °C)
Overheating limit   1 hour a year (NOT MET)

Month  Sun kWh  Backup kWh  Lukewarm  Overheated h  Peak °C
Jan         27          55         0             0       78
Feb         26          52         0             0       60
Mar        130           0         0           115       87
Apr        122           0         0           120       87
May        126           0         0           124       87
Jun        122           0         0           120       87
Jul        126           0         0           124       87
Aug        126           0         0           124       87
Sep        122           0         0           120       87
Oct        126           0         0           124       87
Nov        122           0         0           120       87
Dec        126           0         0           124       87

Heat over the year           kWh
Gained from the sun       1299.2
Gained from the backup     107.1
Used in showers            840.3
Lost to the air            566.0
Lost by the relief valve     0.0
Stored in the tank           0.0
Unaccounted for              0.0

System                         EUR     kg  Lukewarm  Backup kWh  Overheated h  Verdict      Backup timer
1 x Selective + Tank 120    730.00  213.0         0         105          2114  too hot      18:00-19:00
1 x Selective + Steel 120   790.00  213.0         0         105          2114  too hot      18:00-19:00
1 x Wide + Tank 120         990.00  265.0         0         107          1215  RECOMMENDED  14:00-15:00
1 x Wide + Steel 120       1050.00  265.0         0         107          1215  too hot      14:00-15:00
