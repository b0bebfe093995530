Recommended         1 x Selective + Tank 120
Price               730.00 EUR
Weight when full    213.0 kg (the roof takes 350.0 kg)
Lukewarm showers    0 of 730 a year (the target is at most 0)
Backup electricity  106 kWh a year
Backup timer        18:00-19:00
Overheating         1,813 hours a year above 85 °C (the peak is 89 °C)
Overheating limit   1,813 hours a year (met)

Month  Sun kWh  Backup kWh  Lukewarm  Overheated h  Peak °C
Jan         25          55         0             0       77
Feb         24          52         0             0       60
Mar        126           0         0           163       89
Apr        120           0         0           180       89
May        124           0         0           186       89
Jun        120           0         0           180       89
Jul        124           0         0           186       89
Aug        124           0         0           186       89
Sep        120           0         0           180       89
Oct        124           0         0           186       89
Nov        120           0         0           180       89
Dec        124           0         0           186       89

Heat over the year           kWh
Gained from the sun       1275.3
Gained from the backup     106.5
Used in showers            840.3
Lost to the air            541.4
Lost by the relief valve     0.0
Stored in the tank           0.0
Unaccounted for              0.0

System                        EUR     kg  Lukewarm  Backup kWh  Overheated h  Verdict      Backup timer
1 x Selective + Tank 60    610.00  133.0        59          57          3047  too cool     14:00-15:00
1 x Selective + Tank 120   730.00  213.0         0         106          1813  RECOMMENDED  18:00-19:00
2 x Selective + Tank 60    920.00  171.0        59           0          3975  too cool     off
1 x Selective + Tank 200   930.00  320.0         0         140             0  suitable     18:00-19:00
2 x Selective + Tank 120  1040.00  251.0         0          87          5493  too hot      14:00-15:00
2 x Selective + Tank 200  1240.00  358.0         0         123          6391  too heavy    14:00-15:00
