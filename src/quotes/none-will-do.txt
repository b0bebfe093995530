No system can be recommended.
The best that the roof can take has 115 lukewarm showers a year (the target is at most 3).

System                       EUR     kg  Lukewarm  Backup kWh  Overheated h  Verdict      Backup timer
1 x Selective + Tank 120  730.00  213.0       115           0          2939  too cool     off
1 x Selective + Tank 160  820.00  266.0       116           0             0  cool, heavy  off
1 x Selective + Tank 200  930.00  320.0         0         169             0  too heavy    18:00-19:00
