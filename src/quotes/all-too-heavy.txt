No system can be recommended.
All of them are too heavy when they're full (the roof takes 300.0 kg).

System                   EUR     kg  Lukewarm  Backup kWh  Bill EUR  Total EUR  Overheated h  Verdict    Backup timer
3 x Flat + Tank 200  1190.00  372.0         0         226     67.86    1868.60             0  too heavy  14:00-15:00
2 x Flat + Tank 200  1000.00  342.0         0         379    113.59    2135.90             0  too heavy  14:00-15:00
1 x Flat + Tank 200   810.00  312.0         0         628    188.35    2693.50             0  too heavy  14:00-15:00
