#!/bin/sh
# Runs the built program, $PROGRAM, for a household that draws all the water that it may. The tank
# is spent for most of each day's 20,000 sips, and its heat still has to balance.
set -eu
"$(dirname "$0")/../examples/weather.sh" > weather.csv

cat > catalog.json <<'END'
{
  "panels": [{"name": "Flat 1.5", "price": 190, "filled_kg": 30, "area_m2": 1.5,
              "efficiency": 0.72, "loss_w_per_m2_k": 6.5}],
  "tanks": [{"name": "Tank 120", "price": 420, "empty_kg": 55, "litres": 120,
             "loss_w_per_k": 1.5, "backup_kw": 2}]
}
END

cat > household.json <<'END'
{
  "showers": [{"hour": 7, "litres": 1000, "count": 100}],
  "max_lukewarm_showers": 36500, "roof_limit_kg": 400
}
END

"$PROGRAM" --weather weather.csv --household household.json --catalog catalog.json > out
grep -q '^Lukewarm showers  *36500 of 36500 ' out
grep -q '^Unaccounted for  *0\.0$' out
