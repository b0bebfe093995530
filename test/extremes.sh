#!/bin/sh
# Runs the built program, $PROGRAM, for a leap year on systems from the ends of every range. It
# refuses to quote unless each system's heat balances and its counts match the plain simulation's,
# so this tries those rules on the real vector instructions, and over more than one group of systems.
set -eu
. "$(dirname "$0")/households.sh"

awk 'BEGIN {
  printf "{\"panels\": ["
  split("0.1 20", area); split("0.1 50", loss); split("0 1", efficiency)
  for (a = 1; a <= 2; a++) for (l = 1; l <= 2; l++) for (e = 1; e <= 2; e++) {
    printf "%s{\"name\": \"P%d%d%d\", \"price\": 1000000, \"filled_kg\": 10000, ", comma, a, l, e
    printf "\"area_m2\": %s, \"loss_w_per_m2_k\": %s, ", area[a], loss[l]
    printf "\"efficiency\": %s, \"max_count\": %d}", efficiency[e], a + l + e == 6 ? 20 : 1
    comma = ","
  }
  printf "], \"tanks\": ["; comma = ""
  split("40 5000", litres); split("0 50", loss); split("0 30", kw); split("30 80", thermostat)
  for (v = 1; v <= 2; v++) for (l = 1; l <= 2; l++) for (k = 1; k <= 2; k++) {
    printf "%s{\"name\": \"T%d%d%d\", \"price\": 0, \"empty_kg\": 0, ", comma, v, l, k
    printf "\"litres\": %s, \"loss_w_per_k\": %s, ", litres[v], loss[l]
    printf "\"backup_kw\": %s, \"thermostat_c\": %s}", kw[k], thermostat[k]
    comma = ","
  }
  print "]}"
}' > catalog.json

awk 'BEGIN {
  print "sun,air"
  for (hour = 0; hour < 8784; hour++) print hour * 37 % 4 * 500 "," hour * 13 % 121 - 60
}' > weather.csv

cat > household.json <<'END'
{
  "showers": [{"hour": 0, "litres": 1, "count": 3}, {"hour": 23, "litres": 1000, "days": ["sun"]}],
  "away": [{"from": "12-01", "to": "02-29"}],
  "shower_c": 50, "lukewarm_below_c": 50, "max_lukewarm_showers": 0, "roof_limit_kg": 1000000
}
END

"$PROGRAM" --weather weather.csv --household household.json --catalog catalog.json > out
test "$(grep -c '^[0-9]* x P' out)" = $((27 * 8))
test "$(grep -c RECOMMENDED out)" = 1

# The same, with the dearest and the cheapest electricity for the longest time. Every row's price,
# bill and total have to add up, and the totals have to be in order.
tariff='{"eur_per_kwh": 2, "years": 30, "rates": [{"from": 23, "to": 0, "eur_per_kwh": 0.01}]}'
with_tariff "$tariff" < household.json > priced.json
"$PROGRAM" --weather weather.csv --household priced.json --catalog catalog.json > out
test "$(grep -c RECOMMENDED out)" = 1
tr -d . < out | awk -F '  +' '/^[0-9]+ x P/ {
  if ($2 + 30 * $6 != $7 || $7 + 0 < last) { print; exit 1 }
  last = $7 + 0; rows++
} END { if (rows != 27 * 8) exit 1 }'
