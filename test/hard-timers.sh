#!/bin/sh
# Runs the built program, $PROGRAM, for three families whose best timer is hard to find. Each timer
# here is the best of all that there are.
set -eu
"$(dirname "$0")/../examples/weather.sh" > weather.csv

shower() { printf '{"hour": %s, "litres": %s, "count": %s}' "$@"; }

tank() {
  printf '{"name": "Tank %s", "litres": %s, "price": %s, "empty_kg": %s, ' "$1" "$1" "$2" "$3"
  printf '"loss_w_per_k": %s, "backup_kw": %s, "thermostat_c": %s}' "$4" "$5" "$6"
}

# Takes the showers, the rest of the household, a panel and the tanks.
quote() {
  echo "{\"showers\": [$1], \"roof_limit_kg\": 500, $2}" > household.json
  echo "{\"panels\": [$3], \"tanks\": [$4]}" > catalog.json
  "$PROGRAM" --weather weather.csv --household household.json --catalog catalog.json > out
}

expect_lines() {
  for line in "$@"; do
    grep -qxF "$line" out || { echo "expected \"$line\" in:"; cat out; exit 1; }
  done
}

flat='{"name": "Flat 1.5", "price": 190, "filled_kg": 30, "area_m2": 1.5, "efficiency": 0.72,
  "loss_w_per_m2_k": 6.5}'
pair='{"name": "Selective pair", "price": 620, "filled_kg": 76, "area_m2": 4, "efficiency": 0.78,
  "loss_w_per_m2_k": 4.4}'
tank_300=$(tank 300 890 115 2.8 4 60)

quote "$(shower 7 60 2), $(shower 18 40 3), $(shower 22 40 2)" '"max_lukewarm_showers": 0' \
  "$flat" "$tank_300"
expect_lines 'Backup timer        06:00-07:00, 16:00-18:00' 'Backup electricity  1646 kWh a year'

for target in 5 2; do
  quote "$(shower 6 30 3), $(shower 12 60 3), $(shower 20 40 2), $(shower 23 40 2)" \
    "\"max_lukewarm_showers\": $target" "$flat" "$(tank 200 620 82 2.1 2 70)"
  expect_lines 'Backup timer        03:00-06:00, 10:00-12:00, 17:00-20:00' \
    'Backup electricity  2580 kWh a year' \
    "Lukewarm showers    0 of 3650 a year (the target is at most $target)"
done

quote "$(shower 7 50 2), $(shower 8 60 2), $(shower 19 50 2), $(shower 21 45 2)" \
  '"max_lukewarm_showers": 10, "electricity": {"eur_per_kwh": 0.3, "years": 10}' \
  "$pair" "$(tank 200 620 82 2.1 3 60), $tank_300"
expect_lines 'Recommended         1 x Selective pair + Tank 300' \
  'Backup timer        02:00-07:00, 17:00-19:00' 'Total cost          3845.50 EUR over 10 years'
