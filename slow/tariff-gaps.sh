#!/bin/sh
# Measures how far the quoted timers are from the best, for the figures in README.md. It tries the
# example's 24 systems for two families at five tariffs, which takes about ten minutes.
# Run it from the project's top.
set -eu
. test/households.sh
stet build slow/every_timer.stet -o tmp/every_timer >&2
examples/weather.sh > tmp/weather.csv

rate() { printf '{"from": %s, "to": %s, "eur_per_kwh": %s}' "$@"; }

for family in household large-family; do
  for rates in \
    "$(rate 23 9 0.18)" \
    "$(rate 17 23 0.42), $(rate 23 7 0.16)" \
    "$(rate 10 16 0.15)" \
    "$(rate 4 7 0.15), $(rate 13 16 0.15), $(rate 16 19 0.43), $(rate 22 0 0.15)" \
    "$(rate 2 5 0.01)"
  do
    tariff="{\"eur_per_kwh\": 0.3, \"years\": 10, \"rates\": [$rates]}"
    with_tariff "$tariff" < "examples/$family.json" > tmp/household.json
    tmp/every_timer tmp/weather.csv tmp/household.json examples/catalog.json
  done
done > tmp/timers.txt

awk '
  $1 > 0 { too_cool++; if ($1 - $3 > showers) showers = $1 - $3 }
  $1 > 0 && $3 == 0 { print "wrongly too cool: " $0; failed = 1 }
  $1 == 0 {
    count++; gap = $2 - $4
    if (gap <= 1) near++
    if (gap > kwh) kwh = gap
    if (gap > 1 && gap / $4 > share) share = gap / $4
  }
  END {
    printf "%d of %d comfortable systems are within 1 kWh of the best.\n", near, count
    printf "The worst are %.1f kWh and %.1f%% above it.\n", kwh, 100 * share
    printf "%d are too cool, by at most %d showers more than they need be.\n", too_cool, showers
    exit failed
  }' tmp/timers.txt
