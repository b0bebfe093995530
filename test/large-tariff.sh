#!/bin/sh
# As large.sh, with a night rate. This takes seconds on the optimized build that --thorough makes,
# and about ten minutes without.
set -eu
examples=$(dirname "$0")/../examples
"$examples/weather.sh" > weather.csv
"$examples/large-catalog.sh" > catalog.json

night='{"eur_per_kwh": 0.3, "years": 10, "rates": [{"from": 23, "to": 9, "eur_per_kwh": 0.18}]}'
sed "s/\"roof_limit_kg\"/\"electricity\": $night, &/" "$examples/large-family.json" > household.json
"$PROGRAM" --weather weather.csv --household household.json --catalog catalog.json > out
test "$(cksum < out)" = '963830306 173008'
