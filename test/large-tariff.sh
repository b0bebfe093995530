#!/bin/sh
# As large.sh, with a night rate. This takes seconds on the optimized build that --thorough makes,
# and about ten minutes without.
set -eu
. "$(dirname "$0")/households.sh"
examples=$(dirname "$0")/../examples
"$examples/weather.sh" > weather.csv
"$examples/large-catalog.sh" > catalog.json

with_tariff "$night_rate" < "$examples/large-family.json" > household.json
"$PROGRAM" --weather weather.csv --household household.json --catalog catalog.json > out
test "$(cksum < out)" = '963830306 173008'
