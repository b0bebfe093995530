#!/bin/sh
# Runs the built program, $PROGRAM, on the example files with a night rate and an overheating limit.
set -eu
. "$(dirname "$0")/households.sh"
examples=$(dirname "$0")/../examples
"$examples/weather.sh" > weather.csv

quote() {
  with_tariff "$night_rate" < "$examples/household.json" \
    | with_field max_overheated_hours "$1" > household.json
  "$PROGRAM" --weather weather.csv --household household.json --catalog "$examples/catalog.json"
}

# Prints the table's rows, without the verdicts that a limit may change.
rows() { grep '^[0-9]* x ' "$1" | sed -E 's/RECOMMENDED|suitable|too hot/usable/' | tr -s ' '; }

quote null > unlimited
grep -q '^Overheating  *4,602 hours a year ' unlimited
test "$(rows unlimited | wc -l)" -eq 24

# Checks the system that's recommended and the limit's line, and that the table is as it was.
expect_with_limit() {
  quote "$1" > out
  grep -qxF "Recommended         $2" out && grep -qxF "Overheating limit   $3" out \
    && test "$(rows out)" = "$(rows unlimited)" || { echo "a limit of $1 gave:"; cat out; exit 1; }
}

expect_with_limit 4602 '2 x Selective 2.0 + Tank 200' '4,602 hours a year (met)'
expect_with_limit 2000 '2 x Flat 1.5 + Tank 200' '2,000 hours a year (met)'

# The only system that never overheats is too heavy for the roof.
expect_with_limit 0 '1 x Flat 1.5 + Tank 200' '0 hours a year (NOT MET)'
grep -q '^1 x Flat 1.5 + Tank 300 .*  0  too heavy ' out
