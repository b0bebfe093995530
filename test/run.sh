#!/bin/sh
# Runs the built program, $PROGRAM, on the example files. It starts in an empty folder.
set -eu
examples=$(dirname "$0")/../examples
"$examples/weather.sh" > weather.csv

quote() { "$PROGRAM" --weather weather.csv --household "$1" --catalog "$examples/catalog.json"; }

quote "$examples/household.json" > out
diff "$examples/quote.txt" out

# Changes the roof's limit, and checks the exit code and the first line.
expect_with_roof() {
  sed "s/\"roof_limit_kg\": 400/\"roof_limit_kg\": $1/" "$examples/household.json" > household.json
  code=0
  quote household.json > out || code=$?
  test "$code: $(head -n 1 out)" = "$2" || { echo "a roof of $1 gave $code:"; cat out; exit 1; }
}

expect_with_roof 312 '0: Recommended         1 x Flat 1.5 + Tank 200'
expect_with_roof 311.9 '1: No system can be recommended.'
