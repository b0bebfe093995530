#!/bin/sh
# Runs the built program, $PROGRAM, on the example files with a tariff added.
set -eu
. "$(dirname "$0")/households.sh"
examples=$(dirname "$0")/../examples
"$examples/weather.sh" > weather.csv

quote() {
  with_tariff "$1" < "$examples/household.json" > household.json
  "$PROGRAM" --weather weather.csv --household household.json --catalog "$examples/catalog.json"
}

timers() { awk -F '  +' '/^[0-9]+ x / { print $1 ": " $NF }' "$1" | sort; }

# One price all day changes the recommendation, but no timer.
quote '{"eur_per_kwh": 0.30, "years": 10}' > flat
grep -q '^Recommended  *2 x Selective 2.0 + Tank 200$' flat
test "$(timers flat)" = "$(timers "$examples/quote.txt")"

# Of all the timers that there are, this system's best costs 154.98. Without the climb from the
# cheapest hours, the search ends 12% above that.
rates='{"from": 17, "to": 23, "eur_per_kwh": 0.42}, {"from": 23, "to": 7, "eur_per_kwh": 0.16}'
quote "{\"eur_per_kwh\": 0.28, \"years\": 10, \"rates\": [$rates]}" > out
grep -q '^1 x Tubes 2.2 + Tank 300 .* 155\.02 ' out
