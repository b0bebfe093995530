#!/bin/sh
# Writes test/best-kwh.txt, for test/timer-gaps.sh. For each family of examples/families.sh, that
# has the bill of the best timer that there is, in kWh at the dearest price, or - if it's too cool.
# Run it from the project's top, after a change to the model or to those families. It takes about a
# quarter of an hour.
set -eu
stet build src/main.stet -o tmp/main >&2
stet build slow/every_timer.stet -o tmp/every_timer >&2
examples/weather.sh > tmp/weather.csv
examples/families.sh > tmp/families.txt

while IFS=$(printf '\t') read -r _ household catalog; do
  echo "$household" > tmp/household.json
  echo "$catalog" > tmp/catalog.json
  code=0
  tmp/main --weather tmp/weather.csv --household tmp/household.json --catalog tmp/catalog.json \
    > /dev/null || code=$?
  case $code in
    0) tmp/every_timer tmp/weather.csv tmp/household.json tmp/catalog.json ;;
    1) echo '- - - -' ;;
    *) exit "$code" ;;
  esac
done < tmp/families.txt > tmp/best.txt

awk '{ printf "%s%s", $4, NR % 12 ? " " : "\n" }' tmp/best.txt > test/best-kwh.txt
