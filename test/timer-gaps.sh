#!/bin/sh
# Runs the built program, $PROGRAM, for the families of examples/families.sh, and prints how far
# their timers are from the best, for the figures in README.md. slow/write-best-kwh.sh found the
# best.
set -eu
here=$(dirname "$0")
"$here/../examples/weather.sh" > weather.csv
"$here/../examples/families.sh" > families.txt

while IFS=$(printf '\t') read -r group household catalog; do
  echo "$household" > household.json
  echo "$catalog" > catalog.json
  "$PROGRAM" --weather weather.csv --household household.json --catalog catalog.json > out \
    || test $? = 1
  awk -v group="$group" '
    /^Backup electricity/ { kwh = $3 }
    /^Electricity bill/ { kwh = $3 / 0.4 }
    END { print group, kwh == "" ? "-" : kwh }' out
done < families.txt > quoted.txt

# Timers are ranked by whole kWh, so a quote that's over 1 kWh below the best means that the best
# is out of date.
tr ' ' '\n' < "$here/best-kwh.txt" | paste -d ' ' quoted.txt - | awk '
  { gap = $2 - $3 }
  NF != 3 || ($2 == "-") != ($3 == "-") || gap < -1.1 { print "family " NR ": " $0; failed = 1 }
  $2 != "-" {
    count[$1]++; over_1[$1] += gap > 1; over_10[$1] += gap > 10
    if (gap > worst[$1]) worst[$1] = gap
  }
  END {
    split("plain rates busy", groups)
    for (i = 1; i <= 3; i++) {
      g = groups[i]
      printf "%s: of %d, %d are over 1 kWh from the best and %d over 10. The worst is %.1f.\n",
        g, count[g], over_1[g], over_10[g], worst[g]
      if (g != "busy" && 100 * over_10[g] > count[g]) failed = 1
    }
    exit failed || count["plain"] < 200
  }'
