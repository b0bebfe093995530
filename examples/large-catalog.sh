#!/bin/sh
# Prints a large fitter's made-up catalog: 20 panels, each tried one to four at a time, on 15 tanks.
# With large-family.json, those 1,200 systems are the load that the program is timed on.
set -e
LC_ALL=C awk '
  function random() { seed = seed * 16807 % 2147483647; return seed / 2147483647 }
  BEGIN {
    seed = 2027
    split("Flat Selective Tubes", kind); split("0.72 0.78 0.64", efficiency)
    split("6.5 4.4 1.8", loss); split("125 155 235", price); split("20 19 28", kg)
    print "{\"panels\": ["
    for (i = 0; i < 20; i++) {
      k = i % 3 + 1; area = 1.5 + 1.2 * i / 19
      printf "  {\"name\": \"%s %.2f\", \"area_m2\": %.2f, \"max_count\": 4, ", kind[k], area, area
      printf "\"price\": %d, \"filled_kg\": %.1f, ", area * price[k] + 30 * random(), area * kg[k]
      printf "\"efficiency\": %.3f, ", efficiency[k] + 0.08 * random() - 0.04
      printf "\"loss_w_per_m2_k\": %.2f}%s\n", loss[k] * (0.85 + 0.3 * random()), i < 19 ? "," : ""
    }

    split("100 120 140 150 160 180 200 220 250 280 300 350 400 450 500", litres)
    print "], \"tanks\": ["
    for (i = 1; i <= 15; i++) {
      l = litres[i]
      printf "  {\"name\": \"Tank %d\", \"litres\": %d, \"empty_kg\": %d, ", l, l, 15 + l / 3
      printf "\"price\": %d, ", 100 + 2.6 * l + 20 * random()
      printf "\"loss_w_per_k\": %.2f, ", l ^ (2 / 3) * (0.055 + 0.012 * random())
      printf "\"backup_kw\": %d}%s\n", l < 150 ? 2 : l < 300 ? 3 : 4, i < 15 ? "," : ""
    }
    print "]}"
  }'
