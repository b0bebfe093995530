#!/bin/sh
# Prints made-up families, each with a catalog of one system, for measuring the timer search. A line
# has a group, a household and a catalog, between tabs. The groups are:
#   plain  three or four shower hours, and no rates
#   rates  the same, with rates that are all below the main price of 0.40
#   busy   five to eight shower hours, and no rates
set -e
LC_ALL=C awk '
  function below(n) { seed = seed * 16807 % 2147483647; return int(n * seed / 2147483647) }
  function one_of(words,  list) { return list[1 + below(split(words, list))] }

  function showers(hour_count,  text, is_taken, hour, days) {
    while (hour_count > 0) {
      hour = below(2) ? 5 + below(19) : one_of("6 7 8 9 12 13 18 19 20 21 22 23")
      if (is_taken[hour]++) continue
      days = below(20) ? "" : ", \"days\": [\"sat\", \"sun\"]"
      text = text sprintf("{\"hour\": %d, \"litres\": %d, ", hour, one_of("30 40 45 50 60"))
      text = text sprintf("\"count\": %d%s}", 1 + below(group == "busy" ? 2 : 3), days)
      if (--hour_count) text = text ", "
    }
    return text
  }

  function rate(from, to, price) {
    return sprintf("{\"from\": %d, \"to\": %d, \"eur_per_kwh\": %s}", from, to % 24, price)
  }

  # A night rate, an evening peak, cheap middays, or a few cheap hours at any time.
  function rates(  kind, from, to) {
    kind = below(5)
    if (kind == 0) return rate(23, 9, 0.24)
    if (kind == 1) return rate(23, 7, 0.15) ", " rate(7, 17, 0.28)
    if (kind == 2) return rate(10, 16, 0.2)
    from = below(24); to = from + 1 + below(kind == 3 ? 2 : 8)
    return rate(from, to, one_of("0.02 0.15 0.3"))
  }

  function household(  text) {
    text = "{\"showers\": [" showers(group == "busy" ? 5 + below(4) : 3 + below(2)) "], "
    text = text "\"lukewarm_below_c\": " one_of("35 35 35 38") ", \"roof_limit_kg\": 1000, "
    if (group == "rates") {
      text = text "\"electricity\": {\"eur_per_kwh\": 0.4, \"years\": 10, \"rates\": [" rates() "]}, "
    }
    return text "\"max_lukewarm_showers\": " one_of("0 0 2 5 10 20") "}"
  }

  # These are the panels and tanks of catalog.json, some with another element and thermostat.
  function catalog(  panel, tank, text) {
    split(one_of("1.5,0.72,6.5 3,0.72,6.5 4.5,0.72,6.5 2,0.78,4.4 4,0.78,4.4 2.2,0.64,1.7"), panel, ",")
    split(one_of("120,1.5,2,60 160,1.8,3,60 200,2.1,3,60 300,2.8,4,60"), tank, ",")
    if (below(5) < 2) { tank[3] = one_of("1.5 2 3"); tank[4] = one_of("55 65 70") }
    text = "{\"panels\": [{\"name\": \"P\", \"price\": 0, \"filled_kg\": 0, \"area_m2\": " panel[1]
    text = text ", \"efficiency\": " panel[2] ", \"loss_w_per_m2_k\": " panel[3] "}], "
    text = text "\"tanks\": [{\"name\": \"T\", \"price\": 0, \"empty_kg\": 0, \"litres\": " tank[1]
    return text ", \"loss_w_per_k\": " tank[2] ", \"backup_kw\": " tank[3] ", \"thermostat_c\": " tank[4] "}]}"
  }

  BEGIN {
    seed = 2027
    for (i = 0; i < 900; i++) {
      group = i < 500 ? "plain" : i < 780 ? "rates" : "busy"
      family = household()
      print group "\t" family "\t" catalog()
    }
  }'
