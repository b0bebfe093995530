{
  "showers": [
    {"hour": 7, "litres": 45, "count": 2, "days": ["mon", "tue", "wed", "thu", "fri"]},
    {"hour": 9, "litres": 60, "count": 2, "days": ["sat", "sun"]},
    {"hour": 19, "litres": 50, "count": 3},
    {"hour": 20, "litres": 120, "days": ["sun"]}
  ],
  "away": [{"from": "08-08", "to": "08-21"}],
  "shower_c": 40,
  "lukewarm_below_c": 38,
  "max_lukewarm_showers": 10,
  "roof_limit_kg": 400
}
