{
  "showers": [
    {"hour": 6, "litres": 40, "days": ["mon", "tue", "wed", "thu", "fri"]},
    {"hour": 7, "litres": 50, "count": 2, "days": ["mon", "tue", "wed", "thu", "fri"]},
    {"hour": 19, "litres": 45, "count": 2, "days": ["mon", "tue", "wed", "thu", "fri"]},
    {"hour": 21, "litres": 60, "days": ["mon", "tue", "wed", "thu", "fri"]},
    {"hour": 9, "litres": 55, "count": 2, "days": ["sat", "sun"]},
    {"hour": 10, "litres": 45, "days": ["sat", "sun"]},
    {"hour": 20, "litres": 50, "count": 2, "days": ["sat", "sun"]},
    {"hour": 22, "litres": 60, "days": ["sat", "sun"]}
  ],
  "away": [{"from": "08-08", "to": "08-21"}],
  "max_lukewarm_showers": 10,
  "roof_limit_kg": 500
}
