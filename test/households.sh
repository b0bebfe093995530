# Helpers for the scripts that vary a household. They source this file, and it isn't run by itself.

night_rate='{"eur_per_kwh": 0.3, "years": 10, "rates": [{"from": 23, "to": 9, "eur_per_kwh": 0.18}]}'

# Copies a household from standard input, and adds a field with this name and value.
with_field() { sed "s/\"roof_limit_kg\"/\"$1\": $2, &/"; }

with_tariff() { with_field electricity "$1"; }
