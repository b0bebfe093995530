import ./samples { refusal }

fn parse(text: Str) -> Tariff { json.decode_strict<Tariff>(text) }

const night =
  `{"eur_per_kwh": 0.30, "years": 10, "rates": [{"from": 23, "to": 9, "eur_per_kwh": 0.18}]}`

test "a rate runs from its first hour until its last, and other hours have the main price" {
  expect parse(night).price_at(each(23, 0, 8)) == 0.18
  expect parse(night).price_at(each(9, 22)) == 0.30
}

test "a price is 0.01 to 2, with four decimals at most" {
  (was, path) = each(("0.30", `"eur_per_kwh"`), ("0.18", `"rates[0].eur_per_kwh"`))
  expect refusal(parse, night.replace(was, each("0.01", "2", "0.1825"))) == "accepted"
  for wrong in ["0.0099", "2.0001", "0", "-0.3", "0.18251", "1e30"] {
    expect refusal(parse, night.replace(was, wrong)).starts_with(path)
  }
}

test "the years are whole, from 1 to 30" {
  expect refusal(parse, night.replace("10", each("1", "30"))) == "accepted"
  expect refusal(parse, night.replace("10", each("0", "31", "2.5"))).starts_with(`"years"`)
}

test "a rate's hours are 0 to 23" {
  expect refusal(parse, night.replace("23", "24")) == `"rates[0].from": must be 0 to 23`
  expect refusal(parse, night.replace("9", each("24", "-1"))) == `"rates[0].to": must be 0 to 23`
}

test "only the rates may be left out, and nothing may be misspelled" {
  expect parse(`{"eur_per_kwh": 0.30, "years": 10}`).rates.is_empty()
  expect refusal(parse, `{"eur_per_kwh": 0.30}`).contains("years")
  expect refusal(parse, `{"years": 10}`).contains("eur_per_kwh")
  expect refusal(parse, night.replace(`, "eur_per_kwh": 0.18`, "")).contains("rates[0].eur_per_kwh")
  expect refusal(parse, night.replace("rates", "rate")).contains("rate")
}

fn with_rate(from: Int, to: Int) -> Text {
  night.replace("}]", "}, \{\"from\": {from}, \"to\": {to}, \"eur_per_kwh\": 0.25}]")
}

// This tries every rate beside every other.
test "two rates are accepted just when each has hours, and they share none" {
  for start in 0..24 {
    for length in 1..24 {
      for gap in 0..24 {
        for second_length in 0..24 {
          text = with_rate((start + gap) % 24, (start + gap + second_length) % 24).replace(
            `[{"from": 23, "to": 9`,
            "[\{\"from\": {start}, \"to\": {(start + length) % 24}",
          )
          expect refusal(parse, text)
            == if second_length == 0 {
              `"rates[1]": can't end where it starts`
            } else if gap < length or gap + second_length > 24 {
              `"rates": can't have two that share an hour`
            } else {
              "accepted"
            }
        }
      }
    }
  }
}

test "an hour's share is of the dearest price that any hour has" {
  expect parse(night).shares()[8] == 0.6 and parse(night).shares()[9] == 1.0
  expect parse(night.replace("0.18", "0.60")).shares()[9] == 0.5

  unused_main_price = parse(with_rate(9, 23))
  expect unused_main_price.dearest() == 0.25 and unused_main_price.shares()[8] == 0.72
}

test "one price all day is a share of exactly 1" (price: PricePerKwh, main_price: PricePerKwh) {
  rates: List<Rate> = [
    Rate { from: 6, to: 18, eur_per_kwh: price },
    Rate { from: 18, to: 6, eur_per_kwh: price },
  ]
  expect Tariff { eur_per_kwh: price, years: 1 }.shares() == one_price
  expect Tariff { eur_per_kwh: main_price, years: 1, rates }.shares() == one_price
}

test "a bill is rounded to the nearest cent" {
  expect parse(night).bill(0.0) == 0
  expect parse(night).bill(100.016) == 30.00 and parse(night).bill(100.017) == 30.01
  expect parse(night.replace("0.18", "2")).bill(30.0 * 8784.0) == 527_040
}
