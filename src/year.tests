import ./reference
import ./samples { any_family, any_weather }

const example: Str = embed "../examples/household.json"

// Each hour's sun is its position in the year, as far as that's in range.
fn numbered_weather(day_count: Int) -> Weather {
  hours = List.filled_by(day_count * 24, i => weather.Hour { sun: F64(i % 1000), air: 15.0 })
  Weather { hours }
}

test "the weather and the showers fall on their own hours" {
  year = Year(numbered_weather(365), Household.parse(example))
  tuesday = year.days[1]
  expect tuesday.hours[7] == Hour { sun: 31.0, air: 15.0, showers: [Shower(45.0), Shower(45.0)] }
  expect tuesday.hours[8].showers.is_empty() and tuesday.mains == 15.0

  // Five showers on each day at home, and a bath on 50 of the 52 Sundays.
  expect year.shower_count() == 5 * (365 - 14) + 50
}

test "shower hours are listed by their water over the year" {
  year = Year(numbered_weather(365), Household.parse(example))
  expect year.shower_hours() == [19, 7, 9, 20]
}

test "the 60th day is in February only in a leap year" {
  household = Household.parse(example)
  expect Year(numbered_weather(365), household).days[59].month == 3
  expect Year(numbered_weather(366), household).days[59].month == 2
  expect Year(numbered_weather(366), household).days.size == 366
}

test "a shower's sips add up to it, and none is too large" {
  litres = each(1.0, 5.0, 5.01, 47.3, 1000.0)
  shower = Shower(litres)
  expect F64(shower.sip_litres) <= max_sip_litres
  expect (F64(shower.sip_litres) * F64(shower.sip_count)).is_near(litres, 0.001)
}

test "each day has the reference's month, mains and showers, in their order" (seed: u64) {
  (climate, family) = (any_weather(seed), any_family(seed))
  days = Year(climate, family).days
  for index, day in days {
    expect day.month == reference.date_of(index, days.size).month
    expect F64(day.mains).is_near(reference.mains_c(climate, index), 0.00001)
    expect day.hours.map(hour => hour.showers)
      == reference.showers_on(family, index, days.size)
        .map(sizes => sizes.map(litres => Shower(litres)))
  }
}

// The search relies on this to find the timer that a system gets without a tariff.
test "a tariff changes nothing in the year but its prices" {
  (climate, family) = (any_weather(1), Household.parse(example))
  with_tariff =
    Year(climate, Household { ..family, electricity: samples.any_tariff(each(1, 2, 3)) })
  expect Year { ..with_tariff, price_shares: one_price } == Year(climate, family)
}
