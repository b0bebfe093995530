import ./samples { refusal }

const example: Str = embed "../examples/household.json"

fn shower_hours(household: Household, date: Str) -> List<Int> {
  household.habits_on(time.Date.read(date) else panic("not a date")).map(habit => habit.hour)
}

test "a habit is kept on its own days, or on all if it names none" {
  household = Household.parse(example)
  expect shower_hours(household, "2018-01-01") == [7, 19]
  expect shower_hours(household, "2018-01-06") == [9, 19]
  expect shower_hours(household, "2018-01-07") == [9, 19, 20]
}

test "nobody showers from the first day of an absence to its last" {
  household = Household.parse(example)
  expect shower_hours(household, each("2018-08-08", "2018-08-21")).is_empty()
  expect not shower_hours(household, each("2018-08-07", "2018-08-22", "2018-09-10")).is_empty()
}

test "an absence can run over New Year" {
  household = Household.parse(example.replace("08-08", "12-24").replace("08-21", "01-02"))
  expect shower_hours(household, each("2018-12-24", "2018-12-31", "2018-01-02")).is_empty()
  expect not shower_hours(household, each("2018-12-23", "2018-01-03")).is_empty()
}

test "a mistake in the household is named" {
  expect refusal(Household.parse, example.replace("19", "24"))
    == `"showers[2].hour": must be 0 to 23`
  expect refusal(Household.parse, example.replace("08-21", "02-30"))
    .contains("must be a month and a day")
  expect refusal(Household.parse, example.replace("sat", "caturday")).contains("showers[1].days[0]")
  expect refusal(Household.parse, example.replace("38", "41")).contains("can't be above shower_c")
  expect refusal(Household.parse, example.replace("400", "-1")).contains("roof_limit_kg")
  expect refusal(Household.parse, example.replace("\": 10", "\": -1"))
    .contains("max_lukewarm_showers")
}

test "a day can have 100 showers, but no more" {
  expect refusal(Household.parse, example.replace(`"count": 3`, `"count": 97`)) == "accepted"
  expect refusal(Household.parse, example.replace(`"count": 3`, `"count": 98`))
    .contains("at most 100 in a day")
}

test "a target that's too large to count is refused" {
  expect refusal(Household.parse, example.replace("\": 10", "\": {Int.max_value()}"))
    .contains("max_lukewarm_showers")
}

// This tries every pair of dates.
test "an absence is accepted just when it covers at most 183 days of a leap year" {
  dates = time.Date { year: 2024, month: 1, day: 1 }.through(time.Date {
    year: 2024,
    month: 12,
    day: 31,
  }).map(date => MonthDay.of(date))

  for start, from in dates {
    for length in 1..=366 {
      to = dates[(start + length - 1) % 366]
      text = example.replace(`"08-08", "to": "08-21"`, "\"{from}\", \"to\": \"{to}\"")
      if length <= 183 {
        absence = Household.parse(text).away[0]
        expect dates.count(date => absence.covers(date)) == length
      } else {
        expect refusal(Household.parse, text).starts_with(`"away[0]": can't be more than 183 days`)
      }
    }
  }
}

test "a shower may be on any set of days but the empty one" {
  days = Weekday.all.filter(_ => each(false, true))
  names = days.map(day => json.quote(day.name)).join(", ")
  text = example.replace(`"count": 3`, `"count": 3, "days": ` + "[{names}]")
  if days.is_empty() {
    expect refusal(Household.parse, text).starts_with(`"showers[2].days": can't be empty`)
  } else {
    household = Household.parse(text)
    for index, weekday in Weekday.all {
      expect shower_hours(household, "2018-01-0{index + 1}").has(19) == days.has(weekday)
    }
  }
}

test "days that are null are every day, as if they were left out" {
  text = example.replace(`"count": 3`, `"count": 3, "days": null`)
  expect Household.parse(text) == Household.parse(example)
}

fn with_limit(hours: Str) -> Text {
  example.replace(`"roof_limit_kg"`, "\"max_overheated_hours\": {hours}, \"roof_limit_kg\"")
}

test "an overheating limit is a whole number from 0 to 8784" {
  hours = each(0, 2000, 8784)
  expect Household.parse(with_limit("{hours}")).max_overheated_hours == hours

  mistake = each("-1", "8785", "2000.5", "-0.5", "1e30", "18446744073709551616", `"2000"`)
  expect refusal(Household.parse, with_limit(mistake)).starts_with(`"max_overheated_hours": `)
}

test "an overheating limit that's null is no limit, as if it were left out" {
  expect Household.parse(with_limit("null")) == Household.parse(example)
  expect Household.parse(example).max_overheated_hours is none
}
