// One family's bathing habits, and what they ask of a heater.
import json { Json }
import time
import ./catalog { Kilograms }
import ./month_day { MonthDay }
import ./tariff { Tariff }

// These are in the order of time.Date's weekdays.
pub type Weekday = mon | tue | wed | thu | fri | sat | sun

type Weekdays = List<Weekday> where not it.is_empty(), "can't be empty. Leave it out for every day"

// No household takes more, and the search keeps a year's count of showers in a u16.
const max_daily_showers = 100

// Showers that are taken one after another, at the start of an hour.
pub data Habit is Json {
  hour: Int where 0 <= it <= 23,
  litres: F64 where 1.0 <= it <= 1000.0,  // Each shower's water, hot and cold together.
  count: Int where 1 <= it <= max_daily_showers = 1,
  days: Weekdays? = none,  // Every day, if it's left out.
}

fn Habit.is_kept_on(self, weekday: Weekday) -> Bool { @days is not some(days) or days.has(weekday) }

// No shower that's listed is dropped: each is taken on some day of the week.
claim every habit: Habit {
  any weekday: Weekday { habit.is_kept_on(weekday) }
}

// Days when nobody is home, including both ends. It may run over New Year, so only its length can
// show that its dates are the wrong way round.
pub data Absence is Json { from: MonthDay, to: MonthDay }
  where days_spanned(from, to) <= 183,
    "can't be more than 183 days. Dates are month then day, and a longer absence can be written as two"

fn days_spanned(from: MonthDay, to: MonthDay) -> Int {
  (to.day_of_year() - from.day_of_year()).floor_mod(366) + 1
}

fn Absence.covers(self, day: MonthDay) -> Bool {
  if @from <= @to { @from <= day <= @to } else { day >= @from or day <= @to }
}

// No absence lasts over half a year: none covers both of two dates that are that far apart.
claim every absence: Absence, first: time.Date, second: time.Date {
  if first.year == 2024
      and second.year == 2024
      and second.day_of_year() == first.day_of_year() + 183 {
    not (absence.covers(MonthDay.of(first)) and absence.covers(MonthDay.of(second)))
  }
}

type Habits = List<Habit> where suit_a_household(it), "needs one or more, and at most 100 in a day"

fn suit_a_household(habits: [Habit]) -> Bool {
  not habits.is_empty() and Weekday.all.all(weekday => {
    habits.sum(habit => if habit.is_kept_on(weekday) { habit.count } else { 0 })
      <= max_daily_showers
  })
}

type RoofLimit = Kilograms where it >= 0
pub type HoursPerYear = Int where 0 <= it <= 8784  // A leap year has that many.

pub data Household is Json {
  showers: Habits,
  away: List<Absence> = [],
  shower_c: F64 where 35.0 <= it <= 50.0 = 40.0,
  lukewarm_below_c: F64 where 31.0 <= it <= 50.0 = 35.0,
  max_lukewarm_showers: Size,
  roof_limit_kg: RoofLimit,
  max_overheated_hours: HoursPerYear? = none,
  electricity: Tariff? = none,
} where lukewarm_below_c <= shower_c, "lukewarm_below_c can't be above shower_c"

pub fn Household.parse(text: Str) -> Household { json.decode_strict<Household>(text) }

// Returns the habits that the family keeps on this date, in the order that they were listed.
pub fn Household.habits_on(self, date: time.Date) -> List<Habit> {
  if @away.any(absence => absence.covers(MonthDay.of(date))) { return [] }
  weekday = Weekday.all[date.weekday() - 1]
  @showers.filter(habit => habit.is_kept_on(weekday))
}
