// Finds the days on which the sun sensor may have been dead. The file can't say whether it was.
import ./month_day { MonthDay }
import ./weather { Weather, hours_per_day }

// A shorter run of dark days gets no warning.
const min_day_count = 3

// Dark days in a row, which don't go on over New Year. 1 January is day 0.
pub data Spell { first: Int, day_count: Int }

// Returns the longest spell, or the earliest of several, if it's long enough to warn of.
pub fn longest_spell(weather: Weather) -> Spell? {
  claim (result is not none) == has_three_dark_days_in_a_row(weather)
  claim if result is some(spell) { is_longest(spell, weather, weather.day_count()) }

  var longest = Spell { first: 0, day_count: 0 }, first = 0
  for day in 0..weather.day_count() {
    // The run that's under way began on day `first`.
    invariant 0 <= first <= day
      and are_dark(weather, first, day)
      and not is_dark_on(weather, first - 1)
    invariant is_longest(longest, weather, day)  // Of the days so far.

    hours = weather.hours[day * hours_per_day..(day + 1) * hours_per_day]
    if hours.any(hour => hour.sun != 0.0) { first = day + 1 }
    day_count = day + 1 - first
    if day_count > longest.day_count { longest = Spell { first, day_count } }
  }

  if longest.day_count >= min_day_count { longest } else { none }
}

// A day is dark if its sun is exactly 0 in all 24 hours.
spec fn is_dark_on(weather: Weather, day: Int) -> Bool {
  0 <= day
    and 24 * day < weather.hours.size
    and every hour in 24 * day..24 * day + 24 { weather.hours[hour].sun == 0.0 }
}

pub spec fn has_three_dark_days_in_a_row(weather: Weather) -> Bool {
  any day in 0..366 {
    is_dark_on(weather, day) and is_dark_on(weather, day + 1) and is_dark_on(weather, day + 2)
  }
}

spec fn are_dark(weather: Weather, from: Int, until: Int) -> Bool {
  every day in from..until { is_dark_on(weather, day) }
}

// Its days are dark, and any other such run before day `end` is shorter, or as long and later.
spec fn is_longest(spell: Spell, weather: Weather, end: Int) -> Bool {
  0 <= spell.first
    and 0 <= spell.day_count
    and spell.first + spell.day_count <= end
    and are_dark(weather, spell.first, spell.first + spell.day_count)
    and every from in 0..end {
      every until in from + 1..end + 1 {
        if are_dark(weather, from, until) {
          until - from < spell.day_count
            or (until - from == spell.day_count and from >= spell.first)
        }
      }
    }
}

pub fn Spell.describe(self, weather: Weather) -> LogLine {
  dates = weather.dates()
  (first, last) = (MonthDay.of(dates[@first]), MonthDay.of(dates[@first + @day_count - 1]))
  "no sun at all from {first} to {last}"
}
