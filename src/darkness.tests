import ./reference { date_of }
import ./weather { Hour }

// Runs of up to five dark days, which often tie. Each other day has a trace of sun in one hour.
test "the warning has the dates of the first of the longest runs" (
  runs: List<(u16, u8)>,
  clock: u8,
) {
  day_count = each(365, 366)
  is_dark = List.filled_by(day_count, day => {
    day != 100 and runs.any(((start, length)) => (day - start).floor_mod(day_count) < length % 6)
  })

  hours = List.filled_by(24 * day_count, i => {
    sun = if i == 2400 {
      50.0
    } else if is_dark[i / 24] or i % 24 != clock % 24 {
      0.0
    } else {
      0.001
    }

    Hour { sun, air: 15.0 }
  })

  var expected: Text? = none
  for length in 3..day_count {
    first = List
        .filled_by(day_count - length + 1, day => day)
        .find_where(day => not is_dark[day..day + length].has(false))
      else break
    expected =
      "no sun at all from {date_of(first, day_count)} to {date_of(first + length - 1, day_count)}"
  }

  climate = Weather { hours }
  expect longest_spell(climate).map(spell => "{spell.describe(climate)}") == expected
}
