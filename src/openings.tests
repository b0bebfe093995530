import ./samples { steady_year }

test "the lead-ups to one shower hour are the periods that end at it" {
  settings = lead_ups(steady_year(1, 0.0, [2])).map(setting => "{setting}")
  expect settings[..4] == ["off", "01:00-02:00", "00:00-02:00", "23:00-02:00"]
  expect settings.size == 24
}

fn expect_none_left_out(shower_hours: [Int]) {
  settings = lead_ups(steady_year(1, 0.0, shower_hours))
  for hour in shower_hours { expect settings.has(Timer.period(hour - 1, 1)) }
}

// Hours that are evenly spread have the most.
test "none of four shower hours is left out of the lead-ups" (hours: [u8; 4]) {
  expect_none_left_out(hours.map(hour => Int(hour % 24)))
  expect_none_left_out([0, 6, 12, 18])
}

test "with showers at every hour, the lead-ups keep the hours that draw the most water" {
  settings = lead_ups(steady_year(1, 0.0, List.filled_by(24, hour => hour) + [20, 20, 15]))
  expect settings.size <= max_lead_ups
  expect settings.has(Timer.period(19, 1).joined(Timer.period(14, 1)))
  expect not settings.has(Timer.period(22, 1))
}
