import ./plain
import ./plain_search
import ./samples {
  any_tariff, example_systems, mild_year, priced, small_system, steady_year, wild_year,
}

fn best_for(year: Year, max_lukewarm: Size) -> Trial {
  best_timers(year, [small_system()], max_lukewarm)[0]
}

fn plain_tally(year: Year, system: System, setting: Timer) -> Tally {
  Tally.total(plain.simulate(year, Heater(system, setting)))
}

test "the backup stays off when the sun is enough, or the family doesn't mind" {
  expect best_for(steady_year(3, 900.0, [19]), 0).timer == timer.off
  expect best_for(steady_year(3, 0.0, [19]), 3).timer == timer.off
}

test "with no sun, it heats just before the showers" {
  expect "{best_for(steady_year(3, 0.0, [19]), 0).timer}" == "18:00-19:00"
  expect "{best_for(steady_year(3, 0.0, [0]), 0).timer}" == "23:00-00:00"
}

test "morning and evening showers get an hour each" {
  best = best_for(steady_year(7, 0.0, [7, 19, 19]), 0)
  expect best.tally.lukewarm_showers == 0
  expect "{best.timer}" == "06:00-07:00, 18:00-19:00"
}

// The target is the fewest lukewarm showers that one of the rivals gives, or one more.
test "no simple timer meets the target with less electricity" (
  system: System,
  seed: u64,
  start: u8,
  length: u8,
  slack: Bool,
) {
  year = wild_year(seed, 1)
  rivals = [timer.off, timer.always_on, Timer.period(start, length % 24)].map(
    setting => plain_tally(year, system, setting)
  )
  target = (rivals.map(rival => rival.lukewarm_showers).min() else 0) + Int(slack)

  best = best_timers(year, [system], target)[0]
  expect best.tally.lukewarm_showers <= target
  for rival in rivals.filter(rival => rival.lukewarm_showers <= target) {
    expect best.tally.backup_kwh <= rival.backup_kwh + 1.0
  }
}

test "each system gets its own timer, with that timer's figures" {
  year = steady_year(1, 300.0, [7, 19, 19])
  systems = example_systems()[..5]
  trials = best_timers(year, systems, 0)
  expect trials.map(trial => trial.system) == systems
  for trial in trials {
    expect trial == best_timers(year, [trial.system], 0)[0]
    expected = plain_tally(year, trial.system, trial.timer)
    expect trial.tally.agrees_with(expected, Heater(trial.system, trial.timer))
  }
}

fn expect_plain_answers(year: Year, systems: [System], max_lukewarm: Size) {
  expect best_timers(year, systems, max_lukewarm)
    == plain_search.best_timers(year, systems, max_lukewarm)
}

test "any system gets the plain search's timer" (system: System, seed: u64, target: u8) {
  expect_plain_answers(wild_year(seed, 2), [system], target % 8)
}

test "a real system gets the plain search's timer" (pick: u8, seed: u64, target: u8) {
  expect_plain_answers(mild_year(seed, 6), [example_systems()[pick % 24]], target % 4)
}

// In a shorter year most legs are empty, so the preview and the guides have little to go on.
test "a year with days in every leg gets the plain search's timer" (
  pick: u8,
  seed: u64,
  target: u8,
) {
  set_time_limit(120s)
  expect_plain_answers(mild_year(seed, 30), [example_systems()[pick % 24]], target % 16)
}

test "at any prices, any system gets the plain search's timer" (
  system: System,
  seed: u64,
  target: u8,
) {
  set_time_limit(120s)
  expect_plain_answers(priced(wild_year(seed, 1), any_tariff(seed)), [system], target % 8)
}

test "at any prices, a real system gets the plain search's timer, which is no worse than its usual one" (
  pick: u8,
  seed: u64,
  target: u8,
) {
  set_time_limit(120s)
  (unpriced, system) = (mild_year(seed, 4), example_systems()[pick % 24])
  year = priced(unpriced, any_tariff(seed))
  best = best_timers(year, [system], target % 4)
  expect best == plain_search.best_timers(year, [system], target % 4)

  usual = tried(year, [system], [best_timers(unpriced, [system], target % 4)[0].timer])
  expect plain_search.rank(best[0], target % 4) <= plain_search.rank(usual[0], target % 4)
}

test "at any prices, a year with days in every leg gets the plain search's timer" {
  set_time_limit(120s)
  seed = u64(each(0..8))
  year = priced(mild_year(seed, 30), any_tariff(seed))
  expect_plain_answers(year, [example_systems()[seed * 7 % 24]], Int(seed % 3))
}

test "a timer has at most three periods, however scattered the cheapest hours are" {
  var year = steady_year(2, 0.0, [1, 7, 13, 19, 19])
  for hour in 0..24 by each(2, 6) { year.price_shares[hour] = 0.005 }
  expect best_for(year, 0).timer.period_count() <= 3
  expect_plain_answers(year, [small_system()], 0)
}

test "with no backup every timer ties, and the plain search's is still chosen" {
  var system = small_system()
  system.tank.backup_kw = 0.0
  expect_plain_answers(steady_year(1, 300.0, [7, 19]), [system], 0)
}

test "a timer that's too cool gives way to always on, but only if that would do" {
  year = steady_year(3, 0.0, [19])
  var no_backup = small_system()
  no_backup.tank.backup_kw = 0.0
  evening = Timer.period(18, 1)
  systems = [no_backup, small_system(), small_system()]
  var trials = tried(year, systems, [evening, evening, timer.off])
  fall_back(year, 0, edit trials)
  expect trials == tried(year, systems, [evening, evening, timer.always_on])
}

test "no systems get no trials" {
  expect best_timers(steady_year(1, 0.0, []), [], 0).is_empty()
}
