import ./catalog { Litres, Panel, System, Tank }
import ./household { Habit }
import ./plain
import ./samples {
  any_tariff, example_systems, mild_year, priced, small_system, steady_year, wild_year,
}
import ./timer { Timer }
import ./weather

fn expect_plain_answers(year: Year, heaters: [Heater]) {
  tallies = simulate(year, heaters)
  expect tallies.size == heaters.size
  for k, heater in heaters {
    expected = Tally.total(plain.simulate(year, heater))
    expect tallies[k].lukewarm_showers == expected.lukewarm_showers
    expect tallies[k].peak_c == expected.peak_c
    expect tallies[k].agrees_with(expected, heater)
    expect tallies[k].is_balanced(heater)
  }
}

test "any heaters get the plain answers" (trials: List<(System, Timer)>, seed: u64) {
  heaters = trials.map(((system, setting)) => Heater(system, setting))
  expect_plain_answers(wild_year(seed, 2), heaters)
}

// The ranks of timers rest on this being far closer than the tolerance, and exact at one price.
test "a lane's bill is the plain one, and at one price is its electricity" (
  system: System,
  setting: Timer,
  seed: u64,
) {
  (year, heater) = (wild_year(seed, 2), Heater(system, setting))
  flat = simulate(year, [heater])[0]
  expect flat.billed_kwh == flat.backup_kwh

  with_rates = priced(year, any_tariff(seed))
  expected = Tally.total(plain.simulate(with_rates, heater)).billed_kwh
  expect simulate(with_rates, [heater])[0].billed_kwh.is_near(expected, 2e-6 * expected)
}

test "each heater keeps its place, whether or not the last batch is full" {
  systems = example_systems()
  heaters = List.filled_by(each(0, 1, 31, 32, 33, 47, 48, 49, 65), k => {
    Heater(systems[k % systems.size], Timer.period(k, k % 3))
  })

  expect_plain_answers(steady_year(9, each(0.0, 300.0, 1000.0), [7, 7, 19, 19, 19]), heaters)
}

// Unlike a wild year's, these tanks are seldom colder than the mains, so showers take the short
// path.
test "real heaters get the plain answers" (settings: [Timer; 4], litres: Litres, seed: u64) {
  var system = small_system()
  system.tank.litres = each(40, 41, litres)
  expect_plain_answers(mild_year(seed, 5), settings.map(setting => Heater(system, setting)))
}

test "a lane's figures don't depend on how many vectors its batch has" {
  year = mild_year(1, 3)
  running = List.filled_by(each(16, 17, 32, 33, 48, 49), k => Lane {
    heater: Heater(example_systems()[k % 24], Timer.period(k, k % 3)),
    cold_below_c: F32(20 + k),
    layers: [F32(k); layer_count],
  })

  var together = copy running, alone = copy running
  advance(year, year.days, edit together)
  for k in 0..alone.size { advance(year, year.days, edit alone[k..k + 1]) }
  expect together == alone
}

fn with_limit(year: Year, bits: u32) -> Year {
  Year { ..year, lukewarm_below_c: F32.from_ordered_bits(bits) }
}

fn plain_count(year: Year, heater: Heater) -> Int {
  Tally.total(plain.simulate(year, heater)).lukewarm_showers
}

// This finds two neighboring floats that, as the limit, give different counts. An error in the last
// bit of that shower's temperature would then show.
test "the counts agree on a knife's edge" {
  heater = Heater(example_systems()[each(0, 9, 23)], Timer.period(17, each(0, 1)))
  year = steady_year(4, 500.0, [7, 19, 19, 19])
  var low = F32(10).ordered_bits(), high = F32(99).ordered_bits()
  while high - low > 1 {
    middle = low + (high - low) / 2
    if plain_count(with_limit(year, middle), heater) < 8 { low = middle } else { high = middle }
  }

  expect plain_count(with_limit(year, low), heater) < plain_count(with_limit(year, high), heater)
  expect_plain_answers(with_limit(year, low), [heater])
  expect_plain_answers(with_limit(year, high), [heater])
}

// Each of these showers moves the layers by only a few bits, so this is the hardest case to
// balance.
test "a year of the most and smallest showers, from the largest tank, balances" {
  var system = small_system(), year = steady_year(366, 0.0, [])
  system.panel = Panel { ..system.panel, area_m2: 0.1, efficiency: 0.0, loss_w_per_m2_k: 0.1 }
  system.tank = Tank { ..system.tank, litres: 5000, loss_w_per_k: each(0.0, 50.0) }
  for edit day in year.days {
    day.mains = 30.0
    day.hours = List.filled(24, Hour { sun: 1500.0, air: 60.0 })
    day.hours[7].showers = List.filled(100, Shower(1.0))
  }

  expect_plain_answers(year, [Heater(system, Timer.period(0, each(0, 24)))])
}

// These showers leave the tank a few bits above the mains, where a sip no longer changes it.
test "heat balances when the showers empty the tank many times over" {
  var system = small_system(), year = steady_year(1, 0.0, [])
  system.tank.litres = each(120, 5000)
  for edit day in year.days { day.hours[7].showers = List.filled(100, Shower(1000.0)) }
  heater = Heater(system, Timer.period(6, 1))
  expect_plain_answers(year, [heater])

  // A year of such days has to balance, even if all that it's allowed is a quarter of a degree.
  for tally in simulate(year, [heater]) + plain.simulate(year, heater) {
    expect tally.imbalance_kwh().abs() < 0.25 * 8.0 * heater.kwh_per_degree / 366.0
  }
}

// When every day is the same, so is every day's rounding, which then adds up and doesn't cancel.
// Six days, 61 times over, stand for the year.
test "a year of days that are all alike balances" (
  systems: [System; 4],
  setting: Timer,
  outside: weather.Hour,
  habit: Habit,
) {
  air = F32(outside.air)
  var hours = List.filled(24, Hour { sun: F32(outside.sun), air })
  hours[habit.hour].showers = List.filled(habit.count, Shower(habit.litres))
  days = List.filled(6, Day { month: 1, mains: air.clamp(4.0, 30.0), hours })
  heaters = systems.map(system => Heater(system, setting))
  for k, tally in simulate(Year { days, shower_c: 40.0, lukewarm_below_c: 35.0 }, heaters) {
    expect Tally.total(List.filled(61, tally)).is_balanced(heaters[k])
  }
}

test "a year in two parts gives the figures of the whole" (
  trials: List<(System, Timer)>,
  seed: u64,
  cut: u8,
) {
  year = priced(wild_year(seed, 3), any_tariff(seed))
  heaters = trials.map(((system, setting)) => Heater(system, setting))
  var running = heaters.map(heater => Lane { heater, layers: [year.days[0].mains; layer_count] })
  advance(year, year.warm_up_days(), edit running)
  running = running.map(lane => Lane { heater: lane.heater, layers: lane.layers })
  advance(year, year.days[..cut % 4], edit running)
  advance(year, year.days[cut % 4..], edit running)
  for k, tally in simulate(year, heaters) {
    expect running[k].lukewarm_showers == tally.lukewarm_showers
    expect running[k].backup_degrees * heaters[k].kwh_per_degree == tally.backup_kwh
    expect running[k].billed_degrees * heaters[k].kwh_per_degree == tally.billed_kwh
  }
}
