// The expected figures here were worked out by hand, from 4186 J to warm a litre by a degree.
import ./catalog { System }
import ./lanes { Lane }
import ./reference
import ./samples { any_family, any_weather, example_systems, small_system, steady_year, wild_year }
import ./timer { Timer }

fn tank_at(layers: [F32; layer_count]) -> Simulation {
  Simulation { heater: Heater(small_system(), timer.off), layers }
}

fn Simulation.is_at(self, expected: [F32; layer_count]) -> Bool {
  every i in 0..layer_count { @layers[i].is_near(expected[i], 0.01) }
}

test "a hot tank gives a shower just the heat that it needs, and keeps its top hot" {
  var tank = tank_at([65.0; 8])
  tank.run_showers(steady_year(1, 0.0, []), 15.0, [Shower(50.0)])
  expect tank.tally.used_kwh.is_near(1.4535, 0.0001)  // 50 litres by 25 degrees
  expect tank.tally.lukewarm_showers == 0
  expect tank.layers[0] < 30.0 and tank.layers[top] > 64.9
}

test "a shower is lukewarm if it runs cool before its end, but not at just the limit" {
  (top_c, rest_c, expected) = each((45.0, 15.0, 1), (37.99, 37.99, 1), (38.0, 38.0, 0))
  var tank = tank_at([F32(rest_c); 8])
  tank.layers[top] = F32(top_c)
  tank.run_showers(steady_year(1, 0.0, []), 15.0, [Shower(30.0)])
  expect tank.tally.lukewarm_showers == expected
}

test "mains water settles above water that's colder" {
  var tank = tank_at([5.0, 5.0, 20.0, 30.0, 40.0, 50.0, 60.0, 70.0])
  half_a_layer = Shower { sip_count: 1, sip_litres: 20.0 }  // The tap mixes in as much again.
  tank.run_showers(steady_year(1, 0.0, []), 10.0, [half_a_layer])
  expect tank.is_at([5.0, 5.0, 15.0, 25.0, 35.0, 45.0, 55.0, 65.0])
}

test "mains water stays on top of a tank that's all colder" {
  var tank = tank_at([5.0; 8])
  tank.run_showers(steady_year(1, 0.0, []), 9.0, [Shower(5.0)])
  expect tank.is_at([5.0, 5.0, 5.0, 5.0, 5.0, 5.0, 5.0, 6.0])
}

test "the panels follow the collector equation" {
  // 2 m² × (0.8 × 800 - 4 × 20) is 1120 W at first, and falls by 48 W as the tank gains 6 degrees.
  var tank = tank_at([40.0; 8])
  tank.collect_sun(Hour { sun: 800.0, air: 20.0 })
  expect tank.tally.solar_kwh.is_near(1.096, 0.001) and tank.is_at([45.89; 8])
}

test "weak sun warms the cold layers, and doesn't cool the hot ones" {
  var tank = tank_at([20.0, 20.0, 20.0, 20.0, 60.0, 60.0, 60.0, 60.0])
  tank.collect_sun(Hour { sun: 100.0, air: 20.0 })
  expect tank.is_at([20.84, 20.84, 20.84, 20.84, 60.0, 60.0, 60.0, 60.0])
}

test "the backup levels the water above it, until its hour or the thermostat stops it" {
  // 3 kWh warms a layer by 129 degrees.
  var cold = tank_at([10.0, 10.0, 10.0, 10.0, 10.0, 10.0, 10.0, 58.0])
  cold.run_backup(0.6)
  expect cold.is_at([10.0, 10.0, 10.0, 10.0, 53.0, 53.0, 53.0, 58.0])
  expect cold.tally.backup_kwh.is_near(3.0, 0.0001) and cold.tally.billed_kwh.is_near(1.8, 0.0001)

  var warm = tank_at([10.0, 10.0, 10.0, 10.0, 40.0, 50.0, 60.0, 70.0])
  warm.run_backup(1.0)
  expect warm.is_at([10.0, 10.0, 10.0, 10.0, 60.0, 60.0, 60.0, 70.0])
  expect warm.tally.backup_kwh.is_near(0.6977, 0.0001)
}

test "a tank 50 degrees above the air loses nearly 100 Wh an hour at 2 W/K" {
  var tank = tank_at([70.0; 8])
  tank.cool(20.0)
  expect tank.tally.lost_kwh.is_near(0.0995, 0.0001)
}

test "with no sun, every shower is lukewarm unless the timer comes on before it" {
  year = steady_year(10, 0.0, [19])
  (setting, expected) = each((timer.off, 10), (Timer.period(18, 1), 0))
  expect Tally.total(simulate(year, Heater(small_system(), setting))).lukewarm_showers == expected
}

test "when every day is alike, January has no more lukewarm showers than December" {
  var system = small_system()
  system.tank.litres = 500
  days = simulate(steady_year(365, 260.0, [19]), Heater(system, timer.off))
  expect Tally.total(days.last_items(31)).lukewarm_showers == 0
  expect Tally.total(days.first_items(31)).lukewarm_showers == 0
}

test "an unused system overheats, and the relief valve stops it boiling" {
  heater = Heater(System { ..small_system(), panel_count: 2 }, timer.off)
  total = Tally.total(simulate(steady_year(10, 900.0, []), heater))
  expect total.peak_c == 95.0 and total.overheated_hours > 100 and total.vented_kwh > 10.0
}

test "heat balances on every day, for any system" (system: System, setting: Timer, seed: u64) {
  heater = Heater(system, setting)
  for day in simulate(wild_year(seed, 3), heater) {
    expect day.is_balanced(heater)
    expect day.peak_c <= relief_valve_c
  }
}

test "heat that goes missing is noticed" {
  heater = Heater(small_system(), timer.off)
  total = Tally.total(simulate(steady_year(30, 600.0, [19]), heater))
  expect total.is_balanced(heater)
  expect not Tally { ..total, used_kwh: total.used_kwh * each(0.99, 1.01) }.is_balanced(heater)
}

// Rounding can leave layers out of order, so the two have to agree on any order.
test "a lane ends a day with the same layers, whatever they were" (
  system: System,
  setting: Timer,
  start: [u8; layer_count],
  seed: u64,
) {
  year = wild_year(seed, 1)
  var tank = Simulation { heater: Heater(system, setting), layers: [0.0; layer_count] }
  for i in 0..layer_count { tank.layers[i] = F32(start[i] % 96) }
  var running = [Lane { heater: tank.heater, layers: tank.layers }]
  lanes.advance(year, year.days, edit running)
  expect running[0].lukewarm_showers == tank.run_day(year, year.days[0]).lukewarm_showers
  expect running[0].layers == tank.layers
}

// The reference rounds differently, so a temperature this close to a limit may fall on either side.
const margin_c = 0.01

fn expect_reference_figures(seed: u64, system: System, setting: Timer) {
  (climate, family) = (any_weather(seed), any_family(seed))
  heater = Heater(system, setting)
  ours = Tally.total(simulate(Year(climate, family), heater))
  theirs = reference.simulate(climate, family, system, setting)

  limit = family.lukewarm_below_c
  expect ours.lukewarm_showers >= theirs.coolest_c.count(c => c < limit - margin_c)
  expect ours.lukewarm_showers <= theirs.coolest_c.count(c => c < limit + margin_c)
  expect ours.overheated_hours >= theirs.top_c.count(c => c > 85.0 + margin_c)
  expect ours.overheated_hours <= theirs.top_c.count(c => c > 85.0 - margin_c)
  expect theirs.top_c.max() is some(peak) and F64(ours.peak_c).is_near(peak, margin_c)
  for (kwh, joules) in [
    (ours.solar_kwh, theirs.solar),
    (ours.backup_kwh, theirs.backup),
    (ours.used_kwh, theirs.used),
    (ours.lost_kwh, theirs.lost),
    (ours.vented_kwh, theirs.vented),
  ] {
    expect kwh.is_near(joules / 3_600_000.0, ours.tolerance_kwh(heater))
  }

  if family.electricity is some(tariff) {
    prices = reference.prices(tariff)
    dearest = prices.max() else panic("a day has hours")
    expect ours.billed_kwh.is_near(theirs.euros(prices) / dearest, ours.tolerance_kwh(heater))
  } else {
    expect ours.billed_kwh == ours.backup_kwh
  }
}

test "a real system's year has the reference's figures" (seed: u64, pick: u8, setting: Timer) {
  expect_reference_figures(seed, example_systems()[pick % 24], setting)
}

test "any system's year has the reference's figures" (seed: u64, system: System, setting: Timer) {
  expect_reference_figures(seed, system, setting)
}

// The same weather follows every year, so a start that's wrong in any way shows as heat gained or
// lost by the end. Each layer may be half a degree off.
test "a real system ends the year with the heat that it began with" (
  seed: u64,
  pick: u8,
  setting: Timer,
) {
  heater = Heater(example_systems()[pick % 24], each(timer.off, setting))
  total = Tally.total(simulate(Year(any_weather(seed), any_family(seed)), heater))
  expect total.stored_kwh.abs() < 0.5 * 8.0 * heater.kwh_per_degree
}
