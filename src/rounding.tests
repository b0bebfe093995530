import ./catalog { System }
import ./heater { layer_count }
import ./lanes { Lane }
import ./samples { any_tariff, mild_year, priced, small_system, steady_year, wild_year }
import ./timer { Timer }

// Runs two tanks from the same start, and returns the most by which the one with fewer hours was
// warmer, as a share of its allowance.
fn worst_excess(year: Year, system: System, fewer: Timer, extra: Timer) -> F64 {
  more = Timer { bits: fewer.bits | extra.bits }
  var pair = [fewer, more].map(setting => Lane {
    heater: Heater(system, setting),
    layers: [year.days[0].mains; layer_count],
  })

  allowance = Allowance(Rounding(year), pair[0].heater)
  var worst = 0.0
  for day in 0..year.days.size {
    lanes.advance(year, year.days[day..day + 1], edit pair)
    expect pair[1].backup_degrees >= allowance.discounted(pair[0].backup_degrees)
    var excess = 0.0
    for i in 0..layer_count {
      excess += max(F64(pair[0].layers[i] - pair[1].layers[i]), 0.0)
    }

    worst = max(worst, excess / allowance.warmer_c)
  }

  worst
}

// The allowance is for every rounding going the same way, so real ones should be far inside it.
test "fewer hours never leave a tank warmer, or use more electricity, beyond rounding" (
  system: System,
  fewer: Timer,
  extra: Timer,
  seed: u64,
  is_wild: Bool,
) {
  year = if is_wild { wild_year(seed, 20) } else { mild_year(seed, 20) }
  expect worst_excess(year, system, fewer, extra) < 0.1
}

test "the allowance is small for a real tank, and finite for one that loses no heat" {
  rounding = Rounding(steady_year(365, 500.0, [7, 7, 19, 19]))
  var system = small_system()
  expect Allowance(rounding, Heater(system, timer.off)).warmer_c < 0.2

  system.tank.loss_w_per_k = 0.0
  expect Allowance(rounding, Heater(system, timer.off)).warmer_c == 2.0 * rounding.whole_year
}

test "a shower's heat is the tank's fall, but only as far as rounding explains the difference" {
  expect used_degrees(0.01, 0.0, 200) == 0.0
  expect used_degrees(50.0, 50.0001, 10) == 50.0001
  expect used_degrees(50.0, each(0.0, 49.9, 50.1), 10).is_near(50.0, 0.001)
}

// Each of 9,432 hours may be off by 96 units, and each of 7,860 sips by 16. Two tanks can be off in
// opposite ways, so that's doubled, and the electricity adds twice that again for the heat held.
test "the allowance covers every hour and every sip, with the warm-up" {
  var system = small_system()
  system.tank.loss_w_per_k = 0.0
  allowance = Allowance(Rounding(steady_year(365, 0.0, [7, 19])), Heater(system, timer.off))
  expect allowance.warmer_c.is_near(7.8677, 0.0001)
  expect allowance.backup_degrees.is_near(23.6030, 0.0001)
}

// The race's preview of autumn relies on this.
test "with one timer, a tank that starts warmer never has a higher bill, beyond rounding" (
  system: System,
  setting: Timer,
  seed: u64,
  is_wild: Bool,
) {
  year = priced(if is_wild { wild_year(seed, 20) } else { mild_year(seed, 20) }, any_tariff(seed))
  var pair = [setting, timer.always_on].map(at_first => Lane {
    heater: Heater(system, at_first),
    layers: [year.days[0].mains; layer_count],
  })

  lanes.advance(year, year.days[..10], edit pair)
  pair = pair.map(lane => Lane { heater: Heater(system, setting), layers: lane.layers })
  lanes.advance(year, year.days[10..], edit pair)
  allowance = Allowance(Rounding(year), pair[0].heater)
  expect pair[0].billed_degrees >= allowance.discounted(pair[1].billed_degrees)
}
