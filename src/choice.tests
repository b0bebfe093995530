import ./catalog { Euros, System, Tank }
import ./heater { Tally }
import ./household { Habit }
import ./samples { small_system }
import ./timer

// Apart from its tank, the system costs 300 and weighs 200 kg with its water.
fn trial(tank_price: Int, tank_kg: Kilograms, lukewarm_showers: Size, backup_kwh: F64) -> Trial {
  base = small_system()
  tank = Tank { ..base.tank, price: Euros(tank_price), empty_kg: tank_kg }
  Trial {
    system: System { ..base, tank },
    timer: timer.off,
    tally: Tally { lukewarm_showers, backup_kwh },
  }
}

fn choose(trials: [Trial]) -> Int? {
  showers: List<Habit> = [Habit { hour: 7, litres: 50.0 }]
  recommend(trials, Household { showers, max_lukewarm_showers: 5, roof_limit_kg: 260 })
}

test "a system that's just at both limits will do, and one just past either won't" {
  expect choose([trial(500, 60, 5, 0.0)]) == 0
  expect choose([trial(500, 60.1, 5, 0.0), trial(500, 60, 6, 0.0)]) is none
  expect choose([]) is none
}

test "the cheapest that will do is chosen, wherever it's listed" {
  trials = [
    trial(900, 50, 0, 0.0),
    trial(100, 90, 0, 0.0),
    trial(700, 50, 5, 999.0),
    trial(200, 50, 9, 0.0),
    trial(800, 50, 0, 0.0),
  ]
  expect choose(trials) == 2
}

test "a tie goes to less electricity, and then to the first" {
  expect choose([trial(500, 50, 0, 9.0), trial(500, 50, 0, 8.0), trial(500, 50, 0, 8.0)]) == 1
}
