// Systems and years for the tests to share.
import random
import ./catalog { Catalog, Panel, System, Tank }
import ./year { Day, Hour, Shower, Year }

const catalog_json: Str = embed "../examples/catalog.json"

pub fn example_systems() -> List<System> { Catalog.parse(catalog_json).systems() }

// A 2 m² panel on a tank whose layers hold 20 litres each.
pub fn small_system() -> System {
  panel = Panel {
    name: "P",
    price: 300,
    filled_kg: 40,
    area_m2: 2.0,
    efficiency: 0.8,
    loss_w_per_m2_k: 4.0,
  }

  tank = Tank {
    name: "T",
    price: 500,
    empty_kg: 60,
    litres: 160,
    loss_w_per_k: 2.0,
    backup_kw: 3.0,
  }

  System { panel, panel_count: 1, tank }
}

// Days that are all alike, with eight hours of this sun, and a 50-litre shower at each listed hour.
pub fn steady_year(day_count: Int, sun: F32, shower_hours: [Int]) -> Year {
  hours = List.filled_by(24, clock => Hour {
    sun: if 8 <= clock < 16 { sun } else { 0.0 },
    air: 15.0,
    showers: shower_hours.filter(hour => hour == clock).map(_ => Shower(50.0)),
  })

  days = List.filled(day_count, Day { month: 1, mains: 15.0, hours })
  Year { days, shower_c: 40.0, lukewarm_below_c: 38.0 }
}

// A year from plain numbers, so that a test can generate it. It goes to the ends of every range
// that the input allows, from one hour to the next.
pub fn wild_year(seed: u64, day_count: Int) -> Year {
  var rng = random.new(seed)
  days = List.filled_by(day_count, _ => Day {
    month: 1,
    mains: F32(4.0 + 26.0 * rng.float()),
    hours: List.filled_by(24, _ => wild_hour(edit rng)),
  })

  Year { days, shower_c: F32(35 + rng.below(16)), lukewarm_below_c: F32(31 + rng.below(5)) }
}

fn wild_hour(edit rng: random.Rng) -> Hour {
  shower_count = if rng.below(6) == 0 { 1 + rng.below(3) } else { 0 }
  Hour {
    sun: F32(1500.0 * rng.float() * F64(rng.below(2))),
    air: F32(120.0 * rng.float() - 60.0),
    showers: List.filled_by(shower_count, _ => Shower(1.0 + 999.0 * rng.float().powi(8))),
  }
}

// A year that a family might have, with clouds, a seasonal swing and a few habits. Its timers are
// often nearly tied, which a wild year's seldom are.
pub fn mild_year(seed: u64, day_count: Int) -> Year {
  var rng = random.new(seed)
  habits = List.filled_by(1 + rng.below(6), _ => (rng.below(24), Shower(F64(20 + rng.below(50)))))
  days = List.filled_by(day_count, day => {
    summer = 1.0 - (2.0 * F32(day) / F32(day_count) - 1.0).abs()
    noon_sun = F32(rng.float()) * 600.0 + 400.0 * summer
    kept = habits.filter(_ => rng.below(8) > 0)
    hours = List.filled_by(24, clock => {
      from_noon = F32((clock - 12).abs())
      Hour {
        sun: max(noon_sun * (1.0 - from_noon / 6.0), 0.0),
        air: 15.0 + 15.0 * summer - from_noon,
        showers: kept.filter(habit => habit.0 == clock).map(habit => habit.1),
      }
    })

    Day { month: 1, mains: 12.0 + 12.0 * summer, hours }
  })

  Year { days, shower_c: 40.0, lukewarm_below_c: F32(31 + rng.below(10)) }
}
