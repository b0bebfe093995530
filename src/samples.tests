// Systems, years and helpers for the tests to share.
import random
import time
import ./catalog { Catalog, Euros, Kilograms, Panel, System, Tank }
import ./estimate { Bill, Estimate }
import ./heater { Tally }
import ./household { Absence, Habit, Household, HoursPerYear, Weekday }
import ./reference { date_of }
import ./tariff { PricePerKwh, Rate, Tariff }
import ./timer { Timer }
import ./weather { Weather }
import ./year { Day, Hour, Shower, Year }

const catalog_json: Str = embed "../examples/catalog.json"

// Returns the message with which `parse` refuses this text, or "accepted".
pub fn refusal<T: Owned, E: Shown>(parse: fn(Str) -> T fails E, text: Str) -> Text {
  _ = parse(text) catch e { return "{e}" }
  "accepted"
}

pub fn example_systems() -> List<System> { Catalog.parse(catalog_json).systems() }

// A 2 m² panel on a tank whose layers hold 20 litres each.
pub fn small_system() -> System {
  panel = Panel {
    name: "P",
    price: 300,
    filled_kg: 40,
    area_m2: 2.0,
    efficiency: 0.8,
    loss_w_per_m2_k: 4.0,
  }

  tank = Tank {
    name: "T",
    price: 500,
    empty_kg: 60,
    litres: 160,
    loss_w_per_k: 2.0,
    backup_kw: 3.0,
  }

  System { panel, panel_count: 1, tank }
}

// Made-up figures for a system that, apart from its tank, costs 300 and weighs 200 kg with its
// water. Its stored heat rounds to a negative zero.
pub fn estimate(
  tank_price: Int,
  tank_kg: Kilograms = 50,
  lukewarm: Size = 0,
  kwh: F64 = 0.0,
  overheated: Size = 0,
  bill: Euros? = none,
  years: Int = 10,
  name: Str = "T",
) -> Estimate {
  base = small_system()
  tank = Tank { ..base.tank, name, price: Euros(tank_price), empty_kg: tank_kg }
  tally = Tally {
    lukewarm_showers: lukewarm,
    overheated_hours: overheated,
    backup_kwh: kwh,
    stored_kwh: -0.001,
  }

  Estimate {
    system: System { ..base, tank },
    timer: Timer.period(17, 2),
    tally,
    bill: bill.map(yearly => Bill { yearly, years }),
  }
}

// Accepts such a system with a tank of up to 60 kg, and up to 5 lukewarm showers.
pub fn modest_family(tariff: Tariff? = none, max_overheated: HoursPerYear? = none) -> Household {
  Household {
    showers: [Habit { hour: 7, litres: 50.0 }],
    max_lukewarm_showers: 5,
    roof_limit_kg: 260,
    max_overheated_hours: max_overheated,
    electricity: tariff,
  }
}

// Days that are all alike, with eight hours of this sun, and a 50-litre shower at each listed hour.
pub fn steady_year(day_count: Int, sun: F32, shower_hours: [Int]) -> Year {
  hours = List.filled_by(24, clock => Hour {
    sun: if 8 <= clock < 16 { sun } else { 0.0 },
    air: 15.0,
    showers: shower_hours.filter(hour => hour == clock).map(_ => Shower(50.0)),
  })

  days = List.filled(day_count, Day { month: 1, mains: 15.0, hours })
  Year { days, shower_c: 40.0, lukewarm_below_c: 38.0 }
}

// A year from plain numbers, so that a test can generate it. It goes to the ends of every range
// that the input allows, from one hour to the next.
pub fn wild_year(seed: u64, day_count: Int) -> Year {
  var rng = random.new(seed)
  days = List.filled_by(day_count, _ => Day {
    month: 1,
    mains: F32(4.0 + 26.0 * rng.float()),
    hours: List.filled_by(24, _ => wild_hour(edit rng)),
  })

  Year { days, shower_c: F32(35 + rng.below(16)), lukewarm_below_c: F32(31 + rng.below(5)) }
}

fn wild_hour(edit rng: random.Rng) -> Hour {
  shower_count = if rng.below(6) == 0 { 1 + rng.below(3) } else { 0 }
  Hour {
    sun: F32(1500.0 * rng.float() * F64(rng.below(2))),
    air: F32(120.0 * rng.float() - 60.0),
    showers: List.filled_by(shower_count, _ => Shower(1.0 + 999.0 * rng.float().powi(8))),
  }
}

// A year that a family might have, with clouds, a seasonal swing and a few habits. Its timers are
// often nearly tied, which a wild year's seldom are.
pub fn mild_year(seed: u64, day_count: Int) -> Year {
  var rng = random.new(seed)
  habits = List.filled_by(1 + rng.below(6), _ => (rng.below(24), Shower(F64(20 + rng.below(50)))))
  days = List.filled_by(day_count, day => {
    summer = 1.0 - (2.0 * F32(day) / F32(day_count) - 1.0).abs()
    noon_sun = F32(rng.float()) * 600.0 + 400.0 * summer
    kept = habits.filter(_ => rng.below(8) > 0)
    hours = List.filled_by(24, clock => {
      from_noon = F32((clock - 12).abs())
      Hour {
        sun: max(noon_sun * (1.0 - from_noon / 6.0), 0.0),
        air: 15.0 + 15.0 * summer - from_noon,
        showers: kept.filter(habit => habit.0 == clock).map(habit => habit.1),
      }
    })

    Day { month: 1, mains: 12.0 + 12.0 * summer, hours }
  })

  Year { days, shower_c: 40.0, lukewarm_below_c: F32(31 + rng.below(10)) }
}

// A whole year's weather, leap or not, somewhere between the poles and the desert.
pub fn any_weather(seed: u64) -> Weather {
  var rng = random.new(seed)
  hour_count = 24 * (365 + rng.below(2))
  winter_c = 40.0 * rng.float() - 20.0
  hours = List.filled_by(hour_count, i => {
    summer = 1.0 - (2.0 * F64(i) / F64(hour_count) - 1.0).abs()
    from_noon = F64((i % 24 - 12).abs())
    weather.Hour {
      sun: max(1.0 - from_noon / 6.0, 0.0) * (700.0 * rng.float() + 500.0 * summer),
      air: winter_c + 30.0 * summer + 8.0 * rng.float() - from_noon,
    }
  })

  Weather { hours }
}

// A family whose habits often share an hour, and who may be away over New Year or a leap day.
pub fn any_family(seed: u64) -> Household {
  var rng = random.new(seed)
  showers = List.filled_by(1 + rng.below(5), _ => Habit {
    hour: [0, 7, 23, rng.below(24)][rng.below(4)],
    litres: 1.0 + 80.0 * rng.float(),
    count: 1 + rng.below(3),
    days: if rng.below(2) == 0 { none } else { any_weekdays(edit rng) },
  })

  Household {
    showers,
    away: List.filled_by(rng.below(3), _ => any_time_away(edit rng)).flat_map(absences => absences),
    shower_c: 38.0 + 12.0 * rng.float(),
    lukewarm_below_c: 31.0 + 7.0 * rng.float(),
    max_lukewarm_showers: rng.below(20),
    roof_limit_kg: 400,
    electricity: if rng.below(4) == 0 { none } else { any_tariff(rng.next()) },
  }
}

// Rates that may adjoin, cross midnight or fill the day. Prices are real ones, or far apart.
pub fn any_tariff(seed: u64) -> Tariff {
  var rng = random.new(seed), rates = List<Rate>(), covered = 0
  start = rng.below(24)
  while covered < 24 {
    end = min(covered + 1 + rng.below(16), 24)
    if rng.below(3) > 0 {
      eur_per_kwh = any_price(edit rng)
      rates.push(Rate { from: (start + covered) % 24, to: (start + end) % 24, eur_per_kwh })
    }

    covered = end
  }

  rng.shuffle(edit rates)
  Tariff { eur_per_kwh: any_price(edit rng), years: 1 + rng.below(30), rates }
}

fn any_price(edit rng: random.Rng) -> PricePerKwh {
  PricePerKwh.units(
    if rng.below(6) == 0 { [100, 20_000][rng.below(2)] } else { 1000 + rng.below(3500) }
  )
}

pub fn priced(take year: Year, tariff: Tariff) -> Year {
  Year { ..year, price_shares: tariff.shares() }
}

fn any_weekdays(edit rng: random.Rng) -> List<Weekday> {
  loop {
    days = Weekday.all.filter(_ => rng.below(2) == 0)
    if not days.is_empty() { return days }
  }
}

// From any date to any other, written as two absences if it's too long for one.
fn any_time_away(edit rng: random.Rng) -> List<Absence> {
  (first, last) = (any_day(edit rng), any_day(edit rng))
  if (last - first).floor_mod(366) < 183 { return [absence(first, last)] }
  [absence(first, first + 182), absence(first + 183, last)]
}

fn absence(first: Int, last: Int) -> Absence {
  Absence { from: date_of(first % 366, 366), to: date_of(last % 366, 366) }
}

// Returns a day of a leap year, counting from 0.
fn any_day(edit rng: random.Rng) -> Int {
  month = [2, 12, 1 + rng.below(12)][rng.below(3)]
  day = [1, 29, 1 + rng.below(29)][rng.below(3)]
  time.Date { year: 2024, month, day }.day_of_year() - 1
}
