import ./catalog { Euros, System, Tank }
import ./heater { Tally }
import ./household { Habit, HoursPerYear }
import ./samples { small_system }
import ./tariff { Tariff }
import ./timer

// Apart from its tank, the system costs 300 and weighs 200 kg with its water.
fn trial(tank_price: Int, tank_kg: Kilograms, lukewarm_showers: Size, backup_kwh: F64) -> Trial {
  base = small_system()
  tank = Tank { ..base.tank, price: Euros(tank_price), empty_kg: tank_kg }
  Trial {
    system: System { ..base, tank },
    timer: timer.off,
    tally: Tally { lukewarm_showers, backup_kwh },
  }
}

fn family(electricity: Tariff? = none) -> Household {
  showers: List<Habit> = [Habit { hour: 7, litres: 50.0 }]
  Household { showers, max_lukewarm_showers: 5, roof_limit_kg: 260, electricity }
}

fn choose(trials: [Trial]) -> Int? { recommend(trials, family()) }

test "a system that's just at both limits will do, and one just past either won't" {
  expect choose([trial(500, 60, 5, 0.0)]) == 0
  expect choose([trial(500, 60.1, 5, 0.0), trial(500, 60, 6, 0.0)]) is none
  expect choose([]) is none
}

test "the cheapest that will do is chosen, wherever it's listed" {
  trials = [
    trial(900, 50, 0, 0.0),
    trial(100, 90, 0, 0.0),
    trial(700, 50, 5, 999.0),
    trial(200, 50, 9, 0.0),
    trial(800, 50, 0, 0.0),
  ]
  expect choose(trials) == 2
}

test "a tie goes to less electricity, and then to the first" {
  expect choose([trial(500, 50, 0, 9.0), trial(500, 50, 0, 8.0), trial(500, 50, 0, 8.0)]) == 1
}

fn billed(tank_price: Int, bill: Euros, backup_kwh: F64 = 0.0) -> Trial {
  Trial { ..trial(tank_price, 50, 0, backup_kwh), bill }
}

const ten_years = family(Tariff { eur_per_kwh: 0.3, years: 10 })

test "with a tariff, the lowest total that will do is chosen" {
  too_heavy = trial(100, 90, 0, 0.0)
  too_cool = trial(100, 50, 9, 0.0)
  trials = [too_heavy, billed(500, 100), billed(900, 59.99), too_cool, billed(1400, 20)]
  expect recommend(trials, ten_years) == 2
  expect recommend(trials, family(Tariff { eur_per_kwh: 0.3, years: 1 })) == 1
}

test "equal totals go to the lower price, then to less electricity, and then to the first" {
  trials = [
    billed(900, 60, 1.0),
    billed(500, 100, 9.0),
    billed(500, 100, 8.0),
    billed(500, 100, 8.0),
  ]
  expect recommend(trials, ten_years) == 2
}

test "payback is rounded up to a tenth of a year" {
  (bill, years) = each((Euros(50), Years(2)), (50.01, 2.1), (49.99, 2.0), (0, 1.0), (89.99, 10.0))
  trials = [billed(500, 100), billed(600, bill)]
  expect payback(trials, 1, ten_years) == Payback { cheapest: 0, years }
}

// There are so few prices, bills and amounts of electricity here that they often tie.
test "the recommended and the cheapest to buy are the first of their kind in the table" (
  picks: List<(u8, u8, u8, Bool)>,
) {
  trials = picks.map(((price, bill, kwh, is_cool)) => Trial {
    ..trial(100 * Int(price % 3), 50, if is_cool { 6 } else { 5 }, F64(kwh % 2)),
    bill: Euros(5 * Int(bill % 5)),
  })

  listed = List
    .filled_by(trials.size, i => i)
    .filter(i => trials[i].tally.lukewarm_showers == 5)
    .sorted_by(i => trials[i].tally.backup_kwh)
    .sorted_by(i => trials[i].system.tank.price)
    .sorted_by(i => trials[i].system.tank.price + trials[i].bill * 10)
  expect recommend(trials, ten_years) == listed.first()

  chosen = listed.first() else return
  cheapest = listed.sorted_by(i => trials[i].system.tank.price)[0]
  expect payback(trials, chosen, ten_years)?.cheapest
    == if cheapest == chosen { none } else { cheapest }
}

fn overheating(hours: Size, take base: Trial) -> Trial {
  Trial { ..base, tally: Tally { ..base.tally, overheated_hours: hours } }
}

fn limited(hours: HoursPerYear?) -> Household {
  Household { ..ten_years, max_overheated_hours: hours }
}

test "a system that's just at the overheating limit will do, and one just past it won't" {
  trials = [
    overheating(101, billed(500, 0)),
    overheating(100, billed(600, 0)),
    overheating(0, billed(700, 0)),
  ]
  (limit, chosen) = each((8784, 0), (101, 0), (100, 1), (99, 2), (0, 2))
  expect recommend(trials, limited(limit)) == chosen
  expect recommend(trials, limited(none)) == 0
}

test "a system that's too cool or too heavy isn't recommended, however little it overheats" {
  (too_heavy, too_cool) = (trial(100, 90, 0, 0.0), trial(100, 50, 9, 0.0))
  expect recommend([too_heavy, too_cool, overheating(8784, billed(900, 0))], limited(0)) == 2
  expect recommend([too_heavy, too_cool], limited(0)) is none
}

// As above, the few figures often tie.
test "with a limit, it's the first suitable system in the table, or the first that overheats least" (
  picks: List<(u8, u8, u8, u8)>,
  limit_pick: u8,
) {
  trials = picks.map(((price, bill, hours, flaw)) => {
    (tank_kg, lukewarm_showers) = [(60, 5), (60, 5), (61, 5), (60, 6)][flaw % 4]
    base = trial(100 * Int(price % 3), Kilograms(tank_kg), lukewarm_showers, F64(flaw / 4 % 2))
    overheating(Int(hours % 5), Trial { ..base, bill: Euros(5 * Int(bill % 5)) })
  })

  limit = Int(limit_pick % 4)
  listed = List
    .filled_by(trials.size, i => i)
    .filter(i => picks[i].3 % 4 < 2)
    .sorted_by(i => trials[i].tally.backup_kwh)
    .sorted_by(i => trials[i].system.tank.price)
    .sorted_by(i => trials[i].system.tank.price + trials[i].bill * 10)
  suitable = listed.filter(i => trials[i].tally.overheated_hours <= limit)
  expected = suitable.first() else listed.sorted_by(i => trials[i].tally.overheated_hours).first()
  expect recommend(trials, limited(limit)) == expected

  chosen = expected else return
  cheapest = suitable.sorted_by(i => trials[i].system.tank.price).first() else chosen
  expect payback(trials, chosen, limited(limit))?.cheapest
    == if cheapest == chosen { none } else { cheapest }
}
