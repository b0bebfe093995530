import ./catalog { Kilograms }
import ./household { HoursPerYear }
import ./samples { modest_family, estimate }
import ./tariff { Tariff }

fn choose(estimates: [Estimate]) -> Int? { recommend(estimates, modest_family()) }

test "a system that's just at both limits will do, and one just past either won't" {
  expect choose([estimate(500, tank_kg: 60, lukewarm: 5)]) == 0
  expect choose([
    estimate(500, tank_kg: 60.1, lukewarm: 5),
    estimate(500, tank_kg: 60, lukewarm: 6),
  ]) is none
  expect choose([]) is none
}

test "the cheapest that will do is chosen, wherever it's listed" {
  estimates = [
    estimate(900),
    estimate(100, tank_kg: 90),
    estimate(700, lukewarm: 5, kwh: 999.0),
    estimate(200, lukewarm: 9),
    estimate(800),
  ]
  expect choose(estimates) == 2
}

test "a tie goes to less electricity, and then to the first" {
  expect choose([estimate(500, kwh: 9.0), estimate(500, kwh: 8.0), estimate(500, kwh: 8.0)]) == 1
}

const ten_years = modest_family(Tariff { eur_per_kwh: 0.3, years: 10 })

test "with a tariff, the lowest total that will do is chosen" {
  (years, chosen) = each((10, 2), (1, 1))
  estimates = [
    estimate(100, tank_kg: 90, bill: 0, years: years),
    estimate(500, bill: 100, years: years),
    estimate(900, bill: 59.99, years: years),
    estimate(100, lukewarm: 9, bill: 0, years: years),
    estimate(1400, bill: 20, years: years),
  ]
  expect recommend(estimates, modest_family(Tariff { eur_per_kwh: 0.3, years })) == chosen
}

test "equal totals go to the lower price, then to less electricity, and then to the first" {
  estimates = [
    estimate(900, kwh: 1.0, bill: 60),
    estimate(500, kwh: 9.0, bill: 100),
    estimate(500, kwh: 8.0, bill: 100),
    estimate(500, kwh: 8.0, bill: 100),
  ]
  expect recommend(estimates, ten_years) == 2
}

test "payback is rounded up to a tenth of a year" {
  (bill, years) = each((Euros(50), Years(2)), (50.01, 2.1), (49.99, 2.0), (0, 1.0), (89.99, 10.0))
  estimates = [estimate(500, bill: 100), estimate(600, bill: bill)]
  expect payback(estimates, 1, ten_years) == Payback { cheapest: 0, years }
}

fn tank_and_ten_bills(listed: Estimate) -> Euros {
  listed.system.tank.price + (listed.bill?.yearly else panic("it has a bill")) * 10
}

// There are so few prices, bills and amounts of electricity here that they often tie.
test "the recommended and the cheapest to buy are the first of their kind in the table" (
  picks: List<(u8, u8, u8, Bool)>,
) {
  estimates = picks.map(
    ((price, bill, kwh, is_cool)) => estimate(
      100 * Int(price % 3),
      lukewarm: if is_cool { 6 } else { 5 },
      kwh: F64(kwh % 2),
      bill: Euros(5 * Int(bill % 5)),
    )
  )

  listed = List
    .filled_by(estimates.size, i => i)
    .filter(i => estimates[i].tally.lukewarm_showers == 5)
    .sorted_by(i => estimates[i].tally.backup_kwh)
    .sorted_by(i => estimates[i].system.tank.price)
    .sorted_by(i => tank_and_ten_bills(estimates[i]))
  expect recommend(estimates, ten_years) == listed.first()

  chosen = listed.first() else return
  cheapest = listed.sorted_by(i => estimates[i].system.tank.price)[0]
  expect payback(estimates, chosen, ten_years)?.cheapest
    == if cheapest == chosen { none } else { cheapest }
}

fn limited(hours: HoursPerYear?) -> Household { modest_family(ten_years.electricity, hours) }

test "a system that's just at the overheating limit will do, and one just past it won't" {
  estimates = [
    estimate(500, overheated: 101, bill: 0),
    estimate(600, overheated: 100, bill: 0),
    estimate(700, overheated: 0, bill: 0),
  ]
  (limit, chosen) = each((8784, 0), (101, 0), (100, 1), (99, 2), (0, 2))
  expect recommend(estimates, limited(limit)) == chosen
  expect recommend(estimates, limited(none)) == 0
}

test "a system that's too cool or too heavy isn't recommended, however little it overheats" {
  (too_heavy, too_cool) = (estimate(100, tank_kg: 90, bill: 0), estimate(100, lukewarm: 9, bill: 0))
  expect recommend([too_heavy, too_cool, estimate(900, overheated: 8784, bill: 0)], limited(0)) == 2
  expect recommend([too_heavy, too_cool], limited(0)) is none
}

// As above, the few figures often tie.
test "with a limit, it's the first suitable system in the table, or the first that overheats least" (
  picks: List<(u8, u8, u8, u8)>,
  limit_pick: u8,
) {
  estimates = picks.map(((price, bill, hours, flaw)) => {
    (tank_kg, lukewarm_showers) = [(60, 5), (60, 5), (61, 5), (60, 6)][flaw % 4]
    estimate(
      100 * Int(price % 3),
      Kilograms(tank_kg),
      lukewarm_showers,
      kwh: F64(flaw / 4 % 2),
      overheated: Int(hours % 5),
      bill: Euros(5 * Int(bill % 5)),
    )
  })

  limit = Int(limit_pick % 4)
  listed = List
    .filled_by(estimates.size, i => i)
    .filter(i => picks[i].3 % 4 < 2)
    .sorted_by(i => estimates[i].tally.backup_kwh)
    .sorted_by(i => estimates[i].system.tank.price)
    .sorted_by(i => tank_and_ten_bills(estimates[i]))
  suitable = listed.filter(i => estimates[i].tally.overheated_hours <= limit)
  expected =
    suitable.first() else listed.sorted_by(i => estimates[i].tally.overheated_hours).first()
  expect recommend(estimates, limited(limit)) == expected

  chosen = expected else return
  cheapest = suitable.sorted_by(i => estimates[i].system.tank.price).first() else chosen
  expect payback(estimates, chosen, limited(limit))?.cheapest
    == if cheapest == chosen { none } else { cheapest }
}
