import ./catalog
import ./household { Habit }
import ./reference
import ./samples { any_family, any_tariff, any_weather, example_systems, small_system, steady_year }
import ./timer { Timer }

fn family(roof_limit_kg: Int) -> Household {
  showers: List<Habit> = [Habit { hour: 19, litres: 50.0 }]
  Household { showers, max_lukewarm_showers: 0, roof_limit_kg: catalog.Kilograms(roof_limit_kg) }
}

test "a quote has every system, and the months of the one that it recommends" {
  var year = steady_year(3, 100.0, [19, 19, 19])
  year.days[2].month = 7
  quote = Quote(year, family(400), example_systems()[..4])
  expect quote.estimates.size == 4 and quote.shower_count == 9

  Recommendation { index, months, payback: _ } =
    quote.recommendation else panic("none was recommended")
  chosen = quote.estimates[index]
  expect chosen.system.name() == "1 x Flat 1.5 + Tank 200"
  expect months.map(month => month.used_kwh.round())
    == [9.0, 0.0, 0.0, 0.0, 0.0, 0.0, 4.0, 0.0, 0.0, 0.0, 0.0, 0.0]
  expect Tally.total(months).agrees_with(chosen.tally, Heater(chosen.system, chosen.timer))
}

test "nothing is recommended if the only comfortable systems are too heavy" {
  quote = Quote(steady_year(3, 100.0, [19, 19, 19]), family(300), example_systems()[..4])
  expect quote.recommendation is none
}

fn check(year: Year, trial: Trial) -> Fault? { fault_in(trial, PlainYear(year, trial).total) }

test "a wrong figure never reaches a quote" {
  year = steady_year(7, 300.0, [7, 19])
  trial = search.best_timers(year, [small_system()], 0)[0]
  expect check(year, trial) is none

  miscounted = Tally { ..trial.tally, lukewarm_showers: 1 }
  expect check(year, Trial { ..trial, tally: miscounted }) is some(:disagreement)
  expect check(year, Trial { ..trial, timer: trial.timer.switched(21) }) is some(:disagreement)

  leaky = Tally { ..trial.tally, lost_kwh: 0.0 }
  expect check(year, Trial { ..trial, tally: leaky }) is some(:unbalanced)
}

test "wrong figures are noticed even if they balance" {
  year = steady_year(7, 300.0, [7, 19])
  var trial = copy search.best_timers(year, [small_system()], 0)[0]
  slip = 1.5 * trial.tally.tolerance_kwh(Heater(trial.system, trial.timer))
  edit tally = trial.tally
  match each(0..8) {
    0 => tally.overheated_hours += 1
    1 => tally.peak_c += 0.001
    2 => (tally.solar_kwh, tally.backup_kwh) = (tally.solar_kwh + slip, tally.backup_kwh - slip)
    3 => (tally.used_kwh, tally.lost_kwh) = (tally.used_kwh + slip, tally.lost_kwh - slip)
    4 => (tally.vented_kwh, tally.stored_kwh) = (tally.vented_kwh + slip, tally.stored_kwh - slip)
    5 => (tally.backup_kwh, tally.stored_kwh) = (tally.backup_kwh + slip, tally.stored_kwh + slip)
    6 => tally.billed_kwh += slip
    else => tally.peak_c = F32.nan()
  }

  expect check(year, trial) is some(:disagreement)
}

// The reference works in F64s, which over a year can differ from F32s by a hundredth of a kWh.
test "a bill is what the reference pays for that timer, without the warm-up" (
  seed: u64,
  pick: u8,
  setting: Timer,
) {
  (climate, tariff, system) = (any_weather(seed), any_tariff(seed), example_systems()[pick % 24])
  household = Household { ..any_family(seed), electricity: tariff }
  trial = Trial { system, timer: setting, tally: Tally {} }
  bill = estimate_for(trial, PlainYear(Year(climate, household), trial), tariff).bill
    else panic("there is a tariff")

  prices = reference.prices(tariff)
  expected = reference.simulate(climate, household, system, setting).euros(prices)
  dearest = prices.max() else panic("a day has hours")
  expect (F64(bill.yearly.units) / 100.0).is_near(expected, 0.005 + 0.01 * dearest)
}
