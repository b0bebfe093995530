import ./catalog { Euros, Kilograms, System, Tank }
import ./heater { Tally }
import ./household { Habit, Household, HoursPerYear }
import ./samples { small_system }
import ./timer { Timer }

// Apart from its tank, the system costs 300 and weighs 200 kg with its water.
fn trial(name: Str, tank_price: Int, tank_kg: Int, lukewarm_showers: Size) -> Trial {
  base = small_system()
  tank = Tank { ..base.tank, name, price: Euros(tank_price), empty_kg: Kilograms(tank_kg) }
  tally = Tally { lukewarm_showers, overheated_hours: 7, backup_kwh: 120.6, stored_kwh: -0.001 }
  Trial { system: System { ..base, tank }, timer: Timer.period(17, 2), tally }
}

fn report_on(trials: List<Trial>, chosen: Int? = none, limit: HoursPerYear? = none) -> Text {
  showers: List<Habit> = [Habit { hour: 7, litres: 50.0 }]
  render(Quote {
    household: Household {
      showers,
      max_lukewarm_showers: 5,
      roof_limit_kg: 260,
      max_overheated_hours: limit,
    },
    shower_count: 365,
    trials,
    recommendation: chosen.map(index => Recommendation { index, months: [] }),
  })
}

test "the systems are listed by price, each with its verdict" {
  trials: List<Trial> = [
    trial("E", 500, 60, 0),
    trial("D", 400, 60, 5),
    trial("C", 300, 61, 5),
    trial("B", 200, 60, 6),
    trial("A", 100, 61, 6),
  ]
  expect report_on(trials, 1).lines().last_items(6).join("\n") == """
    System        EUR     kg  Lukewarm  Backup kWh  Overheated h  Verdict      Backup timer
    1 x P + A  400.00  261.0         6         121             7  cool, heavy  17:00-19:00
    1 x P + B  500.00  260.0         6         121             7  too cool     17:00-19:00
    1 x P + C  600.00  261.0         5         121             7  too heavy    17:00-19:00
    1 x P + D  700.00  260.0         5         121             7  RECOMMENDED  17:00-19:00
    1 x P + E  800.00  260.0         0         121             7  suitable     17:00-19:00
    """
}

test "if no system will do, it says why" {
  expect report_on([trial("A", 1, 61, 0)]).lines()[1]
    == "All of them are too heavy when they're full (the roof takes 260.0 kg)."
  expect report_on([trial("A", 1, 61, 0), trial("B", 1, 60, 9), trial("C", 1, 60, 8)]).lines()[1]
    == "The best that the roof can take has 8 lukewarm showers a year (the target is at most 5)."
}

test "it prints no negative zero, and no control character from a name" {
  text = report_on([trial("A\u{1b}[2J", 1, 60, 0)], 0)
  expect not text.contains("-0.0") and not text.contains("\u{1b}")
}

test "the line after Overheating says whether its limit is met" {
  (limit, line) = each(
    (2000, "Overheating limit   2,000 hours a year (met)"),
    (7, "Overheating limit   7 hours a year (met)"),
    (6, "Overheating limit   6 hours a year (NOT MET)"),
    (1, "Overheating limit   1 hour a year (NOT MET)"),
    (0, "Overheating limit   0 hours a year (NOT MET)"),
  )
  lines = report_on([trial("A", 1, 60, 0)], 0, limit).lines()
  expect lines[6].starts_with("Overheating         7 hours a year ") and lines[7] == line
}

test "only a system that would otherwise be suitable is called too hot" {
  trials: List<Trial> = [
    trial("E", 500, 60, 0),
    trial("D", 400, 60, 5),
    trial("C", 300, 61, 5),
    trial("B", 200, 60, 6),
    trial("A", 100, 61, 6),
  ]
  expect report_on(trials, 1, limit: 6).lines().last_items(6).join("\n") == """
    System        EUR     kg  Lukewarm  Backup kWh  Overheated h  Verdict      Backup timer
    1 x P + A  400.00  261.0         6         121             7  cool, heavy  17:00-19:00
    1 x P + B  500.00  260.0         6         121             7  too cool     17:00-19:00
    1 x P + C  600.00  261.0         5         121             7  too heavy    17:00-19:00
    1 x P + D  700.00  260.0         5         121             7  RECOMMENDED  17:00-19:00
    1 x P + E  800.00  260.0         0         121             7  too hot      17:00-19:00
    """
  expect report_on(trials, 1, limit: 7).lines().last_items(6)
    == report_on(trials, 1).lines().last_items(6)
}

test "a limit adds nothing to a quote that has no usable system" {
  trials: List<Trial> = [trial("A", 1, 61, 0), trial("B", 1, 60, 9)]
  expect report_on(trials, limit: each(0, 7)) == report_on(trials)
}
