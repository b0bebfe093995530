import ./household { HoursPerYear }
import ./samples { modest_family, estimate }

fn report_on(estimates: List<Estimate>, chosen: Int? = none, limit: HoursPerYear? = none) -> Text {
  render(Quote {
    household: modest_family(max_overheated: limit),
    shower_count: 365,
    estimates,
    recommendation: chosen.map(index => Recommendation {
      index,
      months: List.filled(12, Tally { peak_c: 60.0 }),
    }),
  })
}

// From the dearest down, so that the table has to sort them.
const five_systems: List<Estimate> = [
  estimate(500, tank_kg: 60, lukewarm: 0, kwh: 120.6, overheated: 7, name: "E"),
  estimate(400, tank_kg: 60, lukewarm: 5, kwh: 120.6, overheated: 7, name: "D"),
  estimate(300, tank_kg: 61, lukewarm: 5, kwh: 120.6, overheated: 7, name: "C"),
  estimate(200, tank_kg: 60, lukewarm: 6, kwh: 120.6, overheated: 7, name: "B"),
  estimate(100, tank_kg: 61, lukewarm: 6, kwh: 120.6, overheated: 7, name: "A"),
]

test "the systems are listed by price, each with its verdict" {
  expect report_on(five_systems, 1).lines().last_items(6).join("\n") == """
    System        EUR     kg  Lukewarm  Backup kWh  Overheated h  Verdict      Backup timer
    1 x P + A  400.00  261.0         6         121             7  cool, heavy  17:00-19:00
    1 x P + B  500.00  260.0         6         121             7  too cool     17:00-19:00
    1 x P + C  600.00  261.0         5         121             7  too heavy    17:00-19:00
    1 x P + D  700.00  260.0         5         121             7  RECOMMENDED  17:00-19:00
    1 x P + E  800.00  260.0         0         121             7  suitable     17:00-19:00
    """
}

test "if no system will do, it says why" {
  too_heavy = estimate(1, tank_kg: 61)
  expect report_on([too_heavy]).lines()[1]
    == "All of them are too heavy when they're full (the roof takes 260.0 kg)."
  expect report_on([too_heavy, estimate(1, 60, lukewarm: 9), estimate(1, 60, lukewarm: 8)])
      .lines()[1]
    == "The best that the roof can take has 8 lukewarm showers a year (the target is at most 5)."
}

test "it prints no negative zero, and no control character from a name" {
  text = report_on([estimate(1, name: "A\u{1b}[2J")], 0)
  expect not text.contains("-0.0") and not text.contains("\u{1b}")
}

test "the line after Overheating says whether its limit is met" {
  (limit, line) = each(
    (2000, "Overheating limit   2,000 hours a year (met)"),
    (7, "Overheating limit   7 hours a year (met)"),
    (6, "Overheating limit   6 hours a year (NOT MET)"),
    (1, "Overheating limit   1 hour a year (NOT MET)"),
    (0, "Overheating limit   0 hours a year (NOT MET)"),
  )
  lines = report_on([estimate(1, overheated: 7)], 0, limit).lines()
  expect lines[6].starts_with("Overheating         7 hours a year ") and lines[7] == line
}

test "only a system that would otherwise be suitable is called too hot" {
  expect report_on(five_systems, 1, limit: 6).lines().last_items(6).join("\n") == """
    System        EUR     kg  Lukewarm  Backup kWh  Overheated h  Verdict      Backup timer
    1 x P + A  400.00  261.0         6         121             7  cool, heavy  17:00-19:00
    1 x P + B  500.00  260.0         6         121             7  too cool     17:00-19:00
    1 x P + C  600.00  261.0         5         121             7  too heavy    17:00-19:00
    1 x P + D  700.00  260.0         5         121             7  RECOMMENDED  17:00-19:00
    1 x P + E  800.00  260.0         0         121             7  too hot      17:00-19:00
    """
  expect report_on(five_systems, 1, limit: 7).lines().last_items(6)
    == report_on(five_systems, 1).lines().last_items(6)
}

test "a limit adds nothing to a quote that has no usable system" {
  estimates: List<Estimate> = [
    estimate(1, tank_kg: 61, overheated: 7),
    estimate(1, lukewarm: 9, overheated: 7),
  ]
  expect report_on(estimates, limit: each(0, 7)) == report_on(estimates)
}
