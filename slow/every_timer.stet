// every_timer WEATHER HOUSEHOLD CATALOG
//
// Runs each system with every timer that there is, to see how far from the best the search ends.
// That takes a few seconds for each system.
import io
import /src/catalog { Catalog }
import /src/heater { Heater }
import /src/household { Household }
import /src/lanes
import /src/rank { Candidate, Rank }
import /src/search
import /src/timer { Timer }
import /src/weather { Weather }
import /src/year { Year }

fn every_timer() -> List<Timer> {
  var settings = List<Timer>()
  for bits in 0..=timer.always_on.bits {
    setting = Timer { bits }
    if setting.period_count() <= timer.max_periods { settings.push(setting) }
  }

  settings
}

fn main() -> u8 {
  [weather_file, household_file, catalog_file] = Env.args() else return 2
  family = Household.parse(io.read_text("{household_file}"))
  year = Year(Weather.parse(io.read_text("{weather_file}")), family)
  systems = Catalog.parse(io.read_text("{catalog_file}")).systems()

  // Each line has the showers beyond the target and the bill in kWh, as found and at best.
  settings = every_timer()
  target = family.max_lukewarm_showers
  for trial in search.best_timers(year, systems, target) {
    tallies = lanes.simulate(year, settings.map(setting => Heater(trial.system, setting)))
    best = List.filled_by(settings.size, i => i).min_by(i => {
      Rank(
        Candidate { timer: settings[i] },
        tallies[i].lukewarm_showers,
        tallies[i].billed_kwh,
        target,
      )
    }) else panic("there are timers")

    figures = [trial.tally, tallies[best]].map(tally => {
      "{max(tally.lukewarm_showers - target, 0)} {tally.billed_kwh.to_fixed(2)}"
    })

    Console.print(
      "{figures.join(" ")} {trial.system.name()}: {trial.timer}; at best {settings[best]}"
    )
  }

  0
}
