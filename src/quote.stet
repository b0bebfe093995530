// Works out a quote, and checks its figures before anyone sees them.
import parallel
import ./catalog { System }
import ./choice
import ./heater { Heater, Tally }
import ./household { Household }
import ./plain
import ./search { Trial }
import ./year { Year }

// The months are in order from January.
pub data Recommendation { trial: Trial, months: List<Tally> }

pub data Quote {
  household: Household,
  shower_count: Int,
  trials: List<Trial>,
  recommendation: Recommendation?,
}

pub table Fault | message: Str {
  unbalanced    | "its heat doesn't balance"
  disagreement  | "the fast and plain simulations disagree"
}

pub data FailedCheck { system_name: Text, fault: Fault }

pub fn Quote.new(year: Year, household: Household, systems: [System]) -> Quote {
  trials = search.best_timers(year, systems, household.max_lukewarm_showers)
  _ = parallel.map(trials, trial => check(year, trial))

  recommendation = choice.recommend(trials, household).map(index => {
    Recommendation { trial: trials[index], months: by_month(year, trials[index]) }
  })

  Quote { household, shower_count: year.shower_count(), trials, recommendation }
}

// Runs the year again with the plain simulation. That's one run, beside the search's thousand.
fn check(year: Year, trial: Trial) {
  heater = Heater(trial.system, trial.timer)
  if not trial.tally.is_balanced(heater) {
    fail FailedCheck { system_name: trial.system.name(), fault: :unbalanced }
  }

  if not trial.tally.agrees_with(Tally.total(plain.simulate(year, heater)), heater) {
    fail FailedCheck { system_name: trial.system.name(), fault: :disagreement }
  }
}

fn by_month(year: Year, trial: Trial) -> List<Tally> {
  var months = List.filled(12, Tally {})
  for index, day in plain.simulate(year, Heater(trial.system, trial.timer)) {
    months[year.days[index].month - 1].add(day)
  }

  months
}
