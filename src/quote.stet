// Works out a quote, and checks its figures before anyone sees them.
import parallel
import ./catalog { Catalog, System }
import ./choice { Payback }
import ./choice_spec
import ./estimate { Bill, Estimate }
import ./heater { Heater, Tally }
import ./household { Household }
import ./plain
import ./search { Trial, lukewarm_if_always_on }
import ./tariff { Tariff }
import ./weather { Weather }
import ./year { Year }

// What the fitter enters.
pub data Request { weather: Weather, household: Household, catalog: Catalog }

// The index is that of an estimate, and the months are in order from January.
pub data Recommendation { index: Int, months: List<Tally>, payback: Payback? = none }

pub data Quote {
  household: Household,
  shower_count: Int,
  estimates: List<Estimate>,
  recommendation: Recommendation?,
}

pub table Fault | message: Str {
  unbalanced    | "its heat doesn't balance"
  disagreement  | "the fast and plain simulations disagree"
}

pub data FailedCheck { system_name: Text, fault: Fault }

// Every shower that's listed has a day of the week, so only absences can do this.
pub data NoShowers {}

pub NoShowers is Shown {
  fn text(self) -> LogLine { "\"away\": leaves no shower in the weather's year" }
}

pub fn Request.quote(self) -> Quote {
  spec year = Year(@weather, @household)

  // The quote has every system on sale, once, and no other.
  claim if succeeds {
    result.estimates.size == @catalog.panels.sum(panel => panel.max_count) * @catalog.tanks.size
  }

  claim if succeeds {
    every system: System {
      @catalog.offers(system)
        == any estimate in result.estimates { identical(estimate.system, system) }
    }
  }

  claim if succeeds { result.is_right(year, @household) }

  // No quote is given for a year with no showers, and one shower is enough.
  claim if succeeds {
    result.shower_count == year.shower_count() and result.shower_count > 0
  }

  claim if fails NoShowers(_) { year.shower_count() == 0 }

  // Whatever the search did: if a system on sale would suit the family with its backup always on,
  // they're recommended one. Without a tariff, its price is no higher, unless that system is
  // quoted with too much overheating.
  claim if succeeds {
    every system: System {
      if @catalog.offers(system)
          and choice_spec.fits_roof(system, @household)
          and lukewarm_if_always_on(year, system) <= @household.max_lukewarm_showers {
        result.recommendation is some(chosen)
          and (@household.electricity is not none
            or (any estimate in result.estimates {
              identical(estimate.system, system) and choice_spec.is_too_hot(estimate, @household)
            })
            or choice_spec.price_cents(result.estimates[chosen.index].system)
              <= choice_spec.price_cents(system))
      }
    }
  }

  Quote(Year(@weather, @household), @household, @catalog.systems())
}

pub spec fn Quote.is_right(self, year: Year, household: Household) -> Bool {
  identical(@household, household)
    and (every estimate in @estimates { is_sound(estimate, year, household) })
    and match @recommendation {
      some(chosen) => choice_spec.is_best_buy(chosen.index, @estimates, household)
        and choice_spec.is_fair(chosen.payback, chosen.index, @estimates, household)
        and chosen.months.sum(month => month.lukewarm_showers)
          == @estimates[chosen.index].tally.lukewarm_showers
      none => every estimate in @estimates { not choice_spec.is_usable(estimate, household) }
    }
}

spec fn trial_of(estimate: Estimate) -> Trial {
  Trial { system: estimate.system, timer: estimate.timer, tally: estimate.tally }
}

spec fn is_sound(estimate: Estimate, year: Year, household: Household) -> Bool {
  target = household.max_lukewarm_showers
  trial_of(estimate).is_true_to(year)
    and estimate.is_billed_for(household)
    and (estimate.tally.lukewarm_showers <= target
      or lukewarm_if_always_on(year, estimate.system) > target)
}

pub fn Quote.new(year: Year, household: Household, systems: [System]) -> Quote {
  claim if succeeds { result.is_right(year, household) }
  claim if succeeds {
    result.shower_count == year.shower_count() and result.shower_count > 0
  }

  claim if fails NoShowers(_) { year.shower_count() == 0 }
  claim if succeeds {
    result.estimates.size == systems.size
      and every i, estimate in result.estimates { identical(estimate.system, systems[i]) }
  }

  // Each count of lukewarm showers is exactly the plain simulation's.
  claim if succeeds {
    every estimate in result.estimates {
      if plain.simulate(year, Heater(estimate.system, estimate.timer)) returns days {
        estimate.tally.lukewarm_showers == days.sum(day => day.lukewarm_showers)
      }
    }
  }

  // The timers and figures that are quoted are the search's, and the search is told nothing of the
  // overheating limit.
  claim if succeeds {
    last search.best_timers(searched, listed, target) returned found
      and identical(searched, year)
      and identical(listed, systems)
      and target == household.max_lukewarm_showers
      and found.size == result.estimates.size
      and every i, estimate in result.estimates { identical(trial_of(estimate), found[i]) }
  }

  // Each bill is for what the plain simulation uses with that system's quoted timer.
  claim if succeeds and household.electricity is some(tariff) {
    every estimate in result.estimates {
      estimate.bill?.yearly == tariff.bill(PlainYear(year, trial_of(estimate)).total.billed_kwh)
    }
  }

  // No system escapes the checks of its heat.
  claim if succeeds {
    every estimate in result.estimates {
      trial = trial_of(estimate)
      fault_in(trial, PlainYear(year, trial).total) is none
    }
  }

  shower_count = year.shower_count()
  if shower_count == 0 { fail NoShowers {} }

  trials = search.best_timers(year, systems, household.max_lukewarm_showers)
  plain_years = parallel.map(trials, trial => PlainYear(year, trial))
  for i, trial in trials {
    if fault_in(trial, plain_years[i].total) is some(fault) {
      fail FailedCheck { system_name: trial.system.name(), fault }
    }
  }

  estimates =
    List.filled_by(trials.size, i => estimate_for(trials[i], plain_years[i], household.electricity))
  recommendation = choice.recommend(estimates, household).map(index => {
    payback = choice.payback(estimates, index, household)
    Recommendation { index, months: plain_years[index].months, payback }
  })

  Quote { household, shower_count, estimates, recommendation }
}

// A trial's year, run again with the plain simulation. That one run checks the trial's figures, and
// gives its bill and its months.
data PlainYear { total: Tally, months: List<Tally> }

fn PlainYear.new(year: Year, trial: Trial) -> PlainYear {
  claim identical(
    result.total,
    Tally.total(plain.simulate(year, Heater(trial.system, trial.timer))),
  )
  claim if trial.is_true_to(year) {
    result.months.sum(month => month.lukewarm_showers) == trial.tally.lukewarm_showers
  }

  var months = List.filled(12, Tally {})
  days = plain.simulate(year, Heater(trial.system, trial.timer))
  for index, day in days { months[year.days[index].month - 1].add(day) }

  PlainYear { total: Tally.total(days), months }
}

fn fault_in(trial: Trial, expected: Tally) -> Fault? {
  heater = Heater(trial.system, trial.timer)
  if not trial.tally.is_balanced(heater) { return :unbalanced }
  if trial.tally.agrees_with(expected, heater) { none } else { :disagreement }
}

// The bill comes from the plain simulation, since the lanes' sums in F32s could miss the nearest
// cent.
fn estimate_for(trial: Trial, plain_year: PlainYear, electricity: Tariff?) -> Estimate {
  bill = electricity.map(tariff => {
    Bill { yearly: tariff.bill(plain_year.total.billed_kwh), years: tariff.years }
  })

  Estimate { system: trial.system, timer: trial.timer, tally: trial.tally, bill }
}
