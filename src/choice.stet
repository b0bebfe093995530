// Chooses the system to recommend.
import ./catalog { Euros, Kilograms, System }
import ./household { Household, HoursPerYear }
import ./search { Trial }

pub fn is_comfortable(trial: Trial, household: Household) -> Bool {
  trial.tally.lukewarm_showers <= household.max_lukewarm_showers
}

pub fn fits_roof(trial: Trial, household: Household) -> Bool {
  trial.system.full_weight() <= household.roof_limit_kg
}

// Returns how many of a system's overheated hours are beyond the family's limit, if they have one.
fn hours_over_limit(trial: Trial, household: Household) -> Int {
  limit = household.max_overheated_hours else return 0
  max(trial.tally.overheated_hours - limit, 0)
}

pub fn is_too_hot(trial: Trial, household: Household) -> Bool {
  hours_over_limit(trial, household) > 0
}

// A system that's too hot can still be used, since its panels can be covered in summer.
fn is_usable(trial: Trial, household: Household) -> Bool {
  is_comfortable(trial, household) and fits_roof(trial, household)
}

fn is_suitable(trial: Trial, household: Household) -> Bool {
  is_usable(trial, household) and not is_too_hot(trial, household)
}

// Returns what a system costs over the tariff's years. Without a tariff, that's just its price.
pub fn total(trial: Trial, household: Household) -> Euros {
  claim result.units == total_cents(trial, household)

  tariff = household.electricity else return trial.system.price()
  trial.system.price() + trial.bill * tariff.years
}

// Systems are listed in this order, and those that tie stay in the catalog's.
pub fn preference(trial: Trial, household: Household) -> (Euros, Euros, F64) {
  (total(trial, household), trial.system.price(), trial.tally.backup_kwh)
}

// An overheating limit changes no system's total, or anything else that the table is sorted by.
pub proof fn preference_ignores_limit(trial: Trial, household: Household, limit: HoursPerYear?) {
  claim identical(
    preference(trial, Household { ..household, max_overheated_hours: limit }),
    preference(trial, household),
  )
}

// Returns the index of the first suitable trial by preference. If the overheating limit leaves
// none, it's the first of the usable ones that overheat least.
pub fn recommend(trials: [Trial], household: Household) -> Int? {
  // If any system would serve, one is recommended. No overheating limit leaves a family without.
  claim (result is not none) == any trial in trials { would_serve(trial, household) }

  // It's one that was tested. The roof holds it, and the family gets the showers that they asked
  // for.
  claim if result is some(chosen) {
    0 <= chosen < trials.size and would_serve(trials[chosen], household)
  }

  // The family could not have paid less, or if it's over their limit, have had less overheating.
  claim if result is some(chosen) { is_best_buy(chosen, trials, household) }

  var best: Int? = none
  for index, trial in trials {
    if not is_usable(trial, household) { continue }
    if best is not some(so_far) or is_better_choice(trial, trials[so_far], household) {
      best = index
    }
  }

  best
}

fn is_better_choice(trial: Trial, other: Trial, household: Household) -> Bool {
  (ours, theirs) = (hours_over_limit(trial, household), hours_over_limit(other, household))
  ours < theirs or (ours == theirs and is_better_buy(trial, other, household))
}

fn is_better_buy(trial: Trial, other: Trial, household: Household) -> Bool {
  preference(trial, household) < preference(other, household)
}

pub type Years = Decimal(1)

// How long the recommended system takes to save what it costs beyond the trial at this index.
pub data Payback { cheapest: Int, years: Years }

// Compares the recommended trial with the cheapest suitable one to buy. Returns none if it is that
// one, or if none is suitable.
pub fn payback(trials: [Trial], chosen: Int, household: Household) -> Payback? {
  proved require is_best_buy(chosen, trials, household)
  claim is_fair(result, chosen, trials, household)

  if is_too_hot(trials[chosen], household) { return none }

  var cheapest = chosen
  for index, trial in trials {
    // These make the proof quick.
    invariant 0 <= cheapest < trials.size and would_do(trials[cheapest], household)
    invariant every seen in trials[..index] {
      if would_do(seen, household) { cents(trials[cheapest].system) <= cents(seen.system) }
    }

    if is_suitable(trial, household) and is_cheaper_to_buy(trial, trials[cheapest], household) {
      cheapest = index
    }
  }

  // The recommended one is the first in the table at its own price.
  if trials[chosen].system.price() == trials[cheapest].system.price() { return none }
  Payback { cheapest, years: years_to_pay_back(trials[chosen], trials[cheapest], household) }
}

fn years_to_pay_back(dearer: Trial, cheaper: Trial, household: Household) -> Years {
  proved require cents(dearer.system) > cents(cheaper.system)
  proved require is_no_dearer(dearer, cheaper, household)
  claim pays_back(dearer, cheaper, result, household)

  extra = dearer.system.price() - cheaper.system.price()
  saving = cheaper.bill - dearer.bill
  prove household.electricity is some(tariff) and 0 < extra.units < tariff.years * saving.units
  prove saving > 0
  Years.from_ratio(extra.units, saving.units, :ceiling)
    else panic("a dearer system saves something")
}

fn is_cheaper_to_buy(trial: Trial, other: Trial, household: Household) -> Bool {
  (price, other_price) = (trial.system.price(), other.system.price())
  price < other_price or (price == other_price and is_better_buy(trial, other, household))
}

// The claims' terms go back to the catalog's own figures, so that they also check the sums that the
// code uses.
pub spec fn would_serve(trial: Trial, household: Household) -> Bool {
  trial.tally.lukewarm_showers <= household.max_lukewarm_showers
    and can_carry(household, trial.system)
}

pub spec fn is_over_limit(trial: Trial, household: Household) -> Bool {
  household.max_overheated_hours is some(limit) and trial.tally.overheated_hours > limit
}

pub spec fn would_do(trial: Trial, household: Household) -> Bool {
  would_serve(trial, household) and not is_over_limit(trial, household)
}

pub spec fn can_carry(household: Household, system: System) -> Bool {
  grams_on_roof(system) <= 100 * household.roof_limit_kg.units
}

spec fn grams_on_roof(system: System) -> Int {
  100 * system.panel.filled_kg.units * system.panel_count
    + 100 * system.tank.empty_kg.units
    + 1000 * system.tank.litres
}

pub spec fn cents(system: System) -> Int {
  system.panel.price.units * system.panel_count + system.tank.price.units
}

pub spec fn total_cents(trial: Trial, household: Household) -> Int {
  cents(trial.system) + match household.electricity {
    some(tariff) => tariff.years * trial.bill.units
    none => 0
  }
}

// Its total is lower, or it's the same and its price is no higher.
pub spec fn is_no_dearer(trial: Trial, other: Trial, household: Household) -> Bool {
  (ours, theirs) = (total_cents(trial, household), total_cents(other, household))
  ours < theirs or (ours == theirs and cents(trial.system) <= cents(other.system))
}

pub spec fn is_best_buy(index: Int, trials: [Trial], household: Household) -> Bool {
  0 <= index < trials.size and would_serve(trials[index], household) and every trial in trials {
    if would_do(trial, household) {
      would_do(trials[index], household) and is_no_dearer(trials[index], trial, household)
    } else if would_serve(trial, household) {
      is_no_hotter(trials[index], trial, household)
    }
  }
}

// It overheats for fewer hours, or for as many and is no dearer.
spec fn is_no_hotter(trial: Trial, other: Trial, household: Household) -> Bool {
  (ours, theirs) = (trial.tally.overheated_hours, other.tally.overheated_hours)
  ours < theirs or (ours == theirs and is_no_dearer(trial, other, household))
}

// The family is told of a lower price just when there is one, and that's the lowest that would do.
// If the recommended system is over their limit, they're told of none.
pub spec fn is_fair(shown: Payback?, chosen: Int, trials: [Trial], household: Household) -> Bool {
  require 0 <= chosen < trials.size

  if is_over_limit(trials[chosen], household) { return shown is none }
  cheapest = shown?.cheapest else chosen
  0 <= cheapest < trials.size
    and would_do(trials[cheapest], household)
    and (every trial in trials {
      if would_do(trial, household) { cents(trials[cheapest].system) <= cents(trial.system) }
    })
    and (shown is not some(comparison)
      or pays_back(trials[chosen], trials[cheapest], comparison.years, household))
}

// The savings cover the extra price after these years, and not a tenth of a year sooner. That's
// within the tariff's years, so the family is never told to spend more than they'll get back.
spec fn pays_back(dearer: Trial, cheaper: Trial, years: Years, household: Household) -> Bool {
  extra = cents(dearer.system) - cents(cheaper.system)
  saving = cheaper.bill.units - dearer.bill.units
  extra > 0
    and (years.units - 1) * saving < 10 * extra <= years.units * saving
    and household.electricity is some(tariff)
    and years.units <= 10 * tariff.years
}
