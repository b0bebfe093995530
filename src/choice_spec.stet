// The terms of the claims about choice.stet. Where a function here has the name of one there, that
// one claims to equal it.
//
// These go back to the catalog's own figures, so that they also check the sums that the code uses.
// Don't have either call the other, or one slip would change both.
import ./catalog { System }
import ./choice { Payback, Years }
import ./estimate { Estimate }
import ./household { Household }

pub spec fn is_comfortable(estimate: Estimate, household: Household) -> Bool {
  estimate.tally.lukewarm_showers <= household.max_lukewarm_showers
}

pub spec fn fits_roof(system: System, household: Household) -> Bool {
  grams_on_roof(system) <= 100 * household.roof_limit_kg.units
}

spec fn grams_on_roof(system: System) -> Int {
  100 * system.panel.filled_kg.units * system.panel_count
    + 100 * system.tank.empty_kg.units
    + 1000 * system.tank.litres
}

pub spec fn is_usable(estimate: Estimate, household: Household) -> Bool {
  is_comfortable(estimate, household) and fits_roof(estimate.system, household)
}

pub spec fn is_too_hot(estimate: Estimate, household: Household) -> Bool {
  household.max_overheated_hours is some(limit) and estimate.tally.overheated_hours > limit
}

pub spec fn is_suitable(estimate: Estimate, household: Household) -> Bool {
  is_usable(estimate, household) and not is_too_hot(estimate, household)
}

pub spec fn price_cents(system: System) -> Int {
  system.panel.price.units * system.panel_count + system.tank.price.units
}

pub spec fn total_cents(estimate: Estimate) -> Int {
  price_cents(estimate.system) + match estimate.bill {
    some(bill) => bill.years * bill.yearly.units
    none => 0
  }
}

// Its total is lower, or it's the same and its price is no higher.
pub spec fn is_no_dearer(estimate: Estimate, other: Estimate) -> Bool {
  (ours, theirs) = (total_cents(estimate), total_cents(other))
  ours < theirs or (ours == theirs and price_cents(estimate.system) <= price_cents(other.system))
}

pub spec fn is_best_buy(index: Int, estimates: [Estimate], household: Household) -> Bool {
  0 <= index < estimates.size
    and is_usable(estimates[index], household)
    and every estimate in estimates {
      if is_suitable(estimate, household) {
        is_suitable(estimates[index], household) and is_no_dearer(estimates[index], estimate)
      } else if is_usable(estimate, household) {
        is_no_hotter(estimates[index], estimate)
      }
    }
}

// It overheats for fewer hours, or for as many and is no dearer.
spec fn is_no_hotter(estimate: Estimate, other: Estimate) -> Bool {
  (ours, theirs) = (estimate.tally.overheated_hours, other.tally.overheated_hours)
  ours < theirs or (ours == theirs and is_no_dearer(estimate, other))
}

// The family is told of a lower price just when there is one, and that's the lowest that would do.
// If the recommended system is over their limit, they're told of none.
pub spec fn is_fair(
  shown: Payback?,
  chosen: Int,
  estimates: [Estimate],
  household: Household,
) -> Bool {
  require 0 <= chosen < estimates.size

  if is_too_hot(estimates[chosen], household) { return shown is none }
  cheapest = shown?.cheapest else chosen
  0 <= cheapest < estimates.size
    and is_suitable(estimates[cheapest], household)
    and (every estimate in estimates {
      if is_suitable(estimate, household) {
        price_cents(estimates[cheapest].system) <= price_cents(estimate.system)
      }
    })
    and (shown is not some(comparison)
      or pays_back(estimates[chosen], estimates[cheapest], comparison.years, household))
}

// The savings cover the extra price after these years, and not a tenth of a year sooner. That's
// within the tariff's years, so the family is never told to spend more than they'll get back.
pub spec fn pays_back(
  dearer: Estimate,
  cheaper: Estimate,
  years: Years,
  household: Household,
) -> Bool {
  (some(lower), some(higher)) = (dearer.bill, cheaper.bill) else return false
  extra = price_cents(dearer.system) - price_cents(cheaper.system)
  saving = higher.yearly.units - lower.yearly.units
  extra > 0
    and (years.units - 1) * saving < 10 * extra <= years.units * saving
    and household.electricity is some(tariff)
    and years.units <= 10 * tariff.years
}
