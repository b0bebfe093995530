// Chooses the system to recommend.
import ./catalog { Euros, Kilograms, System }
import ./estimate { Estimate }
import ./household { Household }

pub fn is_comfortable(estimate: Estimate, household: Household) -> Bool {
  estimate.tally.lukewarm_showers <= household.max_lukewarm_showers
}

pub fn fits_roof(estimate: Estimate, household: Household) -> Bool {
  estimate.system.full_weight() <= household.roof_limit_kg
}

// Returns how many of a system's overheated hours are beyond the family's limit, if they have one.
fn hours_over_limit(estimate: Estimate, household: Household) -> Int {
  limit = household.max_overheated_hours else return 0
  max(estimate.tally.overheated_hours - limit, 0)
}

pub fn is_too_hot(estimate: Estimate, household: Household) -> Bool {
  hours_over_limit(estimate, household) > 0
}

// A system that's too hot can still be used, since its panels can be covered in summer.
fn is_usable(estimate: Estimate, household: Household) -> Bool {
  is_comfortable(estimate, household) and fits_roof(estimate, household)
}

fn is_suitable(estimate: Estimate, household: Household) -> Bool {
  is_usable(estimate, household) and not is_too_hot(estimate, household)
}

// Returns what a system costs over the tariff's years. Without a tariff, that's just its price.
pub fn total(estimate: Estimate) -> Euros {
  claim result.units == total_cents(estimate)

  bill = estimate.bill else return estimate.system.price()
  estimate.system.price() + bill.yearly * bill.years
}

// Systems are listed in this order, and those that tie stay in the catalog's. It isn't given the
// household, so the overheating limit can't move a system in the table.
pub fn preference(estimate: Estimate) -> (Euros, Euros, F64) {
  (total(estimate), estimate.system.price(), estimate.tally.backup_kwh)
}

// Returns the index of the first suitable estimate by preference. If the overheating limit leaves
// none, it's the first of the usable ones that overheat least.
pub fn recommend(estimates: [Estimate], household: Household) -> Int? {
  // If any system would serve, one is recommended. No overheating limit leaves a family without.
  claim (result is not none) == any estimate in estimates { would_serve(estimate, household) }

  // It's one that was tested. The roof holds it, and the family gets the showers that they asked
  // for.
  claim if result is some(chosen) {
    0 <= chosen < estimates.size and would_serve(estimates[chosen], household)
  }

  // The family could not have paid less, or if it's over their limit, have had less overheating.
  claim if result is some(chosen) { is_best_buy(chosen, estimates, household) }

  var best: Int? = none
  for index, estimate in estimates {
    if not is_usable(estimate, household) { continue }
    if best is not some(so_far) or is_better_choice(estimate, estimates[so_far], household) {
      best = index
    }
  }

  best
}

fn is_better_choice(estimate: Estimate, other: Estimate, household: Household) -> Bool {
  (ours, theirs) = (hours_over_limit(estimate, household), hours_over_limit(other, household))
  ours < theirs or (ours == theirs and is_better_buy(estimate, other))
}

fn is_better_buy(estimate: Estimate, other: Estimate) -> Bool {
  preference(estimate) < preference(other)
}

pub type Years = Decimal(1)

// How long the recommended system takes to save what it costs beyond the estimate at this index.
pub data Payback { cheapest: Int, years: Years }

// Compares the recommended estimate with the cheapest suitable one to buy. Returns none if it is
// that one, or if none is suitable.
pub fn payback(estimates: [Estimate], chosen: Int, household: Household) -> Payback? {
  proved require is_best_buy(chosen, estimates, household)
  proved require every estimate in estimates { estimate.is_billed_for(household) }
  claim is_fair(result, chosen, estimates, household)

  if is_too_hot(estimates[chosen], household) { return none }

  var cheapest = chosen
  for index, estimate in estimates {
    // These make the proof quick.
    invariant 0 <= cheapest < estimates.size and would_do(estimates[cheapest], household)
    invariant every seen in estimates[..index] {
      if would_do(seen, household) { cents(estimates[cheapest].system) <= cents(seen.system) }
    }

    if is_suitable(estimate, household) and is_cheaper_to_buy(estimate, estimates[cheapest]) {
      cheapest = index
    }
  }

  // The recommended one is the first in the table at its own price.
  if estimates[chosen].system.price() == estimates[cheapest].system.price() { return none }
  Payback { cheapest, years: years_to_pay_back(estimates[chosen], estimates[cheapest], household) }
}

fn years_to_pay_back(dearer: Estimate, cheaper: Estimate, household: Household) -> Years {
  proved require dearer.is_billed_for(household) and cheaper.is_billed_for(household)
  proved require cents(dearer.system) > cents(cheaper.system)
  proved require is_no_dearer(dearer, cheaper)
  claim pays_back(dearer, cheaper, result, household)

  (some(lower), some(higher)) =
    (dearer.bill, cheaper.bill) else panic("only a lower bill makes up for a higher price")
  extra = dearer.system.price() - cheaper.system.price()
  saving = higher.yearly - lower.yearly
  prove household.electricity is some(tariff) and 0 < extra.units < tariff.years * saving.units
  prove saving > 0
  Years.from_ratio(extra.units, saving.units, :ceiling)
    else panic("a dearer system saves something")
}

fn is_cheaper_to_buy(estimate: Estimate, other: Estimate) -> Bool {
  (price, other_price) = (estimate.system.price(), other.system.price())
  price < other_price or (price == other_price and is_better_buy(estimate, other))
}

// The claims' terms go back to the catalog's own figures, so that they also check the sums that the
// code uses.
pub spec fn would_serve(estimate: Estimate, household: Household) -> Bool {
  estimate.tally.lukewarm_showers <= household.max_lukewarm_showers
    and can_carry(household, estimate.system)
}

pub spec fn is_over_limit(estimate: Estimate, household: Household) -> Bool {
  household.max_overheated_hours is some(limit) and estimate.tally.overheated_hours > limit
}

pub spec fn would_do(estimate: Estimate, household: Household) -> Bool {
  would_serve(estimate, household) and not is_over_limit(estimate, household)
}

pub spec fn can_carry(household: Household, system: System) -> Bool {
  grams_on_roof(system) <= 100 * household.roof_limit_kg.units
}

spec fn grams_on_roof(system: System) -> Int {
  100 * system.panel.filled_kg.units * system.panel_count
    + 100 * system.tank.empty_kg.units
    + 1000 * system.tank.litres
}

pub spec fn cents(system: System) -> Int {
  system.panel.price.units * system.panel_count + system.tank.price.units
}

pub spec fn total_cents(estimate: Estimate) -> Int {
  cents(estimate.system) + match estimate.bill {
    some(bill) => bill.years * bill.yearly.units
    none => 0
  }
}

// Its total is lower, or it's the same and its price is no higher.
pub spec fn is_no_dearer(estimate: Estimate, other: Estimate) -> Bool {
  (ours, theirs) = (total_cents(estimate), total_cents(other))
  ours < theirs or (ours == theirs and cents(estimate.system) <= cents(other.system))
}

pub spec fn is_best_buy(index: Int, estimates: [Estimate], household: Household) -> Bool {
  0 <= index < estimates.size
    and would_serve(estimates[index], household)
    and every estimate in estimates {
      if would_do(estimate, household) {
        would_do(estimates[index], household) and is_no_dearer(estimates[index], estimate)
      } else if would_serve(estimate, household) {
        is_no_hotter(estimates[index], estimate)
      }
    }
}

// It overheats for fewer hours, or for as many and is no dearer.
spec fn is_no_hotter(estimate: Estimate, other: Estimate) -> Bool {
  (ours, theirs) = (estimate.tally.overheated_hours, other.tally.overheated_hours)
  ours < theirs or (ours == theirs and is_no_dearer(estimate, other))
}

// The family is told of a lower price just when there is one, and that's the lowest that would do.
// If the recommended system is over their limit, they're told of none.
pub spec fn is_fair(
  shown: Payback?,
  chosen: Int,
  estimates: [Estimate],
  household: Household,
) -> Bool {
  require 0 <= chosen < estimates.size

  if is_over_limit(estimates[chosen], household) { return shown is none }
  cheapest = shown?.cheapest else chosen
  0 <= cheapest < estimates.size
    and would_do(estimates[cheapest], household)
    and (every estimate in estimates {
      if would_do(estimate, household) {
        cents(estimates[cheapest].system) <= cents(estimate.system)
      }
    })
    and (shown is not some(comparison)
      or pays_back(estimates[chosen], estimates[cheapest], comparison.years, household))
}

// The savings cover the extra price after these years, and not a tenth of a year sooner. That's
// within the tariff's years, so the family is never told to spend more than they'll get back.
spec fn pays_back(dearer: Estimate, cheaper: Estimate, years: Years, household: Household) -> Bool {
  (some(lower), some(higher)) = (dearer.bill, cheaper.bill) else return false
  extra = cents(dearer.system) - cents(cheaper.system)
  saving = higher.yearly.units - lower.yearly.units
  extra > 0
    and (years.units - 1) * saving < 10 * extra <= years.units * saving
    and household.electricity is some(tariff)
    and years.units <= 10 * tariff.years
}
