// Chooses the system to recommend.
import ./catalog { Euros, System }
import ./choice_spec
import ./estimate { Estimate }
import ./household { Household }

pub fn is_comfortable(estimate: Estimate, household: Household) -> Bool {
  claim result == choice_spec.is_comfortable(estimate, household)

  estimate.tally.lukewarm_showers <= household.max_lukewarm_showers
}

pub fn fits_roof(system: System, household: Household) -> Bool {
  claim result == choice_spec.fits_roof(system, household)

  system.full_weight() <= household.roof_limit_kg
}

// Returns how many of a system's overheated hours are beyond the family's limit, if they have one.
fn hours_over_limit(estimate: Estimate, household: Household) -> Int {
  limit = household.max_overheated_hours else return 0
  max(estimate.tally.overheated_hours - limit, 0)
}

pub fn is_too_hot(estimate: Estimate, household: Household) -> Bool {
  claim result == choice_spec.is_too_hot(estimate, household)

  hours_over_limit(estimate, household) > 0
}

// A system that's too hot can still be used, since its panels can be covered in summer.
fn is_usable(estimate: Estimate, household: Household) -> Bool {
  claim result == choice_spec.is_usable(estimate, household)

  is_comfortable(estimate, household) and fits_roof(estimate.system, household)
}

fn is_suitable(estimate: Estimate, household: Household) -> Bool {
  claim result == choice_spec.is_suitable(estimate, household)

  is_usable(estimate, household) and not is_too_hot(estimate, household)
}

// Returns what a system costs over the tariff's years. Without a tariff, that's just its price.
pub fn total(estimate: Estimate) -> Euros {
  claim result.units == choice_spec.total_cents(estimate)

  bill = estimate.bill else return estimate.system.price()
  estimate.system.price() + bill.yearly * bill.years
}

// Systems are listed in this order, and those that tie stay in the catalog's. It isn't given the
// household, so the overheating limit can't move a system in the table.
pub fn preference(estimate: Estimate) -> (Euros, Euros, F64) {
  (total(estimate), estimate.system.price(), estimate.tally.backup_kwh)
}

// Returns the index of the first suitable estimate by preference. If the overheating limit leaves
// none, it's the first of the usable ones that overheat least.
pub fn recommend(estimates: [Estimate], household: Household) -> Int? {
  // If any system is usable, one is recommended. No overheating limit leaves a family without.
  claim (result is not none)
    == any estimate in estimates { choice_spec.is_usable(estimate, household) }

  // It's one that was tested, the roof holds it, and the family gets the showers that they asked
  // for. They could not have paid less, or if it's over their limit, have had less overheating.
  claim if result is some(chosen) { choice_spec.is_best_buy(chosen, estimates, household) }

  var best: Int? = none
  for index, estimate in estimates {
    if not is_usable(estimate, household) { continue }
    if best is not some(so_far) or is_better_choice(estimate, estimates[so_far], household) {
      best = index
    }
  }

  best
}

fn is_better_choice(estimate: Estimate, other: Estimate, household: Household) -> Bool {
  (ours, theirs) = (hours_over_limit(estimate, household), hours_over_limit(other, household))
  ours < theirs or (ours == theirs and is_better_buy(estimate, other))
}

fn is_better_buy(estimate: Estimate, other: Estimate) -> Bool {
  preference(estimate) < preference(other)
}

pub type Years = Decimal(1)

// How long the recommended system takes to save what it costs beyond the estimate at this index.
pub data Payback { cheapest: Int, years: Years }

// Compares the recommended estimate with the cheapest suitable one to buy. Returns none if it is
// that one, or if none is suitable.
pub fn payback(estimates: [Estimate], chosen: Int, household: Household) -> Payback? {
  proved require choice_spec.is_best_buy(chosen, estimates, household)
  proved require every estimate in estimates { estimate.is_billed_for(household) }
  claim choice_spec.is_fair(result, chosen, estimates, household)

  if is_too_hot(estimates[chosen], household) { return none }

  var cheapest = chosen
  for index, estimate in estimates {
    // These make the proof quick.
    invariant 0 <= cheapest < estimates.size
      and choice_spec.is_suitable(estimates[cheapest], household)
    invariant every seen in estimates[..index] {
      if choice_spec.is_suitable(seen, household) {
        choice_spec.price_cents(estimates[cheapest].system) <= choice_spec.price_cents(seen.system)
      }
    }

    if is_suitable(estimate, household) and is_cheaper_to_buy(estimate, estimates[cheapest]) {
      cheapest = index
    }
  }

  // The recommended one is the first in the table at its own price.
  if estimates[chosen].system.price() == estimates[cheapest].system.price() { return none }
  Payback { cheapest, years: years_to_pay_back(estimates[chosen], estimates[cheapest], household) }
}

fn years_to_pay_back(dearer: Estimate, cheaper: Estimate, household: Household) -> Years {
  proved require dearer.is_billed_for(household) and cheaper.is_billed_for(household)
  proved require choice_spec.price_cents(dearer.system) > choice_spec.price_cents(cheaper.system)
  proved require choice_spec.is_no_dearer(dearer, cheaper)
  claim choice_spec.pays_back(dearer, cheaper, result, household)

  (some(lower), some(higher)) =
    (dearer.bill, cheaper.bill) else panic("only a lower bill makes up for a higher price")
  extra = dearer.system.price() - cheaper.system.price()
  saving = higher.yearly - lower.yearly
  prove household.electricity is some(tariff) and 0 < extra.units < tariff.years * saving.units
  prove saving > 0
  Years.from_ratio(extra.units, saving.units, :ceiling)
    else panic("a dearer system saves something")
}

fn is_cheaper_to_buy(estimate: Estimate, other: Estimate) -> Bool {
  (price, other_price) = (estimate.system.price(), other.system.price())
  price < other_price or (price == other_price and is_better_buy(estimate, other))
}
