// A system as it's quoted: how its year went with its timer, and what that costs.
import ./catalog { Euros, System }
import ./heater { Tally }
import ./household { Household }
import ./timer { Timer }

// What the backup's electricity costs each year, and for how many years the family counts it.
pub data Bill { yearly: Euros, years: Int }

pub data Estimate {
  system: System,
  timer: Timer,
  tally: Tally,
  bill: Bill?,  // There's one just when the family has a tariff.
}

// It has a bill just when the family has a tariff, and that runs for the tariff's years.
pub spec fn Estimate.is_billed_for(self, household: Household) -> Bool {
  @bill?.years == household.electricity?.years
}
