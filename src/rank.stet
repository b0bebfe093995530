// Says which of two timers is better for a system.
import ./timer { Timer }

// A timer to try. Of two that are equally good, the one with the lower place is better.
//
// A probe can't win. It's run to rule out the timers that have only some of its hours.
pub data Candidate { timer: Timer, place: i16 = 0, is_probe: Bool = false }

// Lower is better, and the first field that differs decides. More lukewarm showers or a higher
// bill never lower it, so lower bounds on those give a lower bound on the rank.
//
// The bill is in kWh at the day's dearest price, so without a tariff it's the electricity.
pub data Rank {
  excess_showers: Int,  // Lukewarm showers beyond the comfort target.
  billed_kwh: Int,      // Whole kWh, so that a trifle isn't worth a cool shower or an extra hour.
  lukewarm_showers: Int,
  hour_count: Int,
  billed_wh: Int,
  place: Int,
}

pub Rank is Ordered

pub fn Rank.new(candidate: Candidate, lukewarm: Int, billed_kwh: F64, max_lukewarm: Size) -> Rank {
  Rank {
    excess_showers: max(lukewarm - max_lukewarm, 0),
    billed_kwh: rounded(billed_kwh),
    lukewarm_showers: lukewarm,
    hour_count: candidate.timer.hour_count(),
    billed_wh: rounded(1000.0 * billed_kwh),
    place: candidate.place,
  }
}

fn rounded(energy: F64) -> Int {
  energy.round().to_int() else panic("the backup's power is limited")
}
