// Says which of two timers is better for a system.
import ./timer { Timer }

// A timer to try. Of two that are equally good, the one with the lower place is better.
//
// A probe can't win. It's run to rule out the timers that have only some of its hours.
pub data Candidate { timer: Timer, place: i16 = 0, is_probe: Bool = false }

// Lower is better, and the first field that differs decides. More lukewarm showers or more
// electricity never lower it, so lower bounds on those give a lower bound on the rank.
pub data Rank {
  excess_showers: Int,  // Lukewarm showers beyond the comfort target.
  backup_kwh: Int,      // Whole kWh, so that a trifle isn't worth a cool shower or an extra hour.
  lukewarm_showers: Int,
  hour_count: Int,
  backup_wh: Int,
  place: Int,
}

pub Rank is Ordered

pub fn Rank.new(candidate: Candidate, lukewarm: Int, backup_kwh: F64, max_lukewarm: Size) -> Rank {
  Rank {
    excess_showers: max(lukewarm - max_lukewarm, 0),
    backup_kwh: rounded(backup_kwh),
    lukewarm_showers: lukewarm,
    hour_count: candidate.timer.hour_count(),
    backup_wh: rounded(1000.0 * backup_kwh),
    place: candidate.place,
  }
}

fn rounded(energy: F64) -> Int {
  energy.round().to_int() else panic("the backup's power is limited")
}
