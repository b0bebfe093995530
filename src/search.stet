// Decides which timer each system keeps: the one that its climbs find without a tariff, always on,
// or the one that they find at the tariff's prices.
import ./catalog { System }
import ./heater { Heater, Tally }
import ./lanes
import ./model
import ./rank { Candidate, Rank }
import ./tariff { one_price }
import ./teams
import ./timer { Timer }
import ./year { Year }

// A system, and how its year went with this timer.
pub data Trial { system: System, timer: Timer, tally: Tally }

// Its count of lukewarm showers is that of its own system with its own timer.
pub spec fn Trial.is_true_to(self, year: Year) -> Bool {
  @tally.lukewarm_showers == model.lukewarm_showers(year, Heater(@system, @timer))
}

pub spec fn lukewarm_if_always_on(year: Year, system: System) -> Int {
  model.lukewarm_showers(year, Heater(system, timer.always_on))
}

// Returns a trial for each system, in order, with the best timer that was found for it.
pub fn best_timers(year: Year, systems: [System], max_lukewarm: Size) -> List<Trial> {
  // Every system is tried, and keeps its place and its own count.
  claim result.size == systems.size
  claim every i, trial in result {
    identical(trial.system, systems[i]) and trial.is_true_to(year)
  }

  // A system is only too cool if it is with the backup always on.
  claim every trial in result {
    trial.tally.lukewarm_showers <= max_lukewarm
      or lukewarm_if_always_on(year, trial.system) > max_lukewarm
  }

  // No timer ranks below the one that its system gets without a tariff, and at one price it is
  // that.
  claim last usual_trials returned unpriced
    and unpriced.size == result.size
    and every i, trial in result {
      ranks_no_lower(trial, unpriced[i], max_lukewarm)
        and (year.price_shares != one_price or trial.timer == unpriced[i].timer)
    }

  usual = usual_trials(year, systems, max_lukewarm)
  if year.price_shares == one_price { return usual }

  // Neither search tries every timer, so the one that ignores the prices may still have done
  // better.
  priced = tried(year, systems, teams.climb_all(year, systems, max_lukewarm))
  List.filled_by(systems.size, i => better(usual[i], priced[i], max_lukewarm))
}

spec fn ranks_no_lower(trial: Trial, other: Trial, max_lukewarm: Size) -> Bool {
  identical(trial, other) or trial.rank(max_lukewarm) < other.rank(max_lukewarm)
}

fn better(first: Trial, second: Trial, max_lukewarm: Size) -> Trial {
  if second.rank(max_lukewarm) < first.rank(max_lukewarm) { second } else { first }
}

fn Trial.rank(self, max_lukewarm: Size) -> Rank {
  Rank(Candidate { timer: @timer }, @tally.lukewarm_showers, @tally.billed_kwh, max_lukewarm)
}

// Tries each system at this year's prices, with the timer that it gets without a tariff.
fn usual_trials(year: Year, systems: [System], max_lukewarm: Size) -> List<Trial> {
  timers = teams.climb_all(Year { ..year, price_shares: one_price }, systems, max_lukewarm)
  var trials = tried(year, systems, timers)
  fall_back(year, max_lukewarm, edit trials)
  trials
}

fn tried(year: Year, systems: [System], timers: [Timer]) -> List<Trial> {
  claim result.size == systems.size
  claim every i, trial in result {
    identical(trial.system, systems[i]) and trial.is_true_to(year)
  }

  tallies = lanes.simulate(year, List.filled_by(systems.size, i => Heater(systems[i], timers[i])))
  List.filled_by(systems.size, i => Trial {
    system: systems[i],
    timer: timers[i],
    tally: tallies[i],
  })
}

// Leaves the backup always on for each system that's too cool as it is, and wouldn't be then. The
// search tries that setting too, so this changes nothing unless one of its shortcuts is wrong. But
// those aren't proved, and a family mustn't pay for a larger system because of one.
fn fall_back(year: Year, max_lukewarm: Size, edit trials: [Trial]) {
  proved require every trial in trials { trial.is_true_to(year) }
  claim every i, trial in trials { is_settled(trial, (old trials)[i], year, max_lukewarm) }

  too_cool =
    List.filled_by(trials.size, i => i).filter(i => trials[i].tally.lukewarm_showers > max_lukewarm)
  tallies = lanes.simulate(year, too_cool.map(i => Heater(trials[i].system, timer.always_on)))
  for k, i in too_cool {
    invariant every j, trial in trials {
      is_settled(trial, (old trials)[j], year, max_lukewarm)
        or (identical(trial, (old trials)[j]) and too_cool[k..].has(j))
    }

    if tallies[k].lukewarm_showers <= max_lukewarm {
      (trials[i].timer, trials[i].tally) = (timer.always_on, tallies[k])
    }
  }
}

spec fn is_settled(trial: Trial, start: Trial, year: Year, max_lukewarm: Size) -> Bool {
  identical(trial.system, start.system)
    and trial.is_true_to(year)
    and (trial.tally.lukewarm_showers <= max_lukewarm
      or lukewarm_if_always_on(year, trial.system) > max_lukewarm)
}
