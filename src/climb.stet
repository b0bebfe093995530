// The search for one system's timer, as a state that says which timers to run next.
//
// There are too many settings to try them all. So it takes the best setting of up to two hours, and
// the best single period of any length, improves each an hour at a time, and keeps the better one.
//
// Each round finds the best of a list of candidates. The order in which they're tried changes only
// how long that takes.
import random
import ./heater { Heater }
import ./race { Run }
import ./rank { Candidate, Rank }
import ./timer { Timer }
import ./weather { hours_per_day }

// The best timer of a climb so far.
data Leader { timer: Timer, rank: Rank }

// A leader from an earlier round keeps its lead in a tie.
const incumbent_place = -1

pub type Climber {
  heater: Heater,
  untried: List<Candidate>,  // What's left of this round. The last is tried first.
  tried_count: Size = 0,     // How many runs this round has had.
  leader: Leader? = none,
  from_hours: Leader? = none,  // The first climb's result, once that has ended.
}

pub fn Climber.new(heater: Heater) -> Climber { Climber { heater, untried: short_settings } }

const short_settings: List<Candidate> =
  shuffled(one_or_two_hours()).sorted_by(candidate => -candidate.timer.hour_count())

const period_settings: List<Candidate> = shuffled(single_periods())

fn one_or_two_hours() -> List<Timer> {
  var settings: List<Timer> = [timer.off]
  for first in 0..hours_per_day {
    one_hour = timer.off.switched(first)
    settings.push(one_hour)
    for second in 0..first { settings.push(one_hour.switched(second)) }
  }

  settings
}

fn single_periods() -> List<Timer> {
  var settings: List<Timer> = [timer.off, timer.always_on]
  for length in 1..hours_per_day {
    for start in 0..hours_per_day { settings.push(Timer.period(start, length)) }
  }

  settings
}

// In a random order, a nearly best candidate turns up early, and the rest are dropped sooner.
fn shuffled(settings: [Timer]) -> List<Candidate> {
  var candidates =
    List.filled_by(settings.size, i => Candidate { timer: settings[i], place: i32(i) })
  var rng = random.new(0)
  rng.shuffle(edit candidates)
  candidates
}

// Adds the next runs. They can't learn from each other, so a round starts with few.
pub fn Climber.enter(edit self, owner: Int, at_least: Int, edit runs: List<Run>) {
  for _ in 0..max(at_least, @tried_count / 2) {
    candidate = @untried.pop() else return
    heater = Heater { ..@heater, timer: candidate.timer }
    runs.push(Run { owner, candidate, heater, rival: @leader?.rank })
    @tried_count += 1
  }
}

pub fn Climber.learn(edit self, run: Run) {
  rank = run.rank else return
  if @leader is not some(leader) or rank < leader.rank {
    @leader = Leader { timer: run.candidate.timer, rank }
  }
}

// Starts the next round if this one is over, and returns the best timer if that was the last. Call
// it only when all of the runs are in.
pub fn Climber.move_on(edit self) -> Timer? {
  if not @untried.is_empty() { return none }
  leader = @leader else panic("a run with no rival finishes")
  @tried_count = 0
  if leader.rank.place != incumbent_place {
    @leader = Leader { ..leader, rank: Rank { ..leader.rank, place: incumbent_place } }
    @untried = shuffled(leader.timer.neighbors())
  } else if @from_hours is some(other) {
    return if other.rank < leader.rank { other.timer } else { leader.timer }
  } else {
    @from_hours = @leader.take()
    @untried = period_settings
  }

  none
}
