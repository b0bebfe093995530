// The search for one system's timer, as a state that says which timers to run next.
//
// There are too many settings to try them all, so it makes a few climbs and keeps the best result.
// A climb starts from the best of a list of settings, and moves to its best neighbor until none is
// better.
//
// Each round finds the best of a list of candidates. The order in which they're tried changes only
// how long that takes.
import ./evidence { Evidence, Logbook }
import ./heater { Heater }
import ./openings { Openings, shuffled }
import ./race { Run }
import ./rank { Candidate, Rank }
import ./rounding { Allowance, Rounding }
import ./tariff { PriceShares }
import ./timer { Timer }

// Each climb is named for where it starts, apart from the last, which goes on from the best so far.
//
// plain_search.tests defines who wins a tie, and a change to that would change some quotes' timers.
// The first three are rivals, and it prefers one period, then the cheapest hours, then a few hours.
// They're run in the reverse of that order, so each takes a tie from those before it. The last two
// are only there to improve on that timer, so they have to do better.
table Climb      | wins_ties: Bool {
  few_hours      | true
  cheapest_hours | true
  one_period     | true
  lead_ups       | false
  wide_steps     | false
}

// Returns the climb that follows this one. The first is :few_hours.
table next_climb(ended: Climb, prices_differ: Bool, could_save: Bool) -> Climb? {
  :few_hours      | true  | _     => :cheapest_hours
  :few_hours      | false | _     => :one_period
  :cheapest_hours | _     | _     => :one_period
  :one_period     | _     | true  => :lead_ups
  :one_period     | _     | false => none
  :lead_ups       | _     | _     => :wide_steps
  :wide_steps     | _     | _     => none
}

// The best timer of a climb so far.
data Leader { timer: Timer, rank: Rank }

// A leader from an earlier round keeps its lead in a tie.
const incumbent_place = -1

// More at once would take more memory, and make the race no faster.
const max_runs = 12

pub type Climber {
  heater: Heater,
  max_lukewarm: Size,
  evidence: Evidence,
  untried: List<Candidate>,  // What's left of this round. The last is tried first.
  tried_count: Size = 0,     // How many runs this round has had.
  leader: Leader? = none,
  openings: Frozen<Openings>,
  climb: Climb = :few_hours,
  best: Leader? = none,  // Of the climbs that have ended.
}

pub fn Climber.new(
  heater: Heater,
  max_lukewarm: Size,
  rounding: Rounding,
  shares: PriceShares,
  openings: Frozen<Openings>,
) -> Climber {
  evidence = Evidence(Allowance(rounding, heater), shares)
  Climber { heater, max_lukewarm, evidence, openings, untried: openings.few_hours }
}

// Adds the next runs. They can't learn from each other, so a round starts with few.
pub fn Climber.enter(edit self, owner: Int, at_least: Int, edit runs: List<Run>) {
  if @evidence.is_empty() {
    runs.push(@new_run(owner, Candidate { timer: timer.always_on, is_probe: true }))
    return
  }

  end = runs.size + max(at_least, min(@tried_count / 2, max_runs))
  while runs.size < end and @untried.pop() is some(candidate) {
    if candidate.is_probe and not @is_worth_probing(candidate.timer) { continue }
    floor = @evidence.floor(candidate.timer)
    if not @would_lead(floor.rank(candidate, @heater, @max_lukewarm)) { continue }

    guides = @evidence.guides(candidate.timer)
    if guides.more_hours.timer == candidate.timer {
      @consider(candidate, guides.more_hours)
    } else {
      runs.push(Run { ..@new_run(owner, candidate), rival: @leader?.rank, guides, floor })
      @tried_count += 1
    }
  }
}

fn Climber.is_worth_probing(self, probe: Timer) -> Bool {
  @leader is some(leader) and leader.rank.excess_showers > 0 and not probe.includes(leader.timer)
}

fn Climber.new_run(self, owner: Int, candidate: Candidate) -> Run {
  Run {
    owner,
    candidate,
    heater: Heater { ..@heater, timer: candidate.timer },
    allowance: @evidence.allowance,
    cheapest_share: @evidence.cheapest_share(candidate.timer),
    logbook: Logbook { timer: candidate.timer },
  }
}

pub fn Climber.learn(edit self, run: Run) {
  if run.is_finished { @consider(run.candidate, run.logbook) }
  @evidence.add(run.logbook, run.floor, run.is_finished)
}

fn Climber.consider(edit self, candidate: Candidate, finished: Logbook) {
  if candidate.is_probe { return }
  billed_kwh = finished.billed_degrees * @heater.kwh_per_degree
  rank = Rank(candidate, finished.lukewarm_showers, billed_kwh, @max_lukewarm)
  if @would_lead(rank) { @leader = Leader { timer: candidate.timer, rank } }
}

fn Climber.would_lead(self, rank: Rank) -> Bool {
  @leader is not some(leader) or rank < leader.rank
}

// Returns a leader's neighbors, in the reverse of the order to try them.
fn Climber.neighbors(self, leader: Leader) -> List<Candidate> {
  fewest_lukewarm = max(@evidence.floor(timer.always_on).lukewarm_showers, @max_lukewarm)
  needs_more_heat = leader.rank.lukewarm_showers > fewest_lukewarm
  settings = if @climb is :wide_steps {
    leader.timer.wide_neighbors()
  } else {
    leader.timer.neighbors()
  }

  shuffled(settings).sorted_by(candidate => {
    priority(candidate.timer.hour_count() - leader.timer.hour_count(), needs_more_heat)
  })
}

// Says how soon to try a neighbor that has this many more hours than the leader. Higher is sooner.
// A step in the direction that the leader needs is the likelier to win. Moving an hour comes last,
// since it's bounded by both adding and dropping one.
table priority(added_hours: Int, needs_more_heat: Bool) -> Int {
  0       | _     => 0
  1       | true  => 2
  -1      | false => 2
  1 or -1 | _     => 1
  _       | _     => added_hours.abs()  // These are wide steps, and the largest go first.
}

// Starts the next round if this one is over, and returns the best timer if that was the last. Call
// it only when all of the runs are in.
pub fn Climber.move_on(edit self) -> Timer? {
  if not @untried.is_empty() { return none }
  leader = @leader else panic("a run with no rival finishes")
  @tried_count = 0
  if leader.rank.place != incumbent_place {
    @leader = Leader { ..leader, rank: Rank { ..leader.rank, place: incumbent_place } }
    @untried = @neighbors(leader)
    return none
  }

  best = @best_with(leader)
  (@best, @leader) = (best, none)
  prices_differ = not @openings.cheapest_hours.is_empty()
  @climb = next_climb(@climb, prices_differ, best.could_save()) else return best.timer
  match @climb {
    :few_hours => @untried = @openings.few_hours
    :cheapest_hours => @untried = @openings.cheapest_hours
    :one_period => @untried = @openings.one_period
    :lead_ups => @untried = @openings.lead_ups
    :wide_steps => (@leader, @untried) = (best, @neighbors(best))
  }

  none
}

// Returns the best of all the climbs so far, given the result of the one that has just ended.
fn Climber.best_with(self, result: Leader) -> Leader {
  best = @best else return result
  if result.rank < best.rank or (result.rank == best.rank and @climb.wins_ties) {
    result
  } else {
    best
  }
}

// A system that's too cool is never recommended. Those, and the ones that use no electricity, also
// have the most timers that tie, and a tie takes a whole year's run to settle.
fn Leader.could_save(self) -> Bool { @rank.excess_showers == 0 and @rank.billed_kwh > 0 }
