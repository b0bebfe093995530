// The search for one system's timer, as a state that says which timers to run next.
//
// There are too many settings to try them all. So it takes the best setting of up to two hours, and
// the best single period of any length, improves each an hour at a time, and keeps the better one.
// If prices differ, it does the same from the best setting that's all the cheapest hours and one
// period more. If the result is comfortable and uses electricity, it climbs twice more: from the
// best setting whose periods lead up to showers, and then from the best so far, in wider steps.
//
// Each round finds the best of a list of candidates. The order in which they're tried changes only
// how long that takes.
import random
import ./evidence { Evidence, Logbook }
import ./heater { Heater }
import ./race { Run }
import ./rank { Candidate, Rank }
import ./rounding { Allowance, Rounding }
import ./tariff { PriceShares, one_price }
import ./timer { Timer, settable }
import ./weather { hours_per_day }
import ./year { Year }

// The best timer of a climb so far.
data Leader { timer: Timer, rank: Rank }

// A leader from an earlier round keeps its lead in a tie.
const incumbent_place = -1

// More at once would take more memory, and make the race no faster.
const max_runs = 12

// The candidates in the first round of each climb.
pub type Openings { basic: List<List<Candidate>>, lead_ups: List<Candidate> }

pub fn openings(year: Year) -> Frozen<Openings> {
  var basic: List<List<Candidate>> = [short_settings, period_settings]
  if year.price_shares != one_price {
    basic.insert(1, shuffled(cheapest_hours_and_a_period(year.price_shares)))
  }

  Frozen.of(Openings { basic, lead_ups: shuffled(lead_ups(year)) })
}

// The climbs, in order. Every system has the basic ones.
type Climb = basic(Int) | lead_up | wide

pub type Climber {
  heater: Heater,
  max_lukewarm: Size,
  evidence: Evidence,
  untried: List<Candidate>,  // What's left of this round. The last is tried first.
  tried_count: Size = 0,     // How many runs this round has had.
  leader: Leader? = none,
  openings: Frozen<Openings>,
  climb: Climb = :basic(0),
  best: Leader? = none,  // Of the climbs that have ended.
}

pub fn Climber.new(
  heater: Heater,
  max_lukewarm: Size,
  rounding: Rounding,
  shares: PriceShares,
  openings: Frozen<Openings>,
) -> Climber {
  evidence = Evidence(Allowance(rounding, heater), shares)
  Climber { heater, max_lukewarm, evidence, openings, untried: openings.basic[0] }
}

const short_settings: List<Candidate> = with_probes(shuffled(one_or_two_hours()))
const period_settings: List<Candidate> = shuffled(single_periods())

// When two hours aren't enough, most pairs are so much worse than the best that two whole blocks of
// hours are too. The probes for that come after enough pairs to have found a good leader.
const block_hours = 3
const pairs_before_probes = 40

fn with_probes(take candidates: List<Candidate>) -> List<Candidate> {
  tried_first = candidates.split_off(candidates.size - pairs_before_probes)
  for first in 0..hours_per_day by block_hours {
    for second in 0..first by block_hours {
      blocks = Timer.period(first, block_hours).joined(Timer.period(second, block_hours))
      candidates.push(Candidate { timer: blocks, is_probe: true })
    }
  }

  candidates + tried_first
}

fn one_or_two_hours() -> List<Timer> {
  var settings: List<Timer> = [timer.off]
  for first in 0..hours_per_day {
    one_hour = timer.off.switched(first)
    settings.push(one_hour)
    for second in 0..first { settings.push(one_hour.switched(second)) }
  }

  settings
}

fn single_periods() -> List<Timer> {
  var settings: List<Timer> = [timer.off, timer.always_on]
  for length in 1..hours_per_day {
    for start in 0..hours_per_day { settings.push(Timer.period(start, length)) }
  }

  settings
}

// It can pay to keep the tank hot all through the cheapest hours. The other climbs often can't get
// there, since no one of those hours helps by itself.
fn cheapest_hours_and_a_period(shares: PriceShares) -> List<Timer> {
  var cheapest_hours = timer.off
  for hour, share in shares {
    if share == shares.min() { cheapest_hours = cheapest_hours.switched(hour) }
  }

  settable(single_periods().map(period => period.joined(cheapest_hours)))
}

// That's enough for any four shower hours. More could double the time that a quote takes.
const max_lead_ups = 1800

// Heat that's made just before a shower has the least time to leak away, and leaves the most to the
// sun. So the best timer is usually near one whose periods all end at showers. If there are too
// many of those, the hours that draw the least water are left out.
fn lead_ups(year: Year) -> List<Timer> {
  var settings: List<Timer> = [timer.off]
  for hour in year.shower_hours() {
    periods = List.filled_by(hours_per_day, length => Timer.period(hour - length, length))
    combined = settings.flat_map(setting => periods.map(period => setting.joined(period)))
    allowed = settable(combined)
    if allowed.size > max_lead_ups { break }
    settings = allowed
  }

  settings
}

// In a random order, a nearly best candidate turns up early, and the rest are dropped sooner.
fn shuffled(settings: [Timer]) -> List<Candidate> {
  var candidates =
    List.filled_by(settings.size, i => Candidate { timer: settings[i], place: i16(i) })
  var rng = random.new(0)
  rng.shuffle(edit candidates)
  candidates
}

// Adds the next runs. They can't learn from each other, so a round starts with few.
pub fn Climber.enter(edit self, owner: Int, at_least: Int, edit runs: List<Run>) {
  if @evidence.is_empty() {
    runs.push(@new_run(owner, Candidate { timer: timer.always_on, is_probe: true }))
    return
  }

  end = runs.size + max(at_least, min(@tried_count / 2, max_runs))
  while runs.size < end and @untried.pop() is some(candidate) {
    if candidate.is_probe and not @is_worth_probing(candidate.timer) { continue }
    floor = @evidence.floor(candidate.timer)
    if not @would_lead(floor.rank(candidate, @heater, @max_lukewarm)) { continue }

    guides = @evidence.guides(candidate.timer)
    if guides.more_hours.timer == candidate.timer {
      @consider(candidate, guides.more_hours)
    } else {
      runs.push(Run { ..@new_run(owner, candidate), rival: @leader?.rank, guides, floor })
      @tried_count += 1
    }
  }
}

fn Climber.is_worth_probing(self, probe: Timer) -> Bool {
  @leader is some(leader) and leader.rank.excess_showers > 0 and not probe.includes(leader.timer)
}

fn Climber.new_run(self, owner: Int, candidate: Candidate) -> Run {
  Run {
    owner,
    candidate,
    heater: Heater { ..@heater, timer: candidate.timer },
    allowance: @evidence.allowance,
    cheapest_share: @evidence.cheapest_share(candidate.timer),
    logbook: Logbook { timer: candidate.timer },
  }
}

pub fn Climber.learn(edit self, run: Run) {
  if run.is_finished { @consider(run.candidate, run.logbook) }
  @evidence.add(run.logbook, run.floor, run.is_finished)
}

fn Climber.consider(edit self, candidate: Candidate, finished: Logbook) {
  if candidate.is_probe { return }
  billed_kwh = finished.billed_degrees * @heater.kwh_per_degree
  rank = Rank(candidate, finished.lukewarm_showers, billed_kwh, @max_lukewarm)
  if @would_lead(rank) { @leader = Leader { timer: candidate.timer, rank } }
}

fn Climber.would_lead(self, rank: Rank) -> Bool {
  @leader is not some(leader) or rank < leader.rank
}

// Returns a leader's neighbors, in the reverse of the order to try them. Moving an hour comes last,
// since it's bounded by both adding and dropping one.
fn Climber.neighbors(self, leader: Leader) -> List<Candidate> {
  fewest_lukewarm = max(@evidence.floor(timer.always_on).lukewarm_showers, @max_lukewarm)
  wanted_change = if leader.rank.lukewarm_showers > fewest_lukewarm { 1 } else { -1 }
  settings = if @climb is :wide { leader.timer.wide_neighbors() } else { leader.timer.neighbors() }
  shuffled(settings).sorted_by(candidate => {
    change = candidate.timer.hour_count() - leader.timer.hour_count()
    change.abs() + Int(change == wanted_change)
  })
}

// Starts the next round if this one is over, and returns the best timer if that was the last. Call
// it only when all of the runs are in.
pub fn Climber.move_on(edit self) -> Timer? {
  if not @untried.is_empty() { return none }
  leader = @leader else panic("a run with no rival finishes")
  @tried_count = 0
  if leader.rank.place != incumbent_place {
    @leader = Leader { ..leader, rank: Rank { ..leader.rank, place: incumbent_place } }
    @untried = @neighbors(leader)
    return none
  }

  best = @best_with(leader)
  (@best, @leader) = (best, none)
  match @climb {
    :basic(n) if n + 1 < @openings.basic.size =>
      (@climb, @untried) = (:basic(n + 1), @openings.basic[n + 1])
    :basic(_) if best.could_save() => (@climb, @untried) = (:lead_up, @openings.lead_ups)
    :lead_up => {
      (@climb, @leader) = (:wide, best)
      @untried = @neighbors(best)
    }
    else => return best.timer
  }

  none
}

// Of two basic climbs that end in a tie, the later wins. Any other has to do better.
fn Climber.best_with(self, result: Leader) -> Leader {
  best = @best else return result
  if result.rank < best.rank or (result.rank == best.rank and @climb is :basic(_)) {
    result
  } else {
    best
  }
}

// A system that's too cool is never recommended. Those, and the ones that use no electricity, also
// have the most timers that tie, and a tie takes a whole year's run to settle.
fn Leader.could_save(self) -> Bool { @rank.excess_showers == 0 and @rank.billed_kwh > 0 }
