// The plain search, which runs every timer that it tries through the whole year. It defines the
// answer, and search.tests compares the fast search with it.
import ./catalog { System }
import ./heater { Heater, Tally }
import ./lanes
import ./search { Trial }
import ./tariff { one_price }
import ./timer { Timer }
import ./weather { hours_per_day }
import ./year { Year }

// How good a timer is. Lower is better, and the first field that differs decides. The bill is in
// kWh at the day's dearest price.
pub data Rank {
  excess_showers: Int,  // Lukewarm showers beyond the comfort target.
  billed_kwh: Int,      // Whole kWh, so that a trifle isn't worth a cool shower or an extra hour.
  lukewarm_showers: Int,
  hour_count: Int,
  billed_wh: Int,
}

pub Rank is Ordered

pub fn rank(trial: Trial, max_lukewarm: Size) -> Rank {
  Rank(trial.timer, trial.tally, max_lukewarm)
}

fn Rank.new(setting: Timer, tally: Tally, max_lukewarm: Size) -> Rank {
  Rank {
    excess_showers: max(tally.lukewarm_showers - max_lukewarm, 0),
    billed_kwh: rounded(tally.billed_kwh),
    lukewarm_showers: tally.lukewarm_showers,
    hour_count: setting.hour_count(),
    billed_wh: rounded(1000.0 * tally.billed_kwh),
  }
}

fn rounded(energy: F64) -> Int {
  energy.round().to_int() else panic("the backup's power is limited")
}

// Returns a trial for each system, in order, with the best timer that was found for it. That's the
// one that it gets without a tariff, unless a search at the tariff's prices finds a better one.
pub fn best_timers(year: Year, systems: [System], max_lukewarm: Size) -> List<Trial> {
  var best = searched(Year { ..year, price_shares: one_price }, systems, max_lukewarm)
  if year.price_shares == one_price { return best }

  tallies = lanes.simulate(year, best.map(trial => Heater(trial.system, trial.timer)))
  for i, priced in searched(year, systems, max_lukewarm) {
    best[i].tally = tallies[i]
    if rank(priced, max_lukewarm) < rank(best[i], max_lukewarm) { best[i] = priced }
  }

  best
}

fn searched(year: Year, systems: [System], max_lukewarm: Size) -> List<Trial> {
  var climbs: List<List<Trial>> = [
    climb(year, systems, [timer.off] + single_periods(), max_lukewarm),
  ]
  if year.price_shares != one_price {
    climbs.push(climb(year, systems, with_cheapest_hours(year), max_lukewarm))
  }

  climbs.push(climb(year, systems, [timer.off] + one_or_two_hours(), max_lukewarm))
  List.filled_by(systems.size, i => {
    basic = climbs.map(trials => trials[i]).sorted_by(trial => rank(trial, max_lukewarm))[0]
    searched_further(year, basic, max_lukewarm)
  })
}

// Only a system that's comfortable and uses electricity is searched further.
fn searched_further(year: Year, basic: Trial, max_lukewarm: Size) -> Trial {
  if basic.tally.lukewarm_showers > max_lukewarm or basic.tally.billed_kwh < 0.5 { return basic }
  other = climb(year, [basic.system], ending_at_showers(year), max_lukewarm)[0]
  var best: List<Trial> = [
    if rank(other, max_lukewarm) < rank(basic, max_lukewarm) { other } else { basic },
  ]
  improve(year, edit best, max_lukewarm, setting => setting.wide_neighbors())
  best[0]
}

// Every way to be on for some hours just before each shower hour, for as many of those hours as
// give no more than 1,800 settings.
fn ending_at_showers(year: Year) -> List<Timer> {
  var settings: List<Timer> = [timer.off]
  for shower_hour in year.shower_hours() {
    var extended = Set<Timer>()
    for start in settings {
      var setting = start
      extended.add(setting)
      for hour in reverse shower_hour - 23..shower_hour {
        if not setting.is_on(hour) { setting = setting.switched(hour) }
        if setting.period_count() <= 3 { extended.add(setting) }
      }
    }

    if extended.size > 1800 { break }
    settings = extended.keys()
  }

  settings
}

fn with_cheapest_hours(year: Year) -> List<Timer> {
  var settings = List<Timer>()
  for period in [timer.off] + single_periods() {
    var setting = period
    for hour in 0..hours_per_day {
      is_cheapest = year.price_shares.all(share => year.price_shares[hour] <= share)
      if is_cheapest and not setting.is_on(hour) { setting = setting.switched(hour) }
    }

    if setting.period_count() <= 3 { settings.push(setting) }
  }

  settings
}

fn one_or_two_hours() -> List<Timer> {
  var settings = List<Timer>()
  for first in 0..hours_per_day {
    one_hour = timer.off.switched(first)
    settings.push(one_hour)
    for second in 0..first { settings.push(one_hour.switched(second)) }
  }

  settings
}

fn single_periods() -> List<Timer> {
  var settings: List<Timer> = [timer.always_on]
  for length in 1..hours_per_day {
    for start in 0..hours_per_day { settings.push(Timer.period(start, length)) }
  }

  settings
}

// A timer to try on the system at this index.
data Proposal { index: Int, timer: Timer }

// Tries each system with these settings, and then with the neighbors of its best until none is
// better.
fn climb(year: Year, systems: [System], settings: [Timer], max_lukewarm: Size) -> List<Trial> {
  tallies = lanes.simulate(year, systems.map(system => Heater(system, settings[0])))
  var best = List.filled_by(systems.size, i => {
    Trial { system: systems[i], timer: settings[0], tally: tallies[i] }
  })

  openers = settings[1..].flat_map(setting => {
    List.filled_by(systems.size, index => Proposal { index, timer: setting })
  })

  _ = keep_better(year, edit best, openers, max_lukewarm)
  improve(year, edit best, max_lukewarm, setting => setting.neighbors())
  best
}

fn improve(
  year: Year,
  edit best: [Trial],
  max_lukewarm: Size,
  neighbors: fn(Timer) -> List<Timer>,
) {
  var climbing = List.filled_by(best.size, index => index)
  while not climbing.is_empty() {
    proposals = climbing.flat_map(index => {
      neighbors(best[index].timer).map(setting => Proposal { index, timer: setting })
    })

    climbing = keep_better(year, edit best, proposals, max_lukewarm).keys()
  }
}

// Keeps each proposal that beats its system's best, and returns the systems that got a new one.
fn keep_better(
  year: Year,
  edit best: [Trial],
  proposals: [Proposal],
  max_lukewarm: Size,
) -> Set<Int> {
  heaters = proposals.map(proposal => Heater(best[proposal.index].system, proposal.timer))
  var improved = Set<Int>()
  for i, tally in lanes.simulate(year, heaters) {
    proposal = proposals[i]
    edit trial = best[proposal.index]
    if Rank(proposal.timer, tally, max_lukewarm) < rank(trial, max_lukewarm) {
      trial.timer = proposal.timer
      trial.tally = tally
      improved.add(proposal.index)
    }
  }

  improved
}
