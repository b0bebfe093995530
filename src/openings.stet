// The lists of timers that the climbs start from. They're made once, for all of a year's systems.
import random
import ./rank { Candidate }
import ./tariff { PriceShares, one_price }
import ./timer { Timer, settable }
import ./weather { hours_per_day }
import ./year { Year }

// In each list, the last is tried first.
pub data Openings {
  few_hours: List<Candidate>,
  cheapest_hours: List<Candidate>,  // This is empty if every hour has the same price.
  one_period: List<Candidate>,
  lead_ups: List<Candidate>,
}

pub fn Openings.new(year: Year) -> Openings {
  cheapest_hours: List<Candidate> = if year.price_shares == one_price {
    []
  } else {
    shuffled(cheapest_hours_and_a_period(year.price_shares))
  }

  Openings { few_hours, cheapest_hours, one_period, lead_ups: shuffled(lead_ups(year)) }
}

// These two are the same for every year.
const few_hours: List<Candidate> = with_probes(shuffled(one_or_two_hours()))
const one_period: List<Candidate> = shuffled(single_periods())

// When two hours aren't enough, most pairs are so much worse than the best that two whole blocks of
// hours are too. The probes for that come after enough pairs to have found a good leader.
const block_hours = 3
const pairs_before_probes = 40

fn with_probes(take candidates: List<Candidate>) -> List<Candidate> {
  tried_first = candidates.split_off(candidates.size - pairs_before_probes)
  for first in 0..hours_per_day by block_hours {
    for second in 0..first by block_hours {
      blocks = Timer.period(first, block_hours).joined(Timer.period(second, block_hours))
      candidates.push(Candidate { timer: blocks, is_probe: true })
    }
  }

  candidates + tried_first
}

fn one_or_two_hours() -> List<Timer> {
  var settings: List<Timer> = [timer.off]
  for first in 0..hours_per_day {
    one_hour = timer.off.switched(first)
    settings.push(one_hour)
    for second in 0..first { settings.push(one_hour.switched(second)) }
  }

  settings
}

fn single_periods() -> List<Timer> {
  var settings: List<Timer> = [timer.off, timer.always_on]
  for length in 1..hours_per_day {
    for start in 0..hours_per_day { settings.push(Timer.period(start, length)) }
  }

  settings
}

// It can pay to keep the tank hot all through the cheapest hours. The other climbs often can't get
// there, since no one of those hours helps by itself.
fn cheapest_hours_and_a_period(shares: PriceShares) -> List<Timer> {
  var cheapest_hours = timer.off
  for hour, share in shares {
    if share == shares.min() { cheapest_hours = cheapest_hours.switched(hour) }
  }

  settable(single_periods().map(period => period.joined(cheapest_hours)))
}

// That's enough for any four shower hours. More could double the time that a quote takes.
const max_lead_ups = 1800

// Heat that's made just before a shower has the least time to leak away, and leaves the most to the
// sun. So the best timer is usually near one whose periods all end at showers. If there are too
// many of those, the hours that draw the least water are left out.
fn lead_ups(year: Year) -> List<Timer> {
  var settings: List<Timer> = [timer.off]
  for hour in year.shower_hours() {
    periods = List.filled_by(hours_per_day, length => Timer.period(hour - length, length))
    combined = settings.flat_map(setting => periods.map(period => setting.joined(period)))
    allowed = settable(combined)
    if allowed.size > max_lead_ups { break }
    settings = allowed
  }

  settings
}

// In a random order, a nearly best candidate turns up early, and the rest are dropped sooner.
pub fn shuffled(settings: [Timer]) -> List<Candidate> {
  var candidates =
    List.filled_by(settings.size, i => Candidate { timer: settings[i], place: i16(i) })
  var rng = random.new(0)
  rng.shuffle(edit candidates)
  candidates
}
