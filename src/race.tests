import ./catalog { System }
import ./evidence { Evidence }
import ./heater { Tally }
import ./plain
import ./rounding { Rounding }
import ./samples { any_tariff, mild_year, priced, small_system, steady_year, wild_year }
import ./tariff { Rate, Tariff, one_price }
import ./timer { Timer }

fn new_run(year: Year, system: System, setting: Timer) -> Run {
  heater = Heater(system, setting)
  allowance = Allowance(Rounding(year), heater)
  Run {
    owner: 0,
    candidate: Candidate { timer: setting, place: 0 },
    heater,
    allowance,
    cheapest_share: Evidence(allowance, year.price_shares).cheapest_share(setting),
    logbook: Logbook { timer: setting },
  }
}

fn raced(year: Year, run: Run) -> Run {
  var runs: List<Run> = [run]
  race(year, 0, edit runs)
  runs[0]
}

fn evidence_of(year: Year, system: System, settings: [Timer]) -> Evidence {
  var runs = settings.map(setting => new_run(year, system, setting))
  race(year, 0, edit runs)
  var known = Evidence(runs[0].allowance, year.price_shares)
  for run in runs { known.add(run.logbook, run.floor, run.is_finished) }
  known
}

fn guided_run(year: Year, system: System, setting: Timer, known: Evidence) -> Run {
  Run {
    ..new_run(year, system, setting),
    guides: known.guides(setting),
    floor: known.floor(setting),
  }
}

// A floor only rises, so one that ends at the true figures was never above them. The guides differ
// from the timer by an hour, which makes their bounds tight.
test "no bound is ever above a timer's true figures" (
  system: System,
  setting: Timer,
  hours: [u8; 2],
  seed: u64,
  is_wild: Bool,
) {
  var year = if is_wild { wild_year(seed, 30) } else { mild_year(seed, 30) }
  year.price_shares = each(one_price, any_tariff(seed).shares())
  known = evidence_of(year, system, [
    timer.always_on,
    setting.switched(hours[0]),
    setting.switched(hours[1]),
  ])
  run = raced(year, guided_run(year, system, setting, known))
  tally = lanes.simulate(year, [run.heater])[0]
  expect run.is_finished
  expect run.floor.lukewarm_showers == tally.lukewarm_showers
  expect run.floor.backup_degrees * run.heater.kwh_per_degree == tally.backup_kwh
  expect run.floor.billed_degrees * run.heater.kwh_per_degree == tally.billed_kwh
}

test "a cheap hour can lower the bill, so the floor prices electricity at a timer's cheapest" {
  rates: List<Rate> = [Rate { from: 17, to: 18, eur_per_kwh: 0.1 }]
  year = priced(steady_year(26, 0.0, [19]), Tariff { eur_per_kwh: 0.4, years: 1, rates })
  known = evidence_of(year, small_system(), [timer.always_on, Timer.period(18, 1)])
  (earlier, later) = (known.floor(Timer.period(17, 2)), known.floor(Timer.period(18, 2)))
  expect later.billed_degrees == later.backup_degrees and later.backup_degrees > 1000.0
  expect earlier.billed_degrees == 0.25 * later.billed_degrees

  run = raced(year, guided_run(year, small_system(), Timer.period(17, 2), known))
  expect run.logbook.billed_degrees < 0.3 * later.billed_degrees
}

test "a timer's floor comes from timers with more hours and with fewer, and from no others" {
  year = steady_year(26, 0.0, [19, 19, 19, 19])
  known = evidence_of(year, small_system(), [timer.always_on, Timer.period(3, 2)])
  expect known.floor(Timer.period(3, 1)).lukewarm_showers >= 26
  expect known.floor(Timer.period(3, 1)).backup_degrees == 0.0
  expect known.floor(Timer.period(3, 3)).backup_degrees > 1000.0
  expect known.floor(Timer.period(4, 2)) == Floor {
    ..known.floor(timer.always_on),
    lukewarm_showers: known.floor(timer.always_on).cold_showers,
    backup_degrees: 0.0,
    billed_degrees: 0.0,
  }
}

test "a run is dropped once it's behind its rival, and finishes if it only ties" {
  year = steady_year(26, 0.0, [19])
  run = new_run(year, small_system(), timer.off)
  rival = Rank(Candidate { timer: timer.off, place: 1 }, 3, 0.0, 0)
  dropped = raced(year, Run { ..run, rival })
  expect not dropped.is_finished and dropped.floor.lukewarm_showers == 4

  equal = Rank(Candidate { timer: timer.off, place: 1 }, 26, 0.0, 0)
  expect raced(year, Run { ..run, rival: equal }).is_finished
}

test "a run that would only lose in the autumn is dropped in the spring" {
  var year = steady_year(26, 0.0, [19, 19])
  for edit day in year.days[..autumn] { day.hours[19].showers.truncate(0) }
  known = evidence_of(year, small_system(), [timer.always_on])
  run = guided_run(year, small_system(), timer.off, known)
  dropped = raced(year, Run { ..run, rival: Rank(run.candidate, 1, 0.0, 0) })
  expect dropped.floor.lukewarm_showers > 1
  expect dropped.logbook.spent_degrees[spring] != 0.0
  expect dropped.logbook.spent_degrees[spring + 1] == 0.0
}

test "a probe goes on until no part of it could win, whatever electricity it uses" {
  year = steady_year(26, 0.0, [19])
  rival = Rank(Candidate { timer: timer.off, place: 1 }, 3, 0.0, 0)
  (setting, is_finished) = each((Timer.period(16, 3), true), (timer.off, false))
  candidate = Candidate { timer: setting, is_probe: true }
  run = raced(year, Run { ..new_run(year, small_system(), setting), candidate, rival })
  expect run.is_finished == is_finished
  expect run.floor.cold_showers == if is_finished { 0 } else { 4 }
}

// A real allowance is so small that few showers fall inside it. These tests use a large one, so
// that a bound which forgets it shows.
const generous = Allowance { warmer_c: 5.0, backup_degrees: 100.0 }

fn generous_run(year: Year, setting: Timer) -> Run {
  Run { ..new_run(year, small_system(), setting), allowance: generous }
}

fn evidence_from(run: Run) -> Evidence {
  var known = Evidence(generous, one_price)
  known.add(run.logbook, run.floor, run.is_finished)
  known
}

fn showers_below(limit: F32, year: Year, heater: Heater) -> Int {
  Tally.total(plain.simulate(Year { ..year, lukewarm_below_c: limit }, heater)).lukewarm_showers
}

test "only showers that are lukewarm by more than the allowance count against fewer hours" (
  seed: u64,
) {
  year = mild_year(seed, 26)
  run = raced(year, generous_run(year, Timer.period(3, 2)))
  cold = showers_below(year.lukewarm_below_c - 5.0, year, run.heater)
  expect run.logbook.cold_between(0, leg_count) == cold
  expect run.floor.cold_showers == cold
  expect evidence_from(run).floor(Timer.period(3, 1)).lukewarm_showers == cold

  probe = Candidate { timer: run.heater.timer, is_probe: true }
  expect run.floor.rank(probe, run.heater, 0).lukewarm_showers == cold
}

test "a shower at just the allowance isn't cold" {
  var year = steady_year(26, 0.0, [19])  // With no heat, all of the water is at 15 °C.
  (limit, cold) = each((20.0, 0), (20.0001, 26))
  year.lukewarm_below_c = F32(limit)
  run = raced(year, generous_run(year, timer.off))
  expect run.floor.lukewarm_showers == 26 and run.floor.cold_showers == cold
}

test "a preview counts only the autumn's cold showers" {
  var year = steady_year(26, 0.0, [19])
  year.lukewarm_below_c = 18.0
  guides = evidence_from(raced(year, generous_run(year, timer.off))).guides(timer.off)
  run = raced(year, Run { ..generous_run(year, timer.off), guides })
  expect run.floor.lukewarm_showers == 26 and run.preview?.cold_showers == 0
}

test "more hours are allowed to use a little less electricity" {
  year = steady_year(26, 0.0, [19])
  run = raced(year, generous_run(year, Timer.period(3, 2)))
  saving = run.logbook.backup_degrees - evidence_from(run).floor(Timer.period(3, 3)).backup_degrees
  expect 100.0 <= saving <= 101.1
}
