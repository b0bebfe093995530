// A second opinion on a whole year, written from README.md and NOTES.md. It works in F64s, joules
// and litres, with a calendar of its own, and shares no code with the program. So it can see a slip
// in Heater.new or Year.new, or one that was made in both simulations and in their model.
import ./catalog { System }
import ./household { Household, Weekday }
import ./month_day { MonthDay }
import ./tariff { Tariff }
import ./timer { Timer }
import ./weather { Hour, Weather }

// Heat is in joules.
pub data Figures {
  coolest_c: List<F64> = [],  // For each shower.
  top_c: List<F64> = [],      // For each hour.
  solar: F64 = 0.0,
  backup: F64 = 0.0,
  backup_by_hour: [F64; 24] = [0.0; 24],
  used: F64 = 0.0,
  lost: F64 = 0.0,
  vented: F64 = 0.0,
}

type Bench { system: System, layers: [F64; 8], figures: Figures = Figures {} }

pub fn simulate(climate: Weather, family: Household, system: System, setting: Timer) -> Figures {
  day_count = climate.hours.size / 24
  var bench = Bench { system, layers: [mains_c(climate, day_count - 28); 8] }
  for count in -28..day_count {
    if count == 0 { bench.figures = Figures {} }
    day = (count + day_count) % day_count
    mains = mains_c(climate, day)
    showers = showers_on(family, day, day_count)
    for clock in 0..24 {
      for litres in showers[clock] { bench.shower(litres, family.shower_c, mains) }
      hour = climate.hours[24 * day + clock]
      if hour.sun > 0.0 { bench.shine(hour) }
      if (setting.bits >> clock) % 2 == 1 { bench.heat(clock) }
      bench.figures.top_c.push(bench.layers[7])
      bench.leak(hour.air)
    }
  }

  bench.figures
}

pub fn mains_c(climate: Weather, day: Int) -> F64 {
  var total = 0.0
  for ago in 1..=720 {
    total += climate.hours[(24 * day - ago + climate.hours.size) % climate.hours.size].air
  }

  min(max(total / 720.0, 4.0), 30.0)
}

pub fn date_of(day: Int, day_count: Int) -> MonthDay {
  lengths = [31, day_count - 337, 31, 30, 31, 30, 31, 31, 30, 31, 30, 31]
  var month = 0, left = day
  while left >= lengths[month] { (month, left) = (month + 1, left - lengths[month]) }
  MonthDay { month: month + 1, day: left + 1 }
}

// Returns the litres of the showers in each hour of a day. Day 0 is a Monday.
pub fn showers_on(family: Household, day: Int, day_count: Int) -> List<List<F64>> {
  number = date_number(date_of(day, day_count))
  is_away = family.away.any(absence => {
    (from, to) = (date_number(absence.from), date_number(absence.to))
    (number - from + 1300) % 1300 <= (to - from + 1300) % 1300
  })

  weekday = [Weekday.mon, :tue, :wed, :thu, :fri, :sat, :sun][day % 7]
  List.filled_by(24, clock => family.showers.flat_map(habit => {
    is_skipped = is_away or (habit.days is some(days) and not days.has(weekday))
    List.filled(if habit.hour == clock and not is_skipped { habit.count } else { 0 }, habit.litres)
  }))
}

// Returns each hour's price, in euros for a kWh.
pub fn prices(tariff: Tariff) -> [F64; 24] {
  var by_hour = [F64(tariff.eur_per_kwh.units) / 10_000.0; 24]
  for rate in tariff.rates {
    var clock: Int = rate.from
    while clock != rate.to {
      by_hour[clock] = F64(rate.eur_per_kwh.units) / 10_000.0
      clock = (clock + 1) % 24
    }
  }

  by_hour
}

pub fn Figures.euros(self, by_hour: [F64; 24]) -> F64 {
  var total = 0.0
  for clock, joules in @backup_by_hour { total += by_hour[clock] * joules / 3_600_000.0 }
  total
}

fn date_number(date: MonthDay) -> Int { 100 * date.month + date.day }

fn Bench.layer_litres(self) -> F64 { F64(@system.tank.litres) / 8.0 }

fn Bench.joules(self, degrees: F64) -> F64 { 4186.0 * @layer_litres() * degrees }

// What's left of a gap in temperature after an hour, if heat crosses it at this rate.
fn Bench.gap_left(self, watts_per_degree: F64) -> F64 {
  (-3600.0 * watts_per_degree / @joules(8.0)).exp()
}

fn Bench.shower(edit self, litres: F64, shower_c: F64, mains: F64) {
  var sip_count = 1, coolest = @layers[7]
  while litres > 5.0 * F64(sip_count) { sip_count += 1 }
  for _ in 0..sip_count {
    hot = @layers[7]
    coolest = min(coolest, hot)
    sip = litres / F64(sip_count)
    @figures.used += 4186.0 * sip * (min(hot, shower_c) - mains)

    from_tank = if hot > shower_c { sip * (shower_c - mains) / (hot - mains) } else { sip }
    share = from_tank / @layer_litres()
    var refilled = copy @layers
    refilled[7] = mains
    refilled.sort()
    for i in 0..8 {
      @layers[i] = (1.0 - share) * @layers[i] + share * refilled[i]
    }
  }

  @figures.coolest_c.push(coolest)
}

fn Bench.shine(edit self, hour: Hour) {
  panel = @system.panel
  hottest = hour.air + panel.efficiency * hour.sun / panel.loss_w_per_m2_k
  left = @gap_left(F64(@system.panel_count) * panel.area_m2 * panel.loss_w_per_m2_k)
  for i in 0..8 {
    warmed = max(@layers[i], hottest - left * (hottest - @layers[i]))
    @figures.solar += @joules(warmed - @layers[i])
    @figures.vented += @joules(max(warmed - 95.0, 0.0))
    @layers[i] = min(warmed, 95.0)
  }
}

// The element brings the coolest water in the upper half up to the next layer, and so on.
fn Bench.heat(edit self, clock: Int) {
  thermostat = @system.tank.thermostat_c
  var left = 3_600_000.0 * @system.tank.backup_kw
  for last in 4..8 {
    next = if last == 7 { thermostat } else { min(@layers[last + 1], thermostat) }
    per_degree = @joules(F64(last - 3))
    rise = max(min(next - @layers[last], left / per_degree), 0.0)
    for i in 4..=last { @layers[i] += rise }
    left -= rise * per_degree
    @figures.backup += rise * per_degree
    @figures.backup_by_hour[clock] += rise * per_degree
  }
}

fn Bench.leak(edit self, air: F64) {
  left = @gap_left(@system.tank.loss_w_per_k)
  var cooled = [0.0; 8]
  for i in 0..8 {
    cooled[i] = air + left * (@layers[i] - air)
    @figures.lost += @joules(@layers[i] - cooled[i])
  }

  for i in 0..8 {
    @layers[i] = 0.9 * cooled[i] + 0.05 * (cooled[max(i - 1, 0)] + cooled[min(i + 1, 7)])
  }
}
