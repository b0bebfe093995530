// The weather and the family's habits, laid out hour by hour. Every system faces the same year.
import ./household { Habit, Household, HoursPerYear }
import ./tariff { PriceShares, one_price }
import ./weather { Weather, hours_per_day }

// A shower draws its water in equal sips, none of which is more than a layer of the smallest tank.
pub const max_sip_litres = 5.0

// A simulation first runs the year's last days without counting them, so that 1 January starts
// with what December left in the tank. It starts them cold, and a tank that only the sun heats
// takes weeks to forget that.
const warm_up_day_count = 28

pub data Shower { sip_count: Int, sip_litres: F32 }

pub fn Shower.new(litres: F64) -> Shower {
  claim if 1.0 <= litres <= 1000.0 {
    1 <= result.sip_count
      and F64(result.sip_litres) <= 5.0001
      and (F64(result.sip_count) * F64(result.sip_litres) - litres).abs() <= 0.001
  }

  sip_count = (litres / max_sip_litres).ceil().to_int() else panic("a shower's size is limited")
  Shower { sip_count, sip_litres: F32(litres / F64(sip_count)) }
}

// Temperatures are in °C, and the sun is in W/m².
pub data Hour { sun: F32, air: F32, showers: List<Shower> = [] }
pub data Day { month: Int, mains: F32, hours: List<Hour> } where hours.size == hours_per_day

pub data Year {
  days: List<Day>,
  shower_c: F32,
  lukewarm_below_c: F32,
  price_shares: PriceShares = one_price,
} where days.size > 0

pub fn Year.new(weather: Weather, household: Household) -> Year {
  // Both simulations run this year, so comparing them can't show a slip here.
  claim identical(result.shower_c, F32(household.shower_c))
  claim identical(result.lukewarm_below_c, F32(household.lukewarm_below_c))
  claim identical(result.price_shares, household.electricity?.shares() else one_price)

  // Every hour of the weather is there, in its place.
  claim 24 * result.days.size == weather.hours.size
  claim every index, day in result.days {
    every clock, hour in day.hours { has_weather(hour, weather.hours[24 * index + clock]) }
  }

  dates = weather.dates()
  days = List.filled_by(weather.day_count(), index => Day {
    month: dates[index].month,
    mains: F32(weather.mains_c(index)),
    hours: lay_out(
      weather.hours[index * hours_per_day..(index + 1) * hours_per_day],
      household.habits_on(dates[index]),
    ),
  })

  Year {
    days,
    shower_c: F32(household.shower_c),
    lukewarm_below_c: F32(household.lukewarm_below_c),
    price_shares: household.electricity?.shares() else one_price,
  }
}

// An overheating limit doesn't change the year that's simulated.
pub proof fn year_ignores_limit(weather: Weather, household: Household, limit: HoursPerYear?) {
  claim identical(
    Year(weather, Household { ..household, max_overheated_hours: limit }),
    Year(weather, household),
  )
}

// Returns a day's hours, from its weather and the habits that are kept on it.
fn lay_out(outside: [weather.Hour], habits: [Habit]) -> List<Hour> {
  claim result.size == outside.size
  claim every clock, hour in result { has_weather(hour, outside[clock]) }

  // Each hour has as many showers as its habits ask for.
  claim every clock, hour in result { hour.showers.size == showers_at(clock, habits) }

  var hours = outside.map(hour => Hour { sun: F32(hour.sun), air: F32(hour.air) })
  for index, habit in habits {
    invariant every clock, hour in hours {
      has_weather(hour, outside[clock]) and hour.showers.size == showers_at(clock, habits[..index])
    }

    hours[habit.hour].showers.grow_by(habit.count, Shower(habit.litres))
  }

  hours
}

spec fn has_weather(hour: Hour, outside: weather.Hour) -> Bool {
  identical(hour.sun, F32(outside.sun)) and identical(hour.air, F32(outside.air))
}

spec fn showers_at(clock: Int, habits: [Habit]) -> Int {
  habits.sum(habit => if habit.hour == clock { habit.count } else { 0 })
}

pub fn Year.warm_up_days(self) -> [Day] { @days.last_items(warm_up_day_count) }

// Returns the hours of the day that ever have a shower, from the one that draws the most water.
pub fn Year.shower_hours(self) -> List<Int> {
  litres = List.filled_by(hours_per_day, clock => @days.sum(day => {
    day.hours[clock].showers.sum(shower => F64(shower.sip_count) * F64(shower.sip_litres))
  }))

  List
    .filled_by(hours_per_day, clock => clock)
    .filter(clock => litres[clock] > 0.0)
    .sorted_by(clock => -litres[clock])
}

pub fn Year.shower_count(self) -> Int { @days.sum(day => day.hours.sum(hour => hour.showers.size)) }
