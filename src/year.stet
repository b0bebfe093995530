// The weather and the family's habits, laid out hour by hour. Every system faces the same year.
import time
import ./household { Household }
import ./weather { Weather, hours_per_day }

// A shower draws its water in equal sips, none of which is more than a layer of the smallest tank.
pub const max_sip_litres = 5.0

// A simulation first runs the year's last days without counting them, so that 1 January starts
// with what December left in the tank.
const warm_up_day_count = 7

pub data Shower { sip_count: Int, sip_litres: F32 }

pub fn Shower.new(litres: F64) -> Shower {
  sip_count = (litres / max_sip_litres).ceil().to_int() else panic("a shower's size is limited")
  Shower { sip_count, sip_litres: F32(litres / F64(sip_count)) }
}

// Temperatures are in °C, and the sun is in W/m².
pub data Hour { sun: F32, air: F32, showers: List<Shower> = [] }
pub data Day { month: Int, mains: F32, hours: List<Hour> } where hours.size == hours_per_day
pub data Year { days: List<Day>, shower_c: F32, lukewarm_below_c: F32 } where days.size > 0

pub fn Year.new(weather: Weather, household: Household) -> Year {
  // Both of these years begin on a Monday.
  number = if weather.day_count() == 366 { 2024 } else { 2018 }
  new_year = time.Date { year: number, month: 1, day: 1 }

  var days = List<Day>()
  for index, date in new_year.through(time.Date { year: number, month: 12, day: 31 }) {
    var hours = weather.hours[index * hours_per_day..(index + 1) * hours_per_day].map(hour => Hour {
      sun: F32(hour.sun),
      air: F32(hour.air),
    })

    for habit in household.habits_on(date) {
      hours[habit.hour].showers.grow_by(habit.count, Shower(habit.litres))
    }

    days.push(Day { month: date.month, mains: F32(weather.mains_c(index)), hours })
  }

  Year {
    days,
    shower_c: F32(household.shower_c),
    lukewarm_below_c: F32(household.lukewarm_below_c),
  }
}

pub fn Year.warm_up_days(self) -> [Day] { @days.last_items(warm_up_day_count) }

pub fn Year.shower_count(self) -> Int { @days.sum(day => day.hours.sum(hour => hour.showers.size)) }
