// How far rounding can bend the rule that lets one timer's year bound another's.
//
// In exact arithmetic, every step of the model keeps a warmer tank warmer, layer by layer, and
// gives it no more heat than the cooler one. So more timer hours never mean more lukewarm showers,
// nor less electricity, apart from the heat that the tank had at the start.
//
// With F32s, a layer of the tank with fewer hours can end up a little warmer. But for the same
// reasons no step adds to the sum of those excesses, except by its own rounding, and the heat that
// leaks to the air shrinks it. The backup and the mains' inlet take the layers to be in order, as
// they are but for rounding.
//
// A bill weighs each hour's electricity by a share of at most 1. In any hour that both timers have,
// the warmer tank takes no more than the cooler, except by what that hour removes from those
// excesses. So the allowance for electricity is enough for a bill too.
//
// None of this is proved. If you change the model, check that it all still holds.
import ./heater { Heater }
import ./weather { hours_per_day }
import ./year { Day, Year }

// Water is between -60 and 95 °C, where a result is rounded by at most this much.
const unit = 1.0 / 262_144.0

// These are over all the layers. At worst a sip is off by 11 units, the sun by 27, the backup by
// 26, cooling by 21 and conduction by 15.
const units_per_sip = 16
const units_per_hour = 96

// Returns the heat that a shower used, from the heat in the water that it drew and the fall in the
// tank's layers. Those differ by rounding, and the fall is the one to believe: a spent tank sticks
// just above the mains, where each sip would draw the same trace of heat again. Any more difference
// than rounding explains is a fault, so it's left for the balance to show.
pub inline fn used_degrees(drawn: F32, fall: F32, sip_count: Int) -> F32 {
  slack = F32(unit * F64(units_per_sip)) * F32(sip_count)
  min(max(fall, drawn - slack), drawn + slack)
}

// The most that rounding adds to or takes from one tank, in degrees.
pub data Rounding { worst_day: F64, whole_year: F64 }

pub fn Rounding.new(year: Year) -> Rounding {
  Rounding {
    worst_day: year.days.map(rounding_in).max() else panic("a year has days"),
    whole_year: year.warm_up_days().sum(rounding_in) + year.days.sum(rounding_in),
  }
}

fn rounding_in(day: Day) -> F64 {
  sip_count = day.hours.sum(hour => hour.showers.sum(shower => shower.sip_count))
  unit * F64(units_per_sip * sip_count + units_per_hour * hours_per_day)
}

// What to allow for when one of a system's timers has all the hours of another.
pub data Allowance {
  warmer_c: F64,        // How much warmer the tank with fewer hours can be, over all its layers.
  backup_degrees: F64,  // How much less electricity the timer with more hours can use.
}

pub fn Allowance.new(rounding: Rounding, heater: Heater) -> Allowance {
  // Today's rounding counts in full, and earlier days' as far as it hasn't leaked away.
  daily_leak = 1.0 - (1.0 - F64(heater.loss_share)).powi(hours_per_day)
  in_one_tank = min(rounding.worst_day * (1.0 + 1.0 / daily_leak), rounding.whole_year)
  warmer_c = 2.0 * in_one_tank
  Allowance { warmer_c, backup_degrees: 2.0 * rounding.whole_year + 2.0 * warmer_c }
}

// Turns a bound on electricity that holds in exact arithmetic into one that holds with F32s. The
// factor is for adding up a day's electricity, which can be off by 2 parts in a million.
pub fn Allowance.discounted(self, degrees: F64) -> F64 { 0.99999 * degrees - @backup_degrees }
