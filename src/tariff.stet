// What the family pays for electricity in each hour of the day, and for how many years to count it.
import json { Json }
import ./catalog { Euros }
import ./weather { hours_per_day }

pub type PricePerKwh = Decimal(4) where 0.01 <= it <= 2
type ClockHour = Int where 0 <= it <= 23

// A price that runs every day from `from`:00 until `to`:00, which may be after midnight.
pub data Rate is Json { from: ClockHour, to: ClockHour, eur_per_kwh: PricePerKwh }
  where from != to, "can't end where it starts"

fn Rate.covers(self, hour: Int) -> Bool {
  if @from < @to { @from <= hour < @to } else { hour >= @from or hour < @to }
}

type Rates = List<Rate> where are_apart(it), "can't have two that share an hour"

fn are_apart(rates: [Rate]) -> Bool {
  every hour in 0..hours_per_day { rates.count(rate => rate.covers(hour)) <= 1 }
}

pub data Tariff is Json {
  eur_per_kwh: PricePerKwh,  // For the hours that no rate covers.
  years: Int where 1 <= it <= 30,
  rates: Rates = [],
}

// Returns the price from `hour`:00 until an hour later.
pub fn Tariff.price_at(self, hour: ClockHour) -> PricePerKwh {
  // An hour that's in a rate has that rate's price, and any other has the main one.
  claim every rate in @rates {
    if runs_during(rate, hour) { result == rate.eur_per_kwh }
  }

  claim result == @eur_per_kwh or any rate in @rates { runs_during(rate, hour) }

  @rates.first_where(rate => rate.covers(hour))?.eur_per_kwh else @eur_per_kwh
}

spec fn runs_during(rate: Rate, hour: Int) -> Bool {
  (hour - rate.from).floor_mod(24) < (rate.to - rate.from).floor_mod(24)
}

// Returns the day's dearest price. That's never a main price that the rates leave no hour for.
pub fn Tariff.dearest(self) -> PricePerKwh {
  claim every hour in 0..24 { @price_at(hour) <= result }
  claim any hour in 0..24 { @price_at(hour) == result }

  var dearest = @price_at(0)
  for hour in 1..hours_per_day { dearest = max(dearest, @price_at(hour)) }
  dearest
}

// Each hour's price as a share of the day's dearest. The simulations weigh electricity by these,
// and so count a bill in kWh at that price.
pub type PriceShares = [F64; hours_per_day]

pub const one_price: PriceShares = [1.0; hours_per_day]

pub fn Tariff.shares(self) -> PriceShares {
  var shares = one_price
  for hour in 0..hours_per_day {
    shares[hour] = F64(@price_at(hour).units) / F64(@dearest().units)
  }

  shares
}

// Returns the cost of some kWh at the day's dearest price, unrounded.
pub fn Tariff.euros(self, billed_kwh: F64) -> F64 { billed_kwh * F64(@dearest().units) / 10_000.0 }

pub fn Tariff.bill(self, billed_kwh: F64) -> Euros {
  Euros.from_float(@euros(billed_kwh), :half_up) else panic("the backup's power is limited")
}
