// The water's temperatures and the count of lukewarm showers, to the last bit, for claims to use.
//
// plain.stet and lanes.stet are each proved to follow this, and so to agree with each other. None
// of it is built. plain.stet explains the physics.
import ./heater { Heater, conduction, element_layer, layer_count, relief_valve_c, top }
import ./year { Day, Hour, Shower, Year }

pub type Layers = [F32; layer_count]

// The parts of a Heater that its temperatures depend on.
pub spec data Rates {
  layers_per_litre: F32,
  stagnation_per_sun: F32,
  sun_share: F32,
  loss_share: F32,
  backup_degrees: F32,
  thermostat_c: F32,
  timer_bits: u32,
}

pub spec fn rates_of(heater: Heater) -> Rates {
  Rates {
    layers_per_litre: heater.layers_per_litre,
    stagnation_per_sun: heater.stagnation_per_sun,
    sun_share: heater.sun_share,
    loss_share: heater.loss_share,
    backup_degrees: heater.backup_degrees,
    thermostat_c: heater.thermostat_c,
    timer_bits: heater.timer.bits,
  }
}

// A tank, and how many lukewarm showers it has given.
pub spec data State { layers: Layers, lukewarm: Int }

// How many lukewarm showers this heater gives in the year.
pub spec fn lukewarm_showers(year: Year, heater: Heater) -> Int {
  after_days(
    year,
    rates_of(heater),
    new_year(year, rates_of(heater)),
    year.days,
    year.days.size,
  ).lukewarm
}

pub spec fn new_year(year: Year, rates: Rates) -> Layers {
  warm_up = year.days[max(year.days.size - 28, 0)..]
  after_days(year, rates, [warm_up[0].mains; layer_count], warm_up, warm_up.size).layers
}

// This and the three below give the state after the first `count` of their days, hours, showers or
// sips.
pub spec fn after_days(year: Year, rates: Rates, start: Layers, days: [Day], count: Int) -> State {
  if not 0 < count <= days.size { return State { layers: start, lukewarm: 0 } }
  before = after_days(year, rates, start, days, count - 1)
  today = after_hours(year, rates, before.layers, days[count - 1], 24)
  State { layers: today.layers, lukewarm: before.lukewarm + today.lukewarm }
}

pub spec fn after_hours(year: Year, rates: Rates, start: Layers, day: Day, count: Int) -> State {
  if not 0 < count <= min(day.hours.size, 24) { return State { layers: start, lukewarm: 0 } }
  before = after_hours(year, rates, start, day, count - 1)
  hour = day.hours[count - 1]
  tap = tap_on(year, day.mains, inlet_of(before.layers, day.mains))
  showered = after_showers(tap, rates, before.layers, hour.showers, hour.showers.size)
  sunned = if hour.sun > 0.0 { after_sun(rates, showered.layers, hour) } else { showered.layers }
  heated = after_timer(rates, sunned, count - 1)
  State {
    layers: after_conduction(after_cooling(rates, heated, hour.air)),
    lukewarm: before.lukewarm + showered.lukewarm,
  }
}

pub spec fn after_showers(
  tap: Tap,
  rates: Rates,
  start: Layers,
  showers: [Shower],
  count: Int,
) -> State {
  if not 0 < count <= showers.size { return State { layers: start, lukewarm: 0 } }
  before = after_showers(tap, rates, start, showers, count - 1)
  shower = showers[count - 1]
  last = after_sips(tap, rates, before.layers, shower.sip_litres, shower.sip_count)
  State { layers: last.layers, lukewarm: before.lukewarm + last.lukewarm }
}

// A shower is lukewarm if any of its sips is.
pub spec fn after_sips(tap: Tap, rates: Rates, start: Layers, litres: F32, count: Int) -> State {
  if count <= 0 { return State { layers: start, lukewarm: 0 } }
  before = after_sips(tap, rates, start, litres, count - 1)
  share = drawn_share(rates, before.layers[top], tap.mains, tap.shower_c, litres)
  State {
    layers: after_draw(before.layers, share, tap.mains, tap.inlet),
    lukewarm: if before.layers[top] < tap.lukewarm_below_c { 1 } else { before.lukewarm },
  }
}

// What an hour's showers have in common.
pub spec data Tap { mains: F32, inlet: Int, shower_c: F32, lukewarm_below_c: F32 }

pub spec fn tap_on(year: Year, mains: F32, inlet: Int) -> Tap {
  Tap { mains, inlet, shower_c: year.shower_c, lukewarm_below_c: year.lukewarm_below_c }
}

pub spec fn inlet_of(layers: Layers, mains: F32) -> Int { inlet_from(layers, mains, 0) }

pub spec fn inlet_from(layers: Layers, mains: F32, i: Int) -> Int {
  decreases top - i

  if not 0 <= i < top { return top }
  if layers[i] >= mains { i } else { inlet_from(layers, mains, i + 1) }
}

pub spec fn drawn_share(rates: Rates, top_c: F32, mains: F32, shower_c: F32, litres: F32) -> F32 {
  opaque
  (rise, wanted_rise) = (top_c - mains, shower_c - mains)
  unmixed = litres * rates.layers_per_litre
  if rise > wanted_rise { unmixed * (wanted_rise / rise) } else { unmixed }
}

pub spec fn after_draw(layers: Layers, share: F32, mains: F32, inlet: Int) -> Layers {
  opaque
  var after = layers
  for i in 0..layer_count { after[i] = drawn_layer(layers, i, share, mains, inlet) }
  after
}

pub spec fn drawn_layer(layers: Layers, i: Int, share: F32, mains: F32, inlet: Int) -> F32 {
  require 0 <= i < layer_count

  incoming = if i == inlet {
    mains
  } else if i > inlet and i > 0 {
    layers[i - 1]
  } else {
    layers[i]
  }

  (incoming - layers[i]).mul_add(share, layers[i])
}

pub spec fn after_sun(rates: Rates, layers: Layers, hour: Hour) -> Layers {
  opaque
  var after = layers
  for i in 0..layer_count { after[i] = sunned_layer(rates, layers[i], hour) }
  after
}

pub spec fn sunned_layer(rates: Rates, layer: F32, hour: Hour) -> F32 {
  stagnation = hour.sun.mul_add(rates.stagnation_per_sun, hour.air)
  gap = if layer < stagnation { stagnation - layer } else { 0.0 }
  warmed = gap.mul_add(rates.sun_share, layer)
  if warmed > relief_valve_c { relief_valve_c } else { warmed }
}

pub spec fn after_timer(rates: Rates, layers: Layers, clock: Int) -> Layers {
  require 0 <= clock < 24

  if rates.timer_bits & (u32(1) << clock) != 0 { after_backup(rates, layers) } else { layers }
}

pub spec fn after_backup(rates: Rates, layers: Layers) -> Layers {
  opaque
  level = backup_level(rates, layers)
  var after = layers
  for i in element_layer..layer_count {
    after[i] = if layers[i] < level { level } else { layers[i] }
  }

  after
}

pub spec fn backup_level(rates: Rates, layers: Layers) -> F32 {
  var level = rates.thermostat_c, pooled = rates.backup_degrees
  for i in element_layer..layer_count {
    pooled += layers[i]
    mean = pooled * (1.0 / F32(i - element_layer + 1))
    if mean < level { level = mean }
  }

  level
}

pub spec fn after_cooling(rates: Rates, layers: Layers, air: F32) -> Layers {
  opaque
  var after = layers
  for i in 0..layer_count { after[i] = cooled_layer(rates, layers[i], air) }
  after
}

pub spec fn cooled_layer(rates: Rates, layer: F32, air: F32) -> F32 {
  (air - layer).mul_add(rates.loss_share, layer)
}

pub spec fn after_conduction(layers: Layers) -> Layers {
  opaque
  var after = layers
  for i in 0..layer_count { after[i] = conducted_layer(layers, i, top) }
  after
}

// Layer i, once heat has crossed the lowest `count` boundaries.
pub spec fn conducted_layer(layers: Layers, i: Int, count: Int) -> F32 {
  require 0 <= i < layer_count

  var layer = layers[i]
  if 0 < i <= count {
    layer = (layers[i] - layers[i - 1]).mul_add(-conduction, layer)
  }

  if i < min(count, top) {
    layer = (layers[i + 1] - layers[i]).mul_add(conduction, layer)
  }

  layer
}

// Running `count` more days from day `from` is the same as running them with the days before.
pub proof fn days_add_up(year: Year, rates: Rates, start: Layers, from: Int, to: Int, count: Int) {
  require 0 <= from <= to <= year.days.size and 0 <= count <= to - from

  spec first = after_days(year, rates, start, year.days, from)
  spec rest = after_days(year, rates, first.layers, year.days[from..to], count)
  spec whole = after_days(year, rates, start, year.days, from + count)
  claim identical(whole.layers, rest.layers) and whole.lukewarm == first.lukewarm + rest.lukewarm

  if count > 0 { days_add_up(year, rates, start, from, to, count - 1) }
}
