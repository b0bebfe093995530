// The plain simulation: one heater, an hour at a time. This is the definition of the model.
import ./heater {
  Heater, Tally, conduction, element_layer, layer_count, overheated_c, relief_valve_c, top,
}
import ./model { rates_of }
import ./rounding { used_degrees }
import ./year { Day, Hour, Shower, Year }

type LayerIndex = Int where 0 <= it <= top

type Simulation { heater: Heater, layers: [F32; layer_count], tally: Tally = Tally {} }

// Returns a tally for each of the year's days. It's `simd` only so that the eight layers can share
// a register, since it checks every system of every quote.
pub simd fn simulate(year: Year, heater: Heater) -> List<Tally> {
  claim result.size == year.days.size
  claim result.sum(day => day.lukewarm_showers) == model.lukewarm_showers(year, heater)

  warm_up = year.warm_up_days()
  var simulation = Simulation { heater, layers: [warm_up[0].mains; layer_count] }
  _ = simulation.run_days(year, warm_up)
  simulation.run_days(year, year.days)
}

fn Simulation.run_days(edit self, year: Year, days: [Day]) -> List<Tally> {
  spec after = model.after_days(year, rates_of(old @heater), old @layers, days, days.size)
  claim identical(@heater, old @heater) and identical(@layers, after.layers)
  claim result.size == days.size and result.sum(day => day.lukewarm_showers) == after.lukewarm

  var tallies = List<Tally>()
  for day in days { tallies.push(@run_day(year, day)) }

  tallies
}

fn Simulation.run_day(edit self, year: Year, day: Day) -> Tally {
  spec after = model.after_hours(year, rates_of(old @heater), old @layers, day, 24)
  claim identical(@heater, old @heater) and identical(@layers, after.layers)
  claim result.lukewarm_showers == after.lukewarm

  @tally = Tally {}
  held_before = @held_kwh()
  for clock, hour in day.hours {
    spec so_far = model.after_hours(year, rates_of(old @heater), old @layers, day, clock)

    invariant identical(@heater, old @heater) and identical(@layers, so_far.layers)

    if not hour.showers.is_empty() { @run_showers(year, day.mains, hour.showers) }
    if hour.sun > 0.0 { @collect_sun(hour) }
    if @heater.timer.is_on(clock) { @run_backup(year.price_shares[clock]) }
    if @layers[top] > overheated_c { @tally.overheated_hours += 1 }
    @tally.peak_c = max(@tally.peak_c, @layers[top])
    @cool(hour.air)
    @conduct()
  }

  Tally { ..@tally, stored_kwh: @held_kwh() - held_before }
}

fn Simulation.kwh(self, degrees: F32) -> F64 { F64(degrees) * @heater.kwh_per_degree }

fn Simulation.held_kwh(self) -> F64 { @layers.sum(layer => @kwh(layer)) }

// Mains water settles in the lowest layer that isn't colder, which is nearly always the bottom.
// Showers don't stir the layers below that inlet, so it stays where it is until they're over.
fn Simulation.run_showers(edit self, year: Year, mains: F32, showers: [Shower]) {
  spec tap = model.tap_on(year, mains, model.inlet_of(old @layers, mains))
  spec after = model.after_showers(tap, rates_of(old @heater), old @layers, showers, showers.size)
  claim identical(@heater, old @heater) and identical(@layers, after.layers)
  claim @tally.lukewarm_showers == old @tally.lukewarm_showers + after.lukewarm

  var inlet: LayerIndex = top
  for i in reverse 0..top {
    if @layers[i] >= mains { inlet = i }
  }

  for index, shower in showers {
    spec so_far = model.after_showers(tap, rates_of(old @heater), old @layers, showers, index)

    invariant identical(@heater, old @heater) and identical(@layers, so_far.layers)
    invariant @tally.lukewarm_showers == old @tally.lukewarm_showers + so_far.lukewarm

    @run_shower(year, mains, inlet, shower)
  }
}

// A shower is lukewarm if any of its water is.
fn Simulation.run_shower(edit self, year: Year, mains: F32, inlet: LayerIndex, shower: Shower) {
  spec tap = model.tap_on(year, mains, inlet)
  spec after =
    model.after_sips(tap, rates_of(old @heater), old @layers, shower.sip_litres, shower.sip_count)
  claim identical(@heater, old @heater) and identical(@layers, after.layers)
  claim @tally.lukewarm_showers == old @tally.lukewarm_showers + after.lukewarm

  wanted_rise = year.shower_c - mains
  before = @layers
  var is_lukewarm = false, drawn_degrees = F32(0), fall = F32(0)
  for sip in 0..shower.sip_count {
    spec so_far = model.after_sips(tap, rates_of(@heater), before, shower.sip_litres, sip)

    invariant identical(@layers, so_far.layers) and Int(is_lukewarm) == so_far.lukewarm

    if @layers[top] < year.lukewarm_below_c { is_lukewarm = true }

    // The tap mixes in mains water if the tank's is too hot, and otherwise draws only the tank's.
    rise = @layers[top] - mains
    unmixed = shower.sip_litres * @heater.layers_per_litre
    drawn = if rise > wanted_rise { unmixed * (wanted_rise / rise) } else { unmixed }
    drawn_degrees += drawn * rise
    @replace_top(drawn, mains, inlet)
  }

  for i in 0..layer_count { fall += before[i] - @layers[i] }
  @tally.used_kwh += @kwh(used_degrees(drawn_degrees, fall, shower.sip_count))
  if is_lukewarm { @tally.lukewarm_showers += 1 }
}

// Takes a share of the top layer, and lets in as much mains water, which pushes up what's above it.
fn Simulation.replace_top(edit self, share: F32, mains: F32, inlet: LayerIndex) {
  claim identical(@layers, model.after_draw(old @layers, share, mains, inlet))

  [a, b, c, d, e, f, g, _] = @layers
  below = [mains, a, b, c, d, e, f, g]
  for i, edit layer in @layers {
    incoming = if i > inlet { below[i] } else if i == inlet { mains } else { layer }
    layer = (incoming - layer).mul_add(share, layer)
  }
}

// The water circulates through the panels, where each layer warms toward the temperature at which
// they lose all that they collect. Water that's already hotter stays in the tank.
fn Simulation.collect_sun(edit self, hour: Hour) {
  claim identical(@layers, model.after_sun(rates_of(@heater), old @layers, hour))

  stagnation = hour.sun.mul_add(@heater.stagnation_per_sun, hour.air)
  var gaps = [F32(0); layer_count]
  for i, layer in @layers {
    gaps[i] = if layer < stagnation { stagnation - layer } else { 0.0 }
  }

  for gain in @close(gaps, @heater.sun_share) { @tally.solar_kwh += gain }
  if @layers.any(layer => layer > relief_valve_c) { @vent() }
}

// Moves each layer by a share of its gap, and returns the kWh that each gained.
fn Simulation.close(edit self, gaps: [F32; layer_count], share: F32) -> [F64; layer_count] {
  var gains = [0.0; layer_count]
  for i in 0..layer_count { @layers[i] = gaps[i].mul_add(share, @layers[i]) }
  for i in 0..layer_count { gains[i] = @kwh(gaps[i] * share) }
  gains
}

fn Simulation.vent(edit self) {
  for i in 0..layer_count {
    if @layers[i] > relief_valve_c {
      @tally.vented_kwh += @kwh(@layers[i] - relief_valve_c)
      @layers[i] = relief_valve_c
    }
  }
}

// Heated water rises until it meets water as warm, so the coolest layers above the element end at
// one level. That's the lowest that an hour's heat would give any run of layers that starts at the
// element, unless the thermostat stops it first.
fn Simulation.run_backup(edit self, price_share: F64) {
  claim identical(@layers, model.after_backup(rates_of(@heater), old @layers))

  var level = @heater.thermostat_c, pooled = @heater.backup_degrees, wanted = F32(0)
  for i in element_layer..layer_count {
    pooled += @layers[i]
    mean = pooled * (1.0 / F32(i - element_layer + 1))
    if mean < level { level = mean }
    wanted += max(@heater.thermostat_c - @layers[i], 0.0)
  }

  kwh = @kwh(min(wanted, @heater.backup_degrees))
  @tally.backup_kwh += kwh
  @tally.billed_kwh += kwh * price_share
  for i in element_layer..layer_count {
    if @layers[i] < level { @layers[i] = level }
  }
}

fn Simulation.cool(edit self, air: F32) {
  claim identical(@layers, model.after_cooling(rates_of(@heater), old @layers, air))

  var gaps = [F32(0); layer_count]
  for i, layer in @layers { gaps[i] = air - layer }
  for gain in @close(gaps, @heater.loss_share) { @tally.lost_kwh -= gain }
}

// Heat crosses each boundary between two layers.
fn Simulation.conduct(edit self) {
  claim identical(@layers, model.after_conduction(old @layers))

  var steps = [F32(0); top]
  for i in 0..top { steps[i] = @layers[i + 1] - @layers[i] }
  for i in 0..top {
    @layers[i + 1] = steps[i].mul_add(-conduction, @layers[i + 1])
  }

  for i in 0..top { @layers[i] = steps[i].mul_add(conduction, @layers[i]) }
}
