// The plain simulation: one heater, an hour at a time. This is the definition of the model.
import ./heater {
  Heater, Tally, conduction, element_layer, layer_count, overheated_c, relief_valve_c, top,
}
import ./rounding { used_degrees }
import ./year { Day, Hour, Shower, Year }

type Simulation { heater: Heater, layers: [F32; layer_count], tally: Tally = Tally {} }

// Returns a tally for each of the year's days. It's `simd` only so that the eight layers can share
// a register, since it checks every system of every quote.
pub simd fn simulate(year: Year, heater: Heater) -> List<Tally> {
  warm_up = year.warm_up_days()
  var simulation = Simulation { heater, layers: [warm_up[0].mains; layer_count] }
  for day in warm_up { _ = simulation.run_day(year, day) }
  year.days.map(day => simulation.run_day(year, day))
}

fn Simulation.run_day(edit self, year: Year, day: Day) -> Tally {
  @tally = Tally {}
  held_before = @held_kwh()
  for clock, hour in day.hours {
    if not hour.showers.is_empty() { @run_showers(year, day.mains, hour.showers) }
    if hour.sun > 0.0 {
      @collect_sun(hour)
      if @layers.any(layer => layer > relief_valve_c) { @vent() }
    }

    if @heater.timer.is_on(clock) { @run_backup() }
    if @layers[top] > overheated_c { @tally.overheated_hours += 1 }
    @tally.peak_c = max(@tally.peak_c, @layers[top])
    @cool(hour.air)
    @conduct()
  }

  Tally { ..@tally, stored_kwh: @held_kwh() - held_before }
}

fn Simulation.kwh(self, degrees: F32) -> F64 { F64(degrees) * @heater.kwh_per_degree }

fn Simulation.held_kwh(self) -> F64 { @layers.sum(layer => @kwh(layer)) }

// Mains water settles in the lowest layer that isn't colder, which is nearly always the bottom.
// Showers don't stir the layers below that inlet, so it stays where it is until they're over.
fn Simulation.run_showers(edit self, year: Year, mains: F32, showers: [Shower]) {
  var inlet = top
  for i in reverse 0..top {
    if @layers[i] >= mains { inlet = i }
  }

  for shower in showers { @run_shower(year, mains, inlet, shower) }
}

// A shower is lukewarm if any of its water is.
fn Simulation.run_shower(edit self, year: Year, mains: F32, inlet: Int, shower: Shower) {
  wanted_rise = year.shower_c - mains
  before = @layers
  var is_lukewarm = false, drawn_degrees = F32(0), fall = F32(0)
  for _ in 0..shower.sip_count {
    if @layers[top] < year.lukewarm_below_c { is_lukewarm = true }

    // The tap mixes in mains water if the tank's is too hot, and otherwise draws only the tank's.
    rise = @layers[top] - mains
    tank_share = if rise > wanted_rise { wanted_rise / rise } else { 1.0 }
    drawn = shower.sip_litres * @heater.layers_per_litre * tank_share
    drawn_degrees += drawn * rise
    @replace_top(drawn, mains, inlet)
  }

  for i in 0..layer_count { fall += before[i] - @layers[i] }
  @tally.used_kwh += @kwh(used_degrees(drawn_degrees, fall, shower.sip_count))
  if is_lukewarm { @tally.lukewarm_showers += 1 }
}

// Takes a share of the top layer, and lets in as much mains water, which pushes up what's above it.
fn Simulation.replace_top(edit self, share: F32, mains: F32, inlet: Int) {
  [a, b, c, d, e, f, g, _] = @layers
  below = [mains, a, b, c, d, e, f, g]
  for i, edit layer in @layers {
    incoming = if i > inlet { below[i] } else if i == inlet { mains } else { layer }
    layer = (incoming - layer).mul_add(share, layer)
  }
}

// The water circulates through the panels, where each layer warms toward the temperature at which
// they lose all that they collect. Water that's already hotter stays in the tank.
fn Simulation.collect_sun(edit self, hour: Hour) {
  stagnation = hour.sun.mul_add(@heater.stagnation_per_sun, hour.air)
  var gaps = [F32(0); layer_count]
  for i, layer in @layers {
    gaps[i] = if layer < stagnation { stagnation - layer } else { 0.0 }
  }

  for gain in @close(gaps, @heater.sun_share) { @tally.solar_kwh += gain }
}

// Moves each layer by a share of its gap, and returns the kWh that each gained.
fn Simulation.close(edit self, gaps: [F32; layer_count], share: F32) -> [F64; layer_count] {
  var gains = [0.0; layer_count]
  for i in 0..layer_count { @layers[i] = gaps[i].mul_add(share, @layers[i]) }
  for i in 0..layer_count { gains[i] = @kwh(gaps[i] * share) }
  gains
}

fn Simulation.vent(edit self) {
  for i in 0..layer_count {
    if @layers[i] > relief_valve_c {
      @tally.vented_kwh += @kwh(@layers[i] - relief_valve_c)
      @layers[i] = relief_valve_c
    }
  }
}

// Heated water rises until it meets water as warm, so the coolest layers above the element end at
// one level. That's the lowest that an hour's heat would give any run of layers that starts at the
// element, unless the thermostat stops it first.
fn Simulation.run_backup(edit self) {
  var level = @heater.thermostat_c, pooled = @heater.backup_degrees, wanted = F32(0)
  for i in element_layer..layer_count {
    pooled += @layers[i]
    level = min(level, pooled * (1.0 / F32(i - element_layer + 1)))
    wanted += max(@heater.thermostat_c - @layers[i], 0.0)
  }

  @tally.backup_kwh += @kwh(min(wanted, @heater.backup_degrees))
  for i in element_layer..layer_count { @layers[i] = max(@layers[i], level) }
}

fn Simulation.cool(edit self, air: F32) {
  var gaps = [F32(0); layer_count]
  for i, layer in @layers { gaps[i] = air - layer }
  for gain in @close(gaps, @heater.loss_share) { @tally.lost_kwh -= gain }
}

// The bottom and the top stand in for their own missing neighbors.
fn Simulation.conduct(edit self) {
  [a, b, c, d, e, f, g, h] = @layers
  (below, above) = ([a, a, b, c, d, e, f, g], [b, c, d, e, f, g, h, h])
  for i in 0..layer_count {
    (down, up) = (below[i] - @layers[i], above[i] - @layers[i])
    @layers[i] = up.mul_add(conduction, down.mul_add(conduction, @layers[i]))
  }
}
