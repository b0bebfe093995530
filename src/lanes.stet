// The fast simulation: one heater in each SIMD lane.
//
// Each temperature comes from the same operations, in the same order, as in plain.stet, so the two
// agree to the last bit, and so do their counts. Only the heat is added up in another order. To
// change the model, change plain.stet first.
import parallel
import ./heater {
  Heater, Tally, conduction, element_layer, layer_count, overheated_c, relief_valve_c, top,
}
import ./rounding { used_degrees }
import ./year { Day, Hour, Shower, Year }

// Each sip waits on a division in the one before, and it takes three vectors side by side to fill
// that time. With four, the layers no longer fit in AVX-512's registers.
const vector_size = 16
const max_vectors = 3
const max_lanes = max_vectors * vector_size

type Row<n> = [F32; n]
type Layers<n> = [Row<n>; layer_count]

// The heaters' fields, with a lane for each heater. In a lane that's left over, nothing happens.
type Batch<n> {
  layers_per_litre: Row<n> = [0.0; n],
  stagnation_per_sun: Row<n> = [0.0; n],
  sun_share: Row<n> = [0.0; n],
  loss_share: Row<n> = [0.0; n],
  backup_degrees: Row<n> = [0.0; n],
  thermostat_c: Row<n> = [0.0; n],
  cold_below_c: Row<n> = [0.0; n],
  timer_bits: [u32; n] = [0; n],
  any_timer_bits: [u32; max_vectors] = [0; max_vectors],  // For each vector.
}

fn Batch.set<n>(edit self, k: Int, heater: Heater) {
  @layers_per_litre[k] = heater.layers_per_litre
  @stagnation_per_sun[k] = heater.stagnation_per_sun
  @sun_share[k] = heater.sun_share
  @loss_share[k] = heater.loss_share
  @backup_degrees[k] = heater.backup_degrees
  @thermostat_c[k] = heater.thermostat_c
  @timer_bits[k] = heater.timer.bits
  @any_timer_bits[k / vector_size] |= heater.timer.bits
}

// Water this hot keeps a lane that's left over from sending its batch down the slow path.
const spare_lane_c = relief_valve_c

// Heat is in degrees. The two sums of gaps become heat when they're multiplied by their shares.
//
// An F32 would lose small amounts beside a year's total, so the hours are added up in F32s for just
// a day, and the days in F64s.
type Totals<n> {
  lukewarm_showers: [u32; n] = [0; n],
  cold_showers: [u32; n] = [0; n],
  backup: [F64; n] = [0.0; n],
  overheated_hours: [F64; n] = [0.0; n],
  peak_c: Row<n> = [-F32.infinity(); n],
  sun_gaps: [F64; n] = [0.0; n],
  air_gaps: [F64; n] = [0.0; n],
  used: [F64; n] = [0.0; n],
  vented: [F64; n] = [0.0; n],
}

// Returns each heater's tally for the whole year.
pub fn simulate(year: Year, heaters: [Heater]) -> List<Tally> {
  batches = parallel.filled_by(heaters.size.ceil_div(max_lanes), index => {
    simulate_batch(year, heaters[index * max_lanes..].first_items(max_lanes))
  })

  batches.flat_map(tallies => tallies)
}

fn simulate_batch(year: Year, heaters: [Heater]) -> List<Tally> {
  var batch = Batch<max_lanes> {}
  for k, heater in heaters { batch.set(k, heater) }

  warm_up = year.warm_up_days()
  var layers = [[warm_up[0].mains; max_lanes]; layer_count], totals = Totals<max_lanes> {}
  race_days(year, warm_up, batch, edit layers, edit totals)
  start = copy layers
  totals = Totals {}
  tally_days(year, year.days, batch, edit layers, edit totals)

  List.filled_by(heaters.size, k => {
    heater = heaters[k]
    stored = layers.sum(row => F64(row[k])) - start.sum(row => F64(row[k]))
    Tally {
      lukewarm_showers: totals.lukewarm_showers[k],
      overheated_hours: as_count(totals.overheated_hours[k]),
      peak_c: totals.peak_c[k],
      solar_kwh: totals.sun_gaps[k] * F64(heater.sun_share) * heater.kwh_per_degree,
      backup_kwh: totals.backup[k] * heater.kwh_per_degree,
      used_kwh: totals.used[k] * heater.kwh_per_degree,
      lost_kwh: -totals.air_gaps[k] * F64(heater.loss_share) * heater.kwh_per_degree,
      vented_kwh: totals.vented[k] * heater.kwh_per_degree,
      stored_kwh: stored * heater.kwh_per_degree,
    }
  })
}

fn as_count(total: F64) -> Size { total.to_int(0, 1 << 53) else panic("a count is exact") }

// A heater part of the way through a year, with only the figures that timers are ranked by.
pub data Lane {
  heater: Heater,
  cold_below_c: F32 = 0.0,  // A second limit, under which a shower counts as cold.
  layers: [F32; layer_count],
  lukewarm_showers: u32 = 0,
  cold_showers: u32 = 0,
  backup_degrees: F64 = 0.0,
}

// Runs these days in each lane. However a year is divided, its figures are those of `simulate`.
pub fn advance(year: Year, days: [Day], edit lanes: [Lane]) {
  for first in 0..lanes.size by max_lanes {
    edit part = lanes[first..min(first + max_lanes, lanes.size)]
    match part.size.ceil_div(vector_size) {
      1 => advance_batch<16>(year, days, edit part)
      2 => advance_batch<32>(year, days, edit part)
      else => advance_batch<max_lanes>(year, days, edit part)
    }
  }
}

fn advance_batch<n>(year: Year, days: [Day], edit lanes: [Lane]) {
  require lanes.size <= n

  var batch = Batch<n> {}, layers = [[spare_lane_c; n]; layer_count], totals = Totals<n> {}
  for k, lane in lanes {
    batch.set(k, lane.heater)
    batch.cold_below_c[k] = lane.cold_below_c
    for i in 0..layer_count { layers[i][k] = lane.layers[i] }
    totals.backup[k] = lane.backup_degrees
  }

  race_days(year, days, batch, edit layers, edit totals)
  for k, edit lane in lanes {
    for i in 0..layer_count { lane.layers[i] = layers[i][k] }
    lane.lukewarm_showers += totals.lukewarm_showers[k]
    lane.cold_showers += totals.cold_showers[k]
    lane.backup_degrees = totals.backup[k]
  }
}

simd fn race_days<n>(
  year: Year,
  days: [Day],
  batch: Batch<n>,
  edit layers: Layers<n>,
  edit totals: Totals<n>,
) {
  run_days(year, days, batch, edit layers, edit totals, is_full: false)
}

simd fn tally_days<n>(
  year: Year,
  days: [Day],
  batch: Batch<n>,
  edit layers: Layers<n>,
  edit totals: Totals<n>,
) {
  run_days(year, days, batch, edit layers, edit totals, is_full: true)
}

// Unless `is_full`, it adds up only what a Lane holds. Here and below, such a flag is a literal in
// each call, so it picks a copy of the code and is never tested.
inline fn run_days<n>(
  year: Year,
  days: [Day],
  batch: Batch<n>,
  edit state: Layers<n>,
  edit totals: Totals<n>,
  is_full: Bool,
) {
  zeros: Row<n> = [0.0; n]
  var layers = [zeros; layer_count]
  copy_rows(state, edit layers)
  for day in days {
    var sun_gaps = copy zeros, air_gaps = copy zeros, backup = copy zeros
    var vented = copy zeros, overheated = copy zeros
    for clock, hour in day.hours {
      if not hour.showers.is_empty() {
        run_showers(edit layers, edit totals, batch, year, day.mains, hour.showers, is_full)
      }

      if hour.sun > 0.0 {
        collect_sun(edit layers, edit sun_gaps, edit vented, batch, hour, is_full)
      }

      hour_bit = u32(1) << clock
      for vector in 0..n / vector_size {
        if batch.any_timer_bits[vector] & hour_bit != 0 {
          run_backup(edit layers, edit backup, batch, hour_bit, vector * vector_size)
        }
      }

      if is_full {
        for k in 0..n {
          overheated[k] += if layers[top][k] > overheated_c { 1.0 } else { 0.0 }
          totals.peak_c[k] = higher(layers[top][k], totals.peak_c[k])
        }
      }

      cool(edit layers, edit air_gaps, batch, hour.air, is_full)
      conduct(edit layers)
    }

    add_row(edit totals.backup, backup)
    if is_full {
      add_row(edit totals.sun_gaps, sun_gaps)
      add_row(edit totals.air_gaps, air_gaps)
      add_row(edit totals.vented, vented)
      add_row(edit totals.overheated_hours, overheated)
    }
  }

  copy_rows(layers, edit state)
}

// Each of these is one instruction, where min and max take several to handle NaNs.
inline fn lower(a: F32, b: F32) -> F32 {
  if a < b { a } else { b }
}

inline fn higher(a: F32, b: F32) -> F32 {
  if a > b { a } else { b }
}

// A copy that's made this way stays in registers, where one made by `copy` is edited in memory.
inline fn copy_rows<n>(from: Layers<n>, edit to: Layers<n>) {
  for i in 0..layer_count {
    for k in 0..n { to[i][k] = from[i][k] }
  }
}

inline fn add_row<n>(edit total: [F64; n], row: Row<n>) {
  for k in 0..n { total[k] += F64(row[k]) }
}

// Mains water nearly always enters at the bottom of every tank, which takes less work.
inline fn run_showers<n>(
  edit layers: Layers<n>,
  edit totals: Totals<n>,
  batch: Batch<n>,
  year: Year,
  mains: F32,
  showers: [Shower],
  is_full: Bool,
) {
  var inlets = [i32(0); n]
  if are_all_as_warm(layers[0], mains) {
    for shower in showers {
      run_shower(edit layers, edit totals, batch, year, mains, inlets, shower, is_full, true)
    }
  } else {
    find_inlets(layers, mains, edit inlets)
    for shower in showers {
      run_shower(edit layers, edit totals, batch, year, mains, inlets, shower, is_full, false)
    }
  }
}

inline fn are_all_as_warm<n>(row: Row<n>, mains: F32) -> Bool {
  var any_colder: u32 = 0
  for k in 0..n { any_colder |= u32(not (row[k] >= mains)) }
  any_colder == 0
}

inline fn find_inlets<n>(layers: Layers<n>, mains: F32, edit inlets: [i32; n]) {
  for k in 0..n { inlets[k] = top }
  for i in reverse 0..top {
    for k in 0..n {
      inlets[k] = if layers[i][k] >= mains { i32(i) } else { inlets[k] }
    }
  }
}

inline fn run_shower<n>(
  edit layers: Layers<n>,
  edit totals: Totals<n>,
  batch: Batch<n>,
  year: Year,
  mains: F32,
  inlets: [i32; n],
  shower: Shower,
  is_full: Bool,
  is_at_bottom: Bool,
) {
  wanted_rise = year.shower_c - mains
  before = copy layers
  var coolest = [F32.infinity(); n], drawn_degrees: Row<n> = [0.0; n], drawn: Row<n> = [0.0; n]
  for _ in 0..shower.sip_count {
    for k in 0..n {
      coolest[k] = lower(layers[top][k], coolest[k])

      // Choosing after the division, and not before it, shortens the wait for the next sip.
      rise = layers[top][k] - mains
      unmixed = shower.sip_litres * batch.layers_per_litre[k]
      mixed = unmixed * (wanted_rise / rise)
      drawn[k] = if rise > wanted_rise { mixed } else { unmixed }
      if is_full { drawn_degrees[k] = drawn[k].mul_add(rise, drawn_degrees[k]) }
    }

    replace_top(edit layers, drawn, mains, inlets, is_at_bottom)
  }

  if is_full {
    add_used(edit totals.used, drawn_degrees, before, layers, shower.sip_count)
  }

  for k in 0..n {
    totals.lukewarm_showers[k] += u32(coolest[k] < year.lukewarm_below_c)
    totals.cold_showers[k] += u32(coolest[k] < batch.cold_below_c[k])
  }
}

inline fn add_used<n>(
  edit used: [F64; n],
  drawn_degrees: Row<n>,
  before: Layers<n>,
  after: Layers<n>,
  sip_count: Int,
) {
  var fall: Row<n> = [0.0; n]
  for i in 0..layer_count {
    for k in 0..n { fall[k] += before[i][k] - after[i][k] }
  }

  for k in 0..n {
    used[k] += F64(used_degrees(drawn_degrees[k], fall[k], sip_count))
  }
}

inline fn replace_top<n>(
  edit layers: Layers<n>,
  share: Row<n>,
  mains: F32,
  inlets: [i32; n],
  is_at_bottom: Bool,
) {
  for i in reverse 0..layer_count {
    for k in 0..n {
      inlet = if is_at_bottom { 0 } else { inlets[k] }
      var incoming = if i32(i) == inlet { mains } else { layers[i][k] }
      if i > 0 {
        incoming = if i32(i) > inlet { layers[i - 1][k] } else { incoming }
      }

      layers[i][k] = (incoming - layers[i][k]).mul_add(share[k], layers[i][k])
    }
  }
}

inline fn collect_sun<n>(
  edit layers: Layers<n>,
  edit gaps: Row<n>,
  edit vented: Row<n>,
  batch: Batch<n>,
  hour: Hour,
  is_full: Bool,
) {
  var stagnation: Row<n> = [0.0; n]
  for k in 0..n {
    stagnation[k] = hour.sun.mul_add(batch.stagnation_per_sun[k], hour.air)
  }

  for i in 0..layer_count {
    for k in 0..n {
      gap = higher(stagnation[k] - layers[i][k], 0.0)
      warmed = gap.mul_add(batch.sun_share[k], layers[i][k])
      layers[i][k] = lower(warmed, relief_valve_c)
      if is_full {
        gaps[k] += gap
        vented[k] += warmed - layers[i][k]
      }
    }
  }
}

// Runs the one vector whose lanes begin at `first`.
inline fn run_backup<n>(
  edit layers: Layers<n>,
  edit backup: Row<n>,
  batch: Batch<n>,
  hour_bit: u32,
  first: Int,
) {
  for k in first..first + vector_size {
    // A lane whose timer is off gets a thermostat that no water is below.
    is_on = batch.timer_bits[k] & hour_bit != 0
    setpoint = if is_on { batch.thermostat_c[k] } else { -F32.infinity() }

    var pooled = batch.backup_degrees[k] + layers[element_layer][k]
    var level = lower(setpoint, pooled), wanted = higher(setpoint - layers[element_layer][k], 0.0)
    for i in element_layer + 1..layer_count {
      pooled += layers[i][k]
      level = lower(level, pooled * (1.0 / F32(i - element_layer + 1)))
      wanted += higher(setpoint - layers[i][k], 0.0)
    }

    backup[k] += lower(wanted, batch.backup_degrees[k])
    for i in element_layer..layer_count { layers[i][k] = higher(layers[i][k], level) }
  }
}

inline fn cool<n>(
  edit layers: Layers<n>,
  edit gaps: Row<n>,
  batch: Batch<n>,
  air: F32,
  is_full: Bool,
) {
  for i in 0..layer_count {
    for k in 0..n {
      gap = air - layers[i][k]
      if is_full { gaps[k] += gap }
      layers[i][k] = gap.mul_add(batch.loss_share[k], layers[i][k])
    }
  }
}

inline fn conduct<n>(edit layers: Layers<n>) {
  before = copy layers
  for i in 0..top {
    for k in 0..n {
      step = before[i + 1][k] - before[i][k]
      layers[i][k] = step.mul_add(conduction, layers[i][k])
      layers[i + 1][k] = step.mul_add(-conduction, layers[i + 1][k])
    }
  }
}
