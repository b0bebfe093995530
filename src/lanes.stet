// The fast simulation: one heater in each SIMD lane, and batches of lanes on every core.
//
// Each temperature comes from the same operations, in the same order, as in plain.stet, so the two
// agree to the last bit, and so do their counts. Only the heat is added up in another order. To
// change the model, change plain.stet first.
import parallel
import ./heater {
  Heater, Tally, conduction, element_layer, layer_count, overheated_c, relief_valve_c, top,
}
import ./year { Day, Hour, Shower, Year }

// Each hour waits on the one before, so two or four vectors side by side are faster than one.
const lane_count = 32

type Row = [F32; lane_count]
type Layers = [Row; layer_count]

// The heaters' fields, with a lane for each heater. In a lane that's left over, nothing happens.
type Batch {
  layers_per_litre: Row = zeros,
  stagnation_per_sun: Row = zeros,
  sun_share: Row = zeros,
  loss_share: Row = zeros,
  backup_degrees: Row = zeros,
  thermostat_c: Row = zeros,
  cold_below_c: Row = zeros,
  timer_bits: [u32; lane_count] = [0; lane_count],
  any_timer_bits: u32 = 0,
}

fn Batch.set(edit self, k: Int, heater: Heater) {
  @layers_per_litre[k] = heater.layers_per_litre
  @stagnation_per_sun[k] = heater.stagnation_per_sun
  @sun_share[k] = heater.sun_share
  @loss_share[k] = heater.loss_share
  @backup_degrees[k] = heater.backup_degrees
  @thermostat_c[k] = heater.thermostat_c
  @timer_bits[k] = heater.timer.bits
  @any_timer_bits |= heater.timer.bits
}

// An F32 would lose small amounts beside a year's total, so the hours are added up in F32s for just
// a day, and the days in F64s.
type WideRow = [F64; lane_count]

// Heat is in degrees. The two sums of gaps become heat when they're multiplied by their shares.
type Totals {
  lukewarm_showers: [u32; lane_count] = [0; lane_count],
  cold_showers: [u32; lane_count] = [0; lane_count],
  overheated_hours: WideRow = [0.0; lane_count],
  peak_c: Row = [-F32.infinity(); lane_count],
  sun_gaps: WideRow = [0.0; lane_count],
  air_gaps: WideRow = [0.0; lane_count],
  backup: WideRow = [0.0; lane_count],
  used: WideRow = [0.0; lane_count],
  vented: WideRow = [0.0; lane_count],
}

// Returns each heater's tally for the whole year.
pub fn simulate(year: Year, heaters: [Heater]) -> List<Tally> {
  batches = parallel.filled_by(heaters.size.ceil_div(lane_count), index => {
    simulate_batch(year, heaters[index * lane_count..].first_items(lane_count))
  })

  batches.flat_map(tallies => tallies)
}

fn simulate_batch(year: Year, heaters: [Heater]) -> List<Tally> {
  var batch = Batch {}
  for k, heater in heaters { batch.set(k, heater) }
  warm_up = year.warm_up_days()
  (start, _) = tally_days(year, warm_up, batch, [[warm_up[0].mains; lane_count]; layer_count])
  (end, totals) = tally_days(year, year.days, batch, start)

  List.filled_by(heaters.size, k => {
    heater = heaters[k]
    stored = end.sum(row => F64(row[k])) - start.sum(row => F64(row[k]))
    Tally {
      lukewarm_showers: totals.lukewarm_showers[k],
      overheated_hours: as_count(totals.overheated_hours[k]),
      peak_c: totals.peak_c[k],
      solar_kwh: totals.sun_gaps[k] * F64(heater.sun_share) * heater.kwh_per_degree,
      backup_kwh: totals.backup[k] * heater.kwh_per_degree,
      used_kwh: totals.used[k] * heater.kwh_per_degree,
      lost_kwh: -totals.air_gaps[k] * F64(heater.loss_share) * heater.kwh_per_degree,
      vented_kwh: totals.vented[k] * heater.kwh_per_degree,
      stored_kwh: stored * heater.kwh_per_degree,
    }
  })
}

fn as_count(total: F64) -> Size { total.to_int(0, 1 << 53) else panic("a count is exact") }

simd fn tally_days(year: Year, days: [Day], batch: Batch, start: Layers) -> (Layers, Totals) {
  run_days(year, days, batch, start, Totals {})
}

// A heater part of the way through a year, with only the figures that timers are ranked by.
pub data Lane {
  heater: Heater,
  cold_below_c: F32 = 0.0,  // A second limit, under which a shower counts as cold.
  layers: [F32; layer_count],
  lukewarm_showers: u32 = 0,
  cold_showers: u32 = 0,
  backup_degrees: F64 = 0.0,
}

// Runs these days in each lane. However a year is divided, its figures are those of `simulate`.
pub fn advance(year: Year, days: [Day], edit lanes: [Lane]) {
  for first in 0..lanes.size by lane_count {
    advance_batch(year, days, edit lanes[first..min(first + lane_count, lanes.size)])
  }
}

// The totals that aren't read here aren't computed, since `run_days` is inlined.
simd fn advance_batch(year: Year, days: [Day], edit lanes: [Lane]) {
  require lanes.size <= lane_count

  var batch = Batch {}, start = [[relief_valve_c; lane_count]; layer_count]
  var backup: WideRow = [0.0; lane_count]
  for k, lane in lanes {
    batch.set(k, lane.heater)
    batch.cold_below_c[k] = lane.cold_below_c
    for i in 0..layer_count { start[i][k] = lane.layers[i] }
    backup[k] = lane.backup_degrees
  }

  (end, totals) = run_days(year, days, batch, start, Totals { backup })
  lukewarm_showers = copy totals.lukewarm_showers
  cold_showers = copy totals.cold_showers
  backup = totals.backup
  for k, edit lane in lanes {
    for i in 0..layer_count { lane.layers[i] = end[i][k] }
    lane.lukewarm_showers += lukewarm_showers[k]
    lane.cold_showers += cold_showers[k]
    lane.backup_degrees = backup[k]
  }
}

inline fn run_days(
  year: Year,
  days: [Day],
  batch: Batch,
  start: Layers,
  so_far: Totals,
) -> (Layers, Totals) {
  var layers = copy start, totals = copy so_far, peak_c = copy so_far.peak_c
  for day in days {
    var sun_gaps = zeros, air_gaps = zeros, backup = zeros, vented = zeros, overheated = zeros
    for clock, hour in day.hours {
      for shower in hour.showers {
        run_shower(edit layers, edit totals, batch, year, day.mains, shower)
      }

      if hour.sun > 0.0 {
        collect_sun(edit layers, edit sun_gaps, edit vented, batch, hour)
      }

      hour_bit = u32(1) << clock
      if batch.any_timer_bits & hour_bit != 0 {
        run_backup(edit layers, edit backup, batch, hour_bit)
      }

      for k in 0..lane_count {
        overheated[k] += if layers[top][k] > overheated_c { 1.0 } else { 0.0 }
        peak_c[k] = higher(layers[top][k], peak_c[k])
      }

      cool(edit layers, edit air_gaps, batch, hour.air)
      conduct(edit layers)
    }

    add_row(edit totals.sun_gaps, sun_gaps)
    add_row(edit totals.air_gaps, air_gaps)
    add_row(edit totals.backup, backup)
    add_row(edit totals.vented, vented)
    add_row(edit totals.overheated_hours, overheated)
  }

  (layers, Totals { ..totals, peak_c })
}

const zeros: Row = [0.0; lane_count]

// Each of these is one instruction, where min and max take several to handle NaNs.
inline fn lower(a: F32, b: F32) -> F32 {
  if a < b { a } else { b }
}

inline fn higher(a: F32, b: F32) -> F32 {
  if a > b { a } else { b }
}

inline fn add_row(edit total: WideRow, row: Row) {
  for k in 0..lane_count { total[k] += F64(row[k]) }
}

inline fn run_shower(
  edit layers: Layers,
  edit totals: Totals,
  batch: Batch,
  year: Year,
  mains: F32,
  shower: Shower,
) {
  wanted_rise = year.shower_c - mains
  var coolest = [F32.infinity(); lane_count], used = zeros, drawn = zeros
  for _ in 0..shower.sip_count {
    for k in 0..lane_count {
      coolest[k] = lower(layers[top][k], coolest[k])
      rise = layers[top][k] - mains
      tank_share = wanted_rise / higher(rise, wanted_rise)
      drawn[k] = shower.sip_litres * batch.layers_per_litre[k] * tank_share
      used[k] = drawn[k].mul_add(rise, used[k])
    }

    replace_top(edit layers, drawn, mains)
  }

  add_row(edit totals.used, used)
  for k in 0..lane_count {
    totals.lukewarm_showers[k] += u32(coolest[k] < year.lukewarm_below_c)
    totals.cold_showers[k] += u32(coolest[k] < batch.cold_below_c[k])
  }
}

inline fn replace_top(edit layers: Layers, share: Row, mains: F32) {
  for i in reverse 0..layer_count {
    for k in 0..lane_count {
      sinking = if i < top { lower(layers[i][k], mains) } else { mains }
      incoming = if i > 0 { higher(layers[i - 1][k], sinking) } else { sinking }
      layers[i][k] = (incoming - layers[i][k]).mul_add(share[k], layers[i][k])
    }
  }
}

inline fn collect_sun(
  edit layers: Layers,
  edit gaps: Row,
  edit vented: Row,
  batch: Batch,
  hour: Hour,
) {
  var stagnation = zeros
  for k in 0..lane_count {
    stagnation[k] = hour.sun.mul_add(batch.stagnation_per_sun[k], hour.air)
  }

  for i in 0..layer_count {
    for k in 0..lane_count {
      gap = higher(stagnation[k] - layers[i][k], 0.0)
      warmed = gap.mul_add(batch.sun_share[k], layers[i][k])
      layers[i][k] = lower(warmed, relief_valve_c)
      gaps[k] += gap
      vented[k] += warmed - layers[i][k]
    }
  }
}

inline fn run_backup(edit layers: Layers, edit backup: Row, batch: Batch, hour_bit: u32) {
  var setpoint = zeros, wanted = zeros, pooled = copy batch.backup_degrees

  // A lane whose timer is off gets a thermostat that no water is below.
  for k in 0..lane_count {
    is_on = batch.timer_bits[k] & hour_bit != 0
    setpoint[k] = if is_on { batch.thermostat_c[k] } else { -F32.infinity() }
  }

  var level = copy setpoint
  for i in element_layer..layer_count {
    for k in 0..lane_count {
      pooled[k] += layers[i][k]
      level[k] = lower(level[k], pooled[k] * (1.0 / F32(i - element_layer + 1)))
      wanted[k] += higher(setpoint[k] - layers[i][k], 0.0)
    }
  }

  for k in 0..lane_count { backup[k] += lower(wanted[k], batch.backup_degrees[k]) }
  for i in element_layer..layer_count {
    for k in 0..lane_count { layers[i][k] = higher(layers[i][k], level[k]) }
  }
}

inline fn cool(edit layers: Layers, edit gaps: Row, batch: Batch, air: F32) {
  for i in 0..layer_count {
    for k in 0..lane_count {
      gap = air - layers[i][k]
      gaps[k] += gap
      layers[i][k] = gap.mul_add(batch.loss_share[k], layers[i][k])
    }
  }
}

inline fn conduct(edit layers: Layers) {
  before = copy layers
  for i in 0..top {
    for k in 0..lane_count {
      step = before[i + 1][k] - before[i][k]
      layers[i][k] = step.mul_add(conduction, layers[i][k])
      layers[i + 1][k] = step.mul_add(-conduction, layers[i + 1][k])
    }
  }
}
