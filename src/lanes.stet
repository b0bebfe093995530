// The fast simulation: one heater in each SIMD lane.
//
// Each temperature comes from the same operations, in the same order, as in plain.stet. Both are
// proved to follow model.stet to the last bit, so their counts of lukewarm showers agree. Only the
// heat is added up in another order. To change the physics, change plain.stet and the model first.
part lanes/showers, lanes/heat, lanes/terms

import parallel
import ./heater {
  Heater, Tally, conduction, element_layer, layer_count, overheated_c, relief_valve_c, top,
}
import ./model { Rates, State, rates_of }
import ./rounding { used_degrees }
import ./tariff { one_price }
import ./year { Day, Hour, Shower, Year }

// Each sip waits on a division in the one before, and it takes three vectors side by side to fill
// that time. With four, the layers no longer fit in AVX-512's registers.
const vector_size = 16
const max_vectors = 3
const max_lanes = max_vectors * vector_size

type Row<n> = [F32; n]
type Layers<n> = [Row<n>; layer_count]

// The heaters' fields, with a lane for each heater. In a lane that's left over, nothing happens.
type Batch<n> {
  layers_per_litre: Row<n> = [0.0; n],
  stagnation_per_sun: Row<n> = [0.0; n],
  sun_share: Row<n> = [0.0; n],
  loss_share: Row<n> = [0.0; n],
  backup_degrees: Row<n> = [0.0; n],
  thermostat_c: Row<n> = [0.0; n],
  cold_below_c: Row<n> = [0.0; n],
  timer_bits: [u32; n] = [0; n],
  any_timer_bits: [u32; max_vectors] = [0; max_vectors],  // For each vector.
}

fn Batch.set<n>(edit self, k: Int, heater: Heater) {
  proved require @is_sound()
  claim @is_sound()
  claim every m in 0..n {
    identical(@rates(m), if m == k { rates_of(heater) } else { (old self).rates(m) })
  }

  @layers_per_litre[k] = heater.layers_per_litre
  @stagnation_per_sun[k] = heater.stagnation_per_sun
  @sun_share[k] = heater.sun_share
  @loss_share[k] = heater.loss_share
  @backup_degrees[k] = heater.backup_degrees
  @thermostat_c[k] = heater.thermostat_c
  @timer_bits[k] = heater.timer.bits
  @any_timer_bits[k / vector_size] |= heater.timer.bits
}

// Water this hot keeps a lane that's left over from sending its batch down the slow path.
const spare_lane_c = relief_valve_c

// Heat is in degrees. The two sums of gaps become heat when they're multiplied by their shares.
//
// An F32 would lose small amounts beside a year's total, so the hours are added up in F32s for just
// a day, and the days in F64s.
type Totals<n> {
  lukewarm_showers: [u32; n] = [0; n],
  cold_showers: [u32; n] = [0; n],
  backup: [F64; n] = [0.0; n],
  billed: [F64; n] = [0.0; n],
  overheated_hours: [F64; n] = [0.0; n],
  peak_c: Row<n> = [-F32.infinity(); n],
  sun_gaps: [F64; n] = [0.0; n],
  air_gaps: [F64; n] = [0.0; n],
  used: [F64; n] = [0.0; n],
  vented: [F64; n] = [0.0; n],
}

// Returns each heater's tally for the whole year.
pub fn simulate(year: Year, heaters: [Heater]) -> List<Tally> {
  claim result.size == heaters.size
  claim every k, heater in heaters {
    result[k].lukewarm_showers == model.lukewarm_showers(year, heater)
  }

  batches = parallel.filled_by(heaters.size.ceil_div(max_lanes), index => {
    simulate_batch(year, heaters[index * max_lanes..].first_items(max_lanes))
  })

  batches.flat_map(tallies => tallies)
}

fn simulate_batch(year: Year, heaters: [Heater]) -> List<Tally> {
  claim result.size == heaters.size
  claim every k, heater in heaters {
    result[k].lukewarm_showers == model.lukewarm_showers(year, heater)
  }

  var batch = Batch<max_lanes> {}
  for k, heater in heaters {
    invariant batch.is_sound() and k <= max_lanes

    batch.set(k, heater)
  }

  warm_up = year.warm_up_days()
  var layers = [[warm_up[0].mains; max_lanes]; layer_count], totals = Totals<max_lanes> {}
  race_days(year, warm_up, batch, edit layers, edit totals)
  start = copy layers
  totals = Totals {}
  tally_days(year, year.days, batch, edit layers, edit totals)

  List.filled_by(heaters.size, k => {
    heater = heaters[k]
    stored = layers.sum(row => F64(row[k])) - start.sum(row => F64(row[k]))
    Tally {
      lukewarm_showers: totals.lukewarm_showers[k],
      overheated_hours: as_count(totals.overheated_hours[k]),
      peak_c: totals.peak_c[k],
      solar_kwh: totals.sun_gaps[k] * F64(heater.sun_share) * heater.kwh_per_degree,
      backup_kwh: totals.backup[k] * heater.kwh_per_degree,
      billed_kwh: totals.billed[k] * heater.kwh_per_degree,
      used_kwh: totals.used[k] * heater.kwh_per_degree,
      lost_kwh: -totals.air_gaps[k] * F64(heater.loss_share) * heater.kwh_per_degree,
      vented_kwh: totals.vented[k] * heater.kwh_per_degree,
      stored_kwh: stored * heater.kwh_per_degree,
    }
  })
}

fn as_count(total: F64) -> Size { total.to_int(0, 1 << 53) else panic("a count is exact") }

// A heater part of the way through a year, with only the figures that timers are ranked by.
pub data Lane {
  heater: Heater,
  cold_below_c: F32 = 0.0,  // A second limit, under which a shower counts as cold.
  layers: [F32; layer_count],
  lukewarm_showers: u32 = 0,
  cold_showers: u32 = 0,
  backup_degrees: F64 = 0.0,
  billed_degrees: F64 = 0.0,
}

pub spec fn Lane.has_run(self, start: Lane, year: Year, days: [Day]) -> Bool {
  after = model.after_days(year, rates_of(start.heater), start.layers, days, days.size)
  identical(@heater, start.heater)
    and identical(@layers, after.layers)
    and @lukewarm_showers == start.lukewarm_showers + after.lukewarm
}

// Runs these days in each lane. However a year is divided, its figures are those of `simulate`.
pub fn advance(year: Year, days: [Day], edit lanes: [Lane]) {
  claim every k, lane in lanes { lane.has_run((old lanes)[k], year, days) }

  for first in 0..lanes.size by max_lanes {
    invariant every k, lane in lanes {
      if k < first {
        lane.has_run((old lanes)[k], year, days)
      } else {
        identical(lane, (old lanes)[k])
      }
    }

    edit part = lanes[first..min(first + max_lanes, lanes.size)]
    match part.size.ceil_div(vector_size) {
      1 => advance_batch<16>(year, days, edit part)
      2 => advance_batch<32>(year, days, edit part)
      else => advance_batch<max_lanes>(year, days, edit part)
    }
  }
}

fn advance_batch<n>(year: Year, days: [Day], edit lanes: [Lane]) {
  require lanes.size <= n
  proved require n % vector_size == 0 and n <= max_lanes
  claim every k, lane in lanes { lane.has_run((old lanes)[k], year, days) }

  var batch = Batch<n> {}, layers = [[spare_lane_c; n]; layer_count], totals = Totals<n> {}
  for k, lane in lanes {
    invariant batch.is_sound()
    invariant every m in 0..k {
      identical(batch.rates(m), rates_of(lanes[m].heater))
        and identical(tank(layers, m), lanes[m].layers)
    }

    batch.set(k, lane.heater)
    batch.cold_below_c[k] = lane.cold_below_c
    for i in 0..layer_count { layers[i][k] = lane.layers[i] }
    totals.backup[k] = lane.backup_degrees
    totals.billed[k] = lane.billed_degrees
  }

  race_days(year, days, batch, edit layers, edit totals)
  for k, edit lane in lanes {
    invariant every m in 0..lanes.size {
      if m < k {
        lanes[m].has_run((old lanes)[m], year, days)
      } else {
        identical(lanes[m], (old lanes)[m])
      }
    }

    for i in 0..layer_count { lane.layers[i] = layers[i][k] }
    lane.lukewarm_showers += totals.lukewarm_showers[k]
    lane.cold_showers += totals.cold_showers[k]
    lane.backup_degrees = totals.backup[k]
    lane.billed_degrees = totals.billed[k]
  }
}

simd fn race_days<n>(
  year: Year,
  days: [Day],
  batch: Batch<n>,
  edit layers: Layers<n>,
  edit totals: Totals<n>,
) {
  proved require batch.is_sound()
  claim has_run(year, days, days.size, batch, layers, old layers, totals, old totals)

  // At one price the bill is the electricity, and not adding it up twice saves 2% of the search.
  if year.price_shares == one_price {
    run_days(year, days, batch, edit layers, edit totals, is_full: false, is_priced: false)
  } else {
    run_days(year, days, batch, edit layers, edit totals, is_full: false, is_priced: true)
  }
}

simd fn tally_days<n>(
  year: Year,
  days: [Day],
  batch: Batch<n>,
  edit layers: Layers<n>,
  edit totals: Totals<n>,
) {
  proved require batch.is_sound()
  claim has_run(year, days, days.size, batch, layers, old layers, totals, old totals)

  run_days(year, days, batch, edit layers, edit totals, is_full: true, is_priced: true)
}

// Unless `is_full`, it adds up only what a Lane holds. Here and below, such a flag is a literal in
// each call, so it picks a copy of the code and is never tested.
inline fn run_days<n>(
  year: Year,
  days: [Day],
  batch: Batch<n>,
  edit state: Layers<n>,
  edit totals: Totals<n>,
  is_full: Bool,
  is_priced: Bool,
) {
  proved require batch.is_sound()
  claim has_run(year, days, days.size, batch, state, old state, totals, old totals)

  zeros: Row<n> = [0.0; n]
  var layers = [zeros; layer_count]
  copy_rows(state, edit layers)
  for index, day in days {
    invariant has_run(year, days, index, batch, layers, state, totals, old totals)

    spec dawn = layers
    spec dawn_totals = totals
    var sun_gaps = copy zeros, air_gaps = copy zeros, backup = copy zeros
    var billed = copy zeros, vented = copy zeros, overheated = copy zeros
    for clock, hour in day.hours {
      invariant every k in 0..n {
        has_reached(
          layers,
          totals,
          dawn_totals,
          k,
          model.after_hours(year, batch.rates(k), tank(dawn, k), day, clock),
        )
      }

      if not hour.showers.is_empty() {
        run_showers(edit layers, edit totals, batch, year, day.mains, hour.showers, is_full)
      }

      if hour.sun > 0.0 {
        collect_sun(edit layers, edit sun_gaps, edit vented, batch, hour, is_full)
      }

      run_backup(
        edit layers,
        edit backup,
        edit billed,
        batch,
        clock,
        F32(year.price_shares[clock]),
        is_priced,
      )
      if is_full {
        for k in 0..n {
          overheated[k] += if layers[top][k] > overheated_c { 1.0 } else { 0.0 }
          totals.peak_c[k] = higher(layers[top][k], totals.peak_c[k])
        }
      }

      cool(edit layers, edit air_gaps, batch, hour.air, is_full)
      conduct(edit layers)
    }

    add_row(edit totals.backup, backup)
    if is_priced {
      add_row(edit totals.billed, billed)
    } else {
      add_row(edit totals.billed, backup)
    }

    if is_full {
      add_row(edit totals.sun_gaps, sun_gaps)
      add_row(edit totals.air_gaps, air_gaps)
      add_row(edit totals.vented, vented)
      add_row(edit totals.overheated_hours, overheated)
    }
  }

  copy_rows(layers, edit state)
}

// Each of these is one instruction, where min and max take several to handle NaNs. A tie or a NaN
// gives b, so the order of the arguments matters to the proof.
inline fn lower(a: F32, b: F32) -> F32 {
  if a < b { a } else { b }
}

inline fn higher(a: F32, b: F32) -> F32 {
  if a > b { a } else { b }
}

// A copy that's made this way stays in registers, where one made by `copy` is edited in memory.
inline fn copy_rows<n>(from: Layers<n>, edit to: Layers<n>) {
  claim identical(to, from)

  for i in 0..layer_count {
    for k in 0..n { to[i][k] = from[i][k] }
  }
}

inline fn keep_lower<n>(edit lowest: Row<n>, row: Row<n>) {
  claim every k in 0..n {
    identical(lowest[k], if row[k] < (old lowest)[k] { row[k] } else { (old lowest)[k] })
  }

  for k in 0..n { lowest[k] = lower(row[k], lowest[k]) }
}

inline fn add_row<n>(edit total: [F64; n], row: Row<n>) {
  for k in 0..n { total[k] += F64(row[k]) }
}
