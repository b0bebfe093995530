// The sun, the backup, and the heat that leaks away or between layers, in every lane.
part of lanes

inline fn collect_sun<n>(
  edit layers: Layers<n>,
  edit gaps: Row<n>,
  edit vented: Row<n>,
  batch: Batch<n>,
  hour: Hour,
  is_full: Bool,
) {
  claim every k in 0..n {
    identical(tank(layers, k), model.after_sun(batch.rates(k), tank(old layers, k), hour))
  }

  var stagnation: Row<n> = [0.0; n]
  for k in 0..n {
    stagnation[k] = hour.sun.mul_add(batch.stagnation_per_sun[k], hour.air)
  }

  spec goal = layers_by<n>((i, k) => model.sunned_layer(batch.rates(k), layers[i][k], hour))
  for i in 0..layer_count {
    invariant is_partway(layers, old layers, goal, i, 0)

    for k in 0..n {
      invariant is_partway(layers, old layers, goal, i, k)

      gap = higher(stagnation[k] - layers[i][k], 0.0)
      warmed = gap.mul_add(batch.sun_share[k], layers[i][k])
      layers[i][k] = lower(relief_valve_c, warmed)
      if is_full {
        gaps[k] += gap
        vented[k] += warmed - layers[i][k]
      }
    }
  }
}

inline fn run_backup<n>(
  edit layers: Layers<n>,
  edit backup: Row<n>,
  edit billed: Row<n>,
  batch: Batch<n>,
  clock: Int,
  price_share: F32,
  is_priced: Bool,
) {
  proved require batch.is_sound() and 0 <= clock < 24
  claim every k in 0..n {
    identical(tank(layers, k), model.after_timer(batch.rates(k), tank(old layers, k), clock))
  }

  hour_bit = u32(1) << clock
  for vector in 0..n / vector_size {
    invariant is_heated_up_to(vector * vector_size, layers, old layers, batch, clock)

    if batch.any_timer_bits[vector] & hour_bit == 0 { continue }
    for k in vector * vector_size..(vector + 1) * vector_size {
      invariant is_heated_up_to(k, layers, old layers, batch, clock)

      heat = heat_lane(edit layers, batch, k, batch.timer_bits[k] & hour_bit != 0)
      backup[k] += heat
      if is_priced { billed[k] = heat.mul_add(price_share, billed[k]) }
    }
  }
}

// Returns the heat that the element gave.
inline fn heat_lane<n>(edit layers: Layers<n>, batch: Batch<n>, k: Int, is_on: Bool) -> F32 {
  proved require 0 <= k < n
  claim if is_on {
    identical(tank(layers, k), model.after_backup(batch.rates(k), tank(old layers, k)))
  }

  claim every m in 0..n {
    (m == k and is_on) or identical(tank(layers, m), tank(old layers, m))
  }

  // A lane whose timer is off gets a thermostat that no water is below.
  setpoint = if is_on { batch.thermostat_c[k] } else { -F32.infinity() }
  level = backup_level(layers, batch, k, setpoint)
  prove is_on or level == -F32.infinity()

  var wanted = higher(setpoint - layers[element_layer][k], 0.0)
  for i in element_layer + 1..layer_count { wanted += higher(setpoint - layers[i][k], 0.0) }
  for i in element_layer..layer_count {
    invariant every j in 0..layer_count {
      every m in 0..n {
        was = (old layers)[j][m]
        identical(
          layers[j][m],
          if m == k and element_layer <= j < i and was < level { level } else { was },
        )
      }
    }

    layers[i][k] = higher(level, layers[i][k])
  }

  lower(wanted, batch.backup_degrees[k])
}

inline fn backup_level<n>(layers: Layers<n>, batch: Batch<n>, k: Int, setpoint: F32) -> F32 {
  proved require 0 <= k < n
  claim identical(
    result,
    model.backup_level(Rates { ..batch.rates(k), thermostat_c: setpoint }, tank(layers, k)),
  )
  claim if setpoint == -F32.infinity() { result == setpoint }

  var level = setpoint, pooled = batch.backup_degrees[k]
  for i in element_layer..layer_count {
    pooled += layers[i][k]
    level = lower(pooled * (1.0 / F32(i - element_layer + 1)), level)
  }

  level
}

inline fn cool<n>(
  edit layers: Layers<n>,
  edit gaps: Row<n>,
  batch: Batch<n>,
  air: F32,
  is_full: Bool,
) {
  claim every k in 0..n {
    identical(tank(layers, k), model.after_cooling(batch.rates(k), tank(old layers, k), air))
  }

  spec goal = layers_by<n>((i, k) => model.cooled_layer(batch.rates(k), layers[i][k], air))
  for i in 0..layer_count {
    invariant is_partway(layers, old layers, goal, i, 0)

    for k in 0..n {
      invariant is_partway(layers, old layers, goal, i, k)

      gap = air - layers[i][k]
      if is_full { gaps[k] += gap }
      layers[i][k] = gap.mul_add(batch.loss_share[k], layers[i][k])
    }
  }
}

inline fn conduct<n>(edit layers: Layers<n>) {
  claim every k in 0..n {
    identical(tank(layers, k), model.after_conduction(tank(old layers, k)))
  }

  before = copy layers
  for i in 0..top {
    for k in 0..n {
      invariant every j in 0..layer_count {
        every m in 0..n {
          identical(layers[j][m], model.conducted_layer(tank(before, m), j, i + Int(m < k)))
        }
      }

      step = before[i + 1][k] - before[i][k]
      layers[i][k] = step.mul_add(conduction, layers[i][k])
      layers[i + 1][k] = step.mul_add(-conduction, layers[i + 1][k])
    }
  }
}
