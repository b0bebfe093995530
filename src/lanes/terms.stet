// The terms in which the lanes' claims and invariants are written.
part of lanes

spec fn Batch.rates<n>(self, k: Int) -> Rates {
  require 0 <= k < n

  Rates {
    layers_per_litre: @layers_per_litre[k],
    stagnation_per_sun: @stagnation_per_sun[k],
    sun_share: @sun_share[k],
    loss_share: @loss_share[k],
    backup_degrees: @backup_degrees[k],
    thermostat_c: @thermostat_c[k],
    timer_bits: @timer_bits[k],
  }
}

// It's whole vectors, and none of them can skip an hour that one of its lanes has.
spec fn Batch.is_sound<n>(self) -> Bool {
  n % vector_size == 0 and n <= max_lanes and every k in 0..n {
    @timer_bits[k] & @any_timer_bits[k / vector_size] == @timer_bits[k]
  }
}

// The layers of the tank in lane k.
spec fn tank<n>(layers: Layers<n>, k: Int) -> model.Layers {
  require 0 <= k < n

  [
    layers[0][k],
    layers[1][k],
    layers[2][k],
    layers[3][k],
    layers[4][k],
    layers[5][k],
    layers[6][k],
    layers[7][k],
  ]
}

// Lane k has the model's layers, and has counted its lukewarm showers since `start`.
spec fn has_reached<n>(
  layers: Layers<n>,
  totals: Totals<n>,
  start: Totals<n>,
  k: Int,
  state: State,
) -> Bool {
  require 0 <= k < n

  identical(tank(layers, k), state.layers)
    and totals.lukewarm_showers[k] == start.lukewarm_showers[k] + state.lukewarm
}

// Every lane has run the first `count` of these days.
spec fn has_run<n>(
  year: Year,
  days: [Day],
  count: Int,
  batch: Batch<n>,
  layers: Layers<n>,
  start: Layers<n>,
  totals: Totals<n>,
  start_totals: Totals<n>,
) -> Bool {
  every k in 0..n {
    has_reached(
      layers,
      totals,
      start_totals,
      k,
      model.after_days(year, batch.rates(k), tank(start, k), days, count),
    )
  }
}

// The lanes before `end` have had this hour's backup, and the rest are as they were.
spec fn is_heated_up_to<n>(
  end: Int,
  layers: Layers<n>,
  start: Layers<n>,
  batch: Batch<n>,
  clock: Int,
) -> Bool {
  require 0 <= clock < 24

  every k in 0..n {
    identical(
      tank(layers, k),
      if k < end {
        model.after_timer(batch.rates(k), tank(start, k), clock)
      } else {
        tank(start, k)
      },
    )
  }
}

// The rows before i, and the lanes before k in row i, have gone from `start` to `goal`.
spec fn is_partway<n>(
  layers: Layers<n>,
  start: Layers<n>,
  goal: Layers<n>,
  i: Int,
  k: Int,
) -> Bool {
  every j in 0..layer_count {
    every m in 0..n {
      identical(layers[j][m], if j < i or (j == i and m < k) { goal[j][m] } else { start[j][m] })
    }
  }
}

// The same, for a loop that begins at the top row.
spec fn is_partway_down<n>(
  layers: Layers<n>,
  start: Layers<n>,
  goal: Layers<n>,
  i: Int,
  k: Int,
) -> Bool {
  every j in 0..layer_count {
    every m in 0..n {
      identical(layers[j][m], if j > i or (j == i and m < k) { goal[j][m] } else { start[j][m] })
    }
  }
}

// Layers that are given by their index and their lane.
spec fn layers_by<n>(layer: fn(Int, Int) -> F32) -> Layers<n> {
  claim every i in 0..layer_count {
    every k in 0..n { identical(result[i][k], layer(i, k)) }
  }

  var layers: Layers<n> = [[0.0; n]; layer_count]
  for i in 0..layer_count {
    invariant every j in 0..i {
      every m in 0..n { identical(layers[j][m], layer(j, m)) }
    }

    for k in 0..n {
      invariant every j in 0..i {
        every m in 0..n { identical(layers[j][m], layer(j, m)) }
      }

      invariant every m in 0..k { identical(layers[i][m], layer(i, m)) }

      layers[i][k] = layer(i, k)
    }
  }

  layers
}
