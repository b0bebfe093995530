// An hour's showers, in every lane.
part of lanes

// Mains water nearly always enters at the bottom of every tank, which takes less work.
inline fn run_showers<n>(
  edit layers: Layers<n>,
  edit totals: Totals<n>,
  batch: Batch<n>,
  year: Year,
  mains: F32,
  showers: [Shower],
  is_full: Bool,
) {
  claim every k in 0..n {
    tap = model.tap_on(year, mains, model.inlet_of(tank(old layers, k), mains))
    has_reached(
      layers,
      totals,
      old totals,
      k,
      model.after_showers(tap, batch.rates(k), tank(old layers, k), showers, showers.size),
    )
  }

  var inlets = [i32(0); n]
  if are_all_as_warm(layers[0], mains) {
    run_in_turn(edit layers, edit totals, batch, year, mains, inlets, showers, is_full, true)
  } else {
    find_inlets(layers, mains, edit inlets)
    run_in_turn(edit layers, edit totals, batch, year, mains, inlets, showers, is_full, false)
  }
}

inline fn run_in_turn<n>(
  edit layers: Layers<n>,
  edit totals: Totals<n>,
  batch: Batch<n>,
  year: Year,
  mains: F32,
  inlets: [i32; n],
  showers: [Shower],
  is_full: Bool,
  is_at_bottom: Bool,
) {
  proved require every k in 0..n { 0 <= inlets[k] and (inlets[k] == 0 or not is_at_bottom) }
  claim every k in 0..n {
    tap = model.tap_on(year, mains, inlets[k])
    has_reached(
      layers,
      totals,
      old totals,
      k,
      model.after_showers(tap, batch.rates(k), tank(old layers, k), showers, showers.size),
    )
  }

  for shower in showers {
    run_shower(edit layers, edit totals, batch, year, mains, inlets, shower, is_full, is_at_bottom)
  }
}

inline fn are_all_as_warm<n>(row: Row<n>, mains: F32) -> Bool {
  claim if result {
    every k in 0..n { row[k] >= mains }
  }

  var any_colder: u32 = 0
  for k in 0..n { any_colder |= u32(not (row[k] >= mains)) }
  any_colder == 0
}

inline fn find_inlets<n>(layers: Layers<n>, mains: F32, edit inlets: [i32; n]) {
  claim every k in 0..n {
    inlets[k] == model.inlet_of(tank(layers, k), mains) and inlets[k] >= 0
  }

  for k in 0..n { inlets[k] = top }
  for i in reverse 0..top {
    for k in 0..n {
      inlets[k] = if layers[i][k] >= mains { i32(i) } else { inlets[k] }
    }
  }
}

inline fn run_shower<n>(
  edit layers: Layers<n>,
  edit totals: Totals<n>,
  batch: Batch<n>,
  year: Year,
  mains: F32,
  inlets: [i32; n],
  shower: Shower,
  is_full: Bool,
  is_at_bottom: Bool,
) {
  proved require every k in 0..n { 0 <= inlets[k] and (inlets[k] == 0 or not is_at_bottom) }
  claim every k in 0..n {
    has_reached(
      layers,
      totals,
      old totals,
      k,
      model.after_sips(
        model.tap_on(year, mains, inlets[k]),
        batch.rates(k),
        tank(old layers, k),
        shower.sip_litres,
        shower.sip_count,
      ),
    )
  }

  before = copy layers
  var coolest = [F32.infinity(); n], drawn_degrees: Row<n> = [0.0; n], drawn: Row<n> = [0.0; n]
  for sip in 0..shower.sip_count {
    invariant every k in 0..n { not coolest[k].is_nan() }
    invariant every k in 0..n {
      so_far = model.after_sips(
        model.tap_on(year, mains, inlets[k]),
        batch.rates(k),
        tank(before, k),
        shower.sip_litres,
        sip,
      )
      identical(tank(layers, k), so_far.layers)
        and Int(coolest[k] < year.lukewarm_below_c) == so_far.lukewarm
    }

    keep_lower(edit coolest, layers[top])
    mix(edit drawn, layers[top], batch, year, mains, shower)
    if is_full {
      for k in 0..n {
        drawn_degrees[k] = drawn[k].mul_add(layers[top][k] - mains, drawn_degrees[k])
      }
    }

    replace_top(edit layers, drawn, mains, inlets, is_at_bottom)
  }

  if is_full {
    add_used(edit totals.used, drawn_degrees, before, layers, shower.sip_count)
  }

  for k in 0..n {
    totals.lukewarm_showers[k] += u32(coolest[k] < year.lukewarm_below_c)
    totals.cold_showers[k] += u32(coolest[k] < batch.cold_below_c[k])
  }
}

// Works out the share of its top layer that each tank gives to a sip.
inline fn mix<n>(
  edit drawn: Row<n>,
  top_c: Row<n>,
  batch: Batch<n>,
  year: Year,
  mains: F32,
  shower: Shower,
) {
  claim every k in 0..n {
    identical(
      drawn[k],
      model.drawn_share(batch.rates(k), top_c[k], mains, year.shower_c, shower.sip_litres),
    )
  }

  wanted_rise = year.shower_c - mains
  for k in 0..n {
    // Choosing after the division, and not before it, shortens the wait for the next sip.
    rise = top_c[k] - mains
    unmixed = shower.sip_litres * batch.layers_per_litre[k]
    mixed = unmixed * (wanted_rise / rise)
    drawn[k] = if rise > wanted_rise { mixed } else { unmixed }
  }
}

inline fn add_used<n>(
  edit used: [F64; n],
  drawn_degrees: Row<n>,
  before: Layers<n>,
  after: Layers<n>,
  sip_count: Int,
) {
  var fall: Row<n> = [0.0; n]
  for i in 0..layer_count {
    for k in 0..n { fall[k] += before[i][k] - after[i][k] }
  }

  for k in 0..n {
    used[k] += F64(used_degrees(drawn_degrees[k], fall[k], sip_count))
  }
}

inline fn replace_top<n>(
  edit layers: Layers<n>,
  share: Row<n>,
  mains: F32,
  inlets: [i32; n],
  is_at_bottom: Bool,
) {
  proved require every k in 0..n { 0 <= inlets[k] and (inlets[k] == 0 or not is_at_bottom) }
  claim every k in 0..n {
    identical(tank(layers, k), model.after_draw(tank(old layers, k), share[k], mains, inlets[k]))
  }

  spec goal =
    layers_by<n>((i, k) => model.drawn_layer(tank(layers, k), i, share[k], mains, inlets[k]))
  for i in reverse 0..layer_count {
    invariant is_partway_down(layers, old layers, goal, i - 1, 0)

    for k in 0..n {
      invariant is_partway_down(layers, old layers, goal, i, k)

      inlet = if is_at_bottom { 0 } else { inlets[k] }
      var incoming = if i32(i) == inlet { mains } else { layers[i][k] }
      if i > 0 {
        incoming = if i32(i) > inlet { layers[i - 1][k] } else { incoming }
      }

      layers[i][k] = (incoming - layers[i][k]).mul_add(share[k], layers[i][k])
    }
  }
}
