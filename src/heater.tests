import ./samples { small_system }

test "an hour leaves the share of a gap that Newton's law of cooling gives" (system: System) {
  heater = Heater(system, timer.off)
  joules_per_degree = 4186.0 * F64(system.tank.litres)
  panel_watts = F64(system.panel_count) * system.panel.area_m2 * system.panel.loss_w_per_m2_k
  for (share, watts) in [
    (heater.loss_share, system.tank.loss_w_per_k),
    (heater.sun_share, panel_watts),
  ] {
    wanted = 1.0 - (-3600.0 * watts / joules_per_degree).exp()
    expect F64(share).is_near(wanted, 1e-6 * wanted + 1e-12)
  }
}

// A quarter of a degree in 160 litres is 0.0465 kWh.
test "the tolerance is 0.01% of the heat that moved, and a quarter of a degree" {
  heater = Heater(small_system(), timer.off)
  sign = each(1.0, -1.0)
  expect Tally { stored_kwh: sign * 0.046 }.is_balanced(heater)
  expect not Tally { stored_kwh: sign * 0.047 }.is_balanced(heater)

  busy = Tally {
    solar_kwh: 3000.0,
    backup_kwh: 2000.0,
    used_kwh: 3500.0,
    lost_kwh: 1000.0,
    vented_kwh: 500.0,
  }

  expect Tally { ..busy, stored_kwh: sign * 1.04 }.is_balanced(heater)
  expect not Tally { ..busy, stored_kwh: sign * 1.05 }.is_balanced(heater)
  expect not Tally { ..busy, lost_kwh: F64.nan() }.is_balanced(heater)
}
