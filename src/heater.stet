// What the simulations share: a system's physical rates, and the tally that they keep.
//
// Inside a simulation, heat is counted in degrees: the heat that warms one layer by 1 °C.
import ./catalog { System }
import ./timer { Timer }

// The tank is a stack of equal layers. Layer 0 is at the bottom, and none is cooler than the one
// below it, except by a rounding.
pub const layer_count = 8
pub const top = layer_count - 1

// The element is halfway up, and can't warm the water below it.
pub const element_layer = layer_count / 2

pub const overheated_c: F32 = 85.0
pub const relief_valve_c: F32 = 95.0

// The share of the difference between two neighboring layers that crosses in an hour.
pub const conduction: F32 = 0.05

const joules_per_litre_degree = 4186.0
const joules_per_watt_hour = 3600.0

// A system with a timer setting, in the form that a simulation needs.
pub data Heater {
  layers_per_litre: F32,
  stagnation_per_sun: F32,  // How far above the air each W/m² can take the panels, in °C.
  sun_share: F32,           // The share of its gap to that temperature that water gains in an hour.
  loss_share: F32,          // The share of its gap to the air that water loses in an hour.
  backup_degrees: F32,      // What the element gives in a whole hour.
  thermostat_c: F32,
  kwh_per_degree: F64,
  timer: Timer,
}

pub fn Heater.new(system: System, timer: Timer) -> Heater {
  // Both simulations start from these figures, so comparing them can't show a slip here. Each claim
  // turns one back into what the catalog says, with constants of its own. The prover can't follow
  // the two shares' exponential, so heater.tests has those.
  spec litres = F64(system.tank.litres)
  spec joules_per_degree = 4186.0 * litres
  claim result.timer == timer
  claim is_close(F64(result.thermostat_c), system.tank.thermostat_c)
  claim is_close(F64(result.layers_per_litre) * litres, 8.0)
  claim is_close(8.0 * result.kwh_per_degree * 3_600_000.0, joules_per_degree)
  claim is_close(F64(result.backup_degrees) * result.kwh_per_degree, system.tank.backup_kw)
  claim is_close(
    F64(result.stagnation_per_sun) * system.panel.loss_w_per_m2_k,
    system.panel.efficiency,
  )

  panel = system.panel
  tank = system.tank
  tank_wh_per_k = F64(tank.litres) * joules_per_litre_degree / joules_per_watt_hour
  kwh_per_degree = tank_wh_per_k / 1000.0 / F64(layer_count)
  panel_w_per_k = F64(system.panel_count) * panel.area_m2 * panel.loss_w_per_m2_k

  Heater {
    layers_per_litre: F32(F64(layer_count) / F64(tank.litres)),
    stagnation_per_sun: F32(panel.efficiency / panel.loss_w_per_m2_k),
    sun_share: hourly_share(panel_w_per_k, tank_wh_per_k),
    loss_share: hourly_share(tank.loss_w_per_k, tank_wh_per_k),
    backup_degrees: F32(tank.backup_kw / kwh_per_degree),
    thermostat_c: F32(tank.thermostat_c),
    kwh_per_degree,
    timer,
  }
}

spec fn is_close(ours: F64, wanted: F64) -> Bool { (ours - wanted).abs() <= 1e-6 * wanted + 1e-12 }

// This is the exact solution of Newton's law of cooling, so that an hour's step never overshoots,
// however large the panels are for their tank.
fn hourly_share(w_per_k: F64, wh_per_k: F64) -> F32 { F32(-(-w_per_k / wh_per_k).expm1()) }

// What happened over some days.
pub data Tally {
  lukewarm_showers: Size = 0,
  overheated_hours: Size = 0,
  peak_c: F32 = -F32.infinity(),
  solar_kwh: F64 = 0.0,
  backup_kwh: F64 = 0.0,
  billed_kwh: F64 = 0.0,  // What the backup cost, in kWh at the day's dearest price.
  used_kwh: F64 = 0.0,
  lost_kwh: F64 = 0.0,    // To the air, through the tank's walls.
  vented_kwh: F64 = 0.0,  // By the relief valve.
  stored_kwh: F64 = 0.0,  // How much more the tank held at the end than at the start.
}

pub fn Tally.add(edit self, other: Tally) {
  @lukewarm_showers += other.lukewarm_showers
  @overheated_hours += other.overheated_hours
  @peak_c = max(@peak_c, other.peak_c)
  @solar_kwh += other.solar_kwh
  @backup_kwh += other.backup_kwh
  @billed_kwh += other.billed_kwh
  @used_kwh += other.used_kwh
  @lost_kwh += other.lost_kwh
  @vented_kwh += other.vented_kwh
  @stored_kwh += other.stored_kwh
}

pub fn Tally.total(parts: [Tally]) -> Tally {
  claim result.lukewarm_showers == parts.sum(part => part.lukewarm_showers)

  var total = Tally {}
  for part in parts { total.add(part) }
  total
}

fn Tally.energies(self) -> [F64; 6] {
  [@solar_kwh, @backup_kwh, @used_kwh, @lost_kwh, @vented_kwh, @stored_kwh]
}

pub fn Tally.imbalance_kwh(self) -> F64 {
  @solar_kwh + @backup_kwh - @used_kwh - @lost_kwh - @vented_kwh - @stored_kwh
}

// The tolerance is 0.01% of the heat that moved, and a quarter of a degree in each layer. That's
// for a tank that sits idle, whose temperatures are still rounded every hour.
pub fn Tally.tolerance_kwh(self, heater: Heater) -> F64 {
  0.0001 * @energies().sum(kwh => kwh.abs()) + 0.25 * F64(layer_count) * heater.kwh_per_degree
}

pub fn Tally.is_balanced(self, heater: Heater) -> Bool {
  @imbalance_kwh().abs() <= @tolerance_kwh(heater)
}

// Says whether two simulations of one heater agree: exactly in their counts, and within tolerance
// in their heat and its cost.
pub fn Tally.agrees_with(self, other: Tally, heater: Heater) -> Bool {
  ours = @energies()
  theirs = other.energies()
  @lukewarm_showers == other.lukewarm_showers
    and @overheated_hours == other.overheated_hours
    and @peak_c == other.peak_c
    and (@billed_kwh - other.billed_kwh).abs() <= @tolerance_kwh(heater)
    and every i in 0..ours.size { (ours[i] - theirs[i]).abs() <= @tolerance_kwh(heater) }
}
