// The text of the three input files, for the tests that run main.

// A day with this sun in hours 9 to 14.
pub fn day_of(sun: Str, air: Int = 18) -> Text {
  "0,{air}\n".repeat(9) + "{sun},{air}\n".repeat(6) + "0,{air}\n".repeat(9)
}

pub fn year_of(sun: Str) -> Text { "sun,air\n" + day_of(sun).repeat(365) }

// A year whose January and February are dim, and whose other months have this sun.
pub fn dim_winter_then(sun: Str) -> Text {
  "sun,air\n" + day_of("150").repeat(59) + day_of(sun).repeat(306)
}

// A year whose days are bright, apart from these runs of them. 1 January is day 0.
pub fn year_with_dark(runs: [(Int, Int)], day_count: Int = 365) -> Text {
  days = List.filled_by(day_count, day => {
    day_of(if runs.any(((first, last)) => first <= day <= last) { "0" } else { "700" })
  })

  "sun,air\n" + days.join("")
}

pub const two_showers = `{"hour": 19, "litres": 50, "count": 2}`
pub const two_short_showers = `{"hour": 19, "litres": 45, "count": 2}`

pub fn family(
  showers: Str = two_showers,
  away: Str = "",
  max_lukewarm: Int = 0,
  roof_kg: Int = 400,
  max_overheated: Str = "null",
  tariff: Str = "null",
) -> Text {
  """
    \{"showers": [{showers}], "away": [{away}], "max_lukewarm_showers": {max_lukewarm},
     "roof_limit_kg": {roof_kg}, "max_overheated_hours": {max_overheated}, "electricity": {tariff}}
    """
}

pub fn flat_rate(years: Int) -> Text { "\{\"eur_per_kwh\": 0.3, \"years\": {years}}" }

pub fn on_sale(panels: [Text], tanks: [Text]) -> Text {
  "\{\"panels\": [{panels.join(", ")}], \"tanks\": [{tanks.join(", ")}]}"
}

pub fn flat(max_count: Int = 1, price: Str = "190") -> Text {
  """
    \{"name": "Flat", "price": {price}, "filled_kg": 30, "area_m2": 1.5, "efficiency": 0.72,
     "loss_w_per_m2_k": 6.5, "max_count": {max_count}}
    """
}

pub fn selective(max_count: Int = 1, price: Str = "310") -> Text {
  """
    \{"name": "Selective", "price": {price}, "filled_kg": 38, "area_m2": 2.0, "efficiency": 0.78,
     "loss_w_per_m2_k": 4.4, "max_count": {max_count}}
    """
}

pub fn wide() -> Text {
  """
    \{"name": "Wide", "price": 570, "filled_kg": 90, "area_m2": 4.5, "efficiency": 0.72,
     "loss_w_per_m2_k": 6.5}
    """
}

// The price, empty weight, heat loss and backup of the usual tank of each size.
table usual_tank(litres: Int) -> (Int, Int, F64, F64) {
  60   => (300, 35, 1.0, 2.0)
  120  => (420, 55, 1.5, 2.0)
  160  => (510, 68, 1.8, 3.0)
  200  => (620, 82, 2.1, 3.0)
  else => panic("no tank has that size")
}

// The usual tank of this size, apart from what's given.
pub fn tank(
  litres: Int,
  make: Str = "Tank",
  price: Int? = none,
  loss: F64? = none,
  kw: F64? = none,
  thermostat_c: Int = 60,
) -> Text {
  (usual_price, empty_kg, usual_loss, usual_kw) = usual_tank(litres)
  """
    \{"name": "{make} {litres}", "litres": {litres}, "price": {price else usual_price},
     "empty_kg": {empty_kg}, "loss_w_per_k": {loss else usual_loss}, "backup_kw": {kw else usual_kw},
     "thermostat_c": {thermostat_c}}
    """
}
