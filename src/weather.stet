// A year of hourly weather, and the temperature of the mains water that follows from it.
import csv

pub const hours_per_day = 24

pub data Hour {
  sun: F64 where 0.0 <= it <= 1500.0,  // In W/m², on the plane of the panels.
  air: F64 where -60.0 <= it <= 60.0,  // In °C.
}

Hour is csv.Csv

// The first hour begins at midnight on 1 January.
pub data Weather { hours: List<Hour> } where is_whole_year(hours.size)

fn is_whole_year(hours: Int) -> Bool {
  hours == 365 * hours_per_day or hours == 366 * hours_per_day
}

pub data NotAYear { hours: Int }

pub NotAYear is Shown {
  fn text(self) -> LogLine {
    "a year has 8760 hourly rows, or 8784 if it's a leap year, but this has {@hours}"
  }
}

pub fn Weather.parse(text: Str) -> Weather {
  hours = csv.decode<Hour>(text, ',', csv.RecordOptions { trim_cells: true })
  if not is_whole_year(hours.size) { fail NotAYear { hours: hours.size } }
  Weather { hours }
}

pub fn Weather.day_count(self) -> Int { @hours.size / hours_per_day }

const mains_lag_days = 30
pub const coldest_mains_c = 4.0
pub const warmest_mains_c = 30.0

// Buried pipes follow the mean air temperature of the last month, and the ground shields them from
// its extremes. The year wraps around, so January follows the same year's December.
pub fn Weather.mains_c(self, day: Int) -> F64 {
  span = mains_lag_days * hours_per_day
  end = day * hours_per_day
  var total = 0.0
  for hour in end - span..end { total += @hours[hour.floor_mod(@hours.size)].air }
  (total / F64(span)).clamp(coldest_mains_c, warmest_mains_c)
}
