// A year of hourly weather, and the temperature of the mains water that follows from it.
import csv
import time

pub const hours_per_day = 24

pub data Hour {
  sun: F64 where 0.0 <= it <= 1500.0,  // In W/m², on the plane of the panels.
  air: F64 where -60.0 <= it <= 60.0,  // In °C.
}

Hour is csv.Csv

// The first hour begins at midnight on 1 January.
pub data Weather { hours: List<Hour> } where is_whole_year(hours.size) and has_daylight(hours)

fn is_whole_year(hours: Int) -> Bool {
  hours == 365 * hours_per_day or hours == 366 * hours_per_day
}

// Any real year reaches this in W/m², and none does in kW/m² or MJ/m².
const daylight_sun = 50.0

fn has_daylight(hours: [Hour]) -> Bool { hours.any(hour => hour.sun >= daylight_sun) }

pub data NotAYear { hours: Int }

pub NotAYear is Shown {
  fn text(self) -> LogLine {
    "a year has 8760 hourly rows, or 8784 if it's a leap year, but this has {@hours}"
  }
}

pub data NoDaylight {}

pub NoDaylight is Shown {
  fn text(self) -> LogLine {
    "the sun column must be in W/m², but no hour reaches {daylight_sun}"
  }
}

pub data BlankRow { line: Int }

pub BlankRow is Shown {
  fn text(self) -> LogLine {
    "every hour needs its sun and air, but line {@line} is blank"
  }
}

pub data RepeatedColumn { name: Text }

pub RepeatedColumn is Shown {
  fn text(self) -> LogLine { "more than one column is called {@name}" }
}

pub fn Weather.parse(text: Str) -> Weather {
  table_text = checked_table(text.trim_prefix("\u{feff}"))
  options = csv.Options { header_rules: csv.HeaderRules { duplicate_names: :first } }
  hours =
    csv.decode_with<Hour>(table_text, options, records: csv.RecordOptions { trim_cells: true })
  if not is_whole_year(hours.size) { fail NotAYear { hours: hours.size } }
  if not has_daylight(hours) { fail NoDaylight {} }
  Weather { hours }
}

// Refuses what decoding would pass over in silence, and returns the text without the blank rows
// around it.
fn checked_table(text: Str) -> Text {
  var rows = csv.reader_with_blank_lines(text, ',')
  header_line = skip_to_header(edit rows) else return ""
  refuse_repeated_columns(rows.row)
  end_line = refuse_gaps_between_hours(edit rows)
  keep_lines(text, header_line, end_line)
}

// Stops at the first row that isn't blank, and returns its line.
fn skip_to_header(edit rows: csv.Reader) -> Int? {
  while rows.next() {
    if not is_blank(rows.row) { return rows.line }
  }

  none
}

// Only the columns that are ignored may share a name.
fn refuse_repeated_columns(header: [Text]) {
  for name in csv.column_names<Hour>() {
    if header.count(heading => heading.trim() == name) > 1 { fail RepeatedColumn { name } }
  }
}

// Only its position says which hour a row is, so skipping a blank one would move every later hour.
// Returns the line of the first blank row after the last hour, if there is one.
fn refuse_gaps_between_hours(edit rows: csv.Reader) -> Int? {
  var first_blank: Int? = none
  while rows.next() {
    if is_blank(rows.row) {
      first_blank = first_blank else rows.line
    } else if first_blank is some(line) {
      fail BlankRow { line }
    }
  }

  first_blank
}

// Returns the lines from `first` up to `end`, or to the end of the text. Empty lines take the place
// of those before, so that a message about a row has the file's own line number.
fn keep_lines(text: Str, first: Int, end: Int?) -> Text {
  lines = text.lines()
  stop = if end is some(line) { line - 1 } else { lines.size }
  "\n".repeat(first - 1) + lines[first - 1..stop].join("\n")
}

const spaces = ascii_set(" \t")

fn is_blank(row: [Text]) -> Bool { row.all(cell => cell.trim_chars(spaces).is_empty()) }

pub fn Weather.day_count(self) -> Int { @hours.size / hours_per_day }

// Returns a date for each day. Both of these years begin on a Monday.
pub fn Weather.dates(self) -> List<time.Date> {
  year = if @day_count() == 366 { 2024 } else { 2018 }
  time.Date { year, month: 1, day: 1 }.through(time.Date { year, month: 12, day: 31 }).list()
}

const mains_lag_days = 30
pub const coldest_mains_c = 4.0
pub const warmest_mains_c = 30.0

// Buried pipes follow the mean air temperature of the last month, and the ground shields them from
// its extremes. The year wraps around, so January follows the same year's December.
pub fn Weather.mains_c(self, day: Int) -> F64 {
  span = mains_lag_days * hours_per_day
  end = day * hours_per_day
  var total = 0.0
  for hour in end - span..end { total += @hours[hour.floor_mod(@hours.size)].air }
  (total / F64(span)).clamp(coldest_mains_c, warmest_mains_c)
}
