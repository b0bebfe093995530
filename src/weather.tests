import ./samples { any_weather, refusal }

fn rows(count: Int, row: Str) -> Text { "{row}\n".repeat(count) }

test "columns are found by name, and others are ignored" {
  weather = Weather.parse("time,air,sun\r\n" + rows(8760, "noon, 21.5, 800\r"))
  expect weather.day_count() == 365 and weather.hours[0] == Hour { sun: 800.0, air: 21.5 }
}

test "a weather station's flag after each reading is ignored" {
  weather = Weather.parse("sun,flag,air,flag\n" + rows(8760, "800,A,21.5,B"))
  expect weather.hours[0] == Hour { sun: 800.0, air: 21.5 }
}

const headings = ["sun", "air", " sun ", "flag", "time", ""]

test "a header will do just when it has one sun and one air" (extras: List<(u8, u8)>) {
  var names: List<Str> = ["sun", "air"]
  for (pick, place) in extras.first_items(4) {
    names.insert(place % (names.size + 1), headings[pick % headings.size])
  }

  cells = names.map(name => match name.trim() {
    "sun" => "800"
    "air" => "21.5"
    else => "?"
  })

  text = rows(1, names.join(",")) + rows(8760, cells.join(","))
  if cells.count(cell => cell != "?") == 2 {
    expect Weather.parse(text).hours.all(hour => hour == Hour { sun: 800.0, air: 21.5 })
  } else {
    expect Weather.parse(text) fails _
  }
}

test "only a whole year is accepted" {
  expect Weather.parse("sun,air\n" + rows(8784, "800,10")).day_count() == 366
  count = each(0, 24, 8759, 8761)
  expect Weather.parse("sun,air\n" + rows(count, "0,10")) fails NotAYear { .. }
}

test "a bad cell is refused, with its line" {
  row = each("-1,10", "1501,10", "0,283", "NaN,10", "0,inf", "0,", "0")
  expect refusal(Weather.parse, "sun,air\n0,10\n{row}\n").contains("line 3")
}

test "a leap year with two half days of blank rows isn't taken for an ordinary year" {
  gap = rows(12, ",")
  text = "sun,air\n" + rows(240, "0,10") + gap + rows(8000, "0,10") + gap + rows(520, "0,10")
  expect refusal(Weather.parse, text).contains("line 242")
}

test "blank rows may come before the header and after the last hour" {
  before = each("", "\n\r\n", "\u{feff}", "\u{feff}\n")
  text = before + `"sun",air` + "\n" + rows(8760, "800,10") + each("\n\n", ",\r\n,\r\n")
  expect Weather.parse(text).day_count() == 365
}

type BlankCell = empty | space | tab | several | quoted

data Padding { rows: List<List<BlankCell>>, has_crlf: Bool }

fn Padding.text(self) -> Text {
  lines = @rows.map(
    cells => cells
      .map(cell => match cell {
        :empty => ""
        :space => " "
        :tab => "\t"
        :several => "  \t "
        :quoted => `" "`
      })
      .join(",")
  )

  lines.map(line => line + if @has_crlf { "\r\n" } else { "\n" }).join("")
}

test "no blank rows before the header or after the last hour change the weather" (
  before: Padding,
  after: Padding,
  has_byte_order_mark: Bool,
  has_last_line_end: Bool,
) {
  year_csv = "sun,air,note\n800,1,\"two\nlines\"\n" + rows(8758, "0,2,") + "0,3,\"\n\"\n"
  padded =
    (if has_byte_order_mark { "\u{feff}" } else { "" }) + before.text() + year_csv + after.text()
  text = if has_last_line_end { padded[..] } else { padded.trim_suffix("\n").trim_suffix("\r") }
  expect Weather.parse(text) == Weather.parse(year_csv)
}

test "a blank row among the hours, or a bad row anywhere, is refused with the file's own line" (
  before: Padding,
  after: Padding,
) {
  row = each("", " ", "\t,,", "0", "0,10,5", "-1,10", "\u{a0}")
  is_last = each(false, true)
  if is_last and row.trim_chars(ascii_set(" \t,")).is_empty() { return }

  text = before.text() + "sun,air\n0,10\n{row}\n" + rows(Int(not is_last), "0,10") + after.text()
  expect refusal(Weather.parse, text).words().has("{before.rows.size + 3}")
}

test "a file of blank rows is refused as an empty one is" (padding: Padding) {
  expect refusal(Weather.parse, padding.text()) == refusal(Weather.parse, "")
    and refusal(Weather.parse, "") != "accepted"
}

// The ways in which a file may say that an hour has no reading.
const non_readings = [",", "", `"",""`, " , ", ",,", "0,", ",10", "-,-", "# offline", "sun,air"]

fn numbered_hour(index: Int) -> Hour { Hour { sun: F64(index % 1000), air: F64(index / 1000) } }

// Losing 24 hours of a leap year leaves as many as an ordinary year has, so the count can't tell.
test "no hour is ever read as another, whichever rows have no reading" (start: u16, step: u8) {
  lost = Set.of(List.filled_by(24, i => (start + i * (Int(step) + 1)) % 8784))
  filler = non_readings[each(0..non_readings.size)]
  lines = List.filled_by(8784, index => {
    if lost.has(index) { filler } else { "{numbered_hour(index).sun},{numbered_hour(index).air}" }
  })

  hours = Weather.parse("sun,air\n{lines.join("\n")}\n").hours catch _ { [] }
  expect every index, hour in hours { hour == numbered_hour(index) }
}

test "a year is accepted in W/m², and refused in kW/m² or MJ/m²" (seed: u64) {
  hours = any_weather(seed).hours
  unit_in_watts = each(1.0, 1000.0, 1000.0 / 3.6)
  lines = hours.map(hour => "{hour.sun / unit_in_watts},{hour.air}")
  text = "sun,air\n{lines.join("\n")}\n"
  if unit_in_watts == 1.0 {
    expect Weather.parse(text).hours == hours
  } else {
    expect refusal(Weather.parse, text).contains("W/m²")
  }
}

// The air and the ignored column are above 50, and mustn't count.
test "a year is accepted just when its brightest hour reaches 50, wherever it is" (place: u16) {
  count = each(8760, 8784)
  before = each(0, place % count, count - 1)
  (peak, is_enough) = each(("49.99", false), ("50", true), ("1500", true))
  dim = "900,49.9,55"
  text = "lux,sun,air\n" + rows(before, dim) + "900,{peak},55\n" + rows(count - before - 1, dim)
  if is_enough {
    expect refusal(Weather.parse, text) == "accepted"
  } else {
    expect refusal(Weather.parse, text).contains("W/m²")
  }
}

test "the mains follow the last 30 days of air, around the end of the year" {
  weather = Weather.parse("sun,air\n" + rows(350 * 24, "800,20") + rows(15 * 24, "0,10"))
  expect weather.mains_c(0) == 15.0
  expect weather.mains_c(30) == 20.0
  expect weather.mains_c(350) == 20.0
}

test "the mains neither freeze nor get hot enough to shower in" {
  expect Weather.parse("sun,air\n" + rows(8760, "800,-20")).mains_c(9) == 4.0
  expect Weather.parse("sun,air\n" + rows(8760, "800,45")).mains_c(9) == 30.0
}
