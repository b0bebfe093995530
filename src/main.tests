// These tests run the real main on a simulated machine. A whole year's quote is in test/run.sh.
import server/scenarios { CommandResult, run_command, write_file }

const catalog_json: [u8] = embed "../examples/catalog.json"
const household_json: [u8] = embed "../examples/household.json"

const quotes = embed "quotes/"

fn saved_quote(name: Str) -> Text {
  (_, bytes) = quotes.first_where(file => file.0 == "{name}.txt") else panic("no such quote")
  bytes.utf8() else panic("a quote is text")
}

// Runs the tool on good files, apart from this one.
fn expect_refusal(path: Str, contents: Str, message: Str) {
  weather_csv = "sun,air\n" + "800,15\n".repeat(8760)
  files = [("w", weather_csv.bytes), ("h", household_json), ("c", catalog_json)]
  scenarios.run(main, autostart: false, files: files, () => {
    write_file(path, contents)
    expect run_command("--weather w --household h --catalog c")
      == CommandResult { exit_code: 2, stderr: "solar-sizing: {path}: {message}\n" }
  })
}

test "a mistake is reported with its file" with scenarios {
  (path, contents, message) = each(
    (
      "w",
      "sun,air\n0,15\n",
      "a year has 8760 hourly rows, or 8784 if it's a leap year, but this has 1",
    ),
    ("h", `{"showers": []}`, `"showers": needs one or more, and at most 100 in a day`),
    ("c", `{"panels": []}`, `"panels": needs one or more, with different names`),
  )
  expect_refusal(path, contents, message)
}

test "a missing file or option is named" with scenarios {
  scenarios.run(main, autostart: false, () => {
    expect run_command("--weather w --household h --catalog c")
      == CommandResult { exit_code: 2, stderr: "solar-sizing: w: no such file or folder\n" }
    incomplete = run_command("--weather w --household h")
    expect incomplete.exit_code == 2 and incomplete.stderr.contains("--catalog")
  })
}

const one_system = `
  {"panels": [{"name": "Flat", "price": 190, "filled_kg": 30, "area_m2": 1.5, "efficiency": 0.72,
               "loss_w_per_m2_k": 6.5}],
   "tanks": [{"name": "Tank 160", "price": 510, "empty_kg": 68, "litres": 160, "loss_w_per_k": 1.8,
              "backup_kw": 3}]}
  `

// A day with the air at 18 °C, and this sun in hours 9 to 14.
fn day_of(sun: Str) -> Text {
  "0,18\n".repeat(9) + "{sun},18\n".repeat(6) + "0,18\n".repeat(9)
}

fn year_of(sun: Str) -> Text { "sun,air\n" + day_of(sun).repeat(365) }

const two_showers = `{"hour": 19, "litres": 50, "count": 2}`

fn family(showers: Str = two_showers, away: Str = "") -> Text {
  """
    \{"showers": [{showers}], "away": [{away}], "max_lukewarm_showers": 0, "roof_limit_kg": 400}
    """
}

fn expect_result(weather_csv: Str, family_json: Str, expected: CommandResult) {
  files = [("w", weather_csv.bytes), ("h", family_json.bytes), ("c", one_system.bytes)]
  scenarios.run(main, autostart: false, files: files, () => {
    expect run_command("--weather w --household h --catalog c") == expected
  })
}

fn refused(message: Str) -> CommandResult {
  CommandResult { exit_code: 2, stderr: "solar-sizing: {message}\n" }
}

test "an absence of more than 183 days gets no quote" with scenarios {
  (away, index) = each(
    (`{"from": "08-21", "to": "08-08"}`, 0),
    (`{"from": "01-08", "to": "10-08"}`, 0),
    (`{"from": "08-08", "to": "08-21"}, {"from": "12-01", "to": "06-01"}`, 1),
  )
  expect_result(
    year_of("700"),
    family(away: away),
    refused(
      "h: \"away[{index}]\": can't be more than 183 days. Dates are month then day, and a longer "
        + "absence can be written as two"
    ),
  )
}

test "absences of up to 183 days each get a quote, whatever their total" with scenarios {
  away = `{"from": "12-01", "to": "05-31"}, {"from": "06-01", "to": "06-30"}, `
    + `{"from": "08-15", "to": "08-15"}`
  stdout = saved_quote("long-absences")
  expect_result(year_of("700"), family(away: away), CommandResult { stdout })
}

test "a shower on no days gets no quote" with scenarios {
  showers = `{"hour": 7, "litres": 45}, {"hour": 19, "litres": 50, "count": 2, "days": []}`
  expect_result(
    year_of("700"),
    family(showers),
    refused(`h: "showers[1].days": can't be empty. Leave it out for every day`),
  )
}

test "a year whose sun never reaches 50 gets no quote" with scenarios {
  expect_result(
    year_of(each("0.7", "49.9", "0")),
    family(),
    refused("w: the sun column must be in W/m², but no hour reaches 50"),
  )
}

test "one hour of 50 on the last day is enough for a quote" with scenarios {
  last_day =
    "0,18\n".repeat(9) + "49.9,18\n".repeat(3) + "50,18\n49.9,18\n49.9,18\n" + "0,18\n".repeat(9)
  weather_csv = "sun,air\n" + day_of("49.9").repeat(364) + last_day
  stdout = saved_quote("barely-any-sun")
  expect_result(weather_csv, family(), CommandResult { stdout })
}

fn with_tariff(tariff: Str, roof_limit_kg: Int = 350, showers: Str = evening_showers) -> Text {
  """
    \{"showers": [{showers}], "max_lukewarm_showers": 0, "roof_limit_kg": {roof_limit_kg},
     "electricity": {tariff}}
    """
}

const evening_showers = `{"hour": 19, "litres": 45, "count": 2}`

test "a mistake in the tariff gets no quote" with scenarios {
  (tariff, message) = each(
    (
      `{"eur_per_kwh": 0.3, "years": 10, "rates": [{"from": 23, "to": 9, "eur_per_kwh": 0.18}, `
        + `{"from": 8, "to": 12, "eur_per_kwh": 0.25}]}`,
      `"electricity.rates": can't have two that share an hour`,
    ),
    (`{"eur_per_kwh": 30, "years": 10}`, `"electricity.eur_per_kwh": must be 0.01 to 2`),
  )
  expect_refusal("h", with_tariff(tariff), message)
}

// Runs the tool on one to three panels of this price, in a year whose January and February are dim.
fn expect_priced(family_json: Str, expected: CommandResult, panel_price: Str = "190") {
  weather_csv = "sun,air\n" + day_of("150").repeat(59) + day_of("450").repeat(306)
  on_sale = """
    \{"panels": [\{"name": "Flat", "price": {panel_price}, "filled_kg": 30, "area_m2": 1.5,
                 "efficiency": 0.72, "loss_w_per_m2_k": 6.5, "max_count": 3}],
     "tanks": [\{"name": "Tank 200", "price": 620, "empty_kg": 82, "litres": 200,
                "loss_w_per_k": 2.1, "backup_kw": 3}]}
    """
  files = [("w", weather_csv.bytes), ("h", family_json.bytes), ("c", on_sale.bytes)]
  scenarios.run(main, autostart: false, files: files, () => {
    expect run_command("--weather w --household h --catalog c") == expected
  })
}

test "a tariff adds the bill and the total to the quote" with scenarios {
  stdout = saved_quote("tariff")
  expect_priced(with_tariff(`{"eur_per_kwh": 0.3, "years": 1}`), CommandResult { stdout })
}

test "of two systems with one total, the lower price is recommended" with scenarios {
  stdout = saved_quote("equal-totals")
  expect_priced(with_tariff(`{"eur_per_kwh": 0.3, "years": 2}`), CommandResult { stdout }, "149.52")
}

const ten_years = `{"eur_per_kwh": 0.3, "years": 10}`

test "the systems are listed by total, even if none is recommended" with scenarios {
  stdout = saved_quote("all-too-heavy")
  expect_priced(with_tariff(ten_years, roof_limit_kg: 300), CommandResult { exit_code: 1, stdout })
}

test "a dearer system that costs less in the end is compared with the cheapest to buy"
    with scenarios {
  stdout = saved_quote("payback")
  expect_priced(with_tariff(ten_years), CommandResult { stdout })
}

test "a night rate moves the timer" with scenarios {
  tariff =
    `{"eur_per_kwh": 0.3, "years": 10, "rates": [{"from": 23, "to": 9, "eur_per_kwh": 0.1825}]}`
  stdout = saved_quote("night-rate")
  expect_priced(with_tariff(tariff), CommandResult { stdout })
}

test "a rate may be dearer than the main price, and adjoin another" with scenarios {
  showers = `{"hour": 7, "litres": 45, "count": 2}, {"hour": 20, "litres": 60, "count": 2}`
  tariff =
    `{"eur_per_kwh": 0.28, "years": 15, "rates": [{"from": 17, "to": 23, "eur_per_kwh": 0.42}, `
      + `{"from": 23, "to": 7, "eur_per_kwh": 0.16}]}`
  stdout = saved_quote("peak-rate")
  expect_priced(with_tariff(tariff, 400, showers), CommandResult { stdout })
}

fn with_limit(hours: Int, tariff: Str = "null") -> Text {
  """
    \{"showers": [{evening_showers}], "max_lukewarm_showers": 0, "roof_limit_kg": 350,
     "max_overheated_hours": {hours}, "electricity": {tariff}}
    """
}

test "an overheating limit that's out of range gets no quote" with scenarios {
  expect_refusal("h", with_limit(each(-1, 8785)), `"max_overheated_hours": must be 0 to 8784`)
}

// Runs the tool in a year whose January and February are dim, and whose other months are bright.
fn expect_limited(family_json: Str, on_sale: Str, stdout: Str) {
  weather_csv = "sun,air\n" + day_of("150").repeat(59) + day_of("700").repeat(306)
  files = [("w", weather_csv.bytes), ("h", family_json.bytes), ("c", on_sale.bytes)]
  scenarios.run(main, autostart: false, files: files, () => {
    expect run_command("--weather w --household h --catalog c") == CommandResult { stdout }
  })
}

const three_tanks = `
  {"panels": [{"name": "Selective", "price": 310, "filled_kg": 38, "area_m2": 2.0,
               "efficiency": 0.78, "loss_w_per_m2_k": 4.4, "max_count": 2}],
   "tanks": [{"name": "Tank 60", "price": 300, "empty_kg": 35, "litres": 60,
              "loss_w_per_k": 1.0, "backup_kw": 2},
             {"name": "Tank 120", "price": 420, "empty_kg": 55, "litres": 120,
              "loss_w_per_k": 1.6, "backup_kw": 2},
             {"name": "Tank 200", "price": 620, "empty_kg": 82, "litres": 200,
              "loss_w_per_k": 2.1, "backup_kw": 3}]}
  `

test "a system that's too hot is passed over" with scenarios {
  stdout = saved_quote("too-hot")
  expect_limited(with_limit(500), three_tanks, stdout)
}

test "a system that's exactly at the limit is recommended" with scenarios {
  stdout = saved_quote("at-the-limit")
  expect_limited(with_limit(1813), three_tanks, stdout)
}

test "the cheapest to buy is never too hot" with scenarios {
  on_sale = `
    {"panels": [{"name": "Flat", "price": 190, "filled_kg": 30, "area_m2": 1.5,
                 "efficiency": 0.72, "loss_w_per_m2_k": 6.5, "max_count": 2},
                {"name": "Selective", "price": 170, "filled_kg": 38, "area_m2": 2.0,
                 "efficiency": 0.78, "loss_w_per_m2_k": 4.4, "max_count": 1}],
     "tanks": [{"name": "Tank 120", "price": 420, "empty_kg": 55, "litres": 120,
                "loss_w_per_k": 1.5, "backup_kw": 2}]}
    `
  stdout = saved_quote("cheapest-too-hot")
  expect_limited(with_limit(0, `{"eur_per_kwh": 0.3, "years": 30}`), on_sale, stdout)
}

test "if all are too hot, the least hot is recommended, with no payback" with scenarios {
  on_sale = `
    {"panels": [{"name": "Selective", "price": 310, "filled_kg": 38, "area_m2": 2.0,
                 "efficiency": 0.78, "loss_w_per_m2_k": 4.4, "max_count": 1},
                {"name": "Wide", "price": 570, "filled_kg": 90, "area_m2": 4.5,
                 "efficiency": 0.72, "loss_w_per_m2_k": 6.5}],
     "tanks": [{"name": "Tank 120", "price": 420, "empty_kg": 55, "litres": 120,
                "loss_w_per_k": 1.5, "backup_kw": 2}]}
    `
  stdout = saved_quote("all-too-hot")
  expect_limited(with_limit(1000, ten_years), on_sale, stdout)
}

test "of several that overheat least, the first in the table is recommended" with scenarios {
  on_sale = `
    {"panels": [{"name": "Selective", "price": 310, "filled_kg": 38, "area_m2": 2.0,
                 "efficiency": 0.78, "loss_w_per_m2_k": 4.4, "max_count": 1},
                {"name": "Wide", "price": 570, "filled_kg": 90, "area_m2": 4.5,
                 "efficiency": 0.72, "loss_w_per_m2_k": 6.5}],
     "tanks": [{"name": "Steel 120", "price": 480, "empty_kg": 55, "litres": 120,
                "loss_w_per_k": 1.5, "backup_kw": 2},
               {"name": "Tank 120", "price": 420, "empty_kg": 55, "litres": 120,
                "loss_w_per_k": 1.5, "backup_kw": 2}]}
    `
  stdout = saved_quote("least-hot-tie")
  expect_limited(with_limit(1), on_sale, stdout)
}

// Runs the tool on the one system.
fn result_of(weather_csv: Str, family_json: Str) -> CommandResult {
  files = [("w", weather_csv.bytes), ("h", family_json.bytes), ("c", one_system.bytes)]
  var result = CommandResult {}
  scenarios.run(main, autostart: false, files: files, () => {
    result = run_command("--weather w --household h --catalog c")
  })

  result
}

test "blank rows before the header and after the last hour leave the quote as it is"
    with scenarios {
  plain = result_of(year_of("700"), family())
  expect plain.exit_code == 0
  expect_result(" \n,\n" + year_of("700") + " \n,,\n\t\n", family(), plain)
}

fn away_from(first_day: Str) -> Text {
  """
    \{"from": "{first_day}", "to": "06-30"}, \{"from": "07-01", "to": "09-30"},
    \{"from": "10-01", "to": "12-31"}
    """
}

const sunday_shower = `{"hour": 19, "litres": 50, "days": ["sun"]}`
const never_home = `h: "away": leaves no shower in the weather's year`

// The year's first Sunday is 7 January.
test "a family that's never home on its shower days gets no quote" with scenarios {
  thirds = `{"from": "01-01", "to": "04-30"}, {"from": "05-01", "to": "08-31"}, `
    + `{"from": "09-01", "to": "12-31"}`
  family_json = each(family(away: thirds), family(sunday_shower, away_from("01-07")))
  expect_result(year_of("700"), family_json, refused(never_home))
}

test "one shower in the year is enough for a quote" with scenarios {
  result = result_of(year_of("700"), family(sunday_shower, away_from("01-08")))
  expect result.exit_code == 0 and result.stderr == ""
  expect result.stdout.contains("\nLukewarm showers    0 of 1 a year (the target is at most 0)\n")
}

test "a shower on 29 February only counts in a leap year" with scenarios {
  away = `{"from": "03-01", "to": "08-30"}, {"from": "08-31", "to": "02-28"}`
  expect_result(year_of("700"), family(away: away), refused(never_home))
  expect result_of(year_of("700") + day_of("700"), family(away: away)).stdout.contains(" 0 of 2 ")
}

// A year whose days are bright, apart from these runs of them. 1 January is day 0.
fn year_with_dark(runs: [(Int, Int)], day_count: Int = 365) -> Text {
  days = List.filled_by(day_count, day => {
    day_of(if runs.any(((first, last)) => first <= day <= last) { "0" } else { "700" })
  })

  "sun,air\n" + days.join("")
}

fn warning(dates: Str) -> Text { "solar-sizing: w: warning: no sun at all from {dates}\n" }

test "the longest run of dark days is warned of, and the quote is still given" with scenarios {
  result = result_of(year_with_dark([(2, 4), (9, 22)]), family())
  expect result.exit_code == 0 and result.stderr == warning("01-10 to 01-23")
  expect result.stdout.contains("\nBackup electricity  195 kWh a year\n")
}

test "the earliest of two runs is named, and none goes on over New Year" with scenarios {
  result = result_of(year_with_dark([(0, 1), (58, 60), (363, 365)], 366), family())
  expect result.exit_code == 0 and result.stderr == warning("02-28 to 03-01")
  expect result.stdout.contains("\nBackup electricity  173 kWh a year\n")
  expect result_of(year_with_dark([(0, 1), (363, 364)]), family()).stderr == ""
}

// A trace of sun is too little to warm anything, but it isn't darkness.
test "the warning changes neither the quote nor the exit code" with scenarios {
  (family_json, exit_code) = each((family(), 0), (family().replace("400", "100"), 1))
  bright_days = "sun,air\n" + day_of("700").repeat(362)
  unwarned = result_of(bright_days + day_of("1e-50").repeat(3), family_json)
  expect unwarned.exit_code == exit_code and unwarned.stderr == ""
  expect_result(bright_days + day_of("0").repeat(3), family_json, CommandResult {
    ..unwarned,
    stderr: warning("12-29 to 12-31"),
  })
}

test "refused input gets no warning" with scenarios {
  (family_json, message) = each(
    (family(sunday_shower, away_from("01-07")), never_home),
    (family(""), `h: "showers": needs one or more, and at most 100 in a day`),
  )
  expect_result(year_with_dark([(9, 22)]), family_json, refused(message))
}
