// These tests run the real main on a simulated machine, and are grouped by subject. The whole
// quotes that they expect are in quotes/. The example's quote is checked by test/run.sh.
import server/scenarios { CommandResult, run_command }
import ./sample_files {
  day_of, dim_winter_then, family, flat, flat_rate, on_sale, selective, tank, two_short_showers,
  wide, year_of, year_with_dark,
}

const bright_year = year_of("700")
const cool_winter = day_of("150", air: 12).repeat(59)
const warm_months = day_of("700", air: 20).repeat(306)
const two_seasons = "sun,air\n" + cool_winter + warm_months
const usual_family = family()
const one_system = on_sale([flat()], [tank(160)])

// Runs the tool on files that are called w, h and c.
fn run_tool(
  weather_csv: Str = bright_year,
  family_json: Str = usual_family,
  catalog_json: Str = one_system,
  options: Str = "--weather w --household h --catalog c",
) -> CommandResult {
  files = [("w", weather_csv.bytes), ("h", family_json.bytes), ("c", catalog_json.bytes)]
  var result = CommandResult {}
  scenarios.run(main, autostart: false, files: files, () => { result = run_command(options) })

  result
}

const quotes = embed "quotes/"

// What a run gives if it prints quotes/NAME.txt, and nothing else.
fn quoted(name: Str, exit_code: u8 = 0) -> CommandResult {
  (_, bytes) = quotes.first_where(file => file.0 == "{name}.txt") else panic("no such quote")
  CommandResult { exit_code, stdout: bytes.utf8() else panic("a quote is text") }
}

fn refused(message: Str) -> CommandResult {
  CommandResult { exit_code: 2, stderr: "solar-sizing: {message}\n" }
}

fn has_line(result: CommandResult, line: Str) -> Bool { result.stdout.lines().has(line) }

// The command line

test "a missing file or option is named" with scenarios {
  scenarios.run(main, autostart: false, () => {
    expect run_command("--weather w --household h --catalog c")
      == refused("w: no such file or folder")
    incomplete = run_command("--weather w --household h")
    expect incomplete.exit_code == 2 and incomplete.stderr.contains("--catalog")
  })
}

test "a mistake is reported with its file" with scenarios {
  expect run_tool(weather_csv: "sun,air\n0,15\n")
    == refused("w: a year has 8760 hourly rows, or 8784 if it's a leap year, but this has 1")
  expect run_tool(family_json: `{"showers": []}`)
    == refused(`h: "showers": needs one or more, and at most 100 in a day`)
  expect run_tool(catalog_json: `{"panels": []}`)
    == refused(`c: "panels": needs one or more, with different names`)
}

// The recommendation

const like_priced_tanks =
  on_sale([flat()], [tank(160, "Thin", loss: 2.6), tank(160, "White"), tank(160, "Grey")])

test "of systems with one price, it's the first that uses the least electricity" with scenarios {
  expect run_tool(two_seasons, family(two_short_showers), like_priced_tanks)
    == quoted("equal-prices")
}

test "a weak backup is left always on" with scenarios {
  dim_year = "sun,air\n" + day_of("100", air: 15).repeat(365)
  catalog_json = on_sale([flat()], [tank(200, kw: 0.125)])
  expect run_tool(dim_year, family(two_short_showers), catalog_json) == quoted("always-on")
}

test "a system that's just at both limits is recommended, in a leap year with two absences"
    with scenarios {
  leap_year = "sun,air\n" + day_of("150", air: 12).repeat(60) + day_of("760", air: 24).repeat(306)
  family_json = `
    {"showers": [{"hour": 7, "litres": 40, "days": ["mon", "tue", "wed", "thu", "fri"]},
                 {"hour": 20, "litres": 62.5, "count": 2, "days": ["sat", "sun"]}],
     "away": [{"from": "12-24", "to": "01-06"}, {"from": "08-08", "to": "08-21"}],
     "shower_c": 42, "lukewarm_below_c": 39, "max_lukewarm_showers": 20, "roof_limit_kg": 213}
    `
  catalog_json = on_sale([selective()], [tank(120, thermostat_c: 55)])
  expect run_tool(leap_year, family_json, catalog_json) == quoted("leap-year")
}

// The weather file

test "a year whose sun never reaches 50 gets no quote" with scenarios {
  expect run_tool(year_of(each("0.7", "49.9", "0")))
    == refused("w: the sun column must be in W/m², but no hour reaches 50")
}

test "one hour of 50 on the last day is enough for a quote" with scenarios {
  last_day =
    "0,18\n".repeat(9) + "49.9,18\n".repeat(3) + "50,18\n49.9,18\n49.9,18\n" + "0,18\n".repeat(9)
  expect run_tool("sun,air\n" + day_of("49.9").repeat(364) + last_day) == quoted("barely-any-sun")
}

test "blank rows before the header and after the last hour leave the quote as it is"
    with scenarios {
  plain = run_tool(bright_year)
  expect plain.exit_code == 0
  expect run_tool(" \n,\n" + bright_year + " \n,,\n\t\n") == plain
}

test "a spreadsheet's export gets the same quote, with the options in any order" with scenarios {
  rows = (cool_winter + warm_months).lines().map(line => {
    cells = line.split(',').list()
    "{cells[1]},,{cells[0]},\r\n"
  })

  export = "\u{feff},,\r\nair,flag,sun,flag\r\n" + rows.join("")
  options = "--catalog c --household h --weather w"
  expect run_tool(export, family(two_short_showers), like_priced_tanks, options)
    == quoted("equal-prices")
}

test "a blank row among the hours is refused, with the file's own line" with scenarios {
  expect run_tool(" \n,,\nsun,air\n0,15\n0,15\n0,15\n,\n0,15\n")
    == refused("w: every hour needs its sun and air, but line 7 is blank")
}

test "a second column of sun is refused" with scenarios {
  expect run_tool("sun,air,sun\n0,15,0\n") == refused("w: more than one column is called sun")
}

// Dark days

fn warning(dates: Str) -> Text { "solar-sizing: w: warning: no sun at all from {dates}\n" }

test "the longest run of dark days is warned of, and the quote is still given" with scenarios {
  result = run_tool(year_with_dark([(2, 4), (9, 22)]))
  expect result.exit_code == 0 and result.stderr == warning("01-10 to 01-23")
  expect has_line(result, "Backup electricity  195 kWh a year")
}

test "the earliest of two runs is named, and none goes on over New Year" with scenarios {
  result = run_tool(year_with_dark([(0, 1), (58, 60), (363, 365)], 366))
  expect result.exit_code == 0 and result.stderr == warning("02-28 to 03-01")
  expect has_line(result, "Backup electricity  173 kWh a year")
  expect run_tool(year_with_dark([(0, 1), (363, 364)])).stderr == ""
}

// A trace of sun is too little to warm anything, but it isn't darkness.
test "the warning changes neither the quote nor the exit code" with scenarios {
  (roof_kg, exit_code) = each((400, 0), (100, 1))
  bright_days = "sun,air\n" + day_of("700").repeat(362)
  unwarned = run_tool(bright_days + day_of("1e-50").repeat(3), family(roof_kg: roof_kg))
  expect unwarned.exit_code == exit_code and unwarned.stderr == ""
  expect run_tool(bright_days + day_of("0").repeat(3), family(roof_kg: roof_kg))
    == CommandResult { ..unwarned, stderr: warning("12-29 to 12-31") }
}

test "the warning is given even if every system is too cool or too heavy" with scenarios {
  (dim_day, dark_day) = (day_of("150", air: 12), day_of("0", air: 12))
  weather_csv =
    "sun,air\n" + dim_day.repeat(20) + dark_day.repeat(4) + dim_day.repeat(35) + warm_months
  family_json = family(two_short_showers, max_lukewarm: 3, roof_kg: 250, max_overheated: "0")
  tanks = [tank(120, kw: 0.0), tank(160, loss: 2.4, kw: 0.0), tank(200)]
  expect run_tool(weather_csv, family_json, on_sale([selective()], tanks))
    == CommandResult { ..quoted("none-will-do", exit_code: 1), stderr: warning("01-21 to 01-24") }
}

test "refused input gets no warning" with scenarios {
  (family_json, message) = each(
    (family(sunday_shower, away_from("01-07")), never_home),
    (family(showers: ""), `h: "showers": needs one or more, and at most 100 in a day`),
  )
  expect run_tool(year_with_dark([(9, 22)]), family_json) == refused(message)
}

// Showers and absences

const sunday_shower = `{"hour": 19, "litres": 50, "days": ["sun"]}`
const never_home = `h: "away": leaves no shower in the weather's year`

fn away_from(first_day: Str) -> Text {
  """
    \{"from": "{first_day}", "to": "06-30"}, \{"from": "07-01", "to": "09-30"},
    \{"from": "10-01", "to": "12-31"}
    """
}

test "a shower on no days gets no quote" with scenarios {
  showers = `{"hour": 7, "litres": 45}, {"hour": 19, "litres": 50, "count": 2, "days": []}`
  expect run_tool(family_json: family(showers))
    == refused(`h: "showers[1].days": can't be empty. Leave it out for every day`)
}

test "an absence of more than 183 days gets no quote" with scenarios {
  (away, index) = each(
    (`{"from": "08-21", "to": "08-08"}`, 0),
    (`{"from": "01-08", "to": "10-08"}`, 0),
    (`{"from": "08-08", "to": "08-21"}, {"from": "12-01", "to": "06-01"}`, 1),
  )
  expect run_tool(family_json: family(away: away)) == refused(
    "h: \"away[{index}]\": can't be more than 183 days. Dates are month then day, and a longer "
      + "absence can be written as two"
  )
}

test "absences of up to 183 days each get a quote, whatever their total" with scenarios {
  away = `{"from": "12-01", "to": "05-31"}, {"from": "06-01", "to": "06-30"}, `
    + `{"from": "08-15", "to": "08-15"}`
  expect run_tool(family_json: family(away: away)) == quoted("long-absences")
}

// The year's first Sunday is 7 January.
test "a family that's never home on its shower days gets no quote" with scenarios {
  thirds = `{"from": "01-01", "to": "04-30"}, {"from": "05-01", "to": "08-31"}, `
    + `{"from": "09-01", "to": "12-31"}`
  family_json = each(family(away: thirds), family(sunday_shower, away_from("01-07")))
  expect run_tool(bright_year, family_json) == refused(never_home)
}

test "one shower in the year is enough for a quote" with scenarios {
  result = run_tool(family_json: family(sunday_shower, away_from("01-08")))
  expect result.exit_code == 0 and result.stderr == ""
  expect has_line(result, "Lukewarm showers    0 of 1 a year (the target is at most 0)")
}

test "a shower on 29 February only counts in a leap year" with scenarios {
  away = `{"from": "03-01", "to": "08-30"}, {"from": "08-31", "to": "02-28"}`
  expect run_tool(bright_year, family(away: away)) == refused(never_home)
  expect run_tool(bright_year + day_of("700"), family(away: away)).stdout.contains(" 0 of 2 ")
}

// The tariff

// In this weather, each extra panel lowers the bill. A roof of 350 kg takes two of the three.
const mild_year = dim_winter_then("450")
const three_panels = on_sale([flat(max_count: 3)], [tank(200)])

test "a mistake in the tariff gets no quote" with scenarios {
  (tariff, message) = each(
    (
      `{"eur_per_kwh": 0.3, "years": 10, "rates": [{"from": 23, "to": 9, "eur_per_kwh": 0.18}, `
        + `{"from": 8, "to": 12, "eur_per_kwh": 0.25}]}`,
      `h: "electricity.rates": can't have two that share an hour`,
    ),
    (`{"eur_per_kwh": 30, "years": 10}`, `h: "electricity.eur_per_kwh": must be 0.01 to 2`),
  )
  expect run_tool(family_json: family(tariff: tariff)) == refused(message)
}

test "a tariff adds the bill and the total to the quote" with scenarios {
  family_json = family(two_short_showers, roof_kg: 350, tariff: flat_rate(years: 1))
  expect run_tool(mild_year, family_json, three_panels) == quoted("tariff")
}

// One panel and two both come to 1146.22.
test "of two systems with one total, the lower price is recommended" with scenarios {
  family_json = family(two_short_showers, roof_kg: 350, tariff: flat_rate(years: 2))
  catalog_json = on_sale([flat(max_count: 3, price: "149.52")], [tank(200)])
  expect run_tool(mild_year, family_json, catalog_json) == quoted("equal-totals")
}

test "the systems are listed by total, even if none is recommended" with scenarios {
  family_json = family(two_short_showers, roof_kg: 300, tariff: flat_rate(years: 10))
  expect run_tool(mild_year, family_json, three_panels) == quoted("all-too-heavy", exit_code: 1)
}

test "a dearer system that costs less in the end is compared with the cheapest to buy"
    with scenarios {
  family_json = family(two_short_showers, roof_kg: 350, tariff: flat_rate(years: 10))
  expect run_tool(mild_year, family_json, three_panels) == quoted("payback")
}

// At one price, as above, it's on from 14:00. Here it's on from 23:00.
test "a night rate moves the timer" with scenarios {
  tariff =
    `{"eur_per_kwh": 0.3, "years": 10, "rates": [{"from": 23, "to": 9, "eur_per_kwh": 0.1825}]}`
  family_json = family(two_short_showers, roof_kg: 350, tariff: tariff)
  expect run_tool(mild_year, family_json, three_panels) == quoted("night-rate")
}

test "a rate may be dearer than the main price, and adjoin another" with scenarios {
  showers = `{"hour": 7, "litres": 45, "count": 2}, {"hour": 20, "litres": 60, "count": 2}`
  tariff =
    `{"eur_per_kwh": 0.28, "years": 15, "rates": [{"from": 17, "to": 23, "eur_per_kwh": 0.42}, `
      + `{"from": 23, "to": 7, "eur_per_kwh": 0.16}]}`
  expect run_tool(mild_year, family(showers, tariff: tariff), three_panels) == quoted("peak-rate")
}

test "a main price that the rates leave no hour for is never charged" with scenarios {
  tariff = `{"eur_per_kwh": 2, "years": 30, "rates": [{"from": 6, "to": 22, "eur_per_kwh": 0.34}, `
    + `{"from": 22, "to": 6, "eur_per_kwh": 0.16}]}`
  family_json = family(two_short_showers, max_overheated: "100", tariff: tariff)
  expect run_tool(two_seasons, family_json, on_sale([flat(max_count: 2)], [tank(200)]))
    == quoted("unused-main-price")
}

// The overheating limit

const hot_year = dim_winter_then("700")

// The cheapest of these that's comfortable overheats for 1,813 hours.
const three_tanks = on_sale([selective(max_count: 2)], [tank(60), tank(120, loss: 1.6), tank(200)])

fn limited_to(hours: Int, tariff: Str = "null") -> Text {
  family(two_short_showers, roof_kg: 350, max_overheated: "{hours}", tariff: tariff)
}

test "an overheating limit that's out of range gets no quote" with scenarios {
  expect run_tool(family_json: limited_to(each(-1, 8785)))
    == refused(`h: "max_overheated_hours": must be 0 to 8784`)
}

test "a system that's too hot is passed over" with scenarios {
  expect run_tool(hot_year, limited_to(500), three_tanks) == quoted("too-hot")
}

test "a system that's exactly at the limit is recommended" with scenarios {
  expect run_tool(hot_year, limited_to(1813), three_tanks) == quoted("at-the-limit")
}

test "the cheapest to buy is never too hot" with scenarios {
  catalog_json = on_sale([flat(max_count: 2), selective(price: "170")], [tank(120)])
  expect run_tool(hot_year, limited_to(0, flat_rate(years: 30)), catalog_json)
    == quoted("cheapest-too-hot")
}

test "if all are too hot, the least hot is recommended, with no payback" with scenarios {
  catalog_json = on_sale([selective(), wide()], [tank(120)])
  expect run_tool(hot_year, limited_to(1000, flat_rate(years: 10)), catalog_json)
    == quoted("all-too-hot")
}

test "of several that overheat least, the first in the table is recommended" with scenarios {
  catalog_json = on_sale([selective(), wide()], [tank(120, "Steel", price: 480), tank(120)])
  expect run_tool(hot_year, limited_to(1), catalog_json) == quoted("least-hot-tie")
}
