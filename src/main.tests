// These tests run the real main on a simulated machine. A whole year's quote is in test/run.sh.
import server/scenarios { CommandResult, run_command, write_file }

const catalog_json: [u8] = embed "../examples/catalog.json"
const household_json: [u8] = embed "../examples/household.json"

// Runs the tool on good files, apart from this one.
fn expect_refusal(path: Str, contents: Str, message: Str) {
  weather_csv = "sun,air\n" + "800,15\n".repeat(8760)
  files = [("w", weather_csv.bytes), ("h", household_json), ("c", catalog_json)]
  scenarios.run(main, autostart: false, files: files, () => {
    write_file(path, contents)
    expect run_command("--weather w --household h --catalog c")
      == CommandResult { exit_code: 2, stderr: "solar-sizing: {path}: {message}\n" }
  })
}

test "a mistake is reported with its file" with scenarios {
  (path, contents, message) = each(
    (
      "w",
      "sun,air\n0,15\n",
      "a year has 8760 hourly rows, or 8784 if it's a leap year, but this has 1",
    ),
    ("h", `{"showers": []}`, `"showers": needs one or more, and at most 100 in a day`),
    ("c", `{"panels": []}`, `"panels": needs one or more, with different names`),
  )
  expect_refusal(path, contents, message)
}

test "a missing file or option is named" with scenarios {
  scenarios.run(main, autostart: false, () => {
    expect run_command("--weather w --household h --catalog c")
      == CommandResult { exit_code: 2, stderr: "solar-sizing: w: no such file or folder\n" }
    incomplete = run_command("--weather w --household h")
    expect incomplete.exit_code == 2 and incomplete.stderr.contains("--catalog")
  })
}

const one_system = `
  {"panels": [{"name": "Flat", "price": 190, "filled_kg": 30, "area_m2": 1.5, "efficiency": 0.72,
               "loss_w_per_m2_k": 6.5}],
   "tanks": [{"name": "Tank 160", "price": 510, "empty_kg": 68, "litres": 160, "loss_w_per_k": 1.8,
              "backup_kw": 3}]}
  `

// A day with the air at 18 °C, and this sun in hours 9 to 14.
fn day_of(sun: Str) -> Text {
  "0,18\n".repeat(9) + "{sun},18\n".repeat(6) + "0,18\n".repeat(9)
}

fn year_of(sun: Str) -> Text { "sun,air\n" + day_of(sun).repeat(365) }

const two_showers = `{"hour": 19, "litres": 50, "count": 2}`

fn family(showers: Str = two_showers, away: Str = "") -> Text {
  """
    \{"showers": [{showers}], "away": [{away}], "max_lukewarm_showers": 0, "roof_limit_kg": 400}
    """
}

fn expect_result(weather_csv: Str, family_json: Str, expected: CommandResult) {
  files = [("w", weather_csv.bytes), ("h", family_json.bytes), ("c", one_system.bytes)]
  scenarios.run(main, autostart: false, files: files, () => {
    expect run_command("--weather w --household h --catalog c") == expected
  })
}

fn refused(message: Str) -> CommandResult {
  CommandResult { exit_code: 2, stderr: "solar-sizing: {message}\n" }
}

test "an absence of more than 183 days gets no quote" with scenarios {
  (away, index) = each(
    (`{"from": "08-21", "to": "08-08"}`, 0),
    (`{"from": "01-08", "to": "10-08"}`, 0),
    (`{"from": "08-08", "to": "08-21"}, {"from": "12-01", "to": "06-01"}`, 1),
  )
  expect_result(
    year_of("700"),
    family(away: away),
    refused(
      "h: \"away[{index}]\": can't be more than 183 days. Dates are month then day, and a longer "
        + "absence can be written as two"
    ),
  )
}

test "absences of up to 183 days each get a quote, whatever their total" with scenarios {
  away = `{"from": "12-01", "to": "05-31"}, {"from": "06-01", "to": "06-30"}, `
    + `{"from": "08-15", "to": "08-15"}`
  stdout = """
    Recommended         1 x Flat + Tank 160
    Price               700.00 EUR
    Weight when full    258.0 kg (the roof takes 400.0 kg)
    Lukewarm showers    0 of 304 a year (the target is at most 0)
    Backup electricity  0 kWh a year
    Backup timer        off
    Overheating         0 hours a year above 85 °C (the peak is 67 °C)

    Month  Sun kWh  Backup kWh  Lukewarm  Overheated h  Peak °C
    Jan         60           0         0             0       67
    Feb         54           0         0             0       67
    Mar         60           0         0             0       67
    Apr         58           0         0             0       67
    May         60           0         0             0       67
    Jun         58           0         0             0       67
    Jul        100           0         0             0       67
    Aug        102           0         0             0       59
    Sep        100           0         0             0       54
    Oct        103           0         0             0       54
    Nov        100           0         0             0       54
    Dec         63           0         0             0       67

    Heat over the year          kWh
    Gained from the sun       913.5
    Gained from the backup      0.0
    Used in showers           388.8
    Lost to the air           524.7
    Lost by the relief valve    0.0
    Stored in the tank          0.0
    Unaccounted for             0.0

    System                  EUR     kg  Lukewarm  Backup kWh  Overheated h  Verdict      Backup timer
    1 x Flat + Tank 160  700.00  258.0         0           0             0  RECOMMENDED  off

    """
  expect_result(year_of("700"), family(away: away), CommandResult { stdout })
}

test "a shower on no days gets no quote" with scenarios {
  showers = `{"hour": 7, "litres": 45}, {"hour": 19, "litres": 50, "count": 2, "days": []}`
  expect_result(
    year_of("700"),
    family(showers),
    refused(`h: "showers[1].days": can't be empty. Leave it out for every day`),
  )
}

test "a year whose sun never reaches 50 gets no quote" with scenarios {
  expect_result(
    year_of(each("0.7", "49.9", "0")),
    family(),
    refused("w: the sun column must be in W/m², but no hour reaches 50"),
  )
}

test "one hour of 50 on the last day is enough for a quote" with scenarios {
  last_day =
    "0,18\n".repeat(9) + "49.9,18\n".repeat(3) + "50,18\n49.9,18\n49.9,18\n" + "0,18\n".repeat(9)
  weather_csv = "sun,air\n" + day_of("49.9").repeat(364) + last_day
  stdout = """
    Recommended         1 x Flat + Tank 160
    Price               700.00 EUR
    Weight when full    258.0 kg (the roof takes 400.0 kg)
    Lukewarm showers    0 of 730 a year (the target is at most 0)
    Backup electricity  1021 kWh a year
    Backup timer        18:00-19:00
    Overheating         0 hours a year above 85 °C (the peak is 60 °C)

    Month  Sun kWh  Backup kWh  Lukewarm  Overheated h  Peak °C
    Jan          3          87         0             0       60
    Feb          3          78         0             0       60
    Mar          3          87         0             0       60
    Apr          3          84         0             0       60
    May          3          87         0             0       60
    Jun          3          84         0             0       60
    Jul          3          87         0             0       60
    Aug          3          87         0             0       60
    Sep          3          84         0             0       60
    Oct          3          87         0             0       60
    Nov          3          84         0             0       60
    Dec          3          87         0             0       60

    Heat over the year           kWh
    Gained from the sun         41.0
    Gained from the backup    1020.8
    Used in showers            933.7
    Lost to the air            128.1
    Lost by the relief valve     0.0
    Stored in the tank           0.0
    Unaccounted for              0.0

    System                  EUR     kg  Lukewarm  Backup kWh  Overheated h  Verdict      Backup timer
    1 x Flat + Tank 160  700.00  258.0         0        1021             0  RECOMMENDED  18:00-19:00

    """
  expect_result(weather_csv, family(), CommandResult { stdout })
}

fn with_tariff(tariff: Str, roof_limit_kg: Int = 350, showers: Str = evening_showers) -> Text {
  """
    \{"showers": [{showers}], "max_lukewarm_showers": 0, "roof_limit_kg": {roof_limit_kg},
     "electricity": {tariff}}
    """
}

const evening_showers = `{"hour": 19, "litres": 45, "count": 2}`

test "a mistake in the tariff gets no quote" with scenarios {
  (tariff, message) = each(
    (
      `{"eur_per_kwh": 0.3, "years": 10, "rates": [{"from": 23, "to": 9, "eur_per_kwh": 0.18}, `
        + `{"from": 8, "to": 12, "eur_per_kwh": 0.25}]}`,
      `"electricity.rates": can't have two that share an hour`,
    ),
    (`{"eur_per_kwh": 30, "years": 10}`, `"electricity.eur_per_kwh": must be 0.01 to 2`),
  )
  expect_refusal("h", with_tariff(tariff), message)
}

// Runs the tool on one to three panels of this price, in a year whose January and February are dim.
fn expect_priced(family_json: Str, expected: CommandResult, panel_price: Str = "190") {
  weather_csv = "sun,air\n" + day_of("150").repeat(59) + day_of("450").repeat(306)
  on_sale = """
    \{"panels": [\{"name": "Flat", "price": {panel_price}, "filled_kg": 30, "area_m2": 1.5,
                 "efficiency": 0.72, "loss_w_per_m2_k": 6.5, "max_count": 3}],
     "tanks": [\{"name": "Tank 200", "price": 620, "empty_kg": 82, "litres": 200,
                "loss_w_per_k": 2.1, "backup_kw": 3}]}
    """
  files = [("w", weather_csv.bytes), ("h", family_json.bytes), ("c", on_sale.bytes)]
  scenarios.run(main, autostart: false, files: files, () => {
    expect run_command("--weather w --household h --catalog c") == expected
  })
}

test "a tariff adds the bill and the total to the quote" with scenarios {
  stdout = """
    Recommended         1 x Flat + Tank 200
    Price               810.00 EUR
    Weight when full    312.0 kg (the roof takes 350.0 kg)
    Lukewarm showers    0 of 730 a year (the target is at most 0)
    Backup electricity  628 kWh a year
    Backup timer        14:00-15:00
    Overheating         0 hours a year above 85 °C (the peak is 60 °C)
    Electricity bill    188.35 EUR a year
    Total cost          998.35 EUR over 1 year

    Month  Sun kWh  Backup kWh  Bill EUR  Lukewarm  Overheated h  Peak °C
    Jan         11          82        25         0             0       60
    Feb         11          75        22         0             0       60
    Mar         55          48        14         0             0       60
    Apr         53          46        14         0             0       60
    May         55          48        14         0             0       60
    Jun         53          46        14         0             0       60
    Jul         55          48        14         0             0       60
    Aug         55          48        14         0             0       60
    Sep         53          46        14         0             0       60
    Oct         55          48        14         0             0       60
    Nov         53          46        14         0             0       60
    Dec         55          48        14         0             0       60

    Heat over the year          kWh
    Gained from the sun       564.9
    Gained from the backup    627.8
    Used in showers           840.3
    Lost to the air           352.4
    Lost by the relief valve    0.0
    Stored in the tank          0.0
    Unaccounted for             0.0

    System                   EUR     kg  Lukewarm  Backup kWh  Bill EUR  Total EUR  Overheated h  Verdict      Backup timer
    1 x Flat + Tank 200   810.00  312.0         0         628    188.35     998.35             0  RECOMMENDED  14:00-15:00
    2 x Flat + Tank 200  1000.00  342.0         0         379    113.59    1113.59             0  suitable     14:00-15:00
    3 x Flat + Tank 200  1190.00  372.0         0         226     67.86    1257.86             0  too heavy    14:00-15:00

    """
  expect_priced(with_tariff(`{"eur_per_kwh": 0.3, "years": 1}`), CommandResult { stdout })
}

test "of two systems with one total, the lower price is recommended" with scenarios {
  stdout = """
    Recommended         1 x Flat + Tank 200
    Price               769.52 EUR
    Weight when full    312.0 kg (the roof takes 350.0 kg)
    Lukewarm showers    0 of 730 a year (the target is at most 0)
    Backup electricity  628 kWh a year
    Backup timer        14:00-15:00
    Overheating         0 hours a year above 85 °C (the peak is 60 °C)
    Electricity bill    188.35 EUR a year
    Total cost          1146.22 EUR over 2 years

    Month  Sun kWh  Backup kWh  Bill EUR  Lukewarm  Overheated h  Peak °C
    Jan         11          82        25         0             0       60
    Feb         11          75        22         0             0       60
    Mar         55          48        14         0             0       60
    Apr         53          46        14         0             0       60
    May         55          48        14         0             0       60
    Jun         53          46        14         0             0       60
    Jul         55          48        14         0             0       60
    Aug         55          48        14         0             0       60
    Sep         53          46        14         0             0       60
    Oct         55          48        14         0             0       60
    Nov         53          46        14         0             0       60
    Dec         55          48        14         0             0       60

    Heat over the year          kWh
    Gained from the sun       564.9
    Gained from the backup    627.8
    Used in showers           840.3
    Lost to the air           352.4
    Lost by the relief valve    0.0
    Stored in the tank          0.0
    Unaccounted for             0.0

    System                   EUR     kg  Lukewarm  Backup kWh  Bill EUR  Total EUR  Overheated h  Verdict      Backup timer
    1 x Flat + Tank 200   769.52  312.0         0         628    188.35    1146.22             0  RECOMMENDED  14:00-15:00
    2 x Flat + Tank 200   919.04  342.0         0         379    113.59    1146.22             0  suitable     14:00-15:00
    3 x Flat + Tank 200  1068.56  372.0         0         226     67.86    1204.28             0  too heavy    14:00-15:00

    """
  expect_priced(with_tariff(`{"eur_per_kwh": 0.3, "years": 2}`), CommandResult { stdout }, "149.52")
}

const ten_years = `{"eur_per_kwh": 0.3, "years": 10}`

test "the systems are listed by total, even if none is recommended" with scenarios {
  stdout = """
    No system can be recommended.
    All of them are too heavy when they're full (the roof takes 300.0 kg).

    System                   EUR     kg  Lukewarm  Backup kWh  Bill EUR  Total EUR  Overheated h  Verdict    Backup timer
    3 x Flat + Tank 200  1190.00  372.0         0         226     67.86    1868.60             0  too heavy  14:00-15:00
    2 x Flat + Tank 200  1000.00  342.0         0         379    113.59    2135.90             0  too heavy  14:00-15:00
    1 x Flat + Tank 200   810.00  312.0         0         628    188.35    2693.50             0  too heavy  14:00-15:00

    """
  expect_priced(with_tariff(ten_years, roof_limit_kg: 300), CommandResult { exit_code: 1, stdout })
}

test "a dearer system that costs less in the end is compared with the cheapest to buy"
    with scenarios {
  stdout = """
    Recommended         2 x Flat + Tank 200
    Price               1000.00 EUR
    Weight when full    342.0 kg (the roof takes 350.0 kg)
    Lukewarm showers    0 of 730 a year (the target is at most 0)
    Backup electricity  379 kWh a year
    Backup timer        14:00-15:00
    Overheating         0 hours a year above 85 °C (the peak is 60 °C)
    Electricity bill    113.59 EUR a year
    Total cost          2135.90 EUR over 10 years
    Cheapest to buy     1 x Flat + Tank 200 at 810.00 EUR
    Payback             2.6 years

    Month  Sun kWh  Backup kWh  Bill EUR  Lukewarm  Overheated h  Peak °C
    Jan         18          77        23         0             0       60
    Feb         17          71        21         0             0       60
    Mar         88          24         7         0             0       60
    Apr         84          23         7         0             0       60
    May         87          23         7         0             0       60
    Jun         84          23         7         0             0       60
    Jul         87          23         7         0             0       60
    Aug         87          23         7         0             0       60
    Sep         84          23         7         0             0       60
    Oct         87          23         7         0             0       60
    Nov         84          23         7         0             0       60
    Dec         87          23         7         0             0       60

    Heat over the year          kWh
    Gained from the sun       892.3
    Gained from the backup    378.6
    Used in showers           840.3
    Lost to the air           430.6
    Lost by the relief valve    0.0
    Stored in the tank          0.0
    Unaccounted for             0.0

    System                   EUR     kg  Lukewarm  Backup kWh  Bill EUR  Total EUR  Overheated h  Verdict      Backup timer
    3 x Flat + Tank 200  1190.00  372.0         0         226     67.86    1868.60             0  too heavy    14:00-15:00
    2 x Flat + Tank 200  1000.00  342.0         0         379    113.59    2135.90             0  RECOMMENDED  14:00-15:00
    1 x Flat + Tank 200   810.00  312.0         0         628    188.35    2693.50             0  suitable     14:00-15:00

    """
  expect_priced(with_tariff(ten_years), CommandResult { stdout })
}

test "a night rate moves the timer" with scenarios {
  tariff =
    `{"eur_per_kwh": 0.3, "years": 10, "rates": [{"from": 23, "to": 9, "eur_per_kwh": 0.1825}]}`
  stdout = """
    Recommended         2 x Flat + Tank 200
    Price               1000.00 EUR
    Weight when full    342.0 kg (the roof takes 350.0 kg)
    Lukewarm showers    0 of 730 a year (the target is at most 0)
    Backup electricity  565 kWh a year
    Backup timer        23:00-00:00
    Overheating         0 hours a year above 85 °C (the peak is 60 °C)
    Electricity bill    103.06 EUR a year
    Total cost          2030.60 EUR over 10 years
    Cheapest to buy     1 x Flat + Tank 200 at 810.00 EUR
    Payback             4.6 years

    Month  Sun kWh  Backup kWh  Bill EUR  Lukewarm  Overheated h  Peak °C
    Jan         14          87        16         0             0       60
    Feb         13          79        14         0             0       60
    Mar         74          41         7         0             0       60
    Apr         71          39         7         0             0       60
    May         74          40         7         0             0       60
    Jun         71          39         7         0             0       60
    Jul         74          40         7         0             0       60
    Aug         74          40         7         0             0       60
    Sep         71          39         7         0             0       60
    Oct         74          40         7         0             0       60
    Nov         71          39         7         0             0       60
    Dec         74          40         7         0             0       60

    Heat over the year          kWh
    Gained from the sun       756.8
    Gained from the backup    564.7
    Used in showers           840.3
    Lost to the air           481.1
    Lost by the relief valve    0.0
    Stored in the tank          0.0
    Unaccounted for             0.0

    System                   EUR     kg  Lukewarm  Backup kWh  Bill EUR  Total EUR  Overheated h  Verdict      Backup timer
    3 x Flat + Tank 200  1190.00  372.0         0         226     67.86    1868.60             0  too heavy    14:00-15:00
    2 x Flat + Tank 200  1000.00  342.0         0         565    103.06    2030.60             0  RECOMMENDED  23:00-00:00
    1 x Flat + Tank 200   810.00  312.0         0         796    145.23    2262.30             0  suitable     23:00-00:00

    """
  expect_priced(with_tariff(tariff), CommandResult { stdout })
}

test "a rate may be dearer than the main price, and adjoin another" with scenarios {
  showers = `{"hour": 7, "litres": 45, "count": 2}, {"hour": 20, "litres": 60, "count": 2}`
  tariff =
    `{"eur_per_kwh": 0.28, "years": 15, "rates": [{"from": 17, "to": 23, "eur_per_kwh": 0.42}, `
      + `{"from": 23, "to": 7, "eur_per_kwh": 0.16}]}`
  stdout = """
    Recommended         3 x Flat + Tank 200
    Price               1190.00 EUR
    Weight when full    372.0 kg (the roof takes 400.0 kg)
    Lukewarm showers    0 of 1460 a year (the target is at most 0)
    Backup electricity  986 kWh a year
    Backup timer        06:00-07:00, 14:00-15:00
    Overheating         0 hours a year above 85 °C (the peak is 60 °C)
    Electricity bill    191.41 EUR a year
    Total cost          4061.15 EUR over 15 years
    Cheapest to buy     1 x Flat + Tank 200 at 810.00 EUR
    Payback             2.6 years

    Month  Sun kWh  Backup kWh  Bill EUR  Lukewarm  Overheated h  Peak °C
    Jan         33         157        33         0             0       60
    Feb         30         143        30         0             0       60
    Mar        135          71        13         0             0       60
    Apr        130          67        13         0             0       60
    May        135          69        13         0             0       60
    Jun        130          67        13         0             0       60
    Jul        135          69        13         0             0       60
    Aug        135          69        13         0             0       60
    Sep        130          67        13         0             0       60
    Oct        135          69        13         0             0       60
    Nov        130          67        13         0             0       60
    Dec        135          69        13         0             0       60

    Heat over the year           kWh
    Gained from the sun       1391.6
    Gained from the backup     985.7
    Used in showers           1960.8
    Lost to the air            416.5
    Lost by the relief valve     0.0
    Stored in the tank           0.0
    Unaccounted for              0.0

    System                   EUR     kg  Lukewarm  Backup kWh  Bill EUR  Total EUR  Overheated h  Verdict      Backup timer
    3 x Flat + Tank 200  1190.00  372.0         0         986    191.41    4061.15             0  RECOMMENDED  06:00-07:00, 14:00-15:00
    2 x Flat + Tank 200  1000.00  342.0         0        1261    253.03    4795.45             0  suitable     06:00-07:00, 14:00-15:00
    1 x Flat + Tank 200   810.00  312.0         0        1657    339.52    5902.80             0  suitable     05:00-07:00, 14:00-15:00

    """
  expect_priced(with_tariff(tariff, 400, showers), CommandResult { stdout })
}

fn with_limit(hours: Int, tariff: Str = "null") -> Text {
  """
    \{"showers": [{evening_showers}], "max_lukewarm_showers": 0, "roof_limit_kg": 350,
     "max_overheated_hours": {hours}, "electricity": {tariff}}
    """
}

test "an overheating limit that's out of range gets no quote" with scenarios {
  expect_refusal("h", with_limit(each(-1, 8785)), `"max_overheated_hours": must be 0 to 8784`)
}

// Runs the tool in a year whose January and February are dim, and whose other months are bright.
fn expect_limited(family_json: Str, on_sale: Str, stdout: Str) {
  weather_csv = "sun,air\n" + day_of("150").repeat(59) + day_of("700").repeat(306)
  files = [("w", weather_csv.bytes), ("h", family_json.bytes), ("c", on_sale.bytes)]
  scenarios.run(main, autostart: false, files: files, () => {
    expect run_command("--weather w --household h --catalog c") == CommandResult { stdout }
  })
}

const three_tanks = `
  {"panels": [{"name": "Selective", "price": 310, "filled_kg": 38, "area_m2": 2.0,
               "efficiency": 0.78, "loss_w_per_m2_k": 4.4, "max_count": 2}],
   "tanks": [{"name": "Tank 60", "price": 300, "empty_kg": 35, "litres": 60,
              "loss_w_per_k": 1.0, "backup_kw": 2},
             {"name": "Tank 120", "price": 420, "empty_kg": 55, "litres": 120,
              "loss_w_per_k": 1.6, "backup_kw": 2},
             {"name": "Tank 200", "price": 620, "empty_kg": 82, "litres": 200,
              "loss_w_per_k": 2.1, "backup_kw": 3}]}
  `

test "a system that's too hot is passed over" with scenarios {
  stdout = """
    Recommended         1 x Selective + Tank 200
    Price               930.00 EUR
    Weight when full    320.0 kg (the roof takes 350.0 kg)
    Lukewarm showers    0 of 730 a year (the target is at most 0)
    Backup electricity  140 kWh a year
    Backup timer        18:00-19:00
    Overheating         0 hours a year above 85 °C (the peak is 79 °C)
    Overheating limit   500 hours a year (met)

    Month  Sun kWh  Backup kWh  Lukewarm  Overheated h  Peak °C
    Jan         19          72         0             0       70
    Feb         18          68         0             0       60
    Mar        136           0         0             0       79
    Apr        130           0         0             0       79
    May        134           0         0             0       79
    Jun        130           0         0             0       79
    Jul        134           0         0             0       79
    Aug        134           0         0             0       79
    Sep        130           0         0             0       79
    Oct        134           0         0             0       79
    Nov        130           0         0             0       79
    Dec        134           0         0             0       79

    Heat over the year           kWh
    Gained from the sun       1361.1
    Gained from the backup     139.6
    Used in showers            840.3
    Lost to the air            660.3
    Lost by the relief valve     0.0
    Stored in the tank           0.0
    Unaccounted for              0.0

    System                        EUR     kg  Lukewarm  Backup kWh  Overheated h  Verdict      Backup timer
    1 x Selective + Tank 60    610.00  133.0        59          57          3047  too cool     14:00-15:00
    1 x Selective + Tank 120   730.00  213.0         0         106          1813  too hot      18:00-19:00
    2 x Selective + Tank 60    920.00  171.0        59           0          3975  too cool     off
    1 x Selective + Tank 200   930.00  320.0         0         140             0  RECOMMENDED  18:00-19:00
    2 x Selective + Tank 120  1040.00  251.0         0          87          5493  too hot      14:00-15:00
    2 x Selective + Tank 200  1240.00  358.0         0         123          6391  too heavy    14:00-15:00

    """
  expect_limited(with_limit(500), three_tanks, stdout)
}

test "a system that's exactly at the limit is recommended" with scenarios {
  stdout = """
    Recommended         1 x Selective + Tank 120
    Price               730.00 EUR
    Weight when full    213.0 kg (the roof takes 350.0 kg)
    Lukewarm showers    0 of 730 a year (the target is at most 0)
    Backup electricity  106 kWh a year
    Backup timer        18:00-19:00
    Overheating         1,813 hours a year above 85 °C (the peak is 89 °C)
    Overheating limit   1,813 hours a year (met)

    Month  Sun kWh  Backup kWh  Lukewarm  Overheated h  Peak °C
    Jan         25          55         0             0       77
    Feb         24          52         0             0       60
    Mar        126           0         0           163       89
    Apr        120           0         0           180       89
    May        124           0         0           186       89
    Jun        120           0         0           180       89
    Jul        124           0         0           186       89
    Aug        124           0         0           186       89
    Sep        120           0         0           180       89
    Oct        124           0         0           186       89
    Nov        120           0         0           180       89
    Dec        124           0         0           186       89

    Heat over the year           kWh
    Gained from the sun       1275.3
    Gained from the backup     106.5
    Used in showers            840.3
    Lost to the air            541.4
    Lost by the relief valve     0.0
    Stored in the tank           0.0
    Unaccounted for              0.0

    System                        EUR     kg  Lukewarm  Backup kWh  Overheated h  Verdict      Backup timer
    1 x Selective + Tank 60    610.00  133.0        59          57          3047  too cool     14:00-15:00
    1 x Selective + Tank 120   730.00  213.0         0         106          1813  RECOMMENDED  18:00-19:00
    2 x Selective + Tank 60    920.00  171.0        59           0          3975  too cool     off
    1 x Selective + Tank 200   930.00  320.0         0         140             0  suitable     18:00-19:00
    2 x Selective + Tank 120  1040.00  251.0         0          87          5493  too hot      14:00-15:00
    2 x Selective + Tank 200  1240.00  358.0         0         123          6391  too heavy    14:00-15:00

    """
  expect_limited(with_limit(1813), three_tanks, stdout)
}

test "the cheapest to buy is never too hot" with scenarios {
  on_sale = `
    {"panels": [{"name": "Flat", "price": 190, "filled_kg": 30, "area_m2": 1.5,
                 "efficiency": 0.72, "loss_w_per_m2_k": 6.5, "max_count": 2},
                {"name": "Selective", "price": 170, "filled_kg": 38, "area_m2": 2.0,
                 "efficiency": 0.78, "loss_w_per_m2_k": 4.4, "max_count": 1}],
     "tanks": [{"name": "Tank 120", "price": 420, "empty_kg": 55, "litres": 120,
                "loss_w_per_k": 1.5, "backup_kw": 2}]}
    `
  stdout = """
    Recommended         2 x Flat + Tank 120
    Price               800.00 EUR
    Weight when full    235.0 kg (the roof takes 350.0 kg)
    Lukewarm showers    0 of 730 a year (the target is at most 0)
    Backup electricity  112 kWh a year
    Backup timer        18:00-19:00
    Overheating         0 hours a year above 85 °C (the peak is 80 °C)
    Overheating limit   0 hours a year (met)
    Electricity bill    33.74 EUR a year
    Total cost          1812.20 EUR over 30 years
    Cheapest to buy     1 x Flat + Tank 120 at 610.00 EUR
    Payback             15.3 years

    Month  Sun kWh  Backup kWh  Bill EUR  Lukewarm  Overheated h  Peak °C
    Jan         22          58        17         0             0       71
    Feb         21          54        16         0             0       60
    Mar        119           0         0         0             0       80
    Apr        113           0         0         0             0       80
    May        117           0         0         0             0       80
    Jun        113           0         0         0             0       80
    Jul        117           0         0         0             0       80
    Aug        117           0         0         0             0       80
    Sep        113           0         0         0             0       80
    Oct        117           0         0         0             0       80
    Nov        113           0         0         0             0       80
    Dec        117           0         0         0             0       80

    Heat over the year           kWh
    Gained from the sun       1196.9
    Gained from the backup     112.5
    Used in showers            840.3
    Lost to the air            469.0
    Lost by the relief valve     0.0
    Stored in the tank           0.0
    Unaccounted for              0.0

    System                       EUR     kg  Lukewarm  Backup kWh  Bill EUR  Total EUR  Overheated h  Verdict      Backup timer
    1 x Selective + Tank 120  590.00  213.0         0         105     31.65    1539.50          2114  too hot      18:00-19:00
    2 x Flat + Tank 120       800.00  235.0         0         112     33.74    1812.20             0  RECOMMENDED  18:00-19:00
    1 x Flat + Tank 120       610.00  205.0         0         154     46.21    1996.30             0  suitable     14:00-15:00

    """
  expect_limited(with_limit(0, `{"eur_per_kwh": 0.3, "years": 30}`), on_sale, stdout)
}

test "if all are too hot, the least hot is recommended, with no payback" with scenarios {
  on_sale = `
    {"panels": [{"name": "Selective", "price": 310, "filled_kg": 38, "area_m2": 2.0,
                 "efficiency": 0.78, "loss_w_per_m2_k": 4.4, "max_count": 1},
                {"name": "Wide", "price": 570, "filled_kg": 90, "area_m2": 4.5,
                 "efficiency": 0.72, "loss_w_per_m2_k": 6.5}],
     "tanks": [{"name": "Tank 120", "price": 420, "empty_kg": 55, "litres": 120,
                "loss_w_per_k": 1.5, "backup_kw": 2}]}
    `
  stdout = """
    Recommended         1 x Wide + Tank 120
    Price               990.00 EUR
    Weight when full    265.0 kg (the roof takes 350.0 kg)
    Lukewarm showers    0 of 730 a year (the target is at most 0)
    Backup electricity  107 kWh a year
    Backup timer        14:00-15:00
    Overheating         1,215 hours a year above 85 °C (the peak is 87 °C)
    Overheating limit   1,000 hours a year (NOT MET)
    Electricity bill    32.14 EUR a year
    Total cost          1311.40 EUR over 10 years

    Month  Sun kWh  Backup kWh  Bill EUR  Lukewarm  Overheated h  Peak °C
    Jan         27          55        17         0             0       78
    Feb         26          52        16         0             0       60
    Mar        130           0         0         0           115       87
    Apr        122           0         0         0           120       87
    May        126           0         0         0           124       87
    Jun        122           0         0         0           120       87
    Jul        126           0         0         0           124       87
    Aug        126           0         0         0           124       87
    Sep        122           0         0         0           120       87
    Oct        126           0         0         0           124       87
    Nov        122           0         0         0           120       87
    Dec        126           0         0         0           124       87

    Heat over the year           kWh
    Gained from the sun       1299.2
    Gained from the backup     107.1
    Used in showers            840.3
    Lost to the air            566.0
    Lost by the relief valve     0.0
    Stored in the tank           0.0
    Unaccounted for              0.0

    System                       EUR     kg  Lukewarm  Backup kWh  Bill EUR  Total EUR  Overheated h  Verdict      Backup timer
    1 x Selective + Tank 120  730.00  213.0         0         105     31.65    1046.50          2114  too hot      18:00-19:00
    1 x Wide + Tank 120       990.00  265.0         0         107     32.14    1311.40          1215  RECOMMENDED  14:00-15:00

    """
  expect_limited(with_limit(1000, ten_years), on_sale, stdout)
}

test "of several that overheat least, the first in the table is recommended" with scenarios {
  on_sale = `
    {"panels": [{"name": "Selective", "price": 310, "filled_kg": 38, "area_m2": 2.0,
                 "efficiency": 0.78, "loss_w_per_m2_k": 4.4, "max_count": 1},
                {"name": "Wide", "price": 570, "filled_kg": 90, "area_m2": 4.5,
                 "efficiency": 0.72, "loss_w_per_m2_k": 6.5}],
     "tanks": [{"name": "Steel 120", "price": 480, "empty_kg": 55, "litres": 120,
                "loss_w_per_k": 1.5, "backup_kw": 2},
               {"name": "Tank 120", "price": 420, "empty_kg": 55, "litres": 120,
                "loss_w_per_k": 1.5, "backup_kw": 2}]}
    `
  stdout = """
    Recommended         1 x Wide + Tank 120
    Price               990.00 EUR
    Weight when full    265.0 kg (the roof takes 350.0 kg)
    Lukewarm showers    0 of 730 a year (the target is at most 0)
    Backup electricity  107 kWh a year
    Backup timer        14:00-15:00
    Overheating         1,215 hours a year above 85 °C (the peak is 87 °C)
    Overheating limit   1 hour a year (NOT MET)

    Month  Sun kWh  Backup kWh  Lukewarm  Overheated h  Peak °C
    Jan         27          55         0             0       78
    Feb         26          52         0             0       60
    Mar        130           0         0           115       87
    Apr        122           0         0           120       87
    May        126           0         0           124       87
    Jun        122           0         0           120       87
    Jul        126           0         0           124       87
    Aug        126           0         0           124       87
    Sep        122           0         0           120       87
    Oct        126           0         0           124       87
    Nov        122           0         0           120       87
    Dec        126           0         0           124       87

    Heat over the year           kWh
    Gained from the sun       1299.2
    Gained from the backup     107.1
    Used in showers            840.3
    Lost to the air            566.0
    Lost by the relief valve     0.0
    Stored in the tank           0.0
    Unaccounted for              0.0

    System                         EUR     kg  Lukewarm  Backup kWh  Overheated h  Verdict      Backup timer
    1 x Selective + Tank 120    730.00  213.0         0         105          2114  too hot      18:00-19:00
    1 x Selective + Steel 120   790.00  213.0         0         105          2114  too hot      18:00-19:00
    1 x Wide + Tank 120         990.00  265.0         0         107          1215  RECOMMENDED  14:00-15:00
    1 x Wide + Steel 120       1050.00  265.0         0         107          1215  too hot      14:00-15:00

    """
  expect_limited(with_limit(1), on_sale, stdout)
}

// Runs the tool on the one system.
fn result_of(weather_csv: Str, family_json: Str) -> CommandResult {
  files = [("w", weather_csv.bytes), ("h", family_json.bytes), ("c", one_system.bytes)]
  var result = CommandResult {}
  scenarios.run(main, autostart: false, files: files, () => {
    result = run_command("--weather w --household h --catalog c")
  })

  result
}

test "blank rows before the header and after the last hour leave the quote as it is"
    with scenarios {
  plain = result_of(year_of("700"), family())
  expect plain.exit_code == 0
  expect_result(" \n,\n" + year_of("700") + " \n,,\n\t\n", family(), plain)
}

fn away_from(first_day: Str) -> Text {
  """
    \{"from": "{first_day}", "to": "06-30"}, \{"from": "07-01", "to": "09-30"},
    \{"from": "10-01", "to": "12-31"}
    """
}

const sunday_shower = `{"hour": 19, "litres": 50, "days": ["sun"]}`
const never_home = `h: "away": leaves no shower in the weather's year`

// The year's first Sunday is 7 January.
test "a family that's never home on its shower days gets no quote" with scenarios {
  thirds = `{"from": "01-01", "to": "04-30"}, {"from": "05-01", "to": "08-31"}, `
    + `{"from": "09-01", "to": "12-31"}`
  family_json = each(family(away: thirds), family(sunday_shower, away_from("01-07")))
  expect_result(year_of("700"), family_json, refused(never_home))
}

test "one shower in the year is enough for a quote" with scenarios {
  result = result_of(year_of("700"), family(sunday_shower, away_from("01-08")))
  expect result.exit_code == 0 and result.stderr == ""
  expect result.stdout.contains("\nLukewarm showers    0 of 1 a year (the target is at most 0)\n")
}

test "a shower on 29 February only counts in a leap year" with scenarios {
  away = `{"from": "03-01", "to": "08-30"}, {"from": "08-31", "to": "02-28"}`
  expect_result(year_of("700"), family(away: away), refused(never_home))
  expect result_of(year_of("700") + day_of("700"), family(away: away)).stdout.contains(" 0 of 2 ")
}

// A year whose days are bright, apart from these runs of them. 1 January is day 0.
fn year_with_dark(runs: [(Int, Int)], day_count: Int = 365) -> Text {
  days = List.filled_by(day_count, day => {
    day_of(if runs.any(((first, last)) => first <= day <= last) { "0" } else { "700" })
  })

  "sun,air\n" + days.join("")
}

fn warning(dates: Str) -> Text { "solar-sizing: w: warning: no sun at all from {dates}\n" }

test "the longest run of dark days is warned of, and the quote is still given" with scenarios {
  result = result_of(year_with_dark([(2, 4), (9, 22)]), family())
  expect result.exit_code == 0 and result.stderr == warning("01-10 to 01-23")
  expect result.stdout.contains("\nBackup electricity  195 kWh a year\n")
}

test "the earliest of two runs is named, and none goes on over New Year" with scenarios {
  result = result_of(year_with_dark([(0, 1), (58, 60), (363, 365)], 366), family())
  expect result.exit_code == 0 and result.stderr == warning("02-28 to 03-01")
  expect result.stdout.contains("\nBackup electricity  173 kWh a year\n")
  expect result_of(year_with_dark([(0, 1), (363, 364)]), family()).stderr == ""
}

// A trace of sun is too little to warm anything, but it isn't darkness.
test "the warning changes neither the quote nor the exit code" with scenarios {
  (family_json, exit_code) = each((family(), 0), (family().replace("400", "100"), 1))
  bright_days = "sun,air\n" + day_of("700").repeat(362)
  unwarned = result_of(bright_days + day_of("1e-50").repeat(3), family_json)
  expect unwarned.exit_code == exit_code and unwarned.stderr == ""
  expect_result(bright_days + day_of("0").repeat(3), family_json, CommandResult {
    ..unwarned,
    stderr: warning("12-29 to 12-31"),
  })
}

test "refused input gets no warning" with scenarios {
  (family_json, message) = each(
    (family(sunday_shower, away_from("01-07")), never_home),
    (family(""), `h: "showers": needs one or more, and at most 100 in a day`),
  )
  expect_result(year_with_dark([(9, 22)]), family_json, refused(message))
}
