// These tests run the real main on a simulated machine. A whole year's quote is in test/run.sh.
import server/scenarios { CommandResult, run_command, write_file }

const catalog_json: [u8] = embed "../examples/catalog.json"
const household_json: [u8] = embed "../examples/household.json"

// Runs the tool on good files, apart from this one.
fn expect_refusal(path: Str, contents: Str, message: Str) {
  weather_csv = "sun,air\n" + "0,15\n".repeat(8760)
  files = [("w", weather_csv.bytes), ("h", household_json), ("c", catalog_json)]
  scenarios.run(main, autostart: false, files: files, () => {
    write_file(path, contents)
    expect run_command("--weather w --household h --catalog c")
      == CommandResult { exit_code: 2, stderr: "solar-sizing: {path}: {message}\n" }
  })
}

test "a mistake is reported with its file" with scenarios {
  (path, contents, message) = each(
    (
      "w",
      "sun,air\n0,15\n",
      "a year has 8760 hourly rows, or 8784 if it's a leap year, but this has 1",
    ),
    ("h", `{"showers": []}`, `"showers": needs one or more, and at most 100 in a day`),
    ("c", `{"panels": []}`, `"panels": needs one or more, with different names`),
  )
  expect_refusal(path, contents, message)
}

test "a missing file or option is named" with scenarios {
  scenarios.run(main, autostart: false, () => {
    expect run_command("--weather w --household h --catalog c")
      == CommandResult { exit_code: 2, stderr: "solar-sizing: w: no such file or folder\n" }
    incomplete = run_command("--weather w --household h")
    expect incomplete.exit_code == 2 and incomplete.stderr.contains("--catalog")
  })
}
