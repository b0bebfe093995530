// These tests run the real main on a simulated machine.
import server/scenarios { CommandResult, run_command }

const catalog_json: [u8] = embed "../examples/catalog.json"

fn with_tool(scene: fn()) {
  scenarios.run(main, autostart: false, files: [("catalog.json", catalog_json)], scene)
}

test "the systems are listed" with scenarios {
  with_tool(() => {
    expect run_command("--catalog catalog.json").stdout.lines()[0]
      == "1 x Flat 1.5 + Tank 120: 610.00 EUR, 205.0 kg"
  })
}

test "a missing file is named" with scenarios {
  with_tool(() => {
    expect run_command("--catalog x")
      == CommandResult { exit_code: 2, stderr: "solar-sizing: x: no such file or folder\n" }
  })
}
