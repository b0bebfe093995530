import ./samples { refusal }

const example: Str = embed "../examples/catalog.json"

test "every count of every panel is paired with every tank" {
  names = Catalog.parse(example).systems().map(system => system.name())
  expect names.size == (3 + 2 + 1) * 4 and Set.of(names).size == names.size
  expect names.first() == "1 x Flat 1.5 + Tank 120"
  expect names.last() == "1 x Tubes 2.2 + Tank 300"
}

test "a system's price has all of its panels, and its weight has the water too" {
  catalog = Catalog.parse(example)
  system = System { panel: catalog.panels[2], panel_count: 3, tank: catalog.tanks[1] }
  expect system.price() == 2070
  expect system.full_weight() == 415.5
}

test "a mistake in the catalog is named" {
  expect refusal(Catalog.parse, example.replace("0.72", "72"))
    == `"panels[0].efficiency": must be 0.0 to 1.0`
  expect refusal(Catalog.parse, example.replace("190", "-190"))
    == `"panels[0].price": must be 0 to 1000000`
  expect refusal(Catalog.parse, example.replace("max_count", "maxcount"))
    .contains("maxcount isn't allowed")
  expect refusal(Catalog.parse, example.replace("Tank 120", " "))
    == `"tanks[0].name": can't be blank`
  expect refusal(Catalog.parse, example.replace("Tank 120", "Tank 160"))
    == `"tanks": needs one or more, with different names`
  expect refusal(Catalog.parse, `{"panels": [], "tanks": []}`)
    == `"panels": needs one or more, with different names`
}
