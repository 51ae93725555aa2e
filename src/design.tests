const sample = `
  { "forward": [0, 0, -2],
    "parts": [{"name": "hull", "mesh": "hull.stl", "density": 100},
              {"name": "tank", "mesh": "all.obj", "object": "Tank", "density": 50,
               "fuel_density": 800, "scale": 0.001, "at": [0, 1, 0]}],
    "engines": [{"name": "main", "at": [0, 0, 3], "thrust": 1000},
                {"name": "side", "at": [0, 0, -3], "thrust": 10, "pushes": [3e300, 4e300, 0]}] }
  `

test "a ship is read, and its directions may have any length" {
  design = parse(sample)
  expect design.nose() == vec3(0.0, 0.0, -1.0)
  expect design.parts.map(part => (part.scale, part.fuel_density)) == [(1.0, none), (0.001, 800.0)]
  expect design.force_of(design.engines[0]) == vec3(0.0, 0.0, -1000.0)
  expect (design.force_of(design.engines[1]) - vec3(6.0, 8.0, 0.0)).length() < 1e-12
}

fn complaint(from: Str, to: Str) -> Text {
  _ = parse(sample.replace(from, to)) catch e { return e.message }
  "accepted"
}

test "a mistake is described" {
  expect complaint("100}", "0}") == `"parts[0].density": must be more than 0`
  expect complaint("100}", "1e999}") == `"parts[0].density": is out of range`
  expect complaint("[0, 0, -2]", "[0, 0, 0]") == `"forward": can't be all zeros`
  expect complaint("[0, 1, 0]", "[0, 1]") == `"parts[1].at": has the wrong number of items`
  expect complaint("fuel_density", "fuel").ends_with("Did you mean fuel_density?")
  expect complaint("50,", "50") == "must be JSON, but has a syntax error at line 4, column 14"
  expect complaint(`"tank"`, `"hull"`) == `two parts are named "hull"`
  expect complaint(`"side"`, `"main"`) == `two engines are named "main"`
  expect complaint("1000}", `1000, "pushes": [0, 0, 1]}`) == "no engine pushes the ship forward"
  expect parse(`{"forward": [1, 0, 0], "parts": [], "engines": []}`) fails Mistake {
    message: "the ship has no parts",
  }
}

test "a tank's drain is 1 if it's left out" {
  (field, order) = each(("", 1.0), (`, "drain": 7`, 7.0), (`, "drain": 2.0`, 2.0))
  expect parse(sample.replace("800", "800{field}")).parts[1].drain_order() == order
}

test "a drain has to be a whole number from 1 up" {
  value = each("0", "-1", "0.5", "1.5", "null")
  expect complaint("800", "800, \"drain\": {value}")
    == `"parts[1].drain": must be a whole number from 1 up`
}

test "a drain that isn't a number is refused by name" {
  value = each(`"1"`, "true", "[1]", "1e999")
  expect complaint("800", "800, \"drain\": {value}").starts_with(`"parts[1].drain": `)
}

test "only a tank can have a drain" {
  fields = each(`"drain": 1`, `"drain": 2`, `"drain": 1, "fuel_density": null`)
  expect complaint("100}", "100, {fields}}")
    == `"parts[0].drain": is only for a tank, which has a fuel_density`
}
