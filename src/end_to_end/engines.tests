// Which engines fire, and what the report says of how they push.
import vectors { vec3 }
import server/scenarios { CommandResult }
import ../exports { as_obj }
import ../main { Ship, engine, object }
import ../shapes { quad_cube }

fn cube_hull() -> Text { "o hull\n{as_obj(quad_cube(-1.0, 1.0))}" }

test "throttles that stop the spin but slide are offered, and say so" with scenarios {
  stdout = `
    Part  Triangles  Volume m³  Dry kg  Fuel kg  Center m   Dry inertia kg·m²
    hull         12          8     800        -  (0, 0, 0)  (533.333, 533.333, 533.333)

    Whole ship, with no tanks
      Mass            800 kg
      Balance point   (0, 0, 0) m
      Inertia         533.333        0        0  kg·m²
                            0  533.333        0
                            0        0  533.333
      Thrust          1000 N, for 1.25 m/s²
      At full power   SPINS by 10.7°/s²: the nose swings toward -x
                      about x, y and z, that's (0, 10.7, 0)°/s²
      Line of thrust  passes (0.1, 0, 0) m from the balance point
      Throttles       main  100%
                      side   50%
                      That keeps 100% of the thrust, and holds steady, with 0°/s² of spin, but slides 2.86° off its nose, toward +x.
      Ballast         88.89 kg at (1, 0, 0) m, on "hull", stops the spin at full power.

    `
  engines = [
    engine("main", "0.1, 0, 3", 1000),
    engine("side", "0, 0, -2", 100, `, "pushes": [1, 0, 0]`),
  ]
  ship = Ship { parts: [object("hull", 100)], engines }
  expect ship.with_mesh("ship.obj", cube_hull()).run() == CommandResult { stdout }
}

test "engines that twist the ship get no cure" with scenarios {
  stdout = `
    Part  Triangles  Volume m³  Dry kg  Fuel kg  Center m   Dry inertia kg·m²
    hull         12          8     800        -  (0, 0, 0)  (533.333, 533.333, 533.333)

    Whole ship, with no tanks
      Mass            800 kg
      Balance point   (0, 0, 0) m
      Inertia         533.333        0        0  kg·m²
                            0  533.333        0
                            0        0  533.333
      Thrust          800 N, for 1 m/s²
      At full power   SPINS by 64.5°/s²: the ship rolls
                      about x, y and z, that's (0, 0, 64.5)°/s²
      Line of thrust  passes (0, 0, 0) m from the balance point
                      Moving that line won't stop the spin: the engines twist the ship around it.
      Throttles       found no setting that helps
      Ballast         found no spot on the ship that helps. Move or aim the engines.

    `
  engines = [
    engine("left", "-1, 0, 3", 500, `, "pushes": [0, -3, -4]`),
    engine("right", "1, 0, 3", 500, `, "pushes": [0, 3, -4]`),
  ]
  ship = Ship { parts: [object("hull", 100)], engines }
  expect ship.with_mesh("ship.obj", cube_hull()).run() == CommandResult { stdout }
}
