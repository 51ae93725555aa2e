// Which engines fire, and what the report says of how they push.
import random
import vectors { vec3 }
import server/scenarios { CommandResult }
import ../main {
  Ship, cube_block, cube_table, cube_totals, engine, hull_part, lone_hull, tank_part, tanker,
}
import ../mesh { Vec }

fn run_cube(take engines: List<Text>) -> CommandResult {
  Ship { ..lone_hull("ship.obj", cube_block()), engines }.run()
}

test "throttles that stop the spin but slide are offered, and say so" with scenarios {
  stdout = `
    Part  Triangles  Volume m³  Dry kg  Fuel kg  Center m   Dry inertia kg·m²
    hull         12          8     800        -  (0, 0, 0)  (533.333, 533.333, 533.333)

    Whole ship, with no tanks
      Mass            800 kg
      Balance point   (0, 0, 0) m
      Inertia         533.333        0        0  kg·m²
                            0  533.333        0
                            0        0  533.333
      Thrust          1000 N, for 1.25 m/s²
      At full power   SPINS by 10.7°/s²: the nose swings toward -x
                      about x, y and z, that's (0, 10.7, 0)°/s²
      Line of thrust  passes (0.1, 0, 0) m from the balance point
      Throttles       main  100%
                      side   50%
                      That keeps 100% of the thrust, and holds steady, with 0°/s² of spin, but slides 2.86° off its nose, toward +x.
      Ballast         88.89 kg at (1, 0, 0) m, on "hull", stops the spin at full power.

    `
  engines = [
    engine("main", "0.1, 0, 3", 1000),
    engine("side", "0, 0, -2", 100, `, "pushes": [1, 0, 0]`),
  ]
  expect run_cube(engines) == CommandResult { stdout }
}

test "engines that twist the ship get no cure" with scenarios {
  stdout = `
    Part  Triangles  Volume m³  Dry kg  Fuel kg  Center m   Dry inertia kg·m²
    hull         12          8     800        -  (0, 0, 0)  (533.333, 533.333, 533.333)

    Whole ship, with no tanks
      Mass            800 kg
      Balance point   (0, 0, 0) m
      Inertia         533.333        0        0  kg·m²
                            0  533.333        0
                            0        0  533.333
      Thrust          800 N, for 1 m/s²
      At full power   SPINS by 64.5°/s²: the ship rolls
                      about x, y and z, that's (0, 0, 64.5)°/s²
      Line of thrust  passes (0, 0, 0) m from the balance point
                      Moving that line won't stop the spin: the engines twist the ship around it.
      Throttles       found no setting that helps
      Ballast         found no spot on the ship that helps. Move or aim the engines.

    `
  engines = [
    engine("left", "-1, 0, 3", 500, `, "pushes": [0, -3, -4]`),
    engine("right", "1, 0, 3", 500, `, "pushes": [0, 3, -4]`),
  ]
  expect run_cube(engines) == CommandResult { stdout }
}

test "side thrusters that are a hair forward don't fire at full power" with scenarios {
  engines = [
    engine("main", "0, 0, 3", 1000),
    engine("left", "1, 0, -1", 100, `, "pushes": [-1, 0, -4.37e-08]`),
    engine("up", "0, -1, -1", 100, `, "pushes": [0, 1, -0.001]`),
  ]
  expect run_cube(engines) == CommandResult { stdout: cube_table + cube_totals }
}

fn listed(vector: Vec) -> Text { "{vector.x}, {vector.y}, {vector.z}" }

// The ship is balanced but for the thruster, which is aimed some degrees forward of sideways.
test "an engine pushes forward just if it's over 0.1° from sideways" (seed: u32) with scenarios {
  var rng = random.new(seed)
  nose = vec3(rng.float() - 0.5, rng.float() - 0.5, 0.1 + rng.float()).normalize_or_zero()
  across = nose.unit_perpendicular() else panic("the nose has a length")
  (around, degrees) =
    (7.0 * rng.float(), [-5.0, 0.0, 2.5e-6, 0.0999, 0.1, 0.1001, 5.0][rng.below(7)])
  side = across * around.cos() + nose.cross(across) * around.sin()
  pushes = (side + nose * degrees.to_radians().tan()) * [1.0, 1e-200, 1e200][rng.below(3)]
  thruster = engine("side", listed(nose), 1_000_000, ", \"pushes\": [{listed(pushes)}]")
  is_forward = degrees > 0.1
  parts = [hull_part(0.0), tank_part("tank", 100, 800, "0, 0, 0")]
  ship = Ship {
    ..tanker(parts, [engine("main", "0, 0, 0", 1000), thruster]),
    forward: listed(nose),
  }

  report = ship.run("ship --burn").stdout
  expect report.contains("SPINS") == is_forward and report.contains(" 1000 N") != is_forward
  expect report.contains("holds steady all the way") != is_forward

  alone = Ship { ..ship, engines: [thruster] }
  expect alone.run().stderr.contains("no engine pushes the ship forward") != is_forward
}
