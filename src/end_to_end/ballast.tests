// Where ballast goes on parts with concave faces.
import server/scenarios
import ../main { Ship, engine, object }

// A wing with a V-shaped cross-section. Its back end is listed from a tip.
pub const wing = `
  o hull
  v 4.0 1.1 2.0
  v 0.0 0.6 2.0
  v -4.0 1.1 2.0
  v 0.0 -0.9 2.0
  v 0.0 -1.1 -2.0
  v -4.0 0.9 -2.0
  v 0.0 0.4 -2.0
  v 4.0 0.9 -2.0
  f 1 2 3 4
  f 5 6 7 8
  f 8 7 2 1
  f 7 6 3 2
  f 6 5 4 3
  f 5 8 1 4
  o cabin
  v -0.2 0.6 -0.5
  v 0.2 0.6 -0.5
  v 0.2 0.6 0.5
  v -0.2 0.6 0.5
  v 0.0 0.9 0.0
  f 9 10 11 12
  f 10 9 13
  f 11 10 13
  f 12 11 13
  f 9 12 13
  `

// The report on a ship with one OBJ file and one engine.
pub fn report_on(model: Str, parts: [Text], engine_at: Str) -> Text {
  ship = Ship { parts: copy parts, engines: [engine("main", engine_at, 20_000)] }
  ran = ship.with_mesh("ship.obj", model).run()
  expect ran.exit_code == 0 and ran.stderr == ""
  ran.stdout
}

pub const wing_report = `
  Part  Triangles  Volume m³  Dry kg  Fuel kg  Center m        Dry inertia kg·m²
  hull         12         24    3600        -  (0, 0.1667, 0)  (5462, 14400, 10262)

  ship.obj has faces that no part uses, in: cabin

  Whole ship, with no tanks
    Mass            3600 kg
    Balance point   (0, 0.1667, 0) m
    Inertia         5462      0      0  kg·m²
                       0  14400   -240
                       0   -240  10262
    Thrust          20000 N, for 5.56 m/s²
    At full power   SPINS by 17.5°/s²: the nose swings toward -y
                    about x, y and z, that's (-17.5, 0, 0)°/s²
    Line of thrust  passes (0, 0.0833, 0) m from the balance point
    Throttles       found no setting that helps
    Ballast         857.1 kg at (0, 0.6, 2) m, on "hull", stops the spin at full power.

  `

test "ballast goes in the notch of a V, whichever corner is listed first" with scenarios {
  back = each("f 1 2 3 4", "f 2 3 4 1", "f 3 4 1 2", "f 4 1 2 3")
  model = wing.replace("f 1 2 3 4", back).replace("f 5 6 7 8", each("f 5 6 7 8", "f 6 7 8 5"))
  expect report_on(model, [object("hull", 150)], "0, 0.25, 2") == wing_report
}

test "ballast on a V goes on the part that reaches farthest, or nowhere" with scenarios {
  alone: List<Text> = [object("hull", 150)]
  placed: List<Text> = [object("hull", 150, `, "scale": 2, "at": [1, 2, 3]`)]
  nowhere = "found no spot on the ship that helps. Move or aim the engines.\n"
  (parts, engine_at, advice) = each(
    (alone, "0, 0.62, 2", nowhere),
    (alone, "0, 0.45, 2", nowhere),
    (alone, "0, 0, 2", `545.5 kg at (0, -1.1, -2) m, on "hull", stops`),
    (placed, "1, 2.5, 7", `6857 kg at (1, 3.2, 7) m, on "hull", stops`),
    (alone + [object("cabin", 150)], "0, 0.25, 2", `457.6 kg at (0, 0.9, 0) m, on "cabin", stops`),
  )

  expect report_on(wing, parts, engine_at).contains("Ballast         {advice}")
}

test "ballast goes on the bar of an H, and not between its posts" with scenarios {
  corners = [
    "3 3.1 2", "2.5 3.1 2", "2.5 1.1 2", "-2.5 1.1 2", "-2.5 3.1 2", "-3 3.1 2", "-3 -2.9 2",
    "-2.5 -2.9 2", "-2.5 -0.9 2", "2.5 -0.9 2", "2.5 -2.9 2", "3 -2.9 2", "2.5 -1.1 -2",
    "-2.5 -1.1 -2", "-2.5 -3.1 -2", "-3 -3.1 -2", "-3 2.9 -2", "-2.5 2.9 -2", "-2.5 0.9 -2",
    "2.5 0.9 -2", "2.5 2.9 -2", "3 2.9 -2", "3 -3.1 -2", "2.5 -3.1 -2",
  ]
  faces = [
    "1 2 3 4 5 6 7 8 9 10 11 12",
    "13 14 15 16 17 18 19 20 21 22 23 24",
    "22 1 12 23",
    "21 2 1 22",
    "20 3 2 21",
    "19 4 3 20",
    "18 5 4 19",
    "17 6 5 18",
    "16 7 6 17",
    "15 8 7 16",
    "14 9 8 15",
    "13 10 9 14",
    "24 11 10 13",
    "23 12 11 24",
  ]
  model = (corners.map(corner => "v {corner}\n") + faces.map(face => "f {face}\n")).join("")
  report = report_on("o hull\n{model}", [object("hull", 150)], "0, 0.2, 2")
  expect report.contains("44         64    9600        -  (0, 0, 0)  (25632, 52600, 52632)\n")
  expect report.contains(`Ballast         2133 kg at (0, 1.1, 2) m, on "hull", stops`)
}
