// Runs the real main on a simulated machine. The tests in end_to_end/ use these ships too.
import vectors { vec3 }
import server/scenarios { CommandResult, run_command, write_file }
import ./exports { as_binary_stl, as_obj, as_text_stl }
import ./shapes { Faces, box, cube, quad_cube }

// A ship's folder. Each part and each engine is a JSON object, and `meshes` has the other files.
pub data Ship {
  parts: List<Text>,
  engines: List<Text> = [engine("main", "0, 0, 3", 1000)],
  forward: Text = "0, 0, -1",
  meshes: Map<Text, List<u8>> = Map(),
}

pub fn Ship.with_mesh(take self, name: Str, contents: [u8]) -> Ship {
  var ship = take self
  ship.meshes[name] = copy contents
  ship
}

// Changes some text in each part and engine.
pub fn Ship.replacing(self, from: Str, to: Str) -> Ship {
  Ship {
    ..self,
    parts: @parts.map(one => one.replace(from, to)),
    engines: @engines.map(one => one.replace(from, to)),
  }
}

// Writes it to the folder "ship", and runs the program with these arguments.
pub fn Ship.run(self, arguments: Str = "ship", has_terminal: Bool = false) -> CommandResult {
  lists = "\"parts\": [{@parts.join(", ")}], \"engines\": [{@engines.join(", ")}]"
  var ran = CommandResult {}
  scenarios.run(main, autostart: false, () => {
    write_file("ship/ship.json", "\{\"forward\": [{@forward}], {lists}}")
    for name, contents in @meshes { write_file("ship/{name}", contents) }
    ran = run_command(arguments, has_terminal: has_terminal)
  })

  ran
}

// `more` has any other fields, each after a comma.
pub fn part(name: Str, mesh: Str, density: Int, more: Str = "") -> Text {
  "\{\"name\": \"{name}\", \"mesh\": \"{mesh}\", \"density\": {density}{more}}"
}

// A part that's the object of its own name in ship.obj.
pub fn object(name: Str, density: Int, more: Str = "") -> Text {
  part(name, "ship.obj", density, ", \"object\": \"{name}\"{more}")
}

pub fn engine(name: Str, at: Str, thrust: Int, more: Str = "") -> Text {
  "\{\"name\": \"{name}\", \"at\": [{at}], \"thrust\": {thrust}{more}}"
}

// A ship with one part and one engine. `more` has any other fields of the part.
pub fn lone_hull(mesh: Str, model: [u8], more: Str = "") -> Ship {
  Ship { parts: [part("hull", mesh, 100, more)] }.with_mesh(mesh, model)
}

pub fn cube_block() -> Text { as_obj(quad_cube(-1.0, 1.0)) }

// The report on that cube as a lone hull, before and after any remarks.
pub const cube_table = `
  Part  Triangles  Volume m³  Dry kg  Fuel kg  Center m   Dry inertia kg·m²
  hull         12          8     800        -  (0, 0, 0)  (533.333, 533.333, 533.333)

  `

pub const cube_totals = `

  Whole ship, with no tanks
    Mass            800 kg
    Balance point   (0, 0, 0) m
    Inertia         533.333        0        0  kg·m²
                          0  533.333        0
                          0        0  533.333
    Thrust          1000 N, for 1.25 m/s²
    At full power   flies straight, with 0°/s² of spin

  `

pub fn engine_pair(thrust: Int = 5000) -> List<Text> {
  [engine("left", "-1, 0, 3", thrust), engine("right", "1, 0, 3", thrust)]
}

// Its hull is a cube of 2 m and one tonne, and each tank is a cube of 1 m.
pub fn tanker(parts: [Text], engines: [Text]) -> Ship {
  model = "o hull\n{as_obj(cube(-1.0, 1.0))}o tank\n{as_obj(cube(-0.5, 0.5))}"
  Ship { parts: copy parts, engines: copy engines }.with_mesh("ship.obj", model)
}

pub fn hull_part(x: F64) -> Text { object("hull", 125, ", \"at\": [{x}, 0, 0]") }

pub fn tank_part(name: Str, density: Int, fuel: Int, at: Str, more: Str = "") -> Text {
  fields = ", \"object\": \"tank\", \"fuel_density\": {fuel}, \"at\": [{at}]{more}"
  part(name, "ship.obj", density, fields)
}

pub fn long_hull() -> Faces { box(vec3(-1.0, -1.0, -3.0), vec3(1.0, 1.0, 3.0)) }

// A long hull in an STL file, and a tank on one side of it in an OBJ file.
pub fn lopsided_ship() -> Ship {
  parts = [
    part("hull", "hull.stl", 100),
    part(
      "tank",
      "./bits/all.OBJ",
      100,
      `, "object": "Tank", "fuel_density": 700, "at": [1.5, 0, 0]`,
    ),
  ]
  Ship { parts, engines: engine_pair(10_000) }
    .with_mesh("hull.stl", as_binary_stl(long_hull()))
    .with_mesh("bits/all.OBJ", "o Tank\n{as_obj(cube(-0.5, 0.5))}o Spare\n{as_obj(long_hull())}")
}

// The same, with another file as its hull.
pub fn with_hull(mesh: Str, model: [u8]) -> Ship {
  lopsided_ship().replacing("hull.stl", mesh).with_mesh(mesh, model)
}

// The figures were worked out by hand, from the formulas for a box.
const expected_report = `
  Part  Triangles  Volume m³  Dry kg  Fuel kg  Center m     Dry inertia kg·m²
  hull         12         24    2400        -  (0, 0, 0)    (8000, 8000, 1600)
  tank         12          1     100      700  (1.5, 0, 0)  (16.6667, 16.6667, 16.6667)

  ./bits/all.OBJ has faces that no part uses, in: Spare

  Tanks full
    Mass            3200 kg
    Balance point   (0.375, 0, 0) m
    Inertia         8133.33        0        0  kg·m²
                          0  9483.33        0
                          0        0  3083.33
    Thrust          20000 N, for 6.25 m/s²
    At full power   SPINS by 45.3°/s²: the nose swings toward +x
                    about x, y and z, that's (0, -45.3, 0)°/s²
    Line of thrust  passes (-0.375, 0, 0) m from the balance point
    Throttles       left   45.45%
                    right    100%
                    That keeps 72.7% of the thrust, and flies straight, with 0.0038°/s² of spin.
    Ballast         1200 kg at (-1, 0, 0) m, on "hull", stops the spin at full power.
                    But the ship would spin with the tanks empty: the fuel is off the line of thrust.

  Tanks empty
    Mass            2500 kg
    Balance point   (0.06, 0, 0) m
    Inertia         8016.67        0        0  kg·m²
                          0  8232.67        0
                          0        0  1832.67
    Thrust          20000 N, for 8 m/s²
    At full power   SPINS by 8.35°/s²: the nose swings toward +x
                    about x, y and z, that's (0, -8.35, 0)°/s²
    Line of thrust  passes (-0.06, 0, 0) m from the balance point
    Throttles       left   88.68%
                    right    100%
                    That keeps 94.3% of the thrust, and flies straight, with 0.0006°/s² of spin.
    Ballast         150 kg at (-1, 0, 0) m, on "hull", stops the spin at full power.
                    But the ship would spin with the tanks full: the fuel is off the line of thrust.

  `

test "a ship with a tank on one side" with scenarios {
  expect lopsided_ship().run() == CommandResult { stdout: expected_report }
  expect with_hull("hull.stl", as_text_stl(long_hull())).run("ship/")
    == CommandResult { stdout: expected_report }
}

test "a name can't control the terminal" with scenarios {
  ship = with_hull("hull.stl", as_binary_stl(long_hull()[each(0, 1)..]))
  stdout = ship.replacing(`"hull"`, `"\u001b[2J"`).replacing("left", `\u001b[2J`).run().stdout
  expect stdout.contains("[2J") and not stdout.contains("\u{1b}")
}
