// These tests run the real main on a simulated machine.
import random
import vectors { vec3 }
import server/scenarios { CommandResult, run_command, write_file }
import ./exports { as_binary_stl, as_obj, as_text_stl }
import ./grids { any_grid }
import ./plain_edges { plain_open_edges }
import ./shapes { Faces, box, cube, inside_out, quad_cube, triangulated }

// A ship's folder. Each part and each engine is a JSON object, and `meshes` has the other files.
pub data Ship {
  parts: List<Text>,
  engines: List<Text> = [engine("main", "0, 0, 3", 1000)],
  forward: Text = "0, 0, -1",
  meshes: Map<Text, List<u8>> = Map(),
}

pub fn Ship.with_mesh(take self, name: Str, contents: [u8]) -> Ship {
  var ship = take self
  ship.meshes[name] = copy contents
  ship
}

// Changes some text in each part and engine.
pub fn Ship.replacing(self, from: Str, to: Str) -> Ship {
  Ship {
    ..self,
    parts: @parts.map(one => one.replace(from, to)),
    engines: @engines.map(one => one.replace(from, to)),
  }
}

// Writes it to the folder "ship", and runs the program with these arguments.
pub fn Ship.run(self, arguments: Str = "ship", has_terminal: Bool = false) -> CommandResult {
  lists = "\"parts\": [{@parts.join(", ")}], \"engines\": [{@engines.join(", ")}]"
  var ran = CommandResult {}
  scenarios.run(main, autostart: false, () => {
    write_file("ship/ship.json", "\{\"forward\": [{@forward}], {lists}}")
    for name, contents in @meshes { write_file("ship/{name}", contents) }
    ran = run_command(arguments, has_terminal: has_terminal)
  })

  ran
}

// `more` has any other fields, each after a comma.
pub fn part(name: Str, mesh: Str, density: Int, more: Str = "") -> Text {
  "\{\"name\": \"{name}\", \"mesh\": \"{mesh}\", \"density\": {density}{more}}"
}

// A part that's the object of its own name in ship.obj.
pub fn object(name: Str, density: Int, more: Str = "") -> Text {
  part(name, "ship.obj", density, ", \"object\": \"{name}\"{more}")
}

pub fn engine(name: Str, at: Str, thrust: Int, more: Str = "") -> Text {
  "\{\"name\": \"{name}\", \"at\": [{at}], \"thrust\": {thrust}{more}}"
}

// A ship with one part and one engine. `more` has any other fields of the part.
pub fn lone_hull(mesh: Str, model: [u8], more: Str = "") -> Ship {
  Ship { parts: [part("hull", mesh, 100, more)] }.with_mesh(mesh, model)
}

pub fn cube_block() -> Text { as_obj(quad_cube(-1.0, 1.0)) }

// The report on that cube as a lone hull, before and after any remarks.
pub const cube_table = `
  Part  Triangles  Volume m³  Dry kg  Fuel kg  Center m   Dry inertia kg·m²
  hull         12          8     800        -  (0, 0, 0)  (533.333, 533.333, 533.333)

  `

pub const cube_totals = `

  Whole ship, with no tanks
    Mass            800 kg
    Balance point   (0, 0, 0) m
    Inertia         533.333        0        0  kg·m²
                          0  533.333        0
                          0        0  533.333
    Thrust          1000 N, for 1.25 m/s²
    At full power   flies straight, with 0°/s² of spin

  `

pub fn engine_pair(thrust: Int = 5000) -> List<Text> {
  [engine("left", "-1, 0, 3", thrust), engine("right", "1, 0, 3", thrust)]
}

// Its hull is a cube of 2 m and one tonne, and each tank is a cube of 1 m.
pub fn tanker(part_list: [Text], engine_list: [Text]) -> Ship {
  model = "o hull\n{as_obj(cube(-1.0, 1.0))}o tank\n{as_obj(cube(-0.5, 0.5))}"
  Ship { parts: copy part_list, engines: copy engine_list }.with_mesh("ship.obj", model)
}

pub fn hull_part(x: F64) -> Text { object("hull", 125, ", \"at\": [{x}, 0, 0]") }

pub fn tank_part(name: Str, density: Int, fuel: Int, at: Str, more: Str = "") -> Text {
  fields = ", \"object\": \"tank\", \"fuel_density\": {fuel}, \"at\": [{at}]{more}"
  part(name, "ship.obj", density, fields)
}

pub fn long_hull() -> Faces { box(vec3(-1.0, -1.0, -3.0), vec3(1.0, 1.0, 3.0)) }

const parts = `
  {"name": "hull", "mesh": "hull.stl", "density": 100},
  {"name": "tank", "mesh": "./bits/all.OBJ", "object": "Tank", "density": 100,
   "fuel_density": 700, "at": [1.5, 0, 0]}
  `

const engines = `
  {"name": "left", "at": [-1, 0, 3], "thrust": 10000},
  {"name": "right", "at": [1, 0, 3], "thrust": 10000}
  `

fn ship_json(part_list: Str, engine_list: Str) -> Text {
  "\{\"forward\": [0, 0, -1], \"parts\": [{part_list}], \"engines\": [{engine_list}]}"
}

fn with_ship(scene: fn()) {
  scenarios.run(main, autostart: false, () => {
    write_file("ship/ship.json", ship_json(parts, engines))
    write_file("ship/hull.stl", as_binary_stl(long_hull()))
    write_file(
      "ship/bits/all.OBJ",
      "o Tank\n{as_obj(cube(-0.5, 0.5))}o Spare\n{as_obj(long_hull())}",
    )
    scene()
  })
}

// The figures were worked out by hand, from the formulas for a box.
const expected_report = `
  Part  Triangles  Volume m³  Dry kg  Fuel kg  Center m     Dry inertia kg·m²
  hull         12         24    2400        -  (0, 0, 0)    (8000, 8000, 1600)
  tank         12          1     100      700  (1.5, 0, 0)  (16.6667, 16.6667, 16.6667)

  ./bits/all.OBJ has faces that no part uses, in: Spare

  Tanks full
    Mass            3200 kg
    Balance point   (0.375, 0, 0) m
    Inertia         8133.33        0        0  kg·m²
                          0  9483.33        0
                          0        0  3083.33
    Thrust          20000 N, for 6.25 m/s²
    At full power   SPINS by 45.3°/s²: the nose swings toward +x
                    about x, y and z, that's (0, -45.3, 0)°/s²
    Line of thrust  passes (-0.375, 0, 0) m from the balance point
    Throttles       left   45.45%
                    right    100%
                    That keeps 72.7% of the thrust, and flies straight, with 0.0038°/s² of spin.
    Ballast         1200 kg at (-1, 0, 0) m, on "hull", stops the spin at full power.
                    But the ship would spin with the tanks empty: the fuel is off the line of thrust.

  Tanks empty
    Mass            2500 kg
    Balance point   (0.06, 0, 0) m
    Inertia         8016.67        0        0  kg·m²
                          0  8232.67        0
                          0        0  1832.67
    Thrust          20000 N, for 8 m/s²
    At full power   SPINS by 8.35°/s²: the nose swings toward +x
                    about x, y and z, that's (0, -8.35, 0)°/s²
    Line of thrust  passes (-0.06, 0, 0) m from the balance point
    Throttles       left   88.68%
                    right    100%
                    That keeps 94.3% of the thrust, and flies straight, with 0.0006°/s² of spin.
    Ballast         150 kg at (-1, 0, 0) m, on "hull", stops the spin at full power.
                    But the ship would spin with the tanks full: the fuel is off the line of thrust.

  `

test "a ship with a tank on one side" with scenarios {
  with_ship(() => {
    expect run_command("ship") == CommandResult { stdout: expected_report }
    write_file("ship/hull.stl", as_text_stl(long_hull()))
    expect run_command("ship/") == CommandResult { stdout: expected_report }
  })
}

test "an open part is named with its edge count, and the ship gets no figures" with scenarios {
  with_ship(() => {
    write_file("ship/hull.stl", as_binary_stl(long_hull()[2..]))
    stdout = `
      Part  Triangles  Volume m³  Dry kg  Fuel kg  Center m     Dry inertia kg·m²
      hull         10    unknown
      tank         12          1     100      700  (1.5, 0, 0)  (16.6667, 16.6667, 16.6667)

      "hull" has 4 open edges. One runs from (-1, -1, -3) to (-1, 1, -3). Fill the holes.
      ./bits/all.OBJ has faces that no part uses, in: Spare

      The ship can't be balanced until every part has a volume.

      `
    expect run_command("ship") == CommandResult { exit_code: 1, stdout }
    expect run_command("ship --csv") == CommandResult { exit_code: 1, stderr: stdout }
  })
}

// This covers the readers too, where the proofs about open edges begin only after them.
test "the printed count of open edges is that of the file" (seed: u32) with scenarios {
  var rng = random.new(seed)
  var grid = any_grid(edit rng)
  for _ in 0..rng.below(3) { _ = grid.faces.remove(rng.below(grid.faces.size)) }
  for edit point in grid.vertices { point = point.to_f32().to_f64() }
  polygons = grid.outlines()
  triangles = triangulated(polygons)
  with_ship(() => {
    write_file("ship/hull.obj", grid.as_obj())
    write_file("ship/hull.stl", as_binary_stl(grid.outlines()))
    for (name, faces) in [("hull.obj", polygons), ("hull.stl", triangles)] {
      write_file("ship/ship.json", ship_json(parts.replace("hull.stl", name), engines))
      (ran, count) = (run_command("ship"), plain_open_edges(faces))
      expect ran.stderr == "" and ran.stdout.contains("open edge") == (count > 0)
      if count == 0 { continue }
      expect ran.stdout.contains("\n\"hull\" has {count} open edge") and ran.exit_code == 1
      expect not ran.stdout.contains("Mass")
    }
  })
}

test "each other flaw is explained" with scenarios {
  (faces, exit_code, remark) = each(
    (long_hull() + long_hull()[..1], 1, "has 3 edges where an odd number of faces meet."),
    (
      inside_out(long_hull()[..2]) + long_hull()[2..],
      1,
      "has 4 edges between faces that point opposite ways.",
    ),
    (long_hull() + inside_out(cube(5.0, 6.0)), 1, "has a piece that's inside out"),
    (long_hull()[..2] + inside_out(long_hull()[..2]), 1, "is flat"),
    (Faces(), 1, "has no triangles."),
    (inside_out(long_hull()), 0, "is inside out. It was measured as if it weren't."),
  )

  with_ship(() => {
    write_file("ship/hull.stl", as_binary_stl(faces))
    ran = run_command("ship")
    expect ran.exit_code == exit_code and ran.stdout.contains("\n\"hull\" {remark}")
    expect ran.stdout.contains("Mass") == (exit_code == 0)
  })
}

test "a ship that can't be read gets one line and exit code 2" with scenarios {
  (from, to, message) = each(
    ("hull.stl", "gone.stl", "ship/gone.stl: no such file or folder"),
    ("hull.stl", "../hull.stl", "../hull.stl: a mesh has to be inside the ship's folder"),
    ("hull.stl", "hull.fbx", "hull.fbx: a mesh has to be an .stl or an .obj file"),
    ("hull.stl", "short.stl", "short.stl: it's too short to be an STL file"),
    ("Tank", "Fuel", `./bits/all.OBJ: nothing is named "Fuel". It has: Tank, Spare`),
    ("700", "-1", `ship.json: "parts[1].fuel_density": must be more than 0`),
    ("1.5", "1e200", "the ship's figures are too large or too small to work out"),
  )

  with_ship(() => {
    write_file("ship/short.stl", "oops")
    write_file("ship/ship.json", ship_json(parts.replace(from, to), engines))
    expect run_command(each("ship", "ship --csv"))
      == CommandResult { exit_code: 2, stderr: "balance: {message}\n" }
  })
}

test "the first bad file is reported, ahead of a larger one or a wrong name" with scenarios {
  listed = [`"hull.stl", "object": "Fin"`, `"short.stl"`, `"long.obj"`].map(mesh => {
    "\{\"name\": \"{mesh.size}\", \"density\": 1, \"mesh\": {mesh}}"
  })

  with_ship(() => {
    write_file("ship/short.stl", "oops")
    write_file("ship/long.obj", "f 1 2 3\n".repeat(99))
    write_file("ship/ship.json", ship_json(listed.join(", "), engines))
    stderr = "balance: short.stl: it's too short to be an STL file\n"
    expect run_command("ship") == CommandResult { exit_code: 2, stderr }
  })
}

test "a name can't control the terminal" with scenarios {
  with_ship(() => {
    write_file(
      "ship/hull.stl",
      as_binary_stl(each(long_hull(), long_hull()[1..].map(face => face))),
    )
    named = ship_json(parts.replace(`"hull"`, `"\u001b[2J"`), engines.replace("left", `\u001b[2J`))
    write_file("ship/ship.json", named)
    stdout = run_command("ship").stdout
    expect stdout.contains("[2J") and not stdout.contains("\u{1b}")
  })
}

// A wing with a V-shaped cross-section. Its back end is listed from a tip.
const wing = `
  o hull
  v 4.0 1.1 2.0
  v 0.0 0.6 2.0
  v -4.0 1.1 2.0
  v 0.0 -0.9 2.0
  v 0.0 -1.1 -2.0
  v -4.0 0.9 -2.0
  v 0.0 0.4 -2.0
  v 4.0 0.9 -2.0
  f 1 2 3 4
  f 5 6 7 8
  f 8 7 2 1
  f 7 6 3 2
  f 6 5 4 3
  f 5 8 1 4
  o cabin
  v -0.2 0.6 -0.5
  v 0.2 0.6 -0.5
  v 0.2 0.6 0.5
  v -0.2 0.6 0.5
  v 0.0 0.9 0.0
  f 9 10 11 12
  f 10 9 13
  f 11 10 13
  f 12 11 13
  f 9 12 13
  `

fn object_part(name: Str, more_fields: Str = "") -> Text {
  `{"mesh": "ship.obj", "density": 150, `
    + "\"name\": \"{name}\", \"object\": \"{name}\"{more_fields}}"
}

// The report on a ship with one OBJ file and one engine.
fn report_on(model: Str, part_list: Str, engine_at: Str) -> Text {
  engine = "\{\"name\": \"main\", \"at\": [{engine_at}], \"thrust\": 20000}"
  write_file("ship/ship.json", ship_json(part_list, engine))
  write_file("ship/ship.obj", model)
  ran = run_command("ship")
  expect ran.exit_code == 0 and ran.stderr == ""
  ran.stdout
}

const wing_report = `
  Part  Triangles  Volume m³  Dry kg  Fuel kg  Center m        Dry inertia kg·m²
  hull         12         24    3600        -  (0, 0.1667, 0)  (5462, 14400, 10262)

  ship.obj has faces that no part uses, in: cabin

  Whole ship, with no tanks
    Mass            3600 kg
    Balance point   (0, 0.1667, 0) m
    Inertia         5462      0      0  kg·m²
                       0  14400   -240
                       0   -240  10262
    Thrust          20000 N, for 5.56 m/s²
    At full power   SPINS by 17.5°/s²: the nose swings toward -y
                    about x, y and z, that's (-17.5, 0, 0)°/s²
    Line of thrust  passes (0, 0.0833, 0) m from the balance point
    Throttles       found no setting that helps
    Ballast         857.1 kg at (0, 0.6, 2) m, on "hull", stops the spin at full power.

  `

test "ballast goes in the notch of a V, whichever corner is listed first" with scenarios {
  back = each("f 1 2 3 4", "f 2 3 4 1", "f 3 4 1 2", "f 4 1 2 3")
  model = wing.replace("f 1 2 3 4", back).replace("f 5 6 7 8", each("f 5 6 7 8", "f 6 7 8 5"))
  scenarios.run(main, autostart: false, () => {
    expect report_on(model, object_part("hull"), "0, 0.25, 2") == wing_report
  })
}

test "a face that's continued on the next line is read whole" with scenarios {
  wrapped = each("f 1/1 2/1 3/1\\\n4/1", "f 1 2 \\\n3 4")
  scenarios.run(main, autostart: false, () => {
    model = "vt 0 0\n" + wing.replace("f 1 2 3 4", wrapped)
    expect report_on(model, object_part("hull"), "0, 0.25, 2") == wing_report
  })
}

// Just one line is wrapped, since any that the quick reader gives up on would hide the others.
// Comments and paths that end in a backslash mustn't take the next line with them.
test "wrapping any line of an OBJ file leaves the report as it was" (seed: u32) with scenarios {
  var rng = random.new(seed), wrapped = ""
  whole = any_grid(edit rng).as_obj()
  (texture, cut) = (["", "/1", "/1/1"][rng.below(3)], [" \\\n", "\\\n", "\\ \n  "][rng.below(3)])
  chosen = rng.below(whole.count("\n"))
  for number, line in whole.lines() {
    var words = line.words().map(word => Text(word))
    if words[0] == "f" {
      for edit corner in words[1..] { corner.add(texture) }
    }

    wrapped.add(words[0])
    for word in words[1..] {
      wrapped.add("{if number == chosen and rng.below(2) == 0 { cut } else { " " }}{word}")
    }

    wrapped.add(["\n", "\n", " # \\\n", "\n# C:\\ships\\\n", "\nmtllib paint\\\n"][number % 5])
  }

  with_ship(() => {
    write_file("ship/ship.json", ship_json(parts.replace("hull.stl", "hull.obj"), engines))
    write_file("ship/hull.obj", whole)
    expected = run_command("ship")
    write_file("ship/hull.obj", wrapped.replace("\n", each("\n", "\r\n")))
    expect run_command("ship") == expected
  })
}

test "ballast on a V goes on the part that reaches farthest, or nowhere" with scenarios {
  alone = object_part("hull")
  placed = object_part("hull", `, "scale": 2, "at": [1, 2, 3]`)
  nowhere = "found no spot on the ship that helps. Move or aim the engines.\n"
  (part_list, engine_at, advice) = each(
    (alone, "0, 0.62, 2", nowhere),
    (alone, "0, 0.45, 2", nowhere),
    (alone, "0, 0, 2", `545.5 kg at (0, -1.1, -2) m, on "hull", stops`),
    (placed, "1, 2.5, 7", `6857 kg at (1, 3.2, 7) m, on "hull", stops`),
    (
      "{alone}, {object_part("cabin")}",
      "0, 0.25, 2",
      `457.6 kg at (0, 0.9, 0) m, on "cabin", stops`,
    ),
  )

  scenarios.run(main, autostart: false, () => {
    expect report_on(wing, part_list, engine_at).contains("Ballast         {advice}")
  })
}

test "ballast goes on the bar of an H, and not between its posts" with scenarios {
  corners = [
    "3 3.1 2", "2.5 3.1 2", "2.5 1.1 2", "-2.5 1.1 2", "-2.5 3.1 2", "-3 3.1 2", "-3 -2.9 2",
    "-2.5 -2.9 2", "-2.5 -0.9 2", "2.5 -0.9 2", "2.5 -2.9 2", "3 -2.9 2", "2.5 -1.1 -2",
    "-2.5 -1.1 -2", "-2.5 -3.1 -2", "-3 -3.1 -2", "-3 2.9 -2", "-2.5 2.9 -2", "-2.5 0.9 -2",
    "2.5 0.9 -2", "2.5 2.9 -2", "3 2.9 -2", "3 -3.1 -2", "2.5 -3.1 -2",
  ]
  faces = [
    "1 2 3 4 5 6 7 8 9 10 11 12",
    "13 14 15 16 17 18 19 20 21 22 23 24",
    "22 1 12 23",
    "21 2 1 22",
    "20 3 2 21",
    "19 4 3 20",
    "18 5 4 19",
    "17 6 5 18",
    "16 7 6 17",
    "15 8 7 16",
    "14 9 8 15",
    "13 10 9 14",
    "24 11 10 13",
    "23 12 11 24",
  ]
  model = (corners.map(corner => "v {corner}\n") + faces.map(face => "f {face}\n")).join("")
  scenarios.run(main, autostart: false, () => {
    report = report_on("o hull\n{model}", object_part("hull"), "0, 0.2, 2")
    expect report.contains("44         64    9600        -  (0, 0, 0)  (25632, 52600, 52632)\n")
    expect report.contains(`Ballast         2133 kg at (0, 1.1, 2) m, on "hull", stops`)
  })
}
