// These tests run the real main on a simulated machine.
import random
import vectors { vec3 }
import server/scenarios { CommandResult, run_command, write_file }
import ./exports { as_binary_stl, as_obj, as_text_stl, from_any_corners, in_any_order, unfolded }
import ./figures { vector_figure }
import ./grids { any_bar, any_grid }
import ./mesh { Vec }
import ./plain_edges { plain_open_edges }
import ./prisms { prism }
import ./shapes {
  Faces, box, cube, inside_out, least_corner, moved, quad_box, quad_cube, rounded_to_f32,
  starting_at, tetrahedron, triangulated, two_sided,
}

// A ship's folder. Each part and each engine is a JSON object, and `meshes` has the other files.
pub data Ship {
  parts: List<Text>,
  engines: List<Text> = [engine("main", "0, 0, 3", 1000)],
  forward: Text = "0, 0, -1",
  meshes: Map<Text, List<u8>> = Map(),
}

pub fn Ship.with_mesh(take self, name: Str, contents: [u8]) -> Ship {
  var ship = take self
  ship.meshes[name] = copy contents
  ship
}

// Writes it to the folder "ship", and runs the program with these arguments.
pub fn Ship.run(self, arguments: Str = "ship", has_terminal: Bool = false) -> CommandResult {
  lists = "\"parts\": [{@parts.join(", ")}], \"engines\": [{@engines.join(", ")}]"
  var ran = CommandResult {}
  scenarios.run(main, autostart: false, () => {
    write_file("ship/ship.json", "\{\"forward\": [{@forward}], {lists}}")
    for name, contents in @meshes { write_file("ship/{name}", contents) }
    ran = run_command(arguments, has_terminal: has_terminal)
  })

  ran
}

// `more` has any other fields, each after a comma.
pub fn part(name: Str, mesh: Str, density: Int, more: Str = "") -> Text {
  "\{\"name\": \"{name}\", \"mesh\": \"{mesh}\", \"density\": {density}{more}}"
}

// A part that's the object of its own name in ship.obj.
pub fn object(name: Str, density: Int, more: Str = "") -> Text {
  part(name, "ship.obj", density, ", \"object\": \"{name}\"{more}")
}

pub fn engine(name: Str, at: Str, thrust: Int, more: Str = "") -> Text {
  "\{\"name\": \"{name}\", \"at\": [{at}], \"thrust\": {thrust}{more}}"
}

const parts = `
  {"name": "hull", "mesh": "hull.stl", "density": 100},
  {"name": "tank", "mesh": "./bits/all.OBJ", "object": "Tank", "density": 100,
   "fuel_density": 700, "at": [1.5, 0, 0]}
  `

const engines = `
  {"name": "left", "at": [-1, 0, 3], "thrust": 10000},
  {"name": "right", "at": [1, 0, 3], "thrust": 10000}
  `

fn ship_json(part_list: Str, engine_list: Str) -> Text {
  "\{\"forward\": [0, 0, -1], \"parts\": [{part_list}], \"engines\": [{engine_list}]}"
}

fn hull() -> Faces { box(vec3(-1.0, -1.0, -3.0), vec3(1.0, 1.0, 3.0)) }

fn with_ship(scene: fn()) {
  scenarios.run(main, autostart: false, () => {
    write_file("ship/ship.json", ship_json(parts, engines))
    write_file("ship/hull.stl", as_binary_stl(hull()))
    write_file("ship/bits/all.OBJ", "o Tank\n{as_obj(cube(-0.5, 0.5))}o Spare\n{as_obj(hull())}")
    scene()
  })
}

// The figures were worked out by hand, from the formulas for a box.
const expected_report = `
  Part  Triangles  Volume m³  Dry kg  Fuel kg  Center m     Dry inertia kg·m²
  hull         12         24    2400        -  (0, 0, 0)    (8000, 8000, 1600)
  tank         12          1     100      700  (1.5, 0, 0)  (16.6667, 16.6667, 16.6667)

  ./bits/all.OBJ has faces that no part uses, in: Spare

  Tanks full
    Mass            3200 kg
    Balance point   (0.375, 0, 0) m
    Inertia         8133.33        0        0  kg·m²
                          0  9483.33        0
                          0        0  3083.33
    Thrust          20000 N, for 6.25 m/s²
    At full power   SPINS by 45.3°/s²: the nose swings toward +x
                    about x, y and z, that's (0, -45.3, 0)°/s²
    Line of thrust  passes (-0.375, 0, 0) m from the balance point
    Throttles       left   45.45%
                    right    100%
                    That keeps 72.7% of the thrust, and flies straight, with 0.0038°/s² of spin.
    Ballast         1200 kg at (-1, 0, 0) m, on "hull", stops the spin at full power.
                    But the ship would spin with the tanks empty: the fuel is off the line of thrust.

  Tanks empty
    Mass            2500 kg
    Balance point   (0.06, 0, 0) m
    Inertia         8016.67        0        0  kg·m²
                          0  8232.67        0
                          0        0  1832.67
    Thrust          20000 N, for 8 m/s²
    At full power   SPINS by 8.35°/s²: the nose swings toward +x
                    about x, y and z, that's (0, -8.35, 0)°/s²
    Line of thrust  passes (-0.06, 0, 0) m from the balance point
    Throttles       left   88.68%
                    right    100%
                    That keeps 94.3% of the thrust, and flies straight, with 0.0006°/s² of spin.
    Ballast         150 kg at (-1, 0, 0) m, on "hull", stops the spin at full power.
                    But the ship would spin with the tanks full: the fuel is off the line of thrust.

  `

test "a ship with a tank on one side" with scenarios {
  with_ship(() => {
    expect run_command("ship") == CommandResult { stdout: expected_report }
    write_file("ship/hull.stl", as_text_stl(hull()))
    expect run_command("ship/") == CommandResult { stdout: expected_report }
  })
}

test "an open part is named with its edge count, and the ship gets no figures" with scenarios {
  with_ship(() => {
    write_file("ship/hull.stl", as_binary_stl(hull()[2..]))
    stdout = `
      Part  Triangles  Volume m³  Dry kg  Fuel kg  Center m     Dry inertia kg·m²
      hull         10    unknown
      tank         12          1     100      700  (1.5, 0, 0)  (16.6667, 16.6667, 16.6667)

      "hull" has 4 open edges. One runs from (-1, -1, -3) to (-1, 1, -3). Fill the holes.
      ./bits/all.OBJ has faces that no part uses, in: Spare

      The ship can't be balanced until every part has a volume.

      `
    expect run_command("ship") == CommandResult { exit_code: 1, stdout }
    expect run_command("ship --csv") == CommandResult { exit_code: 1, stderr: stdout }
  })
}

// This covers the readers too, where the proofs about open edges begin only after them.
test "the printed count of open edges is that of the file" (seed: u32) with scenarios {
  var rng = random.new(seed)
  var grid = any_grid(edit rng)
  for _ in 0..rng.below(3) { _ = grid.faces.remove(rng.below(grid.faces.size)) }
  for edit point in grid.vertices { point = point.to_f32().to_f64() }
  polygons = grid.outlines()
  triangles = triangulated(polygons)
  with_ship(() => {
    write_file("ship/hull.obj", grid.as_obj())
    write_file("ship/hull.stl", as_binary_stl(grid.outlines()))
    for (name, faces) in [("hull.obj", polygons), ("hull.stl", triangles)] {
      write_file("ship/ship.json", ship_json(parts.replace("hull.stl", name), engines))
      (ran, count) = (run_command("ship"), plain_open_edges(faces))
      expect ran.stderr == "" and ran.stdout.contains("open edge") == (count > 0)
      if count == 0 { continue }
      expect ran.stdout.contains("\n\"hull\" has {count} open edge") and ran.exit_code == 1
      expect not ran.stdout.contains("Mass")
    }
  })
}

test "each other flaw is explained" with scenarios {
  (faces, exit_code, remark) = each(
    (hull() + hull()[..1], 1, "has 3 edges where an odd number of faces meet."),
    (
      inside_out(hull()[..2]) + hull()[2..],
      1,
      "has 4 edges between faces that point opposite ways.",
    ),
    (hull() + inside_out(cube(5.0, 6.0)), 1, "has a piece that's inside out"),
    (hull()[..2] + inside_out(hull()[..2]), 1, "is flat"),
    (Faces(), 1, "has no triangles."),
    (inside_out(hull()), 0, "is inside out. It was measured as if it weren't."),
  )

  with_ship(() => {
    write_file("ship/hull.stl", as_binary_stl(faces))
    ran = run_command("ship")
    expect ran.exit_code == exit_code and ran.stdout.contains("\n\"hull\" {remark}")
    expect ran.stdout.contains("Mass") == (exit_code == 0)
  })
}

test "a ship that can't be read gets one line and exit code 2" with scenarios {
  (from, to, message) = each(
    ("hull.stl", "gone.stl", "ship/gone.stl: no such file or folder"),
    ("hull.stl", "../hull.stl", "../hull.stl: a mesh has to be inside the ship's folder"),
    ("hull.stl", "hull.fbx", "hull.fbx: a mesh has to be an .stl or an .obj file"),
    ("hull.stl", "short.stl", "short.stl: it's too short to be an STL file"),
    ("Tank", "Fuel", `./bits/all.OBJ: nothing is named "Fuel". It has: Tank, Spare`),
    ("700", "-1", `ship.json: "parts[1].fuel_density": must be more than 0`),
    ("1.5", "1e200", "the ship's figures are too large or too small to work out"),
  )

  with_ship(() => {
    write_file("ship/short.stl", "oops")
    write_file("ship/ship.json", ship_json(parts.replace(from, to), engines))
    expect run_command(each("ship", "ship --csv"))
      == CommandResult { exit_code: 2, stderr: "balance: {message}\n" }
  })
}

test "the first bad file is reported, ahead of a larger one or a wrong name" with scenarios {
  listed = [`"hull.stl", "object": "Fin"`, `"short.stl"`, `"long.obj"`].map(mesh => {
    "\{\"name\": \"{mesh.size}\", \"density\": 1, \"mesh\": {mesh}}"
  })

  with_ship(() => {
    write_file("ship/short.stl", "oops")
    write_file("ship/long.obj", "f 1 2 3\n".repeat(99))
    write_file("ship/ship.json", ship_json(listed.join(", "), engines))
    stderr = "balance: short.stl: it's too short to be an STL file\n"
    expect run_command("ship") == CommandResult { exit_code: 2, stderr }
  })
}

test "a name can't control the terminal" with scenarios {
  with_ship(() => {
    write_file("ship/hull.stl", as_binary_stl(each(hull(), hull()[1..].map(face => face))))
    named = ship_json(parts.replace(`"hull"`, `"\u001b[2J"`), engines.replace("left", `\u001b[2J`))
    write_file("ship/ship.json", named)
    stdout = run_command("ship").stdout
    expect stdout.contains("[2J") and not stdout.contains("\u{1b}")
  })
}

// A wing with a V-shaped cross-section. Its back end is listed from a tip.
const wing = `
  o hull
  v 4.0 1.1 2.0
  v 0.0 0.6 2.0
  v -4.0 1.1 2.0
  v 0.0 -0.9 2.0
  v 0.0 -1.1 -2.0
  v -4.0 0.9 -2.0
  v 0.0 0.4 -2.0
  v 4.0 0.9 -2.0
  f 1 2 3 4
  f 5 6 7 8
  f 8 7 2 1
  f 7 6 3 2
  f 6 5 4 3
  f 5 8 1 4
  o cabin
  v -0.2 0.6 -0.5
  v 0.2 0.6 -0.5
  v 0.2 0.6 0.5
  v -0.2 0.6 0.5
  v 0.0 0.9 0.0
  f 9 10 11 12
  f 10 9 13
  f 11 10 13
  f 12 11 13
  f 9 12 13
  `

fn object_part(name: Str, more_fields: Str = "") -> Text {
  `{"mesh": "ship.obj", "density": 150, `
    + "\"name\": \"{name}\", \"object\": \"{name}\"{more_fields}}"
}

// The report on a ship with one OBJ file and one engine.
fn report_on(model: Str, part_list: Str, engine_at: Str) -> Text {
  engine = "\{\"name\": \"main\", \"at\": [{engine_at}], \"thrust\": 20000}"
  write_file("ship/ship.json", ship_json(part_list, engine))
  write_file("ship/ship.obj", model)
  ran = run_command("ship")
  expect ran.exit_code == 0 and ran.stderr == ""
  ran.stdout
}

const wing_report = `
  Part  Triangles  Volume m³  Dry kg  Fuel kg  Center m        Dry inertia kg·m²
  hull         12         24    3600        -  (0, 0.1667, 0)  (5462, 14400, 10262)

  ship.obj has faces that no part uses, in: cabin

  Whole ship, with no tanks
    Mass            3600 kg
    Balance point   (0, 0.1667, 0) m
    Inertia         5462      0      0  kg·m²
                       0  14400   -240
                       0   -240  10262
    Thrust          20000 N, for 5.56 m/s²
    At full power   SPINS by 17.5°/s²: the nose swings toward -y
                    about x, y and z, that's (-17.5, 0, 0)°/s²
    Line of thrust  passes (0, 0.0833, 0) m from the balance point
    Throttles       found no setting that helps
    Ballast         857.1 kg at (0, 0.6, 2) m, on "hull", stops the spin at full power.

  `

test "ballast goes in the notch of a V, whichever corner is listed first" with scenarios {
  back = each("f 1 2 3 4", "f 2 3 4 1", "f 3 4 1 2", "f 4 1 2 3")
  model = wing.replace("f 1 2 3 4", back).replace("f 5 6 7 8", each("f 5 6 7 8", "f 6 7 8 5"))
  scenarios.run(main, autostart: false, () => {
    expect report_on(model, object_part("hull"), "0, 0.25, 2") == wing_report
  })
}

test "a face that's continued on the next line is read whole" with scenarios {
  wrapped = each("f 1/1 2/1 3/1\\\n4/1", "f 1 2 \\\n3 4")
  scenarios.run(main, autostart: false, () => {
    model = "vt 0 0\n" + wing.replace("f 1 2 3 4", wrapped)
    expect report_on(model, object_part("hull"), "0, 0.25, 2") == wing_report
  })
}

// Just one line is wrapped, since any that the quick reader gives up on would hide the others.
// Comments and paths that end in a backslash mustn't take the next line with them.
test "wrapping any line of an OBJ file leaves the report as it was" (seed: u32) with scenarios {
  var rng = random.new(seed), wrapped = ""
  whole = any_grid(edit rng).as_obj()
  (texture, cut) = (["", "/1", "/1/1"][rng.below(3)], [" \\\n", "\\\n", "\\ \n  "][rng.below(3)])
  chosen = rng.below(whole.count("\n"))
  for number, line in whole.lines() {
    var words = line.words().map(word => Text(word))
    if words[0] == "f" {
      for edit corner in words[1..] { corner.add(texture) }
    }

    wrapped.add(words[0])
    for word in words[1..] {
      wrapped.add("{if number == chosen and rng.below(2) == 0 { cut } else { " " }}{word}")
    }

    wrapped.add(["\n", "\n", " # \\\n", "\n# C:\\ships\\\n", "\nmtllib paint\\\n"][number % 5])
  }

  with_ship(() => {
    write_file("ship/ship.json", ship_json(parts.replace("hull.stl", "hull.obj"), engines))
    write_file("ship/hull.obj", whole)
    expected = run_command("ship")
    write_file("ship/hull.obj", wrapped.replace("\n", each("\n", "\r\n")))
    expect run_command("ship") == expected
  })
}

test "ballast on a V goes on the part that reaches farthest, or nowhere" with scenarios {
  alone = object_part("hull")
  placed = object_part("hull", `, "scale": 2, "at": [1, 2, 3]`)
  nowhere = "found no spot on the ship that helps. Move or aim the engines.\n"
  (part_list, engine_at, advice) = each(
    (alone, "0, 0.62, 2", nowhere),
    (alone, "0, 0.45, 2", nowhere),
    (alone, "0, 0, 2", `545.5 kg at (0, -1.1, -2) m, on "hull", stops`),
    (placed, "1, 2.5, 7", `6857 kg at (1, 3.2, 7) m, on "hull", stops`),
    (
      "{alone}, {object_part("cabin")}",
      "0, 0.25, 2",
      `457.6 kg at (0, 0.9, 0) m, on "cabin", stops`,
    ),
  )

  scenarios.run(main, autostart: false, () => {
    expect report_on(wing, part_list, engine_at).contains("Ballast         {advice}")
  })
}

test "ballast goes on the bar of an H, and not between its posts" with scenarios {
  corners = [
    "3 3.1 2", "2.5 3.1 2", "2.5 1.1 2", "-2.5 1.1 2", "-2.5 3.1 2", "-3 3.1 2", "-3 -2.9 2",
    "-2.5 -2.9 2", "-2.5 -0.9 2", "2.5 -0.9 2", "2.5 -2.9 2", "3 -2.9 2", "2.5 -1.1 -2",
    "-2.5 -1.1 -2", "-2.5 -3.1 -2", "-3 -3.1 -2", "-3 2.9 -2", "-2.5 2.9 -2", "-2.5 0.9 -2",
    "2.5 0.9 -2", "2.5 2.9 -2", "3 2.9 -2", "3 -3.1 -2", "2.5 -3.1 -2",
  ]
  faces = [
    "1 2 3 4 5 6 7 8 9 10 11 12",
    "13 14 15 16 17 18 19 20 21 22 23 24",
    "22 1 12 23",
    "21 2 1 22",
    "20 3 2 21",
    "19 4 3 20",
    "18 5 4 19",
    "17 6 5 18",
    "16 7 6 17",
    "15 8 7 16",
    "14 9 8 15",
    "13 10 9 14",
    "24 11 10 13",
    "23 12 11 24",
  ]
  model = (corners.map(corner => "v {corner}\n") + faces.map(face => "f {face}\n")).join("")
  scenarios.run(main, autostart: false, () => {
    report = report_on("o hull\n{model}", object_part("hull"), "0, 0.2, 2")
    expect report.contains("44         64    9600        -  (0, 0, 0)  (25632, 52600, 52632)\n")
    expect report.contains(`Ballast         2133 kg at (0, 1.1, 2) m, on "hull", stops`)
  })
}

// A box as six quads, whose vertices are numbered from the end.
fn block(low: Vec, high: Vec) -> Text { as_obj(quad_box(low, high)) }

fn cube_block() -> Text { block(vec3(-1.0, -1.0, -1.0), vec3(1.0, 1.0, 1.0)) }
fn fin_block() -> Text { block(vec3(1.25, -0.1, 0.0), vec3(3.0, 0.1, 1.0)) }
fn mast_block() -> Text { block(vec3(-0.1, 1.25, 0.0), vec3(0.1, 3.0, 0.2)) }

// Runs a ship with one part and one engine. `fields` are more of the part's.
fn run_hull(mesh: Str, model: [u8], fields: Str = "") -> CommandResult {
  part = "\{\"name\": \"hull\", \"mesh\": \"{mesh}\", \"density\": 100{fields}}"
  write_file("ship/ship.json", ship_json(part, `{"name": "main", "at": [0, 0, 1], "thrust": 1000}`))
  write_file("ship/{mesh}", model)
  run_command("ship")
}

const cube_table = `
  Part  Triangles  Volume m³  Dry kg  Fuel kg  Center m   Dry inertia kg·m²
  hull         12          8     800        -  (0, 0, 0)  (533.333, 533.333, 533.333)

  `

const cube_totals = `

  Whole ship, with no tanks
    Mass            800 kg
    Balance point   (0, 0, 0) m
    Inertia         533.333        0        0  kg·m²
                          0  533.333        0
                          0        0  533.333
    Thrust          1000 N, for 1.25 m/s²
    At full power   flies straight, with 0°/s² of spin

  `

test "a joined export with each facet on one line is read" with scenarios {
  second = as_text_stl(box(vec3(2.0, -1.0, -1.0), vec3(5.0, 1.0, 1.0)))
  file = as_text_stl(cube(-1.0, 1.0)) + second.replace("\n ", "").replace("\nendfacet", " endfacet")
  row = "hull         24         20    2000        -  (2.1, 0, 0)  (1333.33, 7713.33, 7713.33)\n"
  scenarios.run(main, autostart: false, () => {
    ran = run_hull("ship.stl", file)
    expect ran.exit_code == 0 and ran.stdout.contains(row)
  })
}

test "lines may end in a carriage return alone" with scenarios {
  (name, file) =
    each(("ship.obj", "# hull\n{cube_block()}"), ("ship.stl", as_text_stl(cube(-1.0, 1.0))))
  scenarios.run(main, autostart: false, () => {
    expect run_hull(name, file.replace("\n", "\r"))
      == CommandResult { stdout: cube_table + cube_totals }
  })
}

fn as_utf16(ascii: Str, is_big_endian: Bool) -> List<u8> {
  units = [u16(0xfeff)] + ascii.bytes.map(byte => u16(byte))
  units.flat_map(unit => copy (if is_big_endian { unit.be_bytes() } else { unit.le_bytes() })[..])
}

test "a text mesh in UTF-16 is refused as that" with scenarios {
  (name, file) = each(("ship.obj", cube_block()), ("ship.stl", as_text_stl(cube(-1.0, 1.0))))
  scenarios.run(main, autostart: false, () => {
    ran = run_hull(name, as_utf16(file, each(true, false)))
    expect ran.exit_code == 2 and ran.stdout == "" and ran.stderr.contains("UTF-16")
  })
}

// Each export has its own line endings and encoding.
test "all of the exports in a joined OBJ file count, or it's refused" (seed: u32) with scenarios {
  var rng = random.new(seed), file = List<u8>(), has_utf16 = false
  count = 1 + rng.below(3)
  for number in 0..count {
    lines = ["", "# export\n", "vn 0 0 1\n"][rng.below(3)]
      + as_obj(cube(2.0 * F64(number), 2.0 * F64(number) + 1.0))
    text = lines.replace("\n", ["\n", "\r\n", "\r"][rng.below(3)])
    if rng.below(6) == 0 {
      file.extend(as_utf16(text, rng.below(2) == 0))
      has_utf16 = true
    } else {
      file.extend(["", "\u{feff}"][rng.below(2)] + text)
    }
  }

  scenarios.run(main, autostart: false, () => {
    ran = run_hull("ship.obj", file)
    if has_utf16 {
      expect ran.exit_code == 2 and ran.stderr.contains("UTF-16")
    } else {
      expect ran.exit_code == 0 and ran.stdout.lines()[1].words().get(2) == "{count}"
    }
  })
}

const curves = "has curved surfaces, which aren't in the figures. Export them as triangles.\n"

test "objects that no part uses are named" with scenarios {
  model = "o fin\n{fin_block()}o hull\n{cube_block()}o camera\no mast\n{mast_block()}"
  stdout = "{cube_table}\nship.obj has faces that no part uses, in: fin, mast\n{cube_totals}"
  scenarios.run(main, autostart: false, () => {
    expect run_hull("ship.obj", model, `, "object": "hull"`) == CommandResult { stdout }
  })
}

test "so are faces with no name, a group with two words, and curved surfaces" with scenarios {
  canopy = "v 2 0 0\nv 3 0 0\nv 2 1 0\nv 3 1 0\ncstype bspline\ndeg 1 1\n"
    + "surf 0 1 0 1 -4 -3 -2 -1\nparm u 0 0 1 1\nparm v 0 0 1 1\nend\n"
  model = "{mast_block()}o ship\ng hull\n{cube_block()}g hull fin\n{fin_block()}o canopy\n{canopy}"
  remarks = "ship.obj has faces that no part uses, in: (no name), hull fin\nship.obj {curves}"
  scenarios.run(main, autostart: false, () => {
    expect run_hull("ship.obj", model, `, "object": "hull"`)
      == CommandResult { stdout: "{cube_table}\n{remarks}{cube_totals}" }
  })
}

test "side thrusters that are a hair forward don't fire at full power" with scenarios {
  all_three = `
    {"name": "main", "at": [0, 0, 3], "thrust": 1000},
    {"name": "left", "at": [1, 0, -1], "thrust": 100, "pushes": [-1, 0, -4.37e-08]},
    {"name": "up", "at": [0, -1, -1], "thrust": 100, "pushes": [0, 1, -0.001]}
    `
  scenarios.run(main, autostart: false, () => {
    write_file(
      "ship/ship.json",
      ship_json(`{"name": "hull", "mesh": "ship.obj", "density": 100}`, all_three),
    )
    write_file("ship/ship.obj", cube_block())
    expect run_command("ship") == CommandResult { stdout: cube_table + cube_totals }
  })
}

// Some faces of an OBJ file, with the names that they come under.
data Stretch { object: Text, group: Text }

// `askers` has the `object` of each part that uses the file.
data DrawnFile {
  text: Text = "",
  stretches: List<Stretch> = [],
  names: List<Text> = [],
  has_curves: Bool = false,
  askers: List<Text?> = [],
}

fn any_named_file(edit rng: random.Rng) -> DrawnFile {
  var file = DrawnFile {}, object = "", group = ""
  for step in 0..rng.below(12) {
    name = ["", "hull", "fin", "hull fin", "\u{1b}[2J"][rng.below(5)]
    match rng.below(9) {
      0 | 1 => {
        (object, group) = (name, "")
        file.text.add("o {name}\n")
      }
      2 | 3 => {
        group = name
        file.text.add("g {name}\n")
      }
      4 => file.text.add(["# surf\n", "surface 1\n", "v 0 \\\n0 0\n"][rng.below(3)])
      5 if rng.below(3) == 0 => {
        file.text.add(["surf 0 1 0 1 1 1 1 1\n", " surf\t0 1 \\\n0 1 1 1 1 1\n"][rng.below(2)])
        file.has_curves = true
      }
      else => {
        faces = cube(2.0 * F64(step), 2.0 * F64(step) + 1.0)
        file.text.add([as_obj(faces), as_obj(faces[1..]), "v 0 0 0\nf -1 -1 -1\n"][rng.below(3)])
        file.stretches.push(Stretch { object, group })
      }
    }

    file.names += [object, group].filter(one => not one.is_empty())
  }

  file
}

fn DrawnFile.remarks(self, spelling: Str) -> Text {
  var unused = List<Text>(), lines = ""
  for Stretch { object, group } in @stretches {
    if @askers.any(asked => asked is none or asked == object or asked == group) { continue }
    unused.push_unique([group, object, "(no name)"].filter(name => not name.is_empty())[0])
  }

  if not unused.is_empty() {
    lines.add("{spelling} has faces that no part uses, in: {unused.join(", ")}\n")
  }

  if @has_curves { lines.add("{spelling} {curves}") }
  lines.replace("\u{1b}", "\u{fffd}")
}

// Parts may have no volume, and may spell one file in two ways. A wrapped line picks the reader.
test "every face is in a part, or the report says where it's left out" (seed: u32) with scenarios {
  var rng = random.new(seed), listed = List<Text>(), spellings = Map<Int, Text>()
  var files = List.filled_by(3, _ => any_named_file(edit rng))
  names = ["ship.obj", "bits/all.OBJ", "\u{1b}[2J.obj"]
  for number in 0..1 + rng.below(5) {
    (index, is_whole) = (rng.below(3), rng.below(8) == 0)
    spelling = ["", "./"][rng.below(2)] + names[index]
    object = if is_whole { none } else { rng.choice(files[index].names).map(name => Text(name)) }
    field = object.map(name => ", \"object\": \"{name}\"") else ""
    listed.push("\{\"name\": \"{number}\", \"density\": 1, \"mesh\": \"{spelling}\"{field}}")
    files[index].askers.push(object)
    _ = spellings.get_or_insert(index, spelling)
  }

  expected = spellings.map((index, spelling) => files[index].remarks(spelling)).join("")
  scenarios.run(main, autostart: false, () => {
    write_file("ship/ship.json", ship_json(listed.join(", "), engines).replace("\u{1b}", `\u001b`))
    for index, file in files { write_file("ship/{names[index]}", file.text) }
    ran = run_command("ship")
    expect ran.exit_code == u8(ran.stdout.contains("unknown")) and ran.stderr == ""

    // What follows the table is the remarks about parts, then these, and then a blank line.
    paragraph = ran.stdout.split_text("\n\n").get(1) else panic("there's more than a table")
    about_parts = paragraph.lines().filter(line => line.starts_with("\"")).map(line => "{line}\n")
    if expected.is_empty() {
      expect not ran.stdout.lower_ascii().contains(".obj")
    } else {
      expect "{paragraph}\n" == about_parts.join("") + expected
    }
  })
}

// The report on a hull that has no volume.
fn refusal(triangles: Int, remark: Str) -> CommandResult {
  stdout = "Part  Triangles  Volume m³  Dry kg  Fuel kg  Center m  Dry inertia kg·m²\n"
    + "hull  {"{triangles}".pad_start(9)}    unknown\n\n\"hull\" {remark}\n\n"
    + "The ship can't be balanced until every part has a volume.\n"
  CommandResult { exit_code: 1, stdout }
}

test "a small inside-out block on a corner is refused, at its least corner" with scenarios {
  speck = tetrahedron(
    vec3(-1.0, -1.0, -1.0),
    vec3(-1.0625, -1.125, -1.0625),
    vec3(-1.125, -1.0625, -1.0625),
    vec3(-1.0625, -1.0625, -1.125),
  )

  remark = "has a piece that's inside out, at (-1.125, -1.0625, -1.0625). Recalculate its normals."
  scenarios.run(main, autostart: false, () => {
    expect run_hull("ship.obj", cube_block() + as_obj(inside_out(speck))) == refusal(16, remark)
  })
}

// A frame of 0.1 m bars in an L. The bar on the end of one arm has 9% of the area.
const frame_with_inside_out_bar = `
  v 10 0 0; v 0 0 0; v 0 10 0; v 0.1 10 0; v 0.1 0.1 0; v 10 0.1 0
  v 10 0 0.1; v 10 0.1 0.1; v 0.1 0.1 0.1; v 0.1 10 0.1; v 0 10 0.1; v 0 0 0.1
  v 12 0 0; v 12 0.1 0; v 12 0.1 0.1; v 12 0 0.1
  f 1 2 3 4 5 6; f 7 8 9 10 11 12
  f 1 6 8 7; f 6 5 9 8; f 5 4 10 9; f 4 3 11 10; f 3 2 12 11; f 2 1 7 12
  f 1 13 14 6; f 7 8 15 16; f 1 7 16 13; f 14 15 8 6; f 13 16 15 14; f 1 6 8 7
  `

test "an inside-out bar on a frame with concave faces is refused" with scenarios {
  scenarios.run(main, autostart: false, () => {
    ran = run_hull("ship.obj", unfolded(frame_with_inside_out_bar))
    expect ran.exit_code == 1 and ran.stdout.contains(`"hull" has a piece that's inside out, at (1`)
    expect run_command("ship --csv") == CommandResult { exit_code: 1, stderr: ran.stdout }
  })
}

// It's 10 m wide and 0.1 m thick, and its notch is raised by 0.05 m.
const bent_dart = `
  v 0 0 0.05; v 5 -4 0; v 0 4 0; v -5 -4 0; v 0 0 0.15; v 5 -4 0.1; v 0 4 0.1; v -5 -4 0.1
  f 2 1 4 3; f 6 7 8 5; f 1 2 6 5; f 2 3 7 6; f 3 4 8 7; f 4 1 5 8
  `

// A slab with a tower on one corner. The top of the cavity under that is level with the slab's.
const cavity_under_tower = `
  v 4 -4 0; v 4 0 0; v 0 0 0; v 0 4 0; v -4 4 0; v -4 -4 0; v -4 -4 -2; v -4 4 -2; v 4 4 -2
  v 4 -4 -2; v 0 0 2; v 4 0 2; v 4 4 2; v 0 4 2
  v 1 1 -1; v 3 1 -1; v 3 3 -1; v 1 3 -1; v 1 1 0; v 3 1 0; v 3 3 0; v 1 3 0
  f 1 2 3 4 5 6; f 7 8 9 10; f 11 12 13 14; f 7 10 1 6; f 8 7 6 5; f 2 1 10 9 13 12
  f 4 14 13 9 8 5; f 3 2 12 11; f 4 3 11 14
  f 15 16 17 18; f 19 22 21 20; f 15 19 20 16; f 17 21 22 18; f 16 20 21 17; f 15 18 22 19
  `

// Two closed halves, with four corners of the cavity on the seam between them.
const cavity_on_seam = `
  v -2 -2 -4; v -2 2 -4; v 0 2 -4; v 0 -2 -4; v -2 -2 4; v 0 -2 4; v 0 2 4; v -2 2 4
  v 2 2 -4; v 2 -2 -4; v 2 -2 4; v 2 2 4; v 0 1 0; v 1 0 0; v 0 0 1; v 0 0 -1; v -1 0 0; v 0 -1 0
  f 1 2 3 4; f 5 6 7 8; f 1 4 6 5; f 2 8 7 3; f 1 5 8 2; f 4 3 7 6
  f 4 3 9 10; f 6 11 12 7; f 4 10 11 6; f 3 7 12 9; f 4 6 7 3; f 10 9 12 11
  f 13 14 15; f 14 13 16; f 17 13 15; f 13 17 16; f 18 17 15; f 17 18 16; f 14 18 15; f 18 14 16
  `

fn expect_measured(model: Str, row: Str) {
  ran = run_hull("ship.obj", unfolded(model))
  expect ran.exit_code == 0 and ran.stdout.contains("{row}\n\nWhole ship")
}

test "a dart that's slightly bent is measured" with scenarios {
  row = "12          2     200        -  (0, 0, 0.0667)  (533.53, 833.53, 1366.67)"
  scenarios.run(main, autostart: false, () => expect_measured(bent_dart, row))
}

test "a cavity that's level with a concave face is subtracted" with scenarios {
  row = "36        156   15600        -  (0.359, 0.359, -0.6026)  (97126, 97126, 163179)"
  scenarios.run(main, autostart: false, () => expect_measured(cavity_under_tower, row))
}

test "so is a cavity on the seam between two halves" with scenarios {
  row = "32    126.667  12666.7        -  (0, 0, 0)  (85306.7, 85306.7, 34106.7)"
  scenarios.run(main, autostart: false, () => expect_measured(cavity_on_seam, row))
}

test "a twisted fin with two sides on a corner is left out" with scenarios {
  twisted = "v 1 1 1\nv 3 1 1\nv 3 {each(0.75, 1.25)} 3\nv 1 1 3\nf 1 2 3 4\nf 4 3 2 1\n"
  stdout = "{cube_table.replace("12", "16")}\n\"hull\" {sheet_remark("(1, 1, 1)")}\n{cube_totals}"
  scenarios.run(main, autostart: false, () => {
    expect run_hull("ship.obj", twisted + cube_block()) == CommandResult { stdout }
  })
}

fn sheet_remark(at: Str) -> Text {
  "has a two-sided piece that's left out, at {at}. If it's a solid, export it with one side."
}

test "a cube with faces on both sides is left out, with a remark" with scenarios {
  twice = as_obj(two_sided(quad_box(vec3(3.0, 0.0, 0.0), vec3(6.0, 3.0, 3.0))))
  remark = sheet_remark("(3, 0, 0)")
  scenarios.run(main, autostart: false, () => {
    stdout = "{cube_table.replace("12", "36")}\n\"hull\" {remark}\n{cube_totals}"
    expect run_hull("ship.obj", cube_block() + twice) == CommandResult { stdout }
    expect run_hull("ship.obj", twice, `, "scale": 2`)
      == refusal(24, "is flat, and encloses nothing. Give it some thickness.\n\"hull\" {remark}")
  })
}

test "a cavity that touches the wall at a corner is subtracted" with scenarios {
  cavity =
    tetrahedron(vec3(1.0, 1.0, 1.0), vec3(0.5, 0.0, 0.5), vec3(0.0, 0.5, 0.5), vec3(0.5, 0.5, 0.0))
  row =
    "16    7.91667  791.667        -  (-0.0053, -0.0053, -0.0053)  (528.706, 528.706, 528.706)\n"
  scenarios.run(main, autostart: false, () => {
    ran = run_hull("ship.obj", cube_block() + as_obj(inside_out(cavity)))
    expect ran.exit_code == 0 and ran.stdout.contains("{row}\nWhole ship")
    expect ran.stdout.contains(`4.167 kg at (1, 1, -1) m, on "hull", stops the spin`)
  })
}

test "a hull that was duplicated in place is refused, from any first corners" with scenarios {
  faces = quad_cube(-1.0, 1.0)
  first = each(0..4)
  again = as_obj(faces.map(face => starting_at(face, first)))
  scenarios.run(main, autostart: false, () => {
    expect run_hull("ship.obj", "o hull\n{cube_block()}o hull.001\n{again}")
      == refusal(24, "has a piece that's there twice, at (-1, -1, -1). Remove the copy.")
  })
}

test "so is a copy of a small piece, at its place in the mesh's own units" with scenarios {
  spike =
    tetrahedron(vec3(1.0, 1.0, 1.0), vec3(2.0, 1.0, 1.0), vec3(1.0, 2.0, 1.0), vec3(1.0, 1.0, 2.0))
  var faces = spike + cube(-1.0, 1.0) + spike, rng = random.new(1)
  rng.shuffle(edit faces)
  scenarios.run(main, autostart: false, () => {
    expect run_hull("ship.stl", as_text_stl(faces), `, "scale": 2`)
      == refusal(20, "has a piece that's there twice, at (1, 1, 1). Remove the copy.")
  })
}

test "pieces that overlap and share a face both count, and so do two parts" with scenarios {
  longer = block(vec3(-1.0, -1.0, -1.0), vec3(1.0, 1.0, 3.0))
  row = "24         24    2400        -  (0, 0, 0.6667)  (3733.33, 3733.33, 1600)\n"
  scenarios.run(main, autostart: false, () => {
    ran = run_hull("ship.obj", cube_block() + longer)
    expect ran.exit_code == 0 and ran.stdout.contains("{row}\nWhole ship")

    twins =
      "{object_part("hull")}, {object_part("hull").replace(`"name": "hull"`, `"name": "twin"`)}"
    expect report_on("o hull\n{cube_block()}", twins, "0, 0, 1").contains("Mass            2400 kg")
  })
}

// Its faces may be concave or have holes, or be in rows, or be a sheet's two sides.
fn any_piece(edit rng: random.Rng) -> Faces {
  faces = match rng.below(5) {
    0 | 1 => prism(edit rng).outlines
    2 | 3 => any_bar(edit rng)
    else => {
      front = prism(edit rng).outlines[..3]
      two_sided(front)
    }
  }

  rounded_to_f32(if rng.below(4) == 0 { inside_out(faces) } else { faces })
}

// Lists the faces in any order, for any of the four readers.
fn run_in_any_format(faces: Faces, is_stl: Bool, edit rng: random.Rng) -> CommandResult {
  listed = in_any_order(from_any_corners(faces, edit rng), edit rng)
  match (is_stl, rng.below(2)) {
    (true, 0) => run_hull("ship.stl", as_binary_stl(listed))
    (true, _) => run_hull("ship.stl", as_text_stl(listed))
    (false, 0) => run_hull("ship.obj", as_obj(listed))
    (false, _) => run_hull("ship.obj", "v 0 \\\n0 0\n{as_obj(listed)}")
  }
}

// The other pieces are boxes, which may overlap or touch the copy, or be inside out.
test "a piece that's there twice is found, whatever else the part has" (seed: u32) with scenarios {
  var rng = random.new(seed), copied: Faces = [], others: Faces = []
  for number in 0..1 + rng.below(2) {
    copied += rounded_to_f32(
      moved(any_piece(edit rng), corner => corner + vec3(0.0, 0.0, 20.0 * F64(number)))
    )
  }

  for number in 0..rng.below(4) {
    low = vec3(F64(rng.below(3) - 1), F64(rng.below(3)), F64(rng.below(2)))
    other = quad_box(low, low + vec3(F64(3 + number), 1.0, 1.0))
    others += if rng.below(4) == 0 { inside_out(other) } else { other }
  }

  is_stl = rng.below(2) == 0
  if is_stl {
    (copied, others) = (triangulated(copied), triangulated(others))
  }

  faces = copied + others + List.filled(1 + rng.below(2), copied).flatten()
  remark =
    "has a piece that's there twice, at {vector_figure(least_corner(copied))}. Remove the copy."
  scenarios.run(main, autostart: false, () => {
    ran = run_in_any_format(faces, is_stl, edit rng)
    expect ran.exit_code == 1 and ran.stdout.contains("\n\n\"hull\" {remark}\n\n")

    // A hole is all that's reported.
    hole = cube(50.0, 51.0)[1..]
    holed = run_in_any_format(faces + hole, is_stl, edit rng).stdout
    expect holed.contains("has 3 open edges") and not holed.contains("twice")
  })
}

// The sheets may be open or closed, and inside the hull or not. The hull may be inside out, be too
// thin to measure, or be missing.
test "a piece is in the figures, or a remark says that it's left out" (seed: u32) with scenarios {
  var rng = random.new(seed), sheets: Faces = [], expected = List<Text>()
  is_stl = rng.below(2) == 0
  for number in 0..rng.below(4) {
    whole = if is_stl or rng.below(2) == 0 { any_bar(edit rng) } else { prism(edit rng).outlines }
    offset = vec3(F64(rng.below(3)), 20.0 * F64(number), 0.0)
    sheets += two_sided(
      rounded_to_f32(moved(whole[..1 + rng.below(whole.size)], corner => corner + offset))
    )
  }

  (low, high) = (vec3(-9.0, -9.0, -9.0), vec3(31.0, 11.0, 11.0))
  flat = "is flat, and encloses nothing. Give it some thickness."
  (faces, volume, remark) = match rng.below(4) {
    0 => (quad_box(low, high), "16000", "")
    1 => (
      inside_out(quad_box(low, high)),
      "16000",
      "is inside out. It was measured as if it weren't.",
    )
    2 => (quad_box(vec3(-9.0, -9.0, -1e-13), vec3(-8.0, -8.0, 0.0)), "unknown", flat)
    else => (Faces(), "unknown", flat)
  }

  if faces.is_empty() and sheets.is_empty() { return }
  if not remark.is_empty() { expected.push(remark) }
  if not sheets.is_empty() {
    expected.push(sheet_remark(vector_figure(least_corner(sheets))))
  }

  scenarios.run(main, autostart: false, () => {
    ran = run_in_any_format(faces + sheets, is_stl, edit rng)
    lines = ran.stdout.lines()
    expect lines[1].words().get(2) == volume and ran.exit_code == u8(volume == "unknown")
    expect lines.filter_map(line => line.strip_prefix(`"hull" `).map(rest => Text(rest)))
      == expected
    with_csv = run_command("ship --csv").stderr
    expect expected.all(line => with_csv.contains(line))
  })
}

// They have many faces in common, either way round. Two may end where two others start.
test "different boxes all count, however they overlap or touch" (seed: u32) with scenarios {
  var rng = random.new(seed), spans = List<(Int, Int, Int)>(), faces: Faces = [], volume = 0
  for _ in 0..2 + rng.below(5) {
    (start, length) = (2 * rng.below(3), 2 * (1 + rng.below(2)))
    spans.push_unique(
      if rng.below(2) == 0 {
        (start, length, 0)
      } else {
        (start - length, length, rng.below(4) / 3)
      }
    )
  }

  if seed % 4 == 0 { spans = [(-2, 2, 0), (-4, 4, 0), (0, 2, 0), (0, 4, 0)] }
  for (start, length, level) in spans {
    low = vec3(F64(start), F64(level), 0.0)
    faces += quad_box(low, low + vec3(F64(length), 1.0, 1.0))
    volume += length
  }

  scenarios.run(main, autostart: false, () => {
    ran = run_in_any_format(faces, rng.below(2) == 0, edit rng)
    expect ran.exit_code == 0 and ran.stdout.lines()[1].words().get(2) == "{volume}"
  })
}

// The hull is a cube of 2 m and one tonne, and each tank is a cube of 1 m.
fn hull_part(x: F64) -> Text {
  `{"name": "hull", "mesh": "ship.obj", "object": "hull", "density": 125, "at": [X, 0, 0]}`.replace(
    "X",
    "{x}",
  )
}

fn tank_part(name: Str, density: Int, fuel: Int, at: Str, more: Str = "") -> Text {
  "\{\"name\": \"{name}\", \"mesh\": \"ship.obj\", \"object\": \"tank\", \"density\": {density}, "
    + "\"fuel_density\": {fuel}, \"at\": [{at}]{more}}"
}

fn engine_pair(thrust: Int = 5000) -> Text { engines.replace("10000", "{thrust}") }

const lone_engine = `{"name": "main", "at": [0, 0, 3], "thrust": 5000}`

fn write_tanker(part_list: [Text], engine_list: Str) {
  hull_faces = as_obj(cube(-1.0, 1.0))
  write_file("ship/ship.obj", "o hull\n{hull_faces}o tank\n{as_obj(cube(-0.5, 0.5))}")
  write_file("ship/ship.json", ship_json(part_list.join(", "), engine_list))
}

// Checks that the option only adds a section to the report, and returns that without its indent.
fn burn_section(part_list: [Text], engine_list: Str) -> Text {
  var section = ""
  scenarios.run(main, autostart: false, () => {
    write_tanker(part_list, engine_list)
    ran = run_command(each("ship --burn", "--burn ship"))
    expect ran.exit_code == 0 and ran.stderr == ""
    rest = ran.stdout.strip_prefix("{run_command("ship").stdout}\nWhole burn\n")
      else panic("the report has changed")
    section = rest.lines().map(line => line.strip_prefix("  ") else panic("no indent")).join("\n")
  })

  section
}

test "a ship that's balanced when full and when empty can spin in between" with scenarios {
  port = tank_part("port", 50, 400, "-1.5, 0, 0", `, "drain": 1`)
  starboard = tank_part("starboard", 50, 400, "1.5, 0, 0", `, "drain": 2`)
  expect burn_section([hull_part(0.0), port, starboard], lone_engine) == `
    At full power   SPINS by up to 70.1°/s², with 50% of the fuel left
    100% to 0%      found no setting that flies straight
    Ballast         no suggested weight holds all the way
    `
}

test "tanks that drain together keep a ship steady" with scenarios {
  port = tank_part("port", 50, 400, "-1.5, 0, 0")
  starboard = tank_part("starboard", 50, 400, "1.5, 0, 0", `, "drain": 1`)
  expect burn_section([hull_part(0.0), port, starboard], engine_pair()) == `
    At full power   holds steady all the way
    100% to 0%      Fuel  left  right  Thrust
                    100%  100%   100%    100%
                      0%  100%   100%    100%
    `
}

test "two rows are enough if their blend flies straight" with scenarios {
  tank = tank_part("tank", 200, 280, "-1, 0, 1.5")
  expect burn_section([hull_part(0.6), tank], engine_pair()) == `
    At full power   SPINS by up to 127°/s², with 0% of the fuel left
    100% to 0%      Fuel  left  right  Thrust
                    100%   85%   100%   92.5%
                      0%   50%   100%     75%
    Ballast         no suggested weight holds all the way
    `
}

test "a row is added halfway if the blend would spin" with scenarios {
  tank = tank_part("tank", 25, 100, "1, 0, 1.5")
  expect burn_section([hull_part(0.0), tank], engine_pair(100)) == `
    At full power   SPINS by up to 1.21°/s², with 100% of the fuel left
    100% to 0%      Fuel    left  right  Thrust
                    100%     80%   100%     90%
                     50%  86.96%   100%   93.5%
                      0%  95.24%   100%   97.6%
    Ballast         no suggested weight holds all the way
    `
}

test "there's a row where a tank runs dry" with scenarios {
  tanks = [("fore", -1.5, 7), ("mid", 0.0, 3), ("aft", 1.5, 7)].map(((name, z, drain)) => {
    tank_part(name, 50, 100, "-1, 0, {z}", ", \"drain\": {drain}")
  })

  expect burn_section([hull_part(0.6)] + tanks, engine_pair()) == `
    At full power   SPINS by up to 179°/s², with 0% of the fuel left
    100% to 0%        Fuel    left  right  Thrust
                      100%  81.25%   100%   90.6%
                    66.67%  68.75%   100%   84.4%
                        0%  43.75%   100%   71.9%
    Ballast         no suggested weight holds all the way
    `
}

test "a table ends where the throttles run out" with scenarios {
  tank = tank_part("tank", 100, 400, "-1, 0, 0")
  expect burn_section([hull_part(1.5), tank], engine_pair()) == `
    At full power   SPINS by up to 583°/s², with 0% of the fuel left
    100% to 38%     Fuel   left  right  Thrust
                    100%    20%   100%     60%
                     38%  0.16%   100%   50.1%
    38% to 0%       found no setting that flies straight
    Ballast         no suggested weight holds all the way
    `
}

test "a weight holds all the way if the fuel is on the line of thrust" with scenarios {
  tank = tank_part("tank", 100, 800, "0, 0, 1.5")
  expect burn_section([hull_part(0.25), tank], lone_engine) == `
    At full power   SPINS by up to 72.9°/s², with 0% of the fuel left
    100% to 0%      found no setting that flies straight
    Ballast         the weight for tanks full holds all the way
    `
}

test "there's no burn without a tank, or if a part has no volume" with scenarios {
  scenarios.run(main, autostart: false, () => {
    write_tanker([hull_part(0.3)], engine_pair())
    expect run_command("ship --burn") == CommandResult { stdout: run_command("ship").stdout }

    write_tanker([hull_part(0.3), tank_part("tank", 50, 400, "0, 0, 0")], engine_pair())
    write_file("ship/ship.obj", "o hull\n{as_obj(hull()[1..])}o tank\n{as_obj(hull())}")
    expect run_command("ship --burn")
      == CommandResult { exit_code: 1, stdout: run_command("ship").stdout }
  })
}

test "a drain on a part that isn't a tank is refused" with scenarios {
  drained = hull_part(0.0).replace("]}", `], "drain": 2}`)
  stderr = "balance: ship.json: \"parts[0].drain\": is only for a tank, which has a fuel_density\n"
  scenarios.run(main, autostart: false, () => {
    write_tanker([drained, tank_part("tank", 100, 800, "0, 0, 1.5")], lone_engine)
    expect run_command(each("ship --burn", "ship")) == CommandResult { exit_code: 2, stderr }
  })
}

fn as_list(vector: Vec) -> Text { "[{vector.x}, {vector.y}, {vector.z}]" }

// The ship is balanced but for the thruster, which is aimed some degrees forward of sideways.
test "an engine pushes forward just if it's over 0.1° from sideways" (seed: u32) with scenarios {
  var rng = random.new(seed)
  nose = vec3(rng.float() - 0.5, rng.float() - 0.5, 0.1 + rng.float()).normalize_or_zero()
  across = nose.unit_perpendicular() else panic("the nose has a length")
  (around, degrees) =
    (7.0 * rng.float(), [-5.0, 0.0, 2.5e-6, 0.0999, 0.1, 0.1001, 5.0][rng.below(7)])
  side = across * around.cos() + nose.cross(across) * around.sin()
  pushes = (side + nose * degrees.to_radians().tan()) * [1.0, 1e-200, 1e200][rng.below(3)]
  thruster =
    "\{\"name\": \"side\", \"at\": {as_list(nose)}, \"thrust\": 1e6, \"pushes\": {as_list(pushes)}}"
  centered = `{"name": "main", "at": [0, 0, 0], "thrust": 1000}`
  is_forward = degrees > 0.1
  scenarios.run(main, autostart: false, () => {
    write_tanker([], "")
    part_list = "{hull_part(0.0)}, {tank_part("tank", 100, 800, "0, 0, 0")}"
    write_file(
      "ship/ship.json",
      ship_json(part_list, "{centered}, {thruster}").replace("[0, 0, -1]", as_list(nose)),
    )
    report = run_command("ship --burn").stdout
    expect report.contains("SPINS") == is_forward and report.contains(" 1000 N") != is_forward
    expect report.contains("holds steady all the way") != is_forward

    write_file(
      "ship/ship.json",
      ship_json(part_list, thruster).replace("[0, 0, -1]", as_list(nose)),
    )
    expect run_command("ship").stderr.contains("no engine pushes the ship forward") != is_forward
  })
}

fn run_csv(part_list: [Text], engine_list: Str) -> CommandResult {
  var ran = CommandResult {}
  scenarios.run(main, autostart: false, () => {
    write_tanker(part_list, engine_list)
    ran = run_command(each("ship --csv", "--csv ship", "ship --burn --csv"))
  })

  ran
}

test "the CSV has a line for each row of the table" with scenarios {
  expect run_csv([hull_part(0.0), tank_part("tank", 25, 100, "1, 0, 1.5")], engine_pair(100))
    == CommandResult { stdout: "fuel,left,right\n1,0.8,1\n0.5,0.8696,1\n0,0.9524,1\n" }
  expect run_csv([hull_part(0.6), tank_part("tank", 200, 280, "-1, 0, 1.5")], engine_pair())
    == CommandResult { stdout: "fuel,left,right\n1,0.85,1\n0,0.5,1\n" }
}

test "the CSV keeps every place of a level" with scenarios {
  tanks = [("fore", -1.5, 7), ("mid", 0.0, 3), ("aft", 1.5, 7)].map(((name, z, drain)) => {
    tank_part(name, 50, 100, "-1, 0, {z}", ", \"drain\": {drain}")
  })

  expect run_csv([hull_part(0.6)] + tanks, engine_pair())
    == CommandResult { stdout: "fuel,left,right\n1,0.8125,1\n0.6667,0.6875,1\n0,0.4375,1\n" }
}

test "the CSV keeps every place of a throttle" with scenarios {
  tank = tank_part("tank", 200, 280, "-1, 0, 1.5")
  expect run_csv([hull_part(1.19995), tank], engine_pair(500_000))
    == CommandResult { stdout: "fuel,left,right\n1,0.345485,1\n0,0.090934,1\n" }
}

test "the CSV quotes names, and has a column for an engine that's off" with scenarios {
  port = tank_part("port", 50, 400, "-1.5, 0, 0")
  starboard = tank_part("starboard", 50, 400, "1.5, 0, 0", `, "drain": 1`)
  named = engine_pair().replace("left", "left, outer").replace("right", `the \"big\" one`)
  brake = `{"name": "nose brake", "at": [0, 0, -1], "thrust": 500, "pushes": [0, 0, 1]}`
  heading = `fuel,"left, outer","the ""big"" one",nose brake`
  expect run_csv([hull_part(0.0), port, starboard], "{named}, {brake}")
    == CommandResult { stdout: "{heading}\n1,1,1,0\n0,1,1,0\n" }
}

test "a ship with no tank gets no CSV, and exit code 3" with scenarios {
  pod = `{"name": "pod", "mesh": "ship.obj", "object": "tank", "density": 200, "at": [-1, 0, 1.5]}`
  stderr = "balance: the ship has no tank, so there's no burn. Give a part a fuel_density\n"
  expect run_csv([hull_part(0.6), pod], engine_pair()) == CommandResult { exit_code: 3, stderr }
}

test "so does a ship whose table ends before its fuel does" with scenarios {
  stderr = "balance: found no setting that flies straight with 38% to 0% of the fuel left\n"
  expect run_csv([hull_part(1.5), tank_part("tank", 100, 400, "-1, 0, 0")], engine_pair())
    == CommandResult { exit_code: 3, stderr }
}

test "a bad drain gets exit code 2 with --csv too" with scenarios {
  tank = tank_part("tank", 200, 280, "-1, 0, 1.5", `, "drain": 0`)
  stderr = "balance: ship.json: \"parts[1].drain\": must be a whole number from 1 up\n"
  expect run_csv([hull_part(0.6), tank], engine_pair()) == CommandResult { exit_code: 2, stderr }
}

test "exit codes 1 and 2 come before the lack of a tank" with scenarios {
  expect run_csv([hull_part(1e200)], engine_pair()).exit_code == 2
  scenarios.run(main, autostart: false, () => {
    write_tanker([hull_part(0.0)], engine_pair())
    write_file("ship/ship.obj", "o hull\n{as_obj(hull()[1..])}")
    expect run_command("ship --csv")
      == CommandResult { exit_code: 1, stderr: run_command("ship").stdout }
  })
}

test "remarks about parts and files go to standard error, beside the CSV" with scenarios {
  scenarios.run(main, autostart: false, () => {
    write_tanker([hull_part(0.6), tank_part("tank", 200, 280, "-1, 0, 1.5")], engine_pair())
    turned = as_obj(inside_out(cube(-1.0, 1.0)))
    write_file("ship/ship.obj", "o hull\n{turned}o tank\n{as_obj(cube(-0.5, 0.5))}o fin\n{turned}")
    stderr = `
      "hull" is inside out. It was measured as if it weren't.
      ship.obj has faces that no part uses, in: fin

      `
    expect run_command("ship --csv")
      == CommandResult { stdout: "fuel,left,right\n1,0.85,1\n0,0.5,1\n", stderr }
  })
}

test "a name is exact in a file, but can't control a terminal" with scenarios {
  rows = "1,0.85,1\n0,0.5,1\n"
  scenarios.run(main, autostart: false, () => {
    tank = tank_part("tank", 200, 280, "-1, 0, 1.5")
    write_tanker([hull_part(0.6), tank], engine_pair().replace("left", `\u001b[2J`))
    expect run_command("ship --csv") == CommandResult { stdout: "fuel,\u{1b}[2J,right\n{rows}" }
    expect run_command("ship --csv", has_terminal: true)
      == CommandResult { stdout: "fuel,\u{fffd}[2J,right\n{rows}" }
  })
}
