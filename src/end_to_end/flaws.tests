// What the report says of a part with faulty edges, or with some other flaw.
import random
import server/scenarios { CommandResult }
import ../exports { as_binary_stl, unfolded }
import ../grids { any_grid }
import ../main { Ship, long_hull, object, with_hull }
import ../plain_edges { plain_open_edges }
import ../shapes { Faces, cube, inside_out, triangulated }

test "an open part is named with its edge count, and the ship gets no figures" with scenarios {
  ship = with_hull("hull.stl", as_binary_stl(long_hull()[2..]))
  stdout = `
    Part  Triangles  Volume m³  Dry kg  Fuel kg  Center m     Dry inertia kg·m²
    hull         10    unknown
    tank         12          1     100      700  (1.5, 0, 0)  (16.6667, 16.6667, 16.6667)

    "hull" has 4 open edges. One runs from (-1, -1, -3) to (-1, 1, -3). Fill the holes.
    ./bits/all.OBJ has faces that no part uses, in: Spare

    The ship can't be balanced until every part has a volume.

    `
  expect ship.run() == CommandResult { exit_code: 1, stdout }
  expect ship.run("ship --csv") == CommandResult { exit_code: 1, stderr: stdout }
}

// This covers the readers too, where the proofs about open edges begin only after them.
test "the printed count of open edges is that of the file" (seed: u32) with scenarios {
  var rng = random.new(seed)
  var grid = any_grid(edit rng)
  for _ in 0..rng.below(3) { _ = grid.faces.remove(rng.below(grid.faces.size)) }
  for edit point in grid.vertices { point = point.to_f32().to_f64() }
  polygons = grid.outlines()
  as_obj_file = (with_hull("hull.obj", grid.as_obj()), polygons)
  as_stl_file = (with_hull("hull.stl", as_binary_stl(polygons)), triangulated(polygons))
  for (ship, faces) in [as_obj_file, as_stl_file] {
    (ran, count) = (ship.run(), plain_open_edges(faces))
    expect ran.stderr == "" and ran.stdout.contains("open edge") == (count > 0)
    if count == 0 { continue }
    expect ran.stdout.contains("\n\"hull\" has {count} open edge") and ran.exit_code == 1
    expect not ran.stdout.contains("Mass")
  }
}

test "each other flaw is explained" with scenarios {
  (faces, exit_code, remark) = each(
    (long_hull() + long_hull()[..1], 1, "has 3 edges where an odd number of faces meet."),
    (
      inside_out(long_hull()[..2]) + long_hull()[2..],
      1,
      "has 4 edges between faces that point opposite ways.",
    ),
    (long_hull() + inside_out(cube(5.0, 6.0)), 1, "has a piece that's inside out"),
    (long_hull()[..2] + inside_out(long_hull()[..2]), 1, "is flat"),
    (Faces(), 1, "has no triangles."),
    (inside_out(long_hull()), 0, "is inside out. It was measured as if it weren't."),
  )

  ran = with_hull("hull.stl", as_binary_stl(faces)).run()
  expect ran.exit_code == exit_code and ran.stdout.contains("\n\"hull\" {remark}")
  expect ran.stdout.contains("Mass") == (exit_code == 0)
}

test "a hull that has lost a face is named, and the closed part is still listed" with scenarios {
  model = `
    o hull
    v -1 -1 1; v 1 -1 1; v 1 1 1; v -1 1 1; v -1 -1 -1; v 1 -1 -1; v -1 1 -1; v 1 1 -1
    f 1 2 3 4; f 5 6 2 1; f 7 4 3 8; f 5 1 4 7; f 6 8 3 2
    o tank
    v -0.5 -0.5 -0.5; v -0.5 0.5 -0.5; v 0.5 0.5 -0.5; v 0.5 -0.5 -0.5; v -0.5 -0.5 0.5
    v 0.5 -0.5 0.5; v 0.5 0.5 0.5; v -0.5 0.5 0.5
    f 9 10 11 12; f 13 14 15 16; f 9 12 14 13; f 10 16 15 11; f 9 13 16 10; f 12 11 15 14
    `
  stdout = `
    Part  Triangles  Volume m³  Dry kg  Fuel kg  Center m     Dry inertia kg·m²
    hull         10    unknown
    tank         12          1     100      700  (1.5, 0, 0)  (16.6667, 16.6667, 16.6667)

    "hull" has 4 open edges. One runs from (-1, -1, -1) to (-1, 1, -1). Fill the holes.

    The ship can't be balanced until every part has a volume.

    `
  ship = Ship {
    parts: [object("hull", 100), object("tank", 100, `, "fuel_density": 700, "at": [1.5, 0, 0]`)],
  }

  expect ship.with_mesh("ship.obj", unfolded(model)).run() == CommandResult { exit_code: 1, stdout }
}

test "a doubled face and a flipped one each get their own advice" with scenarios {
  model = `
    o hull
    v -1 -1 -1; v -1 1 -1; v 1 1 -1; v 1 -1 -1; v -1 -1 1; v 1 -1 1; v 1 1 1; v -1 1 1
    f 1 2 3 4; f 5 6 7 8; f 1 4 6 5; f 2 8 7 3; f 1 5 8 2; f 4 3 7 6; f 1 2 3 4
    o pod
    v 0.5 -0.5 -0.5; v 0.5 0.5 -0.5; v -0.5 0.5 -0.5; v -0.5 -0.5 -0.5; v -0.5 -0.5 0.5
    v 0.5 -0.5 0.5; v 0.5 0.5 0.5; v -0.5 0.5 0.5
    f 9 10 11 12; f 13 14 15 16; f 12 9 14 13; f 11 16 15 10; f 12 13 16 11; f 9 10 15 14
    `
  stdout = `
    Part  Triangles  Volume m³  Dry kg  Fuel kg  Center m  Dry inertia kg·m²
    hull         14    unknown
    pod          12    unknown

    "hull" has 4 edges where an odd number of faces meet. One runs from (-1, -1, -1) to (1, -1, -1). Remove doubled faces and inner walls.
    "pod" has 4 edges between faces that point opposite ways. One runs from (0.5, -0.5, -0.5) to (0.5, 0.5, -0.5). Recalculate its normals.

    The ship can't be balanced until every part has a volume.

    `
  ship = Ship { parts: [object("hull", 100), object("pod", 100)] }
  expect ship.with_mesh("ship.obj", unfolded(model)).run() == CommandResult { exit_code: 1, stdout }
}

test "a part that's wholly inside out is measured, and its sheet is named last" with scenarios {
  model = `
    o hull
    v 1 -1 -1; v 1 1 -1; v -1 1 -1; v -1 -1 -1; v -1 1 1; v 1 1 1; v 1 -1 1; v -1 -1 1; v 2 0 0
    v 3 0 0; v 3 0 1; v 2 0 1
    f 1 2 3 4; f 5 6 7 8; f 8 7 1 4; f 2 6 5 3; f 3 5 8 4; f 7 6 2 1; f 9 10 11 12; f 12 11 10 9
    `
  stdout = `
    Part  Triangles  Volume m³  Dry kg  Fuel kg  Center m   Dry inertia kg·m²
    hull         16          1     100        -  (0, 0, 1)  (16.6667, 16.6667, 16.6667)

    "hull" is inside out. It was measured as if it weren't.
    "hull" has a two-sided piece that's left out, at (2, 0, 0). If it's a solid, export it with one side.

    Whole ship, with no tanks
      Mass            100 kg
      Balance point   (0, 0, 1) m
      Inertia         16.6667        0        0  kg·m²
                            0  16.6667        0
                            0        0  16.6667
      Thrust          1000 N, for 10 m/s²
      At full power   flies straight, with 0°/s² of spin

    `
  ship = Ship { parts: [object("hull", 100, `, "scale": 0.5, "at": [0, 0, 1]`)] }
  expect ship.with_mesh("ship.obj", unfolded(model)).run() == CommandResult { stdout }
}

test "a part that's flat, empty or too large gets no volume" with scenarios {
  model = `
    o fin
    v 2 0 0; v 3 0 0; v 3 0 1; v 2 0 1
    f 1 2 3 4; f 4 3 2 1
    o camera
    o hull
    v -1 -1 -1; v -1 1 -1; v 1 1 -1; v 1 -1 -1; v -1 -1 1; v 1 -1 1; v 1 1 1; v -1 1 1
    f 5 6 7 8; f 9 10 11 12; f 5 8 10 9; f 6 12 11 7; f 5 9 12 6; f 8 7 11 10
    `
  stdout = `
    Part    Triangles  Volume m³  Dry kg  Fuel kg  Center m  Dry inertia kg·m²
    fin             4    unknown
    camera          0    unknown
    hull           12    unknown

    "fin" is flat, and encloses nothing. Give it some thickness.
    "fin" has a two-sided piece that's left out, at (2, 0, 0). If it's a solid, export it with one side.
    "camera" has no triangles.
    "hull" is too large or too small to measure. Check its scale and density.

    The ship can't be balanced until every part has a volume.

    `
  ship = Ship {
    parts: [object("fin", 100), object("camera", 100), object("hull", 100, `, "scale": 1e+80`)],
  }

  expect ship.with_mesh("ship.obj", unfolded(model)).run() == CommandResult { exit_code: 1, stdout }
}
