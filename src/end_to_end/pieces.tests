// Parts of several pieces: cavities, sheets, copies, and pieces that are inside out.
import random
import vectors { vec3 }
import server/scenarios { CommandResult }
import ../exports { as_binary_stl, as_obj, as_text_stl, from_any_corners, in_any_order, unfolded }
import ../figures { vector_figure }
import ../grids { any_bar }
import ../main { Ship, cube_block, cube_table, cube_totals, lone_hull, object, part }
import ../prisms { prism }
import ../shapes {
  Faces, cube, inside_out, least_corner, moved, quad_box, quad_cube, rounded_to_f32, starting_at,
  tetrahedron, triangulated, two_sided,
}

// The report on a hull that has no volume.
fn refusal(triangles: Int, remark: Str) -> CommandResult {
  stdout = "Part  Triangles  Volume m³  Dry kg  Fuel kg  Center m  Dry inertia kg·m²\n"
    + "hull  {"{triangles}".pad_start(9)}    unknown\n\n\"hull\" {remark}\n\n"
    + "The ship can't be balanced until every part has a volume.\n"
  CommandResult { exit_code: 1, stdout }
}

test "a small inside-out block on a corner is refused, at its least corner" with scenarios {
  speck = tetrahedron(
    vec3(-1.0, -1.0, -1.0),
    vec3(-1.0625, -1.125, -1.0625),
    vec3(-1.125, -1.0625, -1.0625),
    vec3(-1.0625, -1.0625, -1.125),
  )

  remark = "has a piece that's inside out, at (-1.125, -1.0625, -1.0625). Recalculate its normals."
  expect lone_hull("ship.obj", cube_block() + as_obj(inside_out(speck))).run()
    == refusal(16, remark)
}

// A frame of 0.1 m bars in an L. The bar on the end of one arm has 9% of the area.
const frame_with_inside_out_bar = `
  v 10 0 0; v 0 0 0; v 0 10 0; v 0.1 10 0; v 0.1 0.1 0; v 10 0.1 0
  v 10 0 0.1; v 10 0.1 0.1; v 0.1 0.1 0.1; v 0.1 10 0.1; v 0 10 0.1; v 0 0 0.1
  v 12 0 0; v 12 0.1 0; v 12 0.1 0.1; v 12 0 0.1
  f 1 2 3 4 5 6; f 7 8 9 10 11 12
  f 1 6 8 7; f 6 5 9 8; f 5 4 10 9; f 4 3 11 10; f 3 2 12 11; f 2 1 7 12
  f 1 13 14 6; f 7 8 15 16; f 1 7 16 13; f 14 15 8 6; f 13 16 15 14; f 1 6 8 7
  `

test "an inside-out bar on a frame with concave faces is refused" with scenarios {
  ship = lone_hull("ship.obj", unfolded(frame_with_inside_out_bar))
  ran = ship.run()
  expect ran.exit_code == 1 and ran.stdout.contains(`"hull" has a piece that's inside out, at (1`)
  expect ship.run("ship --csv") == CommandResult { exit_code: 1, stderr: ran.stdout }
}

// It's 10 m wide and 0.1 m thick, and its notch is raised by 0.05 m.
const bent_dart = `
  v 0 0 0.05; v 5 -4 0; v 0 4 0; v -5 -4 0; v 0 0 0.15; v 5 -4 0.1; v 0 4 0.1; v -5 -4 0.1
  f 2 1 4 3; f 6 7 8 5; f 1 2 6 5; f 2 3 7 6; f 3 4 8 7; f 4 1 5 8
  `

// A slab with a tower on one corner. The top of the cavity under that is level with the slab's.
const cavity_under_tower = `
  v 4 -4 0; v 4 0 0; v 0 0 0; v 0 4 0; v -4 4 0; v -4 -4 0; v -4 -4 -2; v -4 4 -2; v 4 4 -2
  v 4 -4 -2; v 0 0 2; v 4 0 2; v 4 4 2; v 0 4 2
  v 1 1 -1; v 3 1 -1; v 3 3 -1; v 1 3 -1; v 1 1 0; v 3 1 0; v 3 3 0; v 1 3 0
  f 1 2 3 4 5 6; f 7 8 9 10; f 11 12 13 14; f 7 10 1 6; f 8 7 6 5; f 2 1 10 9 13 12
  f 4 14 13 9 8 5; f 3 2 12 11; f 4 3 11 14
  f 15 16 17 18; f 19 22 21 20; f 15 19 20 16; f 17 21 22 18; f 16 20 21 17; f 15 18 22 19
  `

// Two closed halves, with four corners of the cavity on the seam between them.
const cavity_on_seam = `
  v -2 -2 -4; v -2 2 -4; v 0 2 -4; v 0 -2 -4; v -2 -2 4; v 0 -2 4; v 0 2 4; v -2 2 4
  v 2 2 -4; v 2 -2 -4; v 2 -2 4; v 2 2 4; v 0 1 0; v 1 0 0; v 0 0 1; v 0 0 -1; v -1 0 0; v 0 -1 0
  f 1 2 3 4; f 5 6 7 8; f 1 4 6 5; f 2 8 7 3; f 1 5 8 2; f 4 3 7 6
  f 4 3 9 10; f 6 11 12 7; f 4 10 11 6; f 3 7 12 9; f 4 6 7 3; f 10 9 12 11
  f 13 14 15; f 14 13 16; f 17 13 15; f 13 17 16; f 18 17 15; f 17 18 16; f 14 18 15; f 18 14 16
  `

fn expect_measured(model: Str, row: Str) {
  ran = lone_hull("ship.obj", unfolded(model)).run()
  expect ran.exit_code == 0 and ran.stdout.contains("{row}\n\nWhole ship")
}

test "a dart that's slightly bent is measured" with scenarios {
  row = "12          2     200        -  (0, 0, 0.0667)  (533.53, 833.53, 1366.67)"
  expect_measured(bent_dart, row)
}

test "a cavity that's level with a concave face is subtracted" with scenarios {
  row = "36        156   15600        -  (0.359, 0.359, -0.6026)  (97126, 97126, 163179)"
  expect_measured(cavity_under_tower, row)
}

test "so is a cavity on the seam between two halves" with scenarios {
  row = "32    126.667  12666.7        -  (0, 0, 0)  (85306.7, 85306.7, 34106.7)"
  expect_measured(cavity_on_seam, row)
}

test "a twisted fin with two sides on a corner is left out" with scenarios {
  twisted = "v 1 1 1\nv 3 1 1\nv 3 {each(0.75, 1.25)} 3\nv 1 1 3\nf 1 2 3 4\nf 4 3 2 1\n"
  stdout = "{cube_table.replace("12", "16")}\n\"hull\" {sheet_remark("(1, 1, 1)")}\n{cube_totals}"
  expect lone_hull("ship.obj", twisted + cube_block()).run() == CommandResult { stdout }
}

fn sheet_remark(at: Str) -> Text {
  "has a two-sided piece that's left out, at {at}. If it's a solid, export it with one side."
}

test "a cube with faces on both sides is left out, with a remark" with scenarios {
  twice = as_obj(two_sided(quad_box(vec3(3.0, 0.0, 0.0), vec3(6.0, 3.0, 3.0))))
  remark = sheet_remark("(3, 0, 0)")
  stdout = "{cube_table.replace("12", "36")}\n\"hull\" {remark}\n{cube_totals}"
  expect lone_hull("ship.obj", cube_block() + twice).run() == CommandResult { stdout }
  expect lone_hull("ship.obj", twice, `, "scale": 2`).run()
    == refusal(24, "is flat, and encloses nothing. Give it some thickness.\n\"hull\" {remark}")
}

test "a cavity that touches the wall at a corner is subtracted" with scenarios {
  cavity =
    tetrahedron(vec3(1.0, 1.0, 1.0), vec3(0.5, 0.0, 0.5), vec3(0.0, 0.5, 0.5), vec3(0.5, 0.5, 0.0))
  row =
    "16    7.91667  791.667        -  (-0.0053, -0.0053, -0.0053)  (528.706, 528.706, 528.706)\n"
  ran = lone_hull("ship.obj", cube_block() + as_obj(inside_out(cavity))).run()
  expect ran.exit_code == 0 and ran.stdout.contains("{row}\nWhole ship")
  expect ran.stdout.contains(`4.167 kg at (1, 1, -1) m, on "hull", stops the spin`)
}

test "a hull that was duplicated in place is refused, from any first corners" with scenarios {
  faces = quad_cube(-1.0, 1.0)
  first = each(0..4)
  again = as_obj(faces.map(face => starting_at(face, first)))
  expect lone_hull("ship.obj", "o hull\n{cube_block()}o hull.001\n{again}").run()
    == refusal(24, "has a piece that's there twice, at (-1, -1, -1). Remove the copy.")
}

test "so is a copy of a small piece, at its place in the mesh's own units" with scenarios {
  spike =
    tetrahedron(vec3(1.0, 1.0, 1.0), vec3(2.0, 1.0, 1.0), vec3(1.0, 2.0, 1.0), vec3(1.0, 1.0, 2.0))
  var faces = spike + cube(-1.0, 1.0) + spike, rng = random.new(1)
  rng.shuffle(edit faces)
  expect lone_hull("ship.stl", as_text_stl(faces), `, "scale": 2`).run()
    == refusal(20, "has a piece that's there twice, at (1, 1, 1). Remove the copy.")
}

test "pieces that overlap and share a face both count, and so do two parts" with scenarios {
  longer = as_obj(quad_box(vec3(-1.0, -1.0, -1.0), vec3(1.0, 1.0, 3.0)))
  row = "24         24    2400        -  (0, 0, 0.6667)  (3733.33, 3733.33, 1600)\n"
  ran = lone_hull("ship.obj", cube_block() + longer).run()
  expect ran.exit_code == 0 and ran.stdout.contains("{row}\nWhole ship")

  twins = [object("hull", 150), part("twin", "ship.obj", 150, `, "object": "hull"`)]
  both = Ship { parts: twins }.with_mesh("ship.obj", "o hull\n{cube_block()}").run()
  expect both.exit_code == 0
    and both.stderr == ""
    and both.stdout.contains("Mass            2400 kg")
}

// Its faces may be concave or have holes, or be in rows, or be a sheet's two sides.
fn any_piece(edit rng: random.Rng) -> Faces {
  faces = match rng.below(5) {
    0 | 1 => prism(edit rng).outlines
    2 | 3 => any_bar(edit rng)
    else => {
      front = prism(edit rng).outlines[..3]
      two_sided(front)
    }
  }

  rounded_to_f32(if rng.below(4) == 0 { inside_out(faces) } else { faces })
}

// Lists the faces in any order, for any of the four readers.
fn in_any_format(faces: Faces, is_stl: Bool, edit rng: random.Rng) -> Ship {
  listed = in_any_order(from_any_corners(faces, edit rng), edit rng)
  match (is_stl, rng.below(2)) {
    (true, 0) => lone_hull("ship.stl", as_binary_stl(listed))
    (true, _) => lone_hull("ship.stl", as_text_stl(listed))
    (false, 0) => lone_hull("ship.obj", as_obj(listed))
    (false, _) => lone_hull("ship.obj", "v 0 \\\n0 0\n{as_obj(listed)}")
  }
}

// The other pieces are boxes, which may overlap or touch the copy, or be inside out.
test "a piece that's there twice is found, whatever else the part has" (seed: u32) with scenarios {
  var rng = random.new(seed), copied: Faces = [], others: Faces = []
  for number in 0..1 + rng.below(2) {
    copied += rounded_to_f32(
      moved(any_piece(edit rng), corner => corner + vec3(0.0, 0.0, 20.0 * F64(number)))
    )
  }

  for number in 0..rng.below(4) {
    low = vec3(F64(rng.below(3) - 1), F64(rng.below(3)), F64(rng.below(2)))
    other = quad_box(low, low + vec3(F64(3 + number), 1.0, 1.0))
    others += if rng.below(4) == 0 { inside_out(other) } else { other }
  }

  is_stl = rng.below(2) == 0
  if is_stl {
    (copied, others) = (triangulated(copied), triangulated(others))
  }

  faces = copied + others + List.filled(1 + rng.below(2), copied).flatten()
  remark =
    "has a piece that's there twice, at {vector_figure(least_corner(copied))}. Remove the copy."
  ran = in_any_format(faces, is_stl, edit rng).run()
  expect ran.exit_code == 1 and ran.stdout.contains("\n\n\"hull\" {remark}\n\n")

  // A hole is all that's reported.
  hole = cube(50.0, 51.0)[1..]
  holed = in_any_format(faces + hole, is_stl, edit rng).run().stdout
  expect holed.contains("has 3 open edges") and not holed.contains("twice")
}

// The sheets may be open or closed, and inside the hull or not. The hull may be inside out, be too
// thin to measure, or be missing.
test "a piece is in the figures, or a remark says that it's left out" (seed: u32) with scenarios {
  var rng = random.new(seed), sheets: Faces = [], expected = List<Text>()
  is_stl = rng.below(2) == 0
  for number in 0..rng.below(4) {
    whole = if is_stl or rng.below(2) == 0 { any_bar(edit rng) } else { prism(edit rng).outlines }
    offset = vec3(F64(rng.below(3)), 20.0 * F64(number), 0.0)
    sheets += two_sided(
      rounded_to_f32(moved(whole[..1 + rng.below(whole.size)], corner => corner + offset))
    )
  }

  (low, high) = (vec3(-9.0, -9.0, -9.0), vec3(31.0, 11.0, 11.0))
  flat = "is flat, and encloses nothing. Give it some thickness."
  (faces, volume, remark) = match rng.below(4) {
    0 => (quad_box(low, high), "16000", "")
    1 => (
      inside_out(quad_box(low, high)),
      "16000",
      "is inside out. It was measured as if it weren't.",
    )
    2 => (quad_box(vec3(-9.0, -9.0, -1e-13), vec3(-8.0, -8.0, 0.0)), "unknown", flat)
    else => (Faces(), "unknown", flat)
  }

  if faces.is_empty() and sheets.is_empty() { return }
  if not remark.is_empty() { expected.push(remark) }
  if not sheets.is_empty() {
    expected.push(sheet_remark(vector_figure(least_corner(sheets))))
  }

  ship = in_any_format(faces + sheets, is_stl, edit rng)
  ran = ship.run()
  lines = ran.stdout.lines()
  expect lines[1].words().get(2) == volume and ran.exit_code == u8(volume == "unknown")
  expect lines.filter_map(line => line.strip_prefix(`"hull" `).map(rest => Text(rest))) == expected
  with_csv = ship.run("ship --csv").stderr
  expect expected.all(line => with_csv.contains(line))
}

// They have many faces in common, either way round. Two may end where two others start.
test "different boxes all count, however they overlap or touch" (seed: u32) with scenarios {
  var rng = random.new(seed), spans = List<(Int, Int, Int)>(), faces: Faces = [], volume = 0
  for _ in 0..2 + rng.below(5) {
    (start, length) = (2 * rng.below(3), 2 * (1 + rng.below(2)))
    spans.push_unique(
      if rng.below(2) == 0 {
        (start, length, 0)
      } else {
        (start - length, length, rng.below(4) / 3)
      }
    )
  }

  if seed % 4 == 0 { spans = [(-2, 2, 0), (-4, 4, 0), (0, 2, 0), (0, 4, 0)] }
  for (start, length, level) in spans {
    low = vec3(F64(start), F64(level), 0.0)
    faces += quad_box(low, low + vec3(F64(length), 1.0, 1.0))
    volume += length
  }

  ran = in_any_format(faces, rng.below(2) == 0, edit rng).run()
  expect ran.exit_code == 0 and ran.stdout.lines()[1].words().get(2) == "{volume}"
}
