// Mesh files in every form, and what's said of those that can't be read.
import random
import vectors { vec3 }
import server/scenarios { CommandResult }
import ../exports { as_obj, as_text_stl }
import ../grids { any_grid }
import ../main {
  Ship, cube_block, cube_table, cube_totals, lone_hull, lopsided_ship, object, part, with_hull,
}
import ../shapes { box, cube }
import ./ballast { report_on, wing, wing_report }

test "a ship that can't be read gets one line and exit code 2" with scenarios {
  (from, to, message) = each(
    ("hull.stl", "gone.stl", "ship/gone.stl: no such file or folder"),
    ("hull.stl", "../hull.stl", "../hull.stl: a mesh has to be inside the ship's folder"),
    ("hull.stl", "hull.fbx", "hull.fbx: a mesh has to be an .stl or an .obj file"),
    ("hull.stl", "short.stl", "short.stl: it's too short to be an STL file"),
    ("Tank", "Fuel", `./bits/all.OBJ: nothing is named "Fuel". It has: Tank, Spare`),
    ("700", "-1", `ship.json: "parts[1].fuel_density": must be more than 0`),
    ("1.5", "1e200", "the ship's figures are too large or too small to work out"),
  )

  ship = lopsided_ship().with_mesh("short.stl", "oops").replacing(from, to)
  expect ship.run(each("ship", "ship --csv"))
    == CommandResult { exit_code: 2, stderr: "balance: {message}\n" }
}

test "the first bad file is reported, ahead of a larger one or a wrong name" with scenarios {
  parts = [
    part("a", "hull.stl", 1, `, "object": "Fin"`),
    part("b", "short.stl", 1),
    part("c", "long.obj", 1),
  ]
  ship = Ship { ..lopsided_ship(), parts }
    .with_mesh("short.stl", "oops")
    .with_mesh("long.obj", "f 1 2 3\n".repeat(99))
  stderr = "balance: short.stl: it's too short to be an STL file\n"
  expect ship.run() == CommandResult { exit_code: 2, stderr }
}

test "an object's name has to match in case too" with scenarios {
  model = "o hull\n{as_obj(cube(-1.0, 1.0))}o tank\n{as_obj(cube(-0.5, 0.5))}"
  ship = Ship { parts: [part("hull", "ship.obj", 100, `, "object": "Hull"`)] }
  stderr = "balance: ship.obj: nothing is named \"Hull\". It has: hull, tank\n"
  expect ship.with_mesh("ship.obj", model).run() == CommandResult { exit_code: 2, stderr }
}

test "a joined export with each facet on one line is read" with scenarios {
  second = as_text_stl(box(vec3(2.0, -1.0, -1.0), vec3(5.0, 1.0, 1.0)))
  file = as_text_stl(cube(-1.0, 1.0)) + second.replace("\n ", "").replace("\nendfacet", " endfacet")
  row = "hull         24         20    2000        -  (2.1, 0, 0)  (1333.33, 7713.33, 7713.33)\n"
  ran = lone_hull("ship.stl", file).run()
  expect ran.exit_code == 0 and ran.stdout.contains(row)
}

test "lines may end in a carriage return alone" with scenarios {
  (name, file) =
    each(("ship.obj", "# hull\n{cube_block()}"), ("ship.stl", as_text_stl(cube(-1.0, 1.0))))
  expect lone_hull(name, file.replace("\n", "\r")).run()
    == CommandResult { stdout: cube_table + cube_totals }
}

fn as_utf16(ascii: Str, is_big_endian: Bool) -> List<u8> {
  units = [u16(0xfeff)] + ascii.bytes.map(byte => u16(byte))
  units.flat_map(unit => copy (if is_big_endian { unit.be_bytes() } else { unit.le_bytes() })[..])
}

test "a text mesh in UTF-16 is refused as that" with scenarios {
  (name, file) = each(("ship.obj", cube_block()), ("ship.stl", as_text_stl(cube(-1.0, 1.0))))
  ran = lone_hull(name, as_utf16(file, each(true, false))).run()
  expect ran.exit_code == 2 and ran.stdout == "" and ran.stderr.contains("UTF-16")
}

// Each export has its own line endings and encoding.
test "all of the exports in a joined OBJ file count, or it's refused" (seed: u32) with scenarios {
  var rng = random.new(seed), file = List<u8>(), has_utf16 = false
  count = 1 + rng.below(3)
  for number in 0..count {
    lines = ["", "# export\n", "vn 0 0 1\n"][rng.below(3)]
      + as_obj(cube(2.0 * F64(number), 2.0 * F64(number) + 1.0))
    text = lines.replace("\n", ["\n", "\r\n", "\r"][rng.below(3)])
    if rng.below(6) == 0 {
      file.extend(as_utf16(text, rng.below(2) == 0))
      has_utf16 = true
    } else {
      file.extend(["", "\u{feff}"][rng.below(2)] + text)
    }
  }

  ran = lone_hull("ship.obj", file).run()
  if has_utf16 {
    expect ran.exit_code == 2 and ran.stderr.contains("UTF-16")
  } else {
    expect ran.exit_code == 0 and ran.stdout.lines()[1].words().get(2) == "{count}"
  }
}

test "a face that's continued on the next line is read whole" with scenarios {
  wrapped = each("f 1/1 2/1 3/1\\\n4/1", "f 1 2 \\\n3 4")
  model = "vt 0 0\n" + wing.replace("f 1 2 3 4", wrapped)
  expect report_on(model, [object("hull", 150)], "0, 0.25, 2") == wing_report
}

// Just one line is wrapped, since any that the quick reader gives up on would hide the others.
// Comments and paths that end in a backslash mustn't take the next line with them.
test "wrapping any line of an OBJ file leaves the report as it was" (seed: u32) with scenarios {
  var rng = random.new(seed), wrapped = ""
  whole = any_grid(edit rng).as_obj()
  (texture, cut) = (["", "/1", "/1/1"][rng.below(3)], [" \\\n", "\\\n", "\\ \n  "][rng.below(3)])
  chosen = rng.below(whole.count("\n"))
  for number, line in whole.lines() {
    var words = line.words().map(word => Text(word))
    if words[0] == "f" {
      for edit corner in words[1..] { corner.add(texture) }
    }

    wrapped.add(words[0])
    for word in words[1..] {
      wrapped.add("{if number == chosen and rng.below(2) == 0 { cut } else { " " }}{word}")
    }

    wrapped.add(["\n", "\n", " # \\\n", "\n# C:\\ships\\\n", "\nmtllib paint\\\n"][number % 5])
  }

  expect with_hull("hull.obj", wrapped.replace("\n", each("\n", "\r\n"))).run()
    == with_hull("hull.obj", whole).run()
}
