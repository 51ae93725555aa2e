// Mesh files in every form, and what's said of those that can't be read.
import random
import vectors { vec3 }
import server/scenarios { CommandResult }
import ../exports { as_obj, as_text_stl }
import ../main { Ship, cube_block, cube_table, cube_totals, lone_hull, part }
import ../shapes { box, cube }

test "an object's name has to match in case too" with scenarios {
  model = "o hull\n{as_obj(cube(-1.0, 1.0))}o tank\n{as_obj(cube(-0.5, 0.5))}"
  ship = Ship { parts: [part("hull", "ship.obj", 100, `, "object": "Hull"`)] }
  stderr = "balance: ship.obj: nothing is named \"Hull\". It has: hull, tank\n"
  expect ship.with_mesh("ship.obj", model).run() == CommandResult { exit_code: 2, stderr }
}

test "a joined export with each facet on one line is read" with scenarios {
  second = as_text_stl(box(vec3(2.0, -1.0, -1.0), vec3(5.0, 1.0, 1.0)))
  file = as_text_stl(cube(-1.0, 1.0)) + second.replace("\n ", "").replace("\nendfacet", " endfacet")
  row = "hull         24         20    2000        -  (2.1, 0, 0)  (1333.33, 7713.33, 7713.33)\n"
  ran = lone_hull("ship.stl", file).run()
  expect ran.exit_code == 0 and ran.stdout.contains(row)
}

test "lines may end in a carriage return alone" with scenarios {
  (name, file) =
    each(("ship.obj", "# hull\n{cube_block()}"), ("ship.stl", as_text_stl(cube(-1.0, 1.0))))
  expect lone_hull(name, file.replace("\n", "\r")).run()
    == CommandResult { stdout: cube_table + cube_totals }
}

fn as_utf16(ascii: Str, is_big_endian: Bool) -> List<u8> {
  units = [u16(0xfeff)] + ascii.bytes.map(byte => u16(byte))
  units.flat_map(unit => copy (if is_big_endian { unit.be_bytes() } else { unit.le_bytes() })[..])
}

test "a text mesh in UTF-16 is refused as that" with scenarios {
  (name, file) = each(("ship.obj", cube_block()), ("ship.stl", as_text_stl(cube(-1.0, 1.0))))
  ran = lone_hull(name, as_utf16(file, each(true, false))).run()
  expect ran.exit_code == 2 and ran.stdout == "" and ran.stderr.contains("UTF-16")
}

// Each export has its own line endings and encoding.
test "all of the exports in a joined OBJ file count, or it's refused" (seed: u32) with scenarios {
  var rng = random.new(seed), file = List<u8>(), has_utf16 = false
  count = 1 + rng.below(3)
  for number in 0..count {
    lines = ["", "# export\n", "vn 0 0 1\n"][rng.below(3)]
      + as_obj(cube(2.0 * F64(number), 2.0 * F64(number) + 1.0))
    text = lines.replace("\n", ["\n", "\r\n", "\r"][rng.below(3)])
    if rng.below(6) == 0 {
      file.extend(as_utf16(text, rng.below(2) == 0))
      has_utf16 = true
    } else {
      file.extend(["", "\u{feff}"][rng.below(2)] + text)
    }
  }

  ran = lone_hull("ship.obj", file).run()
  if has_utf16 {
    expect ran.exit_code == 2 and ran.stderr.contains("UTF-16")
  } else {
    expect ran.exit_code == 0 and ran.stdout.lines()[1].words().get(2) == "{count}"
  }
}
