// The remarks about faces that no part uses, and about curved surfaces.
import random
import vectors { vec3 }
import server/scenarios { CommandResult }
import ../exports { as_obj }
import ../main { Ship, cube_block, cube_table, cube_totals, lone_hull, part }
import ../shapes { cube, quad_box }

fn fin_block() -> Text { as_obj(quad_box(vec3(1.25, -0.1, 0.0), vec3(3.0, 0.1, 1.0))) }
fn mast_block() -> Text { as_obj(quad_box(vec3(-0.1, 1.25, 0.0), vec3(0.1, 3.0, 0.2))) }

const curves = "has curved surfaces, which aren't in the figures. Export them as triangles.\n"

test "objects that no part uses are named" with scenarios {
  model = "o fin\n{fin_block()}o hull\n{cube_block()}o camera\no mast\n{mast_block()}"
  stdout = "{cube_table}\nship.obj has faces that no part uses, in: fin, mast\n{cube_totals}"
  expect lone_hull("ship.obj", model, `, "object": "hull"`).run() == CommandResult { stdout }
}

test "so are faces with no name, a group with two words, and curved surfaces" with scenarios {
  canopy = "v 2 0 0\nv 3 0 0\nv 2 1 0\nv 3 1 0\ncstype bspline\ndeg 1 1\n"
    + "surf 0 1 0 1 -4 -3 -2 -1\nparm u 0 0 1 1\nparm v 0 0 1 1\nend\n"
  model = "{mast_block()}o ship\ng hull\n{cube_block()}g hull fin\n{fin_block()}o canopy\n{canopy}"
  remarks = "ship.obj has faces that no part uses, in: (no name), hull fin\nship.obj {curves}"
  expect lone_hull("ship.obj", model, `, "object": "hull"`).run()
    == CommandResult { stdout: "{cube_table}\n{remarks}{cube_totals}" }
}

// Some faces of an OBJ file, with the names that they come under.
data Stretch { object: Text, group: Text }

// `askers` has the `object` of each part that uses the file.
data DrawnFile {
  text: Text = "",
  stretches: List<Stretch> = [],
  names: List<Text> = [],
  has_curves: Bool = false,
  askers: List<Text?> = [],
}

fn any_named_file(edit rng: random.Rng) -> DrawnFile {
  var file = DrawnFile {}, object = "", group = ""
  for step in 0..rng.below(12) {
    name = ["", "hull", "fin", "hull fin", "\u{1b}[2J"][rng.below(5)]
    match rng.below(9) {
      0 | 1 => {
        (object, group) = (name, "")
        file.text.add("o {name}\n")
      }
      2 | 3 => {
        group = name
        file.text.add("g {name}\n")
      }
      4 => file.text.add(["# surf\n", "surface 1\n", "v 0 \\\n0 0\n"][rng.below(3)])
      5 if rng.below(3) == 0 => {
        file.text.add(["surf 0 1 0 1 1 1 1 1\n", " surf\t0 1 \\\n0 1 1 1 1 1\n"][rng.below(2)])
        file.has_curves = true
      }
      else => {
        faces = cube(2.0 * F64(step), 2.0 * F64(step) + 1.0)
        file.text.add([as_obj(faces), as_obj(faces[1..]), "v 0 0 0\nf -1 -1 -1\n"][rng.below(3)])
        file.stretches.push(Stretch { object, group })
      }
    }

    file.names += [object, group].filter(one => not one.is_empty())
  }

  file
}

fn DrawnFile.remarks(self, spelling: Str) -> Text {
  var unused = List<Text>(), lines = ""
  for Stretch { object, group } in @stretches {
    if @askers.any(asked => asked is none or asked == object or asked == group) { continue }
    unused.push_unique([group, object, "(no name)"].filter(name => not name.is_empty())[0])
  }

  if not unused.is_empty() {
    lines.add("{spelling} has faces that no part uses, in: {unused.join(", ")}\n")
  }

  if @has_curves { lines.add("{spelling} {curves}") }
  lines.replace("\u{1b}", "\u{fffd}")
}

// Parts may have no volume, and may spell one file in two ways. A wrapped line picks the reader.
test "every face is in a part, or the report says where it's left out" (seed: u32) with scenarios {
  var rng = random.new(seed), listed = List<Text>(), spellings = Map<Int, Text>()
  var files = List.filled_by(3, _ => any_named_file(edit rng))
  names = ["ship.obj", "bits/all.OBJ", "\u{1b}[2J.obj"]
  for number in 0..1 + rng.below(5) {
    (index, is_whole) = (rng.below(3), rng.below(8) == 0)
    spelling = ["", "./"][rng.below(2)] + names[index]
    object = if is_whole { none } else { rng.choice(files[index].names).map(name => Text(name)) }
    field = object.map(name => ", \"object\": \"{name}\"") else ""
    listed.push(part("{number}", spelling, 1, field))
    files[index].askers.push(object)
    _ = spellings.get_or_insert(index, spelling)
  }

  expected = spellings.map((index, spelling) => files[index].remarks(spelling)).join("")
  var ship = Ship { parts: listed }.replacing("\u{1b}", `\u001b`)
  for index, file in files { ship = ship.with_mesh(names[index], file.text) }
  ran = ship.run()
  expect ran.exit_code == u8(ran.stdout.contains("unknown")) and ran.stderr == ""

  // What follows the table is the remarks about parts, then these, and then a blank line.
  paragraph = ran.stdout.split_text("\n\n").get(1) else panic("there's more than a table")
  about_parts = paragraph.lines().filter(line => line.starts_with("\"")).map(line => "{line}\n")
  if expected.is_empty() {
    expect not ran.stdout.lower_ascii().contains(".obj")
  } else {
    expect "{paragraph}\n" == about_parts.join("") + expected
  }
}
