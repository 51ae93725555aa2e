import random
import ./exports { as_binary_stl, as_text_stl }
import ./shapes { Faces, cube, mesh_of }

test "both forms read back what was written" (corners: List<[[i8; 3]; 3]>) {
  faces = corners.map(face => face.map(([x, y, z]) => vec3(F64(x), F64(y), F64(z)) / 8.0))
  expect read(as_binary_stl(faces)) == mesh_of(faces)
  expect read(as_text_stl(faces)) == mesh_of(faces)
}

test "text may have capitals, CR LF, a byte-order mark and several solids" {
  file = as_text_stl(cube(0.0, 1.0)) + as_text_stl(cube(2.0, 3.0))
  expect read("\u{feff}" + file.upper_ascii().replace("\n", "\r\n"))
    == mesh_of(cube(0.0, 1.0) + cube(2.0, 3.0))
}

// A name may have any word in it. The next solid may start right after it, as `cat` leaves them.
test "every facet is read, however its words are spread over lines" (seed: u32) {
  var rng = random.new(seed), file = "", faces = Faces()
  names = ["", " hull", " vertex", " vertex 1 2 3", " facet normal", " endloop #2", " endsolid"]
  gaps = [" ", "\t ", "\n", "\r", "\r\n", " \n\n "].first_items(1 + rng.below(6))
  for number in 0..1 + rng.below(3) {
    (own, name) = (cube(0.0, F64(number + 1))[rng.below(12)..], names[rng.below(names.size)])
    file.add("solid{name}")
    for word in as_text_stl(own).trim_prefix("solid shape").trim_suffix("shape\n").words() {
      file.add("{gaps[rng.below(gaps.size)]}{word}")
    }

    file.add("{name}{["\n", " ", ""][rng.below(if name.is_empty() { 2 } else { 3 })]}")
    faces.extend(own)
  }

  expect read(file) == mesh_of(faces)
}

test "a normal may be anything, and a line may end in a note" {
  (from, to) = each(
    ("normal 0 0 0", "normal nan\n-1.#IND\nnan"),
    (" normal 0 0 0", ""),
    ("\n", " 255 # a vertex of the facet\n"),
  )

  expect read(as_text_stl(cube(0.0, 1.0)).replace(from, to)) == mesh_of(cube(0.0, 1.0))
}

test "a binary file may start like UTF-16" {
  var file = as_binary_stl(cube(0.0, 1.0))
  (file[0], file[1]) = each((0xff, 0xfe), (0xfe, 0xff))
  expect read(file) == mesh_of(cube(0.0, 1.0))
}

test "a file that's cut off anywhere is refused" {
  faces = cube(0.0, 1.0)[..2]
  binary = as_binary_stl(faces)
  for size in 0..binary.size { expect read(binary[..size]) fails Damage { .. } }
  text = as_text_stl(faces).trim_suffix(" shape\n")
  for size in 0..text.size { expect read(text.bytes[..size]) fails Damage { .. } }
}

test "damage is described" {
  faces = cube(0.0, 1.0)
  expect read(as_binary_stl(faces)[..200]) fails Damage {
    message: "its 12 triangles should take 684 bytes, but it has 200",
  }

  expect read(as_binary_stl(faces + cube(0.0, F64.infinity()))) fails Damage {
    message: "triangle 13: a corner isn't a finite number",
  }

  expect read("solid\nvertex 1 2 nan\n") fails Damage {
    message: "line 2: a vertex needs three finite numbers",
  }

  expect read("solid\nvertex 1 2 3\nendloop\n") fails Damage {
    message: "line 3: a facet needs three vertices",
  }

  expect read("solid\nvertex 1 2 3\nendsolid\n") fails Damage {
    message: "line 3: expected vertex or endloop",
  }

  expect read("solid\r\n\rvertex 1 2\nendloop") fails Damage {
    message: "line 3: a vertex needs three finite numbers",
  }

  expect read("solid a vertex 0 0 0 vertex 1 0 0 vertex 0 1 0 endloop\nendsolid") fails Damage {
    message: "line 1: a facet needs three vertices",
  }

  expect read("solid\nv 1 2 3\n") fails Damage { message: "line 2: this isn't a line of STL" }
}
