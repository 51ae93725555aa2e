import vectors { vec3 }
import ./exports { as_obj }
import ./shapes { cube, mesh_of }
import ./solid
import ./surfaces { Surface }

// A prism on an L of area 3, whose ends are concave faces that start at a bad corner for a fan.
const prism = """
  # made by hand
  mtllib prism.mtl
  v 2 1 0
  v 1 1 0
  v 1 2 0 1.0
  v 0 2 0 0.5 0.5 0.5
  v 0 0 0
  v 2 0 0
  v 2 1 5
  v 1 1 5
  v 1 2 5
  v 0 2 5
  v -0 0 5e0
  v 2 0 5
  v 999 999 999
  vt 0 0
  vn 0 0 1
  s off
  f 6 5 4 3 2 1 # the bottom
  f 7/1 8/1 9/1 10/1 11/1 12/1
  f 1//1 2//1 8//1 7//1
  f 2/1/1 3/1/1 9/1/1 8/1/1
  f 3 4 10 9
  f 4 5 11 10
  f 5 6 12 11
  f 6 1 7 12
  f 13 13 1
  l 1 13
  """

test "faces may be concave, and have textures and normals" {
  whole = read(prism.replace("\n", each("\n", "\r\n"))).whole
  expect solid.solid_of(Surface.of(whole)).shape.mass.is_near(15.0, 1e-12)
  expect whole.points.size == 12
}

test "a mesh reads back as it was written" (corners: List<[[i8; 3]; 3]>) {
  faces = corners.map(face => face.map(([x, y, z]) => vec3(F64(x), F64(y), F64(z)) / 7.0))
  expect read(as_obj(faces)).whole == Frozen.of(mesh_of(faces))
}

test "an object or a group can be picked out by its name" {
  (a, b, c) = (cube(0.0, 1.0), cube(1.0, 2.0), cube(2.0, 3.0))
  model = read("o Left Wing \n{as_obj(a)}g tip\n{as_obj(b)}o hull\n{as_obj(c)}g tip\n{as_obj(a)}")
  expect model.names() == ["Left Wing", "tip", "hull"]
  expect model.select("Left Wing") == mesh_of(a + b)
  expect model.select("tip") == mesh_of(b + a)
  expect model.select("hull") == mesh_of(c + a)
  expect model.select("tail") is none
}

test "damage is described" {
  expect read("v 1 2\n") fails Damage { message: "line 1: a vertex needs three finite numbers" }
  expect read("v 1 2 1e999") fails Damage { message: "line 1: a vertex needs three finite numbers" }
  expect read("v 1 2 3\nf 1 1") fails Damage {
    message: "line 2: a face needs at least three corners",
  }

  expect read("v 1 2 3\nf 1 x 1") fails Damage { message: "line 2: a face needs vertex numbers" }
  expect read("v 1 2 3\nf 1 1 1 \\") fails Damage { message: "it's cut off after a backslash" }
  expect read("v 1 \\\n2 3\nf 1 \\\nx") fails Damage {
    message: "line 4: a face needs vertex numbers",
  }

  number = each(0, 2, -2, Int.min_value(), Int.max_value())
  expect read("v 1 2 3\nf 1 1 {number}") fails Damage {
    message: "line 2: there's no vertex {number}",
  }
}
