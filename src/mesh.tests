import vectors { vec3 }
import ./shapes { ball, cube, mesh_of, triangles_of, without_collapsed }

test "corners in one place become one point" {
  expect mesh_of(cube(0.0, 1.0)).points.size == 8
  expect mesh_of(ball(20, 30, () => 1.0)).points.size == 19 * 30 + 2
}

test "every triangle keeps its corners as the table grows" {
  faces = without_collapsed(ball(20, 30, () => 1.0))
  built = mesh_of(faces)
  expect built.triangles.map(triangle => built.corners(triangle)) == triangles_of(faces)
}

test "-0 is the same place as 0, and the next float isn't" {
  var builder = Builder()
  expect builder.add_point(vec3(0.0, 1.0, 0.0)) == 0
  expect builder.add_point(vec3(-0.0, 1.0, -0.0)) == 0
  expect builder.add_point(vec3(0.0, 1.0 + F64.epsilon(), 0.0)) == 1
}

test "a corner has to be finite" {
  var builder = Builder()
  expect builder.add_point(vec3(0.0, each(F64.nan(), F64.infinity()), 0.0)) fails :not_finite
}

test "the bounds hold every point" {
  expect mesh_of(cube(-1.0, 3.0)).bounds()
    == Bounds { low: vec3(-1.0, -1.0, -1.0), high: vec3(3.0, 3.0, 3.0) }
  expect mesh_of([]).bounds() is none
}
