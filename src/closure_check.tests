import random
import ./exports {
  from_any_corners, in_any_order, read_quickly, through_obj, through_quick_obj, through_stl,
}
import ./grids { any_bar, any_surface }
import ./joints { Split }
import ./plain_pieces
import ./shapes { Faces, ball, cube, surface_of }

test "the outline pairs up just if the mesh is closed, and never hides a second piece" (seed: u32) {
  var rng = random.new(seed)
  surface = any_surface(edit rng)
  (outline, welded) = (check_outline(surface), surface.welded())
  expect outline.is_closed == edges.find_faults(welded).is_empty()
  expect inspect(surface).faults == edges.find_faults(welded)
  if not outline.is_closed { return }

  // Two triangles that it puts in one piece are in one, and joining what it cut gives the pieces.
  expect Split(welded, outline.labels).labels == plain_pieces.label_triangles(welded)
}

test "a plain shape is known to be one piece" {
  faces = each(cube(0.0, 1.0), ball(40, 60, () => 1.0))
  expect inspect(surface_of(faces)) == Inspection { faults: [], labels: [] }
}

test "a missing row is a hole, though the ends of the rows still pair up" {
  faces = ball(40, 60, () => 1.0)
  found = inspect(surface_of(faces[..600] + faces[720..]))
  expect found.faults is [FaultyEdges { fault: :open, count: 120, .. }]
}

fn expect_true_pieces(surface: Surface) {
  (found, welded) = (inspect(surface), surface.welded())
  expect found.faults.is_empty()
  expect Split(welded, found.labels).labels == plain_pieces.label_triangles(welded)
}

test "boxes are one piece just if they share an edge, even in the middle of a row" (seed: u32) {
  var rng = random.new(seed), faces: Faces = []
  for _ in 0..2 + rng.below(4) { faces += any_bar(edit rng) }
  listed = in_any_order(from_any_corners(faces, edit rng), edit rng)
  expect_true_pieces(each(through_obj(listed), through_stl(listed), through_quick_obj(listed)))
}

// The second piece has an edge across a face of the first, where that's split into triangles.
test "a diagonal inside a face joins nothing, even if the face repeats a corner" {
  cube_corners = "v 0 0 0\nv 0 1 0\nv 1 1 0\nv 1 0 0\nv 0 0 1\nv 1 0 1\nv 1 1 1\nv 0 1 1\n"
  bottom = each("1 2 3 4", "2 3 4 1", "1 2 3 9 4", "1 2 9 3 4")
  file = "{cube_corners}v 1 1 0\nv 1 0 -1\nv 0 1 -1\nf {bottom}\nf 5 6 7 8\nf 1 4 6 5\nf 2 8 7 3\n"
    + "f 1 5 8 2\nf 4 3 7 6\nf 1 3 10\nf 3 1 11\nf 1 10 11\nf 3 11 10\n"
  surface = read_quickly(file)
  expect inspect(surface).labels.max() == 1
  expect_true_pieces(surface)
}
