import random
import ./grids { any_surface }
import ./shapes { ball, cube, surface_of }

test "the outline pairs up just if the mesh is closed, and never hides a second piece" (seed: u32) {
  var rng = random.new(seed)
  surface = any_surface(edit rng)
  (outline, welded) = (check_outline(surface), surface.welded())
  expect outline.is_closed == edges.find_faults(welded).is_empty()
  expect inspect(surface).faults == edges.find_faults(welded)
  if outline.piece_count == 1 { expect pieces.label_points(welded).max() == 0 }
}

test "a plain shape is known to be one piece" {
  faces = each(cube(0.0, 1.0), ball(40, 60, () => 1.0))
  expect inspect(surface_of(faces)) == Seams { faults: [], is_one_piece: true }
}

test "a missing row is a hole, though the ends of the rows still pair up" {
  faces = ball(40, 60, () => 1.0)
  seams = inspect(surface_of(faces[..600] + faces[720..]))
  expect seams.faults is [FaultyEdges { fault: :open, count: 120, .. }] and not seams.is_one_piece
}
