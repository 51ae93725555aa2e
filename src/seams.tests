import random
import ./grids { any_surface }

test "the outline pairs up just if the mesh is closed, and never hides a second piece" (seed: u32) {
  var rng = random.new(seed)
  surface = any_surface(edit rng)
  (outline, welded) = (outline_of(surface), surface.welded())
  expect outline.sides.is_empty() == edges.find_faults(welded).is_empty()
  expect inspect(surface).faults == edges.find_faults(welded)
  if outline.piece_count == 1 { expect pieces.label_points(welded).max() == 0 }
}
