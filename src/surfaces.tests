import random
import ./grids { any_grid, any_surface }
import ./shapes { ball, mesh_of }

test "a surface has just the faces of its mesh" (seed: u32) {
  var rng = random.new(seed)
  source = any_grid(edit rng).mesh()
  surface = Surface.of(source)
  expect surface.welded() == source and surface.triangle_count == source.triangles.size
}

test "a row of quads is one strip" {
  surface = Surface.of(mesh_of(ball(6, 100, () => 1.0)))
  expect surface.strips.count(strip => strip.quad_count() > 90) == 4
}

test "the bounds are those of the points that faces use" (seed: u32) {
  var rng = random.new(seed)
  surface = any_surface(edit rng)
  expect surface.bounds() == surface.welded().bounds()
}
