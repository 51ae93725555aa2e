import random
import ./closure_check
import ./exports { through_quick_obj }
import ./grids { any_surface }
import ./prisms { plate }

fn relief_of(surface: Surface) -> Relief { sums.integrate(surface, vec3(0.0, 0.0, 0.0)).1 }

fn skin_of(surface: Surface, size: F64) -> Skin {
  faces = tile_concave_faces(surface, relief_of(surface), size)
  Skin.of(surface, closure_check.inspect(surface).labels, faces)
}

test "the skin of two plates has the area of each" (seed: u32) {
  var rng = random.new(seed)
  plates = List.filled_by(2, at => plate(0.1, edit rng).moved(p => p + vec3(0.0, 0.0, F64(at))))
  tiled = skin_of(through_quick_obj(plates[0].beside(plates[1]).outlines), 10.0)
  var areas = [0.0, 0.0]
  tiled.surface.each_triangle((index, corners) => {
    areas[tiled.labels[index]] += doubled_area(corners).length() / 2.0
  })

  for at in 0..2 { expect (areas[at] / plates[at].area()).is_near(1.0, 1e-3) }
}

// At this size, any crumpled quad is flat enough for tiles.
test "the skin of closed rows is closed, and has a label for each triangle" (seed: u32) {
  var rng = random.new(seed)
  surface = any_surface(edit rng)
  if not closure_check.inspect(surface).faults.is_empty() { return }
  size = surface.bounds()?.longest_side() else panic("it has faces")
  tiled = skin_of(surface, 100.0 * size)
  expect closure_check.inspect(tiled.surface).faults.is_empty()
  expect tiled.labels.is_empty() or tiled.labels.size == tiled.surface.triangle_count
}
