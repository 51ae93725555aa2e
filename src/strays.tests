import random
import vectors { vec3 }
import ./casting { shadow_of }
import ./closure_check
import ./exports { through_obj }
import ./grids { any_surface }
import ./joints { Split }
import ./pieces { Glance, Pieces }
import ./plain_pieces
import ./prisms { prism }
import ./shapes { Face, ball, box, cube, inside_out, moved, surface_of }
import ./sums
import ./surfaces { Surface }

// The samples and the answer have to be the plain version's.
fn stray_in(surface: Surface, size: F64) -> Vec? {
  welded = surface.welded()
  summed = sums.integrate(surface, surface.bounds()?.middle() else panic("it has faces"))
  expect samples.spread_evenly(surface, summed.1, size, 1e-5 * size).map(sample => sample.at)
    == plain_pieces.sample_rays(welded, size, 1e-5 * size).map(ray => ray.start)

  rough = closure_check.inspect(surface).labels
  split = Split(welded, rough)
  are_alike = Glance.at(surface, rough).are_alike(summed.0.mass)
  found =
    find(Shell(surface, if are_alike { :alike(rough) } else { Pieces.of(split) }, summed), size)
  expect found == plain_pieces.find_inside_out(welded, size, 1e-12)
  found
}

// The answer has to be the same if the whole mesh is turned inside out.
fn has_stray(faces: [Face]) -> Bool {
  found = stray_in(surface_of(faces), 10.0) is not none
  expect found == (stray_in(surface_of(inside_out(faces)), 10.0) is not none)
  found
}

test "separate pieces, cavities and pieces inside cavities are sound" {
  expect not has_stray(cube(0.0, 1.0) + cube(2.0, 4.0))
  expect not has_stray(cube(0.0, 9.0) + inside_out(cube(1.0, 8.0)))
  expect not has_stray(cube(0.0, 9.0) + inside_out(cube(1.0, 8.0)) + cube(2.0, 7.0))
  expect not has_stray(ball(8, 8, () => 1.0) + inside_out(ball(8, 8, () => 0.9999)))
}

test "a mirrored wing is found" {
  wing = box(vec3(1.0, 0.0, 0.0), vec3(5.0, 0.2, 2.0))
  expect has_stray(wing + moved(wing, point => vec3(-point.x, point.y, point.z)))
}

test "an inside-out piece is found if it sticks out, or floats in a cavity" {
  expect has_stray(cube(0.0, 4.0) + inside_out(cube(3.0, 5.0)))
  expect has_stray(cube(0.0, 9.0) + inside_out(cube(1.0, 8.0) + cube(2.0, 3.0)))
  expect has_stray(ball(8, 8, () => 1.0) + inside_out(cube(0.8, 0.9)))
}

test "a block that touches at a corner, an edge or a face is found only if it's inside out" {
  low = each(vec3(2.0, 2.0, 2.0), vec3(2.0, 2.0, 0.0), vec3(2.0, 0.0, 0.0))
  block = box(low, vec3(2.5, low.y + 2.0, low.z + 2.0))
  expect not has_stray(cube(0.0, 2.0) + block)
  expect has_stray(cube(0.0, 2.0) + inside_out(block))
}

test "a ray that goes exactly through a corner is counted once" {
  corner = vec3(0.0, 0.0, 0.0)
  cavity = box(vec3(-0.3719, -0.6133, -1.0) + vec3(0.7438, 1.2266, 0.0), vec3(0.5, 0.7, -0.5))
  expect shadow_of(cavity[0][0]) == shadow_of(corner)
  hull = moved(box(vec3(-1.0, -1.0, -9.0), vec3(1.0, 1.0, 0.0)), p => {
    if p == vec3(-1.0, -1.0, 0.0) {
      corner
    } else if p.z < 0.0 {
      vec3(9.0 * p.x, 9.0 * p.y, p.z)
    } else {
      p * 5.0
    }
  })

  expect not has_stray(hull + inside_out(cavity))
}

type Cell = Int where -3 <= it <= 6

test "small inside-out cubes are sound just if they're all in the hull" (cells: List<[Cell; 3]>) {
  var faces = cube(-2.0, 6.0), seen = Set<[Cell; 3]>()
  for cell in cells {
    if seen.has(cell) { continue }
    seen.add(cell)
    low = vec3(F64(cell[0]), F64(cell[1]), F64(cell[2]))
    faces += inside_out(box(low + 0.25, low + 0.75))
  }

  expect has_stray(faces) == cells.any(cell => cell.any(along => along < -2 or along >= 6))
}

test "rows of quads get the plain version's answer" (seed: u32) {
  var rng = random.new(seed)
  surface = any_surface(edit rng)
  size = surface.bounds()?.longest_side() else panic("it has faces")
  if not closure_check.inspect(surface).faults.is_empty() { return }

  // At the larger size, a crumpled quad counts as a gap.
  for scale in [1.0, 100.0] { _ = stray_in(surface, size * scale) }
}

test "rounded, concave faces get the plain version's answer" (seed: u32) {
  var rng = random.new(seed)
  drawing = prism(edit rng).rounded(2 + rng.below(2))
  _ = stray_in(through_obj(drawing.outlines), 10.0)
}
