import random
import ./grids { any_surface }
import ./shapes { ball, moved, surface_of }

// Tries every ray against every triangle.
fn plain_cast(take rays: List<Ray>, surface: Surface) -> List<Ray> {
  welded = surface.welded()
  for index, edit ray in rays { ray.index = u32(index) }
  for triangle in welded.triangles {
    [a, b, c] = welded.corners(triangle)
    for edit ray in rays {
      ray.cross([a, b, c], [shadow_of(a), shadow_of(b), shadow_of(c)])
    }
  }

  arrange(edit rays, 0)
  rays
}

test "no crossing is missed, even by a ray that starts at a corner" (seed: u32) {
  var rng = random.new(seed)
  surface = any_surface(edit rng)
  points = surface.welded().points
  rays = List.filled_by([1, 40, 40, sieve_size + 9][rng.below(4)], index => {
    (from, to) = (points[rng.below(points.size)], points[rng.below(points.size)])
    Ray(from.mix(to, F64(index % 2) * rng.float()), none)
  })

  expect find_wrong(rays, surface, [], _ => true) == plain_cast(rays, surface)
}

test "nor is one missed if the rays are too many, or too far apart or too close for F32s" {
  (count, size) = each((most_to_sift + 1, 1.0), (50, 1e45), (50, 2e38), (50, 1e-42), (50, 1e-49))
  surface = surface_of(moved(ball(5, 20, () => 1.0), point => point * size))
  var rng = random.new(1)
  rays = List.filled_by(count, _ => Ray(vec3(rng.float(), rng.float(), rng.float()) * size, none))
  expect find_wrong(rays, surface, [], _ => true) == plain_cast(rays, surface)
}

test "rays that are bunched go by the tree, and start again from nothing" {
  surface = surface_of(ball(12, 12, () => 1.0))
  var rng = random.new(1)
  rays = List.filled_by(150, index => {
    Ray(vec3(rng.float(), rng.float(), 0.0) * if index == 1 { 1e6 } else { 0.5 }, none)
  })

  var sifted = copy rays
  expect not cast_by_sieve(edit sifted, surface, []) and sifted != rays
  expect find_wrong(rays, surface, [], _ => true) == plain_cast(rays, surface)
}
