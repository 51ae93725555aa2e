import math { pi }
import random
import ./grids { any_surface }
import ./mesh { Mesh }
import ./plain
import ./shapes {
  Face, ball, box, cube, inside_out, moved, surface_of, triangles_of, without_collapsed,
}

fn integrated(faces: [Face]) -> (Body, F64) {
  surface = surface_of(faces)
  bounds = surface.bounds() else panic("the shape is empty")
  (integrate(surface, bounds.middle()).0, bounds.longest_side())
}

fn agrees_with_plain(faces: [Face]) -> Bool {
  (actual, size) = integrated(faces)
  plain.agree(actual, plain.body_of(plain.weights_of(faces, 1.0)), size)
}

test "a box has the textbook's figures" {
  faces = box(vec3(1.0, 2.0, 3.0), vec3(3.0, 5.0, 9.0))
  inertia = space.Mat3.from_scale(vec3(135.0, 120.0, 39.0))
  expected = Body { mass: 36.0, center: vec3(2.0, 3.5, 6.0), inertia }
  expect integrated(faces).0 == expected
  expect plain.agree(plain.body_of(plain.weights_of(faces, 1.0)), expected, 6.0)
}

test "a fine ball, which takes several blocks, is close to a sphere" {
  faces = ball(70, 101, () => 1.0)
  (sphere, _) = integrated(faces)
  expect sphere.mass.is_near(4.0 / 3.0 * pi, 0.006)
  expect (sphere.inertia.z.z / sphere.mass).is_near(0.4, 0.001)
  expect agrees_with_plain(faces)
}

test "a cavity is subtracted" {
  expect integrated(cube(0.0, 4.0) + inside_out(cube(1.0, 2.0))).0.mass == 63.0
}

test "the tolerance holds for the thinnest part that it's stated for" {
  shell = ball(9, 12, () => 1.0) + inside_out(ball(9, 12, () => 1.0 - 7.5e-5))
  (actual, size) = integrated(shell)
  expect (actual.mass / size.powi(3)).is_near(1e-4, 1e-5)
  expect agrees_with_plain(shell)
}

type Rings = Int where 2 <= it <= 9
type Segments = Int where 3 <= it <= 12
type Exponent = Int where -6 <= it <= 6

test "lumpy shapes agree with the plain version, at any size, slant and distance" (
  seed: u32,
  rings: Rings,
  segments: Segments,
  exponent: Exponent,
  sizes_away: i16,
) {
  var rng = random.new(seed)
  lumpy = ball(rings, segments, () => 0.3 + rng.float())
  stretch = vec3(0.2 + rng.float(), 0.2 + rng.float(), 0.2 + rng.float())
  turn = space.Quat.from_rotation_vector(vec3(rng.float(), rng.float(), rng.float()) * 3.0)
  offset = vec3(1.0, -0.7, 0.2) * F64(sizes_away)
  scale = (10.0).powi(exponent)
  expect agrees_with_plain(moved(lumpy, point => (turn.rotate(point * stretch) + offset) * scale))
}

test "any number of triangles can be left over for the last group" {
  faces = without_collapsed(ball(4, 5, () => 1.0))
  count = each(0..=2 * lanes + 1)
  expected = triangles_of(faces[..count]).sum(([a, b, c]) => a.dot(b.cross(c)))
  (partial, _) = integrate(surface_of(faces[..count]), vec3(0.0, 0.0, 0.0))
  expect (6.0 * partial.mass).is_near(expected, 1e-12)
}

// Adds a triangle at a time, to the total for its lane of its block.
fn plain_sums(source: Mesh, origin: Vec) -> Sums {
  zero = vec3(0.0, 0.0, 0.0)
  nothing = Sums { volume: 0.0, first: zero, squares: zero, products: zero }
  var sums = nothing
  for block in source.triangles.chunks(4096) {
    var by_lane = [nothing; 4]
    for index, triangle in block {
      [a, b, c] = source.corners(triangle).map(corner => corner - origin) else panic("it has three")
      (d, s) = (a.dot(b.cross(c)), a + b + c)
      var squares = zero, products = zero
      for p in [a, b, c, s] {
        (squares, products) = (squares + p * p, products + vec3(p.y * p.z, p.z * p.x, p.x * p.y))
      }

      by_lane[index % 4] += Sums { volume: 1.0, first: s, squares, products } * d
    }

    sums += by_lane[0] + by_lane[1] + by_lane[2] + by_lane[3]
  }

  sums
}

fn expect_same_as_plain(surface: Surface) {
  (source, origin) = (surface.welded(), vec3(0.1, 0.2, 0.3))
  (actual, relief) = integrate(surface, origin)
  expect actual == body_of(plain_sums(source, origin), origin)
  expect relief.area == source.triangles.sum(one => fans.doubled_area(source.corners(one)).length())
}

test "strips add up to just what their triangles do" (seed: u32) {
  var rng = random.new(seed)
  expect_same_as_plain(any_surface(edit rng))
}

test "strips add up to just what their triangles do, across blocks" {
  expect_same_as_plain(surface_of(ball(12, 431, () => 1.0)))
}
