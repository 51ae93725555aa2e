// A closed mesh's volume, center and inertia, by vector sums over its triangles.
//
// Each triangle makes a tetrahedron with a common origin. Its volume is negative if the triangle
// faces the origin, so whatever lies outside the mesh cancels out. For corners a, b and c, with
// d = a · (b × c) and s = a + b + c, the integrals over the tetrahedron are
//
//     of 1:   d / 6
//     of x:   d sx / 24
//     of xy:  d (ax ay + bx by + cx cy + sx sy) / 120
import masks
import vectors { vec3 }
import extra/space
import ./body { Body, inertia_of_point }
import ./fans
import ./mesh { Vec }
import ./strip_list { long_strip }
import ./surfaces { Surface }

const lanes = 4  // This many F64s fill an AVX2 register.

// Each block is summed apart, so that rounding errors don't pile up in one long sum.
const block_size = 4096

// The integrals, before their divisions. `products` is of yz, zx and xy.
data Sums { volume: F64, first: Vec, squares: Vec, products: Vec }

Sums is vector

// One number for each of the triangles that are summed side by side.
type Row = [F64; lanes]

// Triangles are laid out for the sums a batch at a time, which stays in the nearest cache. The last
// few quads of a strip may spill over, and are moved to the next batch.
const batch_size = 256
const batch_room = batch_size + 4 * long_strip + 8

// For each corner and each axis, a number for each triangle.
type Batch = [[[F64; batch_room]; 3]; 3]

// The x, y and z of each triangle's normal, after those of the triangle before the batch.
type Normals = [[F64; lanes + batch_size]; 3]

pub const mark_spacing = 8

// What the search for folds needs to know of each triangle, which costs little to note on the way.
// - `area` is twice the surface's, and `marks` has its running total after every 8th triangle.
// - `creases` has a bit for each triangle, that's clear only if it plainly faces the same side as
//   the one before it. It's empty if all the faces are triangles.
pub data Relief { area: F64 = 0.0, marks: List<F64> = [], creases: List<u64> = [] }

// `totals` has a row for each number in Sums, in the same order. It's for the unfinished block.
type Sweep {
  batch: Batch = [[[0.0; batch_room]; 3]; 3],
  normals: Normals = [[0.0; lanes + batch_size]; 3],
  totals: [Row; 10] = [[0.0; lanes]; 10],
  sums: Sums,
  relief: Relief = Relief {},
  origin: Vec,
  has_fans: Bool,
  waiting: Size = 0,
  done: Size = 0,
}

inline fn corner_at(batch: Batch, corner: Int, index: Size) -> Vec {
  vec3(batch[corner][0][index], batch[corner][1][index], batch[corner][2][index])
}

// Takes a whole number of marks.
simd fn Sweep.add_up(edit self, count: Size) {
  require count <= batch_size

  var totals = copy @totals, area = @relief.area, running = [0.0; batch_size / lanes]
  origin = @origin
  for group in 0..count / lanes {
    var areas = [0.0; lanes]
    for k in 0..lanes {
      at = lanes * group + k
      corners = [corner_at(@batch, 0, at), corner_at(@batch, 1, at), corner_at(@batch, 2, at)]
      normal = fans.doubled_area(corners)
      (@normals[0][lanes + at], @normals[1][lanes + at], @normals[2][lanes + at]) =
        (normal.x, normal.y, normal.z)
      areas[k] = normal.length()
    }

    for k in 0..lanes {
      at = lanes * group + k
      a = corner_at(@batch, 0, at) - origin
      b = corner_at(@batch, 1, at) - origin
      c = corner_at(@batch, 2, at) - origin
      (d, s) = (a.dot(b.cross(c)), a + b + c)
      totals[0][k] += d
      totals[1][k] += d * s.x
      totals[2][k] += d * s.y
      totals[3][k] += d * s.z
      totals[4][k] += d * (a.x * a.x + b.x * b.x + c.x * c.x + s.x * s.x)
      totals[5][k] += d * (a.y * a.y + b.y * b.y + c.y * c.y + s.y * s.y)
      totals[6][k] += d * (a.z * a.z + b.z * b.z + c.z * c.z + s.z * s.z)
      totals[7][k] += d * (a.y * a.z + b.y * b.z + c.y * c.z + s.y * s.z)
      totals[8][k] += d * (a.z * a.x + b.z * b.x + c.z * c.x + s.z * s.x)
      totals[9][k] += d * (a.x * a.y + b.x * b.y + c.x * c.y + s.x * s.y)
    }

    for k in 0..lanes { area += areas[k] }
    running[group] = area
  }

  for mark in 1..=count / mark_spacing {
    @relief.marks.push(running[mark * mark_spacing / lanes - 1])
  }

  (@totals, @relief.area) = (totals, area)
}

inline fn normal_at(normals: Normals, index: Size) -> Vec {
  vec3(normals[0][index], normals[1][index], normals[2][index])
}

// The product is over the limit only if it's far more than its terms' rounding or underflow.
inline fn plainly_agree(one: Vec, other: Vec) -> Bool {
  terms = one * other
  terms.x + terms.y + terms.z > 1e-9 * (terms.x.abs() + terms.y.abs()) + 1e-200
}

simd fn Sweep.note_creases(edit self) {
  for word in 0..batch_size / 64 {
    @relief.creases.push(~masks.bitmask_x64(k => {
      at = lanes + 64 * word + k
      plainly_agree(normal_at(@normals, at - 1), normal_at(@normals, at))
    }))
  }

  for axis in 0..3 {
    @normals[axis][lanes - 1] = @normals[axis][lanes - 1 + batch_size]
  }
}

fn Sweep.end_block(edit self) {
  var sums = [0.0; 10]
  for index, row in replace(edit @totals, [[0.0; lanes]; 10]) {
    for number in row { sums[index] += number }
  }

  @sums += Sums {
    volume: sums[0],
    first: vec3(sums[1], sums[2], sums[3]),
    squares: vec3(sums[4], sums[5], sums[6]),
    products: vec3(sums[7], sums[8], sums[9]),
  }
}

fn Sweep.end_batch(edit self) {
  count = min(@waiting, batch_size)
  @add_up(count)
  if @has_fans { @note_creases() }
  (@waiting, @done) = (@waiting - count, @done + count)
  if @done % block_size == 0 { @end_block() }
  if @waiting == 0 { return }
  for edit corner in @batch {
    for edit numbers in corner { numbers.copy_items(batch_size, 0, @waiting) }
  }
}

inline fn Sweep.add_triangle(edit self, corners: [Vec; 3]) {
  for corner in 0..3 {
    for axis in 0..3 {
      @batch[corner][axis][@waiting] = corners[corner].component(axis)
    }
  }

  @waiting += 1
  if @waiting >= batch_size { @end_batch() }
}

simd fn Sweep.add_surface(edit self, surface: Surface) {
  for strip in surface.strips {
    if not strip.is_long() {
      for index in 0..Int(strip.triangle_count) {
        @add_triangle(surface.corners(strip.triangle(index)))
      }

      continue
    }

    var first: Size = 0
    while first < strip.quad_count() {
      // Vector code can't take a piece that's shorter than a long strip, so none is left.
      (left, room) =
        (strip.quad_count() - first, max((batch_size - @waiting).ceil_div(2), long_strip))
      count = if left < room + long_strip { left } else { room }
      [evens, odds] = strip.quads(first, count).pair
      for corner in 0..3 {
        surface.points.weave(evens[corner], odds[corner], count, edit @batch[corner], @waiting)
      }

      (first, @waiting) = (first + count, @waiting + 2 * count)
      if @waiting >= batch_size { @end_batch() }
    }
  }

  // The spare lanes get a triangle that's a single point, which adds exactly 0.
  while @waiting % mark_spacing != 0 { @add_triangle([@origin; 3]) }
  @end_batch()
  @end_block()
}

// Returns the body that fills a closed surface at a density of 1, so its mass is the volume. The
// mass and the inertia are negative if it's inside out. An origin far from the surface loses
// digits.
pub fn integrate(surface: Surface, origin: Vec) -> (Body, Relief) {
  zero = vec3(0.0, 0.0, 0.0)
  sums = Sums { volume: 0.0, first: zero, squares: zero, products: zero }
  var sweep = Sweep { sums, origin, has_fans: surface.strips.any(strip => strip.joins.has(true)) }
  sweep.relief.marks.reserve(surface.triangle_count.ceil_div(mark_spacing))
  sweep.add_surface(surface)
  (body_of(sweep.sums, origin), take sweep.relief)
}

fn body_of(sums: Sums, origin: Vec) -> Body {
  volume = sums.volume / 6.0
  offset = sums.first / 24.0 / volume
  squares = sums.squares / 120.0
  products = sums.products / 120.0
  about_origin = space.Mat3 {
    x: vec3(squares.y + squares.z, -products.z, -products.y),
    y: vec3(-products.z, squares.z + squares.x, -products.x),
    z: vec3(-products.y, -products.x, squares.x + squares.y),
  }

  inertia = about_origin - inertia_of_point(offset) * volume
  Body { mass: volume, center: origin + offset, inertia }
}
