// A closed mesh's volume, center and inertia, by vector sums over its triangles.
//
// Each triangle makes a tetrahedron with a common origin. Its volume is negative if the triangle
// faces the origin, so whatever lies outside the mesh cancels out. For corners a, b and c, with
// d = a · (b × c) and s = a + b + c, the integrals over the tetrahedron are
//
//     of 1:   d / 6
//     of x:   d sx / 24
//     of xy:  d (ax ay + bx by + cx cy + sx sy) / 120
part plain_sums, proofs/sums

import vectors { vec3 }
import extra/space
import ./body { Body, inertia_of_point }
import ./fans
import ./mesh { Vec }
import ./point_store { PointStore }
import ./strip_list { Member, Rails, Strip, long_strip, members_of }
import ./surfaces { Surface }

// A triangle goes to the total for its position modulo this. Any other order of additions would
// change the figures' last bits, and now and then a printed digit.
const lanes = 4

// Each block is summed apart, so that rounding errors don't pile up in one long sum.
const block_size = 4096

// The integrals, before their divisions. `products` is of yz, zx and xy.
data Sums { volume: F64, first: Vec, squares: Vec, products: Vec }

Sums is vector

type Row = [F64; lanes]

// Triangles are laid out for the sums a batch at a time, which stays in the nearest cache. The last
// few quads of a strip may spill over, and are moved to the next batch.
const batch_size = 128
const batch_room = batch_size + 4 * long_strip + 16

// For each corner and each axis, a number for each triangle.
type Batch = [[[F64; batch_room]; 3]; 3]

// One coordinate of the points along a rail.
type RailRow = [F64; batch_room / 2]

const normals_lead = 8

// The x, y and z of each triangle's normal. The lead ends with the triangle before the batch.
type Normals = [[F64; normals_lead + batch_size]; 3]

pub const mark_spacing = 8

// What the search for folds needs to know of each triangle, which costs little to note on the way.
// - `area` is twice the surface's, and `marks` has its running total after every 8th triangle.
// - `creases` has a bit for each triangle, that's clear only if it plainly faces the same side as
//   the one before it. It's empty if all the faces are triangles.
pub data Relief { area: F64 = 0.0, marks: List<F64> = [], creases: List<u64> = [] }

// `totals` has a row for each number in Sums, in the same order. It's for the unfinished block.
type Sweep {
  batch: Batch = [[[0.0; batch_room]; 3]; 3],
  rails: [[RailRow; 3]; 2] = [[[0.0; batch_room / 2]; 3]; 2],
  normals: Normals = [[0.0; normals_lead + batch_size]; 3],
  areas: [F64; mark_spacing + batch_size] = [0.0; mark_spacing + batch_size],  // after some zeros
  totals: [Row; 10] = [[0.0; lanes]; 10],
  sums: Sums,
  relief: Relief = Relief {},
  origin: Vec,
  source: ProofOnly<Source>,
  has_fans: Bool,
  waiting: Size = 0,
  done: Size = 0,
}

inline fn corner_at(batch: Batch, corner: Int, index: Size) -> Vec {
  vec3(batch[corner][0][index], batch[corner][1][index], batch[corner][2][index])
}

inline fn add_terms(edit totals: [Row; 10], terms: [[F64; mark_spacing]; 10]) {
  claim have_terms_added(totals, old totals, terms)

  for row in 0..10 {
    for k in 0..lanes {
      totals[row][k] = totals[row][k] + terms[row][k] + terms[row][lanes + k]
    }
  }
}

// Takes a whole number of marks. The triangles of a mark are worked on side by side.
simd fn Sweep.add_up(edit self, count: Size) {
  require mark_spacing <= count <= batch_size
  proved require count % mark_spacing == 0 and count <= @waiting and @done % lanes == 0
  proved require @is_laid_out() and are_totals(@totals, @source, @block_start(), @done)
  claim are_totals(@totals, @source, @block_start(), @done + count)

  var totals = copy @totals, area = @relief.area
  var running = [0.0; batch_size / mark_spacing]
  origin = @origin
  for mark in 0..count / mark_spacing {
    // Each lane has had its triangles in the plain version's order.
    invariant are_totals(totals, @source, @block_start(), @done + mark_spacing * mark)

    // The areas are added one at a time, and a mark late, so that nothing waits for their roots.
    for k in 0..mark_spacing { area += @areas[mark_spacing * mark + k] }
    running[mark] = area

    var terms = [[0.0; mark_spacing]; 10]
    for k in 0..mark_spacing {
      invariant are_terms(terms, @source, @done + mark_spacing * mark, k)

      at = mark_spacing * mark + k
      corners = [corner_at(@batch, 0, at), corner_at(@batch, 1, at), corner_at(@batch, 2, at)]
      prove identical(corners, @source.corners(@done + at))
      normal = fans.doubled_area(corners)
      @normals[0][normals_lead + at] = normal.x
      @normals[1][normals_lead + at] = normal.y
      @normals[2][normals_lead + at] = normal.z
      @areas[mark_spacing + at] = normal.length()

      (a, b, c) = (corners[0] - origin, corners[1] - origin, corners[2] - origin)
      (d, s) = (a.dot(b.cross(c)), a + b + c)
      terms[0][k] = d
      terms[1][k] = d * s.x
      terms[2][k] = d * s.y
      terms[3][k] = d * s.z
      terms[4][k] = d * (a.x * a.x + b.x * b.x + c.x * c.x + s.x * s.x)
      terms[5][k] = d * (a.y * a.y + b.y * b.y + c.y * c.y + s.y * s.y)
      terms[6][k] = d * (a.z * a.z + b.z * b.z + c.z * c.z + s.z * s.z)
      terms[7][k] = d * (a.y * a.z + b.y * b.z + c.y * c.z + s.y * s.z)
      terms[8][k] = d * (a.z * a.x + b.z * b.x + c.z * c.x + s.z * s.x)
      terms[9][k] = d * (a.x * a.y + b.x * b.y + c.x * c.y + s.x * s.y)
      prove every row in 0..10 { identical(terms[row][k], @source.term(@done + at, row)) }
    }

    spec before = totals
    add_terms(edit totals, terms)
    proof adding_a_mark(before, totals, terms, @source, @block_start(), @done + mark_spacing * mark)
  }

  for k in 0..mark_spacing { area += @areas[count + k] }
  @relief.marks.extend(running[1..count / mark_spacing])
  @relief.marks.push(area)
  (@totals, @relief.area) = (totals, area)
}

inline fn normal_at(normals: Normals, index: Size) -> Vec {
  vec3(normals[0][index], normals[1][index], normals[2][index])
}

// The product is over the limit only if it's far more than its terms' rounding or underflow.
inline fn plainly_agree(one: Vec, other: Vec) -> Bool {
  terms = one * other
  terms.x + terms.y + terms.z > 1e-9 * (terms.x.abs() + terms.y.abs()) + 1e-200
}

simd fn Sweep.note_creases(edit self) {
  for word in 0..batch_size / 64 {
    var agreements: u64 = 0
    for group in 0..8 {
      var bits: u8 = 0
      for k in 0..8 {
        at = normals_lead + 64 * word + 8 * group + k
        agrees = plainly_agree(normal_at(@normals, at - 1), normal_at(@normals, at))
        bits |= if agrees { u8(1) << k } else { 0 }
      }

      agreements |= u64(bits) << (8 * group)
    }

    @relief.creases.push(~agreements)
  }

  for axis in 0..3 {
    @normals[axis][normals_lead - 1] = @normals[axis][normals_lead - 1 + batch_size]
  }
}

fn Sweep.end_block(edit self) {
  claim identical(@sums, old @sums + sums_of(old @totals))
  claim identical(@totals, [[0.0; lanes]; 10])

  var sums = [0.0; 10]
  for index, row in replace(edit @totals, [[0.0; lanes]; 10]) {
    for number in row { sums[index] += number }
  }

  @sums += Sums {
    volume: sums[0],
    first: vec3(sums[1], sums[2], sums[3]),
    squares: vec3(sums[4], sums[5], sums[6]),
    products: vec3(sums[7], sums[8], sums[9]),
  }
}

fn Sweep.end_batch(edit self) {
  proved require @is_up_to_date() and @done % batch_size == 0
  proved require @waiting >= batch_size or @waiting % mark_spacing == 0
  claim @is_up_to_date() and @position() == (old self).position()
  claim @done == old @done + min(old @waiting, batch_size)

  count = min(@waiting, batch_size)
  if count == 0 { return }
  @add_up(count)
  if @has_fans { @note_creases() }
  (@waiting, @done) = (@waiting - count, @done + count)
  if @done % block_size == 0 {
    proof totals_are_the_block(@totals, @source, @done - block_size, @done)
    @end_block()
  }

  prove @is_summed()
  if @waiting == 0 { return }
  move_spill(edit @batch, @waiting)
}

inline fn move_spill(edit batch: Batch, count: Size) {
  claim batch_size + count <= batch_room and every corner in 0..3 {
    every axis in 0..3 {
      every at in 0..count {
        identical(batch[corner][axis][at], (old batch)[corner][axis][batch_size + at])
      }
    }
  }

  for corner in 0..3 {
    for axis in 0..3 { batch[corner][axis].copy_items(batch_size, 0, count) }
  }
}

inline fn Sweep.add_triangle(edit self, corners: [Vec; 3]) {
  proved require @is_ready() and identical(corners, @source.corners(@position()))
  claim @is_ready() and @position() == (old self).position() + 1

  for corner in 0..3 {
    for axis in 0..3 {
      @batch[corner][axis][@waiting] = corners[corner].component(axis)
    }
  }

  @waiting += 1
  if @waiting >= batch_size { @end_batch() }
}

// Takes numbers from two rows in turn. It may write past the last of the `count` pairs.
inline fn weave(evens: [F64], odds: [F64], count: Size, edit out: [F64]) {
  claim count <= min(evens.size, odds.size) and 2 * count <= out.size
  claim every at in 0..2 * count {
    identical(out[at], if at % 2 == 0 { evens[at / 2] } else { odds[at / 2] })
  }

  size = count.round_up(8)
  (first, second) = (evens[..size], odds[..size])
  edit woven = out[..2 * size]
  for group in 0..size / 8 {
    var both = [0.0; 16]
    for k in 0..8 { both[k] = first[8 * group + k] }
    for k in 0..8 { both[8 + k] = second[8 * group + k] }
    for k in 0..16 { woven[16 * group + k] = both[k / 2 + k % 2 * 8] }
  }
}

// Lays out `count` quads of a long strip, from its `first`.
simd fn Sweep.add_quads(
  edit self,
  points: PointStore,
  strip: Strip,
  rails: Rails,
  first: Size,
  count: Size,
) {
  proved require strip_list.lies_between(strip.pair, rails) and identical(points, @source.points)
  proved require @is_laid_out() and @source.has_strip(strip, @position() - 2 * first)
  proved require 2 * (first + count) <= strip.triangle_count
  claim @is_laid_out() and @waiting == old @waiting + 2 * count

  for index, rail in [rails.up, rails.down] {
    points.copy_points(rail + u32(first), count + 1, edit @rails[index])
  }

  prove has_rail(@rails[0], points, rails.up + first, count + 1)
  prove has_rail(@rails[1], points, rails.down + first, count + 1)
  for corner in 0..3 {
    invariant are_laid_out(@batch, @source, @done, @waiting)

    (even, even_step) = rails.locate(strip.pair[0][corner])
    (odd, odd_step) = rails.locate(strip.pair[1][corner])
    for axis in 0..3 {
      invariant are_laid_out(@batch, @source, @done, @waiting)

      invariant every earlier in 0..axis {
        is_row(@batch, @source, corner, earlier, @done, @waiting + 2 * count)
      }

      (evens, odds) = (@rails[even][axis][even_step..], @rails[odd][axis][odd_step..])
      weave(evens, odds, count, edit @batch[corner][axis][@waiting..])
      prove every at in 0..2 * count {
        identical(
          @batch[corner][axis][@waiting + at],
          @source.coordinate(@position() + at, corner, axis),
        )
      } by {
        a_corner_is_on_its_rail(
          @source,
          strip,
          rails,
          @position() - 2 * first,
          2 * first + at,
          corner,
        )
      }
    }
  }

  @waiting += 2 * count
}

simd fn Sweep.add_surface(edit self, surface: Surface) {
  proved require @is_ready()
    and @position() == 0
    and identical(@source, source_of(surface, @origin))
  claim identical(@sums, @source.sums())

  for position, strip in surface.strips {
    invariant @is_ready() and @position() == members_of(surface.strips[..position]).size

    spec start = @position()
    proof the_source_has_each_strip(surface, @origin, position)
    if not strip.is_long() {
      for index in 0..Int(strip.triangle_count) {
        invariant @is_ready() and @position() == start + index

        @add_triangle(surface.corners(strip.triangle(index)))
      }

      continue
    }

    rails = strip.rails()
    var first: Size = 0
    while first < strip.quad_count() {
      invariant @is_ready() and @position() == start + 2 * first and first <= strip.quad_count()

      // Vector code can't take a piece that's shorter than a long strip, so none is left.
      (left, room) =
        (strip.quad_count() - first, max((batch_size - @waiting).ceil_div(2), long_strip))
      count = if left < room + long_strip { left } else { room }
      @add_quads(surface.points, strip, rails, first, count)
      first += count
      if @waiting >= batch_size { @end_batch() }
    }
  }

  // The spare lanes get a triangle that's a single point, which adds exactly 0.
  while @waiting % mark_spacing != 0 {
    invariant @is_ready() and surface.triangle_count <= @position() <= @source.padded_count()

    @add_triangle([@origin; 3])
  }

  @end_batch()
  proof totals_are_the_block(@totals, @source, @block_start(), @done)
  @end_block()
}

// Returns the body that fills a closed surface at a density of 1, so its mass is the volume. The
// mass and the inertia are negative if it's inside out. An origin far from the surface loses
// digits.
pub fn integrate(surface: Surface, origin: Vec) -> (Body, Relief) {
  // To the last bit, it's what adding one triangle at a time gives.
  claim identical(result.0, body_of(source_of(surface, origin).sums(), origin))

  zero = vec3(0.0, 0.0, 0.0)
  var sweep = Sweep {
    sums: Sums { volume: 0.0, first: zero, squares: zero, products: zero },
    origin,
    source: proof_only(source_of(surface, origin)),
    has_fans: surface.strips.any(strip => strip.joins.has(true)),
  }

  sweep.relief.marks.reserve(surface.triangle_count.ceil_div(mark_spacing))
  sweep.add_surface(surface)
  (body_of(sweep.sums, origin), take sweep.relief)
}

fn body_of(sums: Sums, origin: Vec) -> Body {
  volume = sums.volume / 6.0
  offset = sums.first / 24.0 / volume
  squares = sums.squares / 120.0
  products = sums.products / 120.0
  about_origin = space.Mat3 {
    x: vec3(squares.y + squares.z, -products.z, -products.y),
    y: vec3(-products.z, squares.z + squares.x, -products.x),
    z: vec3(-products.y, -products.x, squares.x + squares.y),
  }

  inertia = about_origin - inertia_of_point(offset) * volume
  Body { mass: volume, center: origin + offset, inertia }
}
