// Triangle meshes. Corners at exactly the same place become one point, so that triangles which
// touch share their edges, however the file listed them.
import vectors

pub type Vec = vectors.Vec3<F64>

// The positions of three corners in a mesh's points, counterclockwise as seen from outside.
pub type Triangle = [u32; 3]

// Three sides for each of this many triangles can still be counted in 32 bits.
pub const max_triangles = 1 << 29

// The points are finite and all different, and no triangle uses one twice.
//
// Each face is kept as a fan of triangles around its first corner. The fan of a concave face can
// stick out of it, in layers that face opposite ways. Those cancel in a sum, but aren't surface, so
// code that needs to know where a face is has to ask fans.stet.
pub type Mesh {
  pub readonly points: List<Vec>,
  pub readonly triangles: List<Triangle>,
  face_ends: List<u32>,  // where each face's fan ends in `triangles`
}

pub fn Mesh.face_count(self) -> Size { @face_ends.size }

pub inline fn Mesh.fan(self, face: Int) -> [Triangle] {
  start = if face == 0 { 0 } else { @face_ends[face - 1] }
  @triangles[start..@face_ends[face]]
}

pub inline fn Mesh.corners(self, triangle: Triangle) -> [Vec; 3] {
  [@points[triangle[0]], @points[triangle[1]], @points[triangle[2]]]
}

// The smallest box, with sides along the axes, that holds some points.
pub data Bounds { low: Vec, high: Vec }

pub fn Bounds.middle(self) -> Vec { @low * 0.5 + @high * 0.5 }
pub fn Bounds.longest_side(self) -> F64 { (@high - @low).max_abs_component() }

// These skip the care that `min` and `max` take over NaN and -0, which no point has.
pub inline fn lesser<T: Ordered + Plain>(a: T, b: T) -> T {
  if b < a { b } else { a }
}

pub inline fn greater<T: Ordered + Plain>(a: T, b: T) -> T {
  if b > a { b } else { a }
}

pub inline fn Bounds.widen(edit self, low: Vec, high: Vec) {
  @low = Vec { x: lesser(@low.x, low.x), y: lesser(@low.y, low.y), z: lesser(@low.z, low.z) }
  @high = Vec {
    x: greater(@high.x, high.x),
    y: greater(@high.y, high.y),
    z: greater(@high.z, high.z),
  }
}

// Returns none for an empty mesh.
pub fn Mesh.bounds(self) -> Bounds? {
  first = try @points.first()
  var low = first, high = first
  for point in @points { (low, high) = (low.min(point), high.max(point)) }
  Bounds { low, high }
}

pub table BuildError | message: Str {
  not_finite         | "a corner isn't a finite number"
  too_many           | "it has over 500 million triangles"
}

// `slots` is a hash table of the points, with linear probing, that's at most half full. A slot
// holds a point's position plus one, or 0 if it's free.
pub type Builder { mesh: Mesh, slots: List<u32> }

// It grows past `expected_points` if it has to.
pub fn Builder.new(expected_points: Size = 0) -> Builder {
  slots = List.filled(16 << (expected_points / 4).bit_width(), u32(0))
  Builder { mesh: Mesh { points: [], triangles: [], face_ends: [] }, slots }
}

inline fn hash(point: Vec) -> u64 {
  // Round numbers differ only in their top bits, which a product alone wouldn't spread downward.
  mixed = point.x.bits() ^ point.y.bits().rotate_left(43) ^ point.z.bits().rotate_left(21)
  (mixed *% 0x9e37_79b9_7f4a_7c15) ^ mixed.mul_high(0x9e37_79b9_7f4a_7c15)
}

inline fn Builder.first_slot(self, point: Vec) -> Int { Int(hash(point) >> 16) & (@slots.size - 1) }

// Starts to fetch the slot of a point that will be added soon, which would be a cache miss.
pub inline fn Builder.prefetch(self, place: Vec) { @slots.prefetch(@first_slot(place + 0.0)) }

// Returns the slot that holds this point, or else the free one where it belongs.
inline fn Builder.slot_for(self, point: Vec) -> Int {
  mask = @slots.size - 1
  var slot = @first_slot(point)
  while @slots[slot] != 0 and @mesh.points[@slots[slot] - 1] != point { slot = (slot + 1) & mask }
  slot
}

fn Builder.grow(edit self) {
  @slots = List.filled(@slots.size * 2, u32(0))
  for index, point in @mesh.points { @slots[@slot_for(point)] = u32(index + 1) }
}

// Returns the point's position in the mesh, and adds it if it's new.
pub inline fn Builder.add_point(edit self, place: Vec) -> u32 {
  point = place + 0.0  // This turns -0 into 0, so that the two have one hash.
  slot = @slot_for(point)
  if @slots[slot] != 0 { return @slots[slot] - 1 }

  if not point.is_finite() { fail BuildError.not_finite }
  count = @mesh.points.size + 1
  if count > 3 * max_triangles { fail BuildError.too_many }
  @mesh.points.push(point)
  @slots[slot] = u32(count)
  if count * 2 > @slots.size { @grow() }
  u32(count - 1)
}

// Adds the next triangle of a face's fan. Takes positions that `add_point` returned.
pub inline fn Builder.connect(edit self, a: u32, b: u32, c: u32) {
  require a != b and b != c and c != a

  if @mesh.triangles.size == max_triangles { fail BuildError.too_many }
  @mesh.triangles.push([a, b, c])
}

// Makes one face of the triangles since the last one, if there are any.
pub inline fn Builder.end_face(edit self) {
  end = u32(@mesh.triangles.size)
  if end > (@mesh.face_ends.last() else 0) { @mesh.face_ends.push(end) }
}

// A triangle with two corners in one place is left out of a mesh. It covers nothing, and would hide
// an open edge that it lay along.
pub inline fn is_collapsed(a: Vec, b: Vec, c: Vec) -> Bool { a == b or b == c or c == a }

inline fn Builder.add_to_fan(edit self, corners: [Vec; 3]) {
  [a, b, c] = corners
  if is_collapsed(a, b, c) { return }
  first = @add_point(a)
  second = @add_point(b)
  third = @add_point(c)
  @connect(first, second, third)
}

pub fn Builder.add_triangle(edit self, corners: [Vec; 3]) {
  @add_to_fan(corners)
  @end_face()
}

pub fn Builder.copy_face(edit self, source: Mesh, face: Int) {
  for triangle in source.fan(face) { @add_to_fan(source.corners(triangle)) }
  @end_face()
}

pub fn Builder.face_count(self) -> Size { @mesh.face_count() }

pub fn Builder.finish(take self) -> Mesh { take @mesh }
